// The law for one delivery.
import ../link/base { Base }
import ../link/headset { Headset }
import ../link/hop { Slot }

// Runs a slot whose poll and reply both get through, whatever was lost before.
pub fn gaps_are_exact(edit base: Base, edit headset: Headset, slot: Slot) -> ProofOnly<Bool> {
  require base.settings == headset.settings, slot >= base.free_slot
  require base.wanted <= headset.first_unsent

  claim succeeds and result
  claim base.wanted <= headset.first_unsent

  spec before = headset
  spec wanted = base.wanted
  spec size = Int(base.settings.sample_size)
  spec first = max(wanted, headset.oldest_queued())

  poll = base.poll(slot)
  reply = headset.answer(slot, poll.bytes())
  spec count = min(before.sample_count() - first, 64 / size)
  prove reply.bytes().load_le64(1) == first and reply.bytes().size == 13 + count * size

  delivery = base.receive(reply.bytes())

  // The gap is just the samples that the base never got and the headset no longer has. After it
  // come as many of the queued ones as fit in a reply, byte for byte.
  proof_only(
    delivery.position == wanted
      and delivery.lost == first - wanted
      and delivery.samples.size == count * size
      and every at, byte in delivery.samples { byte == before.stream_byte(first * size + at) },
  )
}
