// The laws for how a change of map reaches the headset.
import ../link/base { Base }
import ../link/headset { Headset }
import ../link/hop { Slot }
import ../link/wire

// Runs a slot whose poll gets through, whatever the two ends have missed before. From then on they
// have the same plan, and so switch maps in the same slot.
pub fn one_poll_is_enough(edit base: Base, edit headset: Headset, slot: Slot) {
  require base.settings == headset.settings, slot >= base.free_slot
  require base.wanted <= headset.first_unsent

  claim succeeds and headset.plan == base.plan

  // If the reply is then lost, the headset still has every wanted sample that it had before.
  claim headset.oldest_queued() == max((old headset).oldest_queued(), base.wanted)
  claim headset.sample_count() == (old headset).sample_count() and base.wanted == old base.wanted
  claim every at: Int { headset.stream_byte(at) == (old headset).stream_byte(at) }

  poll = base.poll(slot)
  _ = headset.answer(slot, poll.bytes())
}

// Runs a slot whose poll gets through, and then slots whose polls are all lost. The ends are on the
// same channel in each, up to the announced switch and for 64 slots from it.
pub fn ends_switch_together(
  edit base: Base,
  edit headset: Headset,
  slot: Slot,
  last: Slot,
) -> ProofOnly<Bool> fails wire.Refusal {
  require base.settings == headset.settings, base.free_slot <= slot <= last

  claim if succeeds { result }

  poll = base.poll(slot)
  _ = headset.answer(slot, poll.bytes())
  heard = headset.plan
  for missed in slot + 1..last + 1 {
    invariant if missed <= heard.switch_at { base.plan == heard }
    invariant if heard.switch_at < missed <= heard.switch_at + 64 {
      base.plan.map == heard.next_map and base.plan.switch_at == heard.switch_at + 64
    }

    _ = base.poll(missed)
  }

  proof_only(if last < heard.switch_at + 64 { headset.channel(last) == base.channel(last) })
}
