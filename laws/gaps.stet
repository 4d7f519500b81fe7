// The law for one delivery, from any state of the ends. session.stet applies it to a whole stream.
import ../link/base { Base }
import ../link/hop { Slot }
import ../link/headset { Headset }
import ../link/wire { Frame, Refusal }
import ./either_headset { EitherHeadset }

// A copy of a Delivery, which can outlive its reply.
pub data Delivered { position: Size, lost: Size, samples: List<u8> }

// Runs a slot whose poll and reply both get through, whatever was lost before.
pub fn gaps_are_exact(edit base: Base, edit headset: EitherHeadset, slot: Slot) -> Delivered
    fails Refusal {
  require slot >= base.free_slot
  proved require base.settings == headset.inner().settings

  spec before = (old headset).inner()
  spec wanted = old base.wanted
  spec size = Int(before.settings.sample_size)
  spec first = max(wanted, before.oldest_queued())
  spec count = min(before.sample_count() - first, 64 / size)

  // A base that's further on than the headset has sent gets nothing. Any other is answered.
  claim if wanted > before.first_unsent { fails } else if (old headset).knows(slot) { succeeds }

  // The gap is just the samples that the base never got and the headset no longer has. After it
  // come as many of the queued ones as fit in a reply, byte for byte.
  claim if succeeds {
    result.position == wanted
      and result.lost == first - wanted
      and result.samples.size == count * size
      and every at, byte in result.samples { byte == before.stream_byte(first * size + at) }
  }

  // The next delivery will start where this one ended.
  claim base.wanted == if succeeds { first + count } else { wanted }
  claim (base.wanted <= headset.inner().first_unsent) == (wanted <= before.first_unsent)
  claim base.settings == old base.settings and has_same_samples(headset.inner(), before)

  reply = ask(edit base, edit headset, slot) else fail :damaged
  delivery = base.receive(reply.bytes())
  Delivered { position: delivery.position, lost: delivery.lost, samples: delivery.samples }
}

// Runs the first half of a slot, in which the poll gets through, and returns the reply.
pub fn ask(edit base: Base, edit headset: EitherHeadset, slot: Slot) -> Frame? fails Refusal {
  require slot >= base.free_slot
  proved require base.settings == headset.inner().settings

  spec before = (old headset).inner()
  spec wanted = old base.wanted
  claim base.settings == old base.settings and base.wanted == wanted and base.is_waiting_in(slot)
  claim has_same_samples(headset.inner(), before)
  claim if wanted > before.first_unsent { fails }
  claim if wanted <= before.first_unsent and (old headset).knows(slot) {
    succeeds and result is some(reply) and wire.is_reply(base.settings, slot, reply.bytes())
  }

  claim if fails { identical(headset.inner(), before) }
  claim if succeeds {
    result is some(reply)
      and headset.inner().oldest_queued() == max(wanted, before.oldest_queued())
      and has_oldest_samples(reply.bytes(), headset.inner())
  }

  poll = base.poll(slot)
  headset.answer(slot, poll.bytes())
}

// The reply has as many of the headset's oldest samples as fit, and those are all that it has sent.
spec fn has_oldest_samples(reply: [u8], headset: Headset) -> Bool {
  size = Int(headset.settings.sample_size)
  oldest = headset.oldest_queued()
  reply.size >= 13
    and reply.size == 13 + min(headset.sample_count() - oldest, 64 / size) * size
    and reply.size == 13 + (headset.first_unsent - oldest) * size
    and reply.load_le64(1) == oldest
    and every at in 0..reply.size - 13 { reply[9 + at] == headset.stream_byte(oldest * size + at) }
}

// Nothing has been pushed since, though samples may have been acknowledged.
pub spec fn has_same_samples(after: Headset, before: Headset) -> Bool {
  after.settings == before.settings
    and after.sample_count() == before.sample_count()
    and after.oldest_queued() >= before.oldest_queued()
    and every at: Int { after.stream_byte(at) == before.stream_byte(at) }
}
