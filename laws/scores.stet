// The laws for what a reply, or the lack of one, does to the scores.
import ../link/base { Base }
import ../link/hop { Slot }
import ../link/wire

// Runs a slot whose reply is taken, and starts a later one. Whatever the reply held, no score is
// the worse for it.
pub fn a_reply_harms_no_channel(edit base: Base, frame: [u8], next_slot: Slot) -> ProofOnly<Bool>
    fails wire.Refusal {
  require next_slot >= base.free_slot

  claim if succeeds { result }

  spec before = base
  _ = base.receive(frame)
  _ = base.poll(next_slot)
  proof_only(every channel in 0..64 { base.score(channel) <= before.score(channel) })
}

// Runs a slot whose poll gets no reply, and starts a later one. That costs the channel that was
// used at most one failure, and does nothing to any other.
pub fn silence_harms_one_channel(edit base: Base, slot: Slot, next_slot: Slot) -> ProofOnly<Bool> {
  require base.free_slot <= slot < next_slot

  claim result

  _ = base.poll(slot)
  spec before = base
  _ = base.poll(next_slot)
  proof_only(
    every channel in 0..64 {
      0 <= base.score(channel) - before.score(channel) <= Int(channel == before.channel(slot))
    }
  )
}
