// The law for a whole session's stream.
//
// A Session can only be made and changed by the functions here, in any order. A frame that's
// refused changes nothing, so it counts as lost.
import ../link/base { Base }
import ../link/headset { Headset }
import ../link/hop { Slot }
import ../link/queue { SampleNumber }
import ../link/settings { Settings }

pub type Session {
  base: Base,
  headset: Headset,

  // The bytes of every sample that this headset has taken.
  pushed: ProofOnly<List<u8>>,

  // How many of those samples have been delivered or reported in a gap, by this base and the ones
  // that it resumed from.
  covered: ProofOnly<Size>,

  // Whether the base has samples from before the headset restarted, or resumed past what it sent.
  is_stale: ProofOnly<Bool>,
}
  claim @base.settings == @headset.settings and holds_end_of(@headset, @pushed)
  claim if @is_stale { @base.wanted > @headset.first_unsent }

  // This is what the laws in plans.stet and gaps.stet require.
  claim @is_stale or @base.wanted == @covered and @base.wanted <= @headset.first_unsent

pub spec fn holds_end_of(headset: Headset, pushed: [u8]) -> Bool {
  size = Int(headset.settings.sample_size)
  pushed.size == headset.sample_count() * size
    and every at in headset.oldest_queued() * size..pushed.size {
      headset.stream_byte(at) == pushed[at]
    }
}

pub fn Session.new(settings: Settings) -> Session {
  Session {
    base: Base.new(settings),
    headset: Headset.new(settings),
    pushed: proof_only([]),
    covered: proof_only(0),
    is_stale: proof_only(false),
  }
}

pub fn Session.restart_headset(edit self) {
  @headset = Headset.new(@base.settings)
  @pushed = proof_only([])
  @covered = proof_only(0)
  @is_stale = proof_only(@base.wanted > 0)
}

// The new base's stream begins at any sample that its caller names, whatever the old one got.
pub fn Session.restart_base(edit self, wanted: SampleNumber) {
  @base = Base.new(@base.settings, wanted)
  @covered = proof_only(wanted)
  @is_stale = proof_only(wanted > @headset.first_unsent)
}

// A base that resumes where the last one stopped carries on its stream, so `covered` stays.
pub fn Session.resume_base(edit self) { @base = Base.new(@base.settings, @base.wanted) }

pub fn Session.push(edit self, sample: [u8]) {
  require sample.size == @headset.settings.sample_size

  @headset.push(sample)
  @pushed = proof_only(@pushed + sample)
}

pub fn Session.lose_poll(edit self, slot: Slot) {
  require slot >= @base.free_slot

  _ = @base.poll(slot)
}

pub fn Session.lose_reply(edit self, slot: Slot) {
  require slot >= @base.free_slot

  claim succeeds == not old @is_stale

  poll = @base.poll(slot)
  _ = @headset.answer(slot, poll.bytes())
}

// Whatever came before, a delivery starts at the first sample that hasn't been delivered or put in
// a gap. Its gap is just the samples that the headset no longer has, and each sample has the bytes
// that were pushed under its number. A stale base gets nothing.
pub fn Session.deliver(edit self, slot: Slot) -> ProofOnly<Bool> {
  require slot >= @base.free_slot

  claim succeeds == not old @is_stale
  claim if succeeds { result }

  spec size = Int(@base.settings.sample_size)
  spec first = max(@base.wanted, @headset.oldest_queued())
  spec count = min(@headset.sample_count() - first, 64 / size)

  poll = @base.poll(slot)
  reply = @headset.answer(slot, poll.bytes())
  prove reply.bytes().load_le64(1) == first and reply.bytes().size == 13 + count * size

  delivery = @base.receive(reply.bytes())
  spec start = (delivery.position + delivery.lost) * size
  prove start == first * size and delivery.samples.size == count * size
  prove start + delivery.samples.size <= @pushed.size

  spec covered = @covered
  @covered = proof_only(delivery.position + delivery.lost + count)
  proof_only(
    delivery.position == covered
      and delivery.lost == first - covered
      and every at, byte in delivery.samples { byte == @pushed[start + at] },
  )
}
