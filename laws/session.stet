// The law for a whole session's stream, with either kind of headset.
//
// A Session can only be made and changed by the functions here, in any order. A frame that's
// refused changes nothing, so it counts as lost. Nothing ties `begin_slot` to the base's slots, so
// those orders cover every late start, slip and search.
import ../link/base { Base }
import ../link/headset { Headset }
import ../link/hop { Slot }
import ../link/queue { SampleNumber }
import ../link/settings { Settings }
import ../link/wire { Refusal }
import ./either_headset { EitherHeadset, Kind }
import ./gaps { ask, gaps_are_exact }

pub type Session {
  base: Base,
  headset: EitherHeadset,

  // The bytes of every sample that this headset has taken.
  pushed: ProofOnly<List<u8>>,

  // How many of those samples have been delivered or reported in a gap, by this base and the ones
  // that it resumed from.
  covered: ProofOnly<Size>,

  // Whether the base has samples from before the headset restarted, or resumed past what it sent.
  is_stale: ProofOnly<Bool>,
}
  claim @base.settings == @headset.inner().settings and holds_end_of(@headset.inner(), @pushed)
  claim if @is_stale { @base.wanted > @headset.inner().first_unsent }

  // This is what the laws in plans.stet and joining.stet require.
  claim @is_stale or @base.wanted == @covered and @base.wanted <= @headset.inner().first_unsent

spec fn holds_end_of(headset: Headset, pushed: [u8]) -> Bool {
  size = Int(headset.settings.sample_size)
  pushed.size == headset.sample_count() * size
    and every at in headset.oldest_queued() * size..pushed.size {
      headset.stream_byte(at) == pushed[at]
    }
}

pub fn Session.new(kind: Kind, settings: Settings) -> Session {
  Session {
    base: Base.new(settings),
    headset: EitherHeadset.new(kind, settings),
    pushed: proof_only([]),
    covered: proof_only(0),
    is_stale: proof_only(false),
  }
}

pub fn Session.restart_headset(edit self, kind: Kind) {
  @headset = EitherHeadset.new(kind, @base.settings)
  @pushed = proof_only([])
  @covered = proof_only(0)
  @is_stale = proof_only(@base.wanted > 0)
}

// The new base's stream begins at any sample that its caller names, whatever the old one got.
pub fn Session.restart_base(edit self, wanted: SampleNumber) {
  @base = Base.new(@base.settings, wanted)
  @covered = proof_only(wanted)
  @is_stale = proof_only(wanted > @headset.inner().first_unsent)
}

// A base that resumes where the last one stopped carries on its stream, so `covered` stays.
pub fn Session.resume_base(edit self) { @base = Base.new(@base.settings, @base.wanted) }

pub fn Session.push(edit self, sample: [u8]) {
  require sample.size == @base.settings.sample_size

  @headset.push(sample)
  @pushed = proof_only(@pushed + sample)
}

pub fn Session.begin_slot(edit self) {
  if edit @headset is :counting(headset) { headset.begin_slot() }
}

// The number that a counting headset takes is exactly the base's. A Headset refuses a beacon.
pub fn Session.hear_beacon(edit self, slot: Slot) {
  claim succeeds and (@base.is_up(slot) or @headset.knows(slot))

  beacon = @base.beacon(slot) else return
  if edit @headset is :counting(headset) { _ = headset.answer(beacon.bytes()) }
}

pub fn Session.lose_poll(edit self, slot: Slot) {
  require slot >= @base.free_slot

  _ = @base.poll(slot)
}

pub fn Session.lose_reply(edit self, slot: Slot) {
  require slot >= @base.free_slot

  claim if old @is_stale { fails } else if (old self).headset.knows(slot) { succeeds }

  _ = ask(edit @base, edit @headset, slot)
}

// Whatever came before, a delivery starts at the first sample that hasn't been delivered or put in
// a gap. Its gap is just the samples that the headset no longer has, and each sample has the bytes
// that were pushed under its number. A stale base gets nothing.
pub fn Session.deliver(edit self, slot: Slot) -> ProofOnly<Bool> fails Refusal {
  require slot >= @base.free_slot

  claim if old @is_stale { fails } else if (old self).headset.knows(slot) { succeeds }
  claim if succeeds { result }

  spec covered = @covered
  spec first = max(covered, @headset.inner().oldest_queued())
  spec size = Int(@base.settings.sample_size)

  delivery = gaps_are_exact(edit @base, edit @headset, slot)
  prove first * size + delivery.samples.size <= @pushed.size

  @covered = proof_only(delivery.position + delivery.lost + delivery.samples.size / size)
  proof_only(
    delivery.position == covered
      and delivery.lost == first - covered
      and every at, byte in delivery.samples { byte == @pushed[first * size + at] },
  )
}
