// The law in session.stet, for a headset that counts slots.
//
// Nothing ties `begin_slot` to the base's slots, so any order of these calls covers every late
// start, slip and search.
import ../link/base { Base }
import ../link/counting_headset { CountingHeadset }
import ../link/hop { Slot }
import ../link/queue { SampleNumber }
import ../link/settings { Settings }
import ../link/wire { Refusal }
import ./session { holds_end_of }

// The last three fields are as in a Session.
pub type CountingSession {
  base: Base,
  headset: CountingHeadset,
  pushed: ProofOnly<List<u8>>,
  covered: ProofOnly<Size>,
  is_stale: ProofOnly<Bool>,
}
  claim @base.settings == @headset.inner().settings and holds_end_of(@headset.inner(), @pushed)
  claim if @is_stale { @base.wanted > @headset.inner().first_unsent }

  // This is what the laws in joining.stet require.
  claim @is_stale or @base.wanted == @covered and @base.wanted <= @headset.inner().first_unsent

pub fn CountingSession.new(settings: Settings) -> CountingSession {
  CountingSession {
    base: Base.new(settings),
    headset: CountingHeadset.new(settings),
    pushed: proof_only([]),
    covered: proof_only(0),
    is_stale: proof_only(false),
  }
}

pub fn CountingSession.restart_headset(edit self) {
  @headset = CountingHeadset.new(@base.settings)
  @pushed = proof_only([])
  @covered = proof_only(0)
  @is_stale = proof_only(@base.wanted > 0)
}

pub fn CountingSession.restart_base(edit self, wanted: SampleNumber) {
  @base = Base.new(@base.settings, wanted)
  @covered = proof_only(wanted)
  @is_stale = proof_only(wanted > @headset.inner().first_unsent)
}

pub fn CountingSession.resume_base(edit self) { @base = Base.new(@base.settings, @base.wanted) }

pub fn CountingSession.begin_slot(edit self) { @headset.begin_slot() }

pub fn CountingSession.push(edit self, sample: [u8]) {
  require sample.size == @base.settings.sample_size

  @headset.push(sample)
  @pushed = proof_only(@pushed + sample)
}

// The number that the headset takes is exactly the base's.
pub fn CountingSession.hear_beacon(edit self, slot: Slot) {
  claim succeeds and (@base.is_up(slot) or @headset.slot() == slot)

  if @base.beacon(slot) is some(beacon) { _ = @headset.answer(beacon.bytes()) }
}

pub fn CountingSession.lose_poll(edit self, slot: Slot) {
  require slot >= @base.free_slot

  _ = @base.poll(slot)
}

pub fn CountingSession.lose_reply(edit self, slot: Slot) {
  require slot >= @base.free_slot

  claim if old @is_stale { fails }

  poll = @base.poll(slot)
  _ = @headset.answer(poll.bytes())
}

// Whatever came before, a delivery starts at the first sample that hasn't been delivered or put in
// a gap. Its gap is just the samples that the headset no longer has, and each sample has the bytes
// that were pushed under its number.
pub fn CountingSession.deliver(edit self, slot: Slot) -> ProofOnly<Bool> fails Refusal {
  require slot >= @base.free_slot

  claim if old @is_stale { fails } else if (old self).headset.slot() == slot { succeeds }
  claim if succeeds { result }

  spec size = Int(@base.settings.sample_size)
  spec first = max(@base.wanted, @headset.inner().oldest_queued())
  spec count = min(@headset.sample_count() - first, 64 / size)

  poll = @base.poll(slot)
  reply = @headset.answer(poll.bytes()) else fail :damaged
  prove reply.bytes().load_le64(1) == first and reply.bytes().size == 13 + count * size

  delivery = @base.receive(reply.bytes())
  spec start = (delivery.position + delivery.lost) * size
  prove start == first * size and delivery.samples.size == count * size
  prove start + delivery.samples.size <= @pushed.size

  spec covered = @covered
  @covered = proof_only(delivery.position + delivery.lost + count)
  proof_only(
    delivery.position == covered
      and delivery.lost == first - covered
      and every at, byte in delivery.samples { byte == @pushed[start + at] },
  )
}
