// A headset that isn't given slot numbers. It counts the slots' beginnings, sets its count from its
// base's beacons, and searches for the base when it hasn't heard it lately.
import ./channels { Channel }
import ./contact { is_in_contact }
import ./headset { Headset }
import ./hop { Slot }
import ./search { CountOrigin, search_channel, search_slots }
import ./settings { Settings }
import ./wire { Frame, Refusal }

pub type CountingHeadset {
  headset: Headset,

  // What it takes this slot's number to be. Until it has heard its base, this only paces the
  // search.
  count: Slot = 0,

  // The count when it last took a frame.
  heard_at: Slot? = none,
}
  claim if @heard_at is some(heard) { heard <= @count }

pub fn CountingHeadset.new(settings: Settings) -> CountingHeadset {
  claim result.silence() is none and identical(result.inner(), Headset.new(settings))
  claim never allocates

  CountingHeadset { headset: Headset.new(settings) }
}

// Queues a sample, as `Headset.push` does, whether it's joined or searching.
pub fn CountingHeadset.push(edit self, sample: [u8]) {
  require sample.size == @headset.settings.sample_size

  claim @own_count() == (old self).own_count() and @silence() == (old self).silence()
  claim never allocates

  @headset.push(sample)
}

// Returns how many samples have been pushed.
pub fn CountingHeadset.sample_count(self) -> Size { @headset.sample_count() }

// Call this as each slot begins, before asking for its channel.
pub fn CountingHeadset.begin_slot(edit self) {
  spec before = old self
  claim identical(@inner(), before.inner())
  claim if before.own_count() < 1 << 56 {
    @own_count() == before.own_count() + 1 and match before.silence() {
      some(slots) => @silence() == slots + 1
      none => @silence() is none
    }
  } else {
    @silence() is none and @own_count() % 192 == (before.own_count() + 1) % 192
  }

  claim never panics
  claim never allocates

  if Slot.of(@count + 1) is some(next) {
    @count = next
  } else {
    // No base has a later slot, so the count is wrong. The search keeps its place.
    @heard_at = none
    @count = (@count + 1) % search_slots
  }
}

// Returns whether it has taken a frame from its base in this slot, or in the 127 before by its own
// count. If not, it's searching.
pub fn CountingHeadset.is_joined(self) -> Bool {
  claim result == (@silence() is some(slots) and slots <= 127)
  claim never panics
  claim never allocates

  is_in_contact(@heard_at, @count)
}

// Returns this slot's number, or none while it's searching.
pub fn CountingHeadset.slot(self) -> Slot? {
  claim if @is_joined() { result == @own_count() } else { result is none }
  claim never panics
  claim never allocates

  if @is_joined() { @count } else { none }
}

// Returns the channel on which to listen in this slot, and to reply.
pub fn CountingHeadset.channel(self) -> Channel {
  claim if @slot() is some(slot) { result == @inner().channel(slot) }
  claim result < @inner().settings.channel_count
  claim never panics
  claim never allocates

  if @is_joined() { return @headset.channel(@count) }
  origin: CountOrigin = if @heard_at is none { :arbitrary } else { :beacon }
  search_channel(@headset.settings, @headset.map(@count), @count, origin)
}

// Takes a frame that was heard in this slot. Returns the reply to a poll, or none for a beacon. If
// it fails, send nothing.
pub fn CountingHeadset.answer(edit self, frame: [u8]) -> Frame? fails Refusal {
  spec before = old self
  spec settings = before.inner().settings
  claim if fails { identical(self, before) } else { @silence() == 0 }

  // It takes every beacon of its link, whatever it thought before, and changes only its count.
  claim every slot: Slot {
    if wire.is_beacon(settings, slot, frame) { succeeds and result is none and @slot() == slot }
  }

  claim if succeeds and result is none {
    wire.is_beacon(settings, @own_count(), frame) and identical(@inner(), before.inner())
  }

  // It transmits only in reply to a good poll, which has to fit a count that came from its base.
  claim if succeeds and result is not none {
    before.silence() is not none
      and @own_count() == before.own_count()
      and frame.size == 30
      and wire.is_poll(settings, @own_count(), frame, wire.Poll {
        wanted: Int(frame.load_le64(1)),
        plan: @inner().plan,
      })
  }

  claim never panics
  claim never allocates

  if wire.decode_beacon(@headset.settings, frame) is some(slot) {
    @count = slot
    @heard_at = slot
    return none
  }

  // A poll doesn't say its slot, so with no number it can't be told from noise.
  if @heard_at is none { fail :damaged }
  reply = @headset.answer(@count, frame)
  @heard_at = @count
  reply
}

// The claims describe its state in these terms.

// The ordinary headset that holds its plan and its samples.
pub spec fn CountingHeadset.inner(self) -> Headset { @headset }

pub spec fn CountingHeadset.own_count(self) -> Slot { @count }

// How many slots it has counted since it last took a frame.
pub spec fn CountingHeadset.silence(self) -> Int? {
  if @heard_at is some(heard) { @count - heard } else { none }
}
