// The rig that the tests of whole links share. It runs a link in a simulated lab, through the
// package's public names only. `Rig.run_slot` has the checks that every slot of every test gets.
import hoplink { Base, Channel, ChannelSet, Event, Refusal, Settings }
import hoplink/lab { Lab }

// A trait can't be met under an alias, so these come from where they're declared.
import /link/headset { Headset }

pub const usual = Settings { link_id: 7, sample_size: 2 }

// Turns any generated numbers into settings that are in range.
pub fn settings_from(link_id: u32, shape: [u8; 6]) -> Settings {
  count = shape[0] % 64 + 1
  Settings {
    link_id,
    sample_size: shape[1] % 32 + 1,
    channel_count: count,
    min_map_size: shape[2] % count + 1,
    rescue_channels: [shape[3] % count, shape[4] % count, shape[5] % count],
  }
}

pub fn span(first: Int, last: Int) -> List<Int> { List.filled_by(last - first + 1, i => first + i) }

pub fn members(set: ChannelSet) -> List<Int> { span(0, 63).filter(channel => set.has(channel)) }

// A sample's bytes depend on its number, so one that comes after a miscounted gap is noticed.
pub fn sample(number: Int, size: Int) -> List<u8> {
  List.filled_by(size, at => u8.wrap(((number + 1) * (2 * at + 2_654_435_761)) >> 11))
}

// An audit of what a base delivers, which is kept apart from the link's own counts.
pub data Audit {
  sample_size: Int,

  // The number of the first sample that no event has covered.
  covered: Int = 0,
  received: Int = 0,
  lost: Int = 0,

  // Each gap's first sample and length.
  gaps: List<(Int, Int)> = [],
}

// Each event has to start where the last one ended, and each sample has to have its own bytes.
pub fn Audit.add(edit self, event: Event) {
  match event {
    :gap(first, length) => {
      expect first == @covered and length > 0
      @gaps.push((first, length))
      @lost += length
      @covered += length
    }
    :sample(number, bytes) => {
      expect number == @covered and bytes == sample(number, @sample_size)
      @received += 1
      @covered += 1
    }
  }
}

pub data Rig<H: End> {
  base: Base,
  headset: H,

  // The base's number for the slot that's about to run.
  slot: Int,

  // Set losses through the rig, so that it knows which channels are clear.
  lab: Lab,
  is_clear: [Bool; 64] = [true; 64],

  // What the test has given the ends.
  pushed: Int = 0,
  barred: List<Int> = [],

  // What has come of it.
  stream: Audit,
  unanswered: Int = 0,

  // The base's map in the latest slot.
  map: ChannelSet,

  // Each slot in which that map changed, and the channels that the new one lacks.
  changes: List<(Int, List<Int>)> = [],
}

// Returns a link in a clear lab, whose base begins with this slot.
pub fn Rig.new(settings: Settings = usual, slot: Int = 0) -> Rig<H> {
  Rig {
    base: Base.new(settings),
    headset: H.make(settings),
    slot,
    lab: Lab.new(1),
    stream: Audit { sample_size: settings.sample_size },
    map: settings.band(),
  }
}

// Pushes some samples, runs a slot, and returns whether it had a reply. The stream is audited, the
// base's maps are checked here, and the headset is checked by its kind's `exchange`.
pub fn Rig.run_slot(edit self, samples: Int = 1) -> Bool {
  slot = @slot
  @slot += 1
  @push(samples)
  is_review = slot >= @base.plan.switch_at
  is_answered = H.exchange(edit self, slot)
  @unanswered += Int(not is_answered)
  expect is_answered == (@base.latest_reply == slot)

  map = @base.map(slot)
  expect map.size() >= @base.settings.min_map_size
  if is_review {
    expect not @barred.any(channel => @base.plan.next_map.has(channel))
  }

  if map != @map {
    @changes.push((slot, members(@base.settings.band().without(map))))
  }

  @map = map
  is_answered
}

// What the rig needs of a kind of headset.
pub trait End {
  make(settings: Settings) -> Self
  take_sample(edit self, sample: [u8])

  // Runs a slot in the rig's lab, checks the headset, and returns whether a reply got through.
  exchange(edit rig: Rig<Self>, slot: Int) -> Bool fails Refusal
}

pub Headset is End {
  fn make(settings: Settings) -> Headset { Headset.new(settings) }

  fn take_sample(edit self, sample: [u8]) { @push(sample) }

  fn exchange(edit rig: Rig<Headset>, slot: Int) -> Bool {
    is_answered =
      rig.lab.run_slot(slot, edit rig.base, edit rig.headset, event => rig.stream.add(event))
    channel = rig.base.channel(slot)
    is_met = rig.headset.channel(slot) == channel
    if is_met and rig.is_clear[channel] { expect is_answered }
    if is_answered { expect rig.headset.plan == rig.base.plan }
    if rig.headset.map(slot) == rig.base.map(slot) { expect is_met }
    expect rig.headset.map(slot).size() >= rig.base.settings.min_map_size
    is_answered
  }
}

// Runs some slots, and returns how many of them had a reply.
pub fn Rig.run(edit self, slots: Int, samples_per_slot: Int = 1) -> Int {
  var replies = 0
  for _ in 0..slots { replies += Int(@run_slot(samples_per_slot)) }
  replies
}

pub fn Rig.run_through(edit self, last: Int) { _ = @run(last + 1 - @slot) }

pub fn Rig.push(edit self, count: Int) {
  for _ in 0..count {
    @headset.take_sample(sample(@pushed, @base.settings.sample_size))
    @pushed += 1
  }
}

pub fn Rig.set_loss(edit self, first: Channel, last: Channel, loss: F64) {
  @lab.set_loss(first, last, loss)
  @is_clear[first..last + 1].fill(loss == 0.0)
}

// Offers the base a set to bar, and checks that it takes just those that it can honor.
pub fn Rig.bar(edit self, channels: [Int]) {
  band = span(0, @base.settings.channel_count - 1)
  if channels.first_where(channel => not band.has(channel)) is some(outside) {
    expect @base.bar(channels) fails :outside_band(named) and named == outside
  } else if band.count(channel => not channels.has(channel)) < @base.settings.min_map_size {
    expect @base.bar(channels) fails :too_few_left
  } else {
    @base.bar(channels)
    @barred = channels
  }

  for channel in 0..64 { expect @base.barred.has(channel) == @barred.has(channel) }
}

// Puts in a new base, whose stream has to begin at this sample.
pub fn Rig.replace_base(edit self, wanted: Int) {
  @base = Base.new(@base.settings, wanted)
  @barred = []
  @stream.covered = wanted
}

// Returns the base's channel in the slot that's about to run.
pub fn Rig.channel(self) -> Channel { @base.channel(@slot) }

pub fn Rig.channels_in_use(self) -> List<Int> { members(@base.map(@slot)) }
