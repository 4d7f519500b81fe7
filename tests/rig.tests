// The rig that the tests of whole links share. It runs a link in a simulated lab, through the
// package's public names only. `Rig.run_slot` has the checks that every slot of every test gets.
import hoplink { Base, Channel, ChannelSet, Event, Refusal, Settings }
import hoplink/lab { Lab }

// A trait can't be met under an alias, so these come from where they're declared.
import /link/counting_headset { CountingHeadset }
import /link/headset { Headset }

pub const usual = Settings { link_id: 7, sample_size: 2 }

// Turns any generated numbers into settings that are in range.
pub fn settings_from(link_id: u32, shape: [u8; 6]) -> Settings {
  count = shape[0] % 64 + 1
  Settings {
    link_id,
    sample_size: shape[1] % 32 + 1,
    channel_count: count,
    min_map_size: shape[2] % count + 1,
    rescue_channels: [shape[3] % count, shape[4] % count, shape[5] % count],
  }
}

pub fn span(first: Int, last: Int) -> List<Int> { List.filled_by(last - first + 1, i => first + i) }

pub fn members(set: ChannelSet) -> List<Int> { span(0, 63).filter(channel => set.has(channel)) }

// A sample's bytes depend on its number, so one that comes after a miscounted gap is noticed.
pub fn sample(number: Int, size: Int) -> List<u8> {
  List.filled_by(size, at => u8.wrap(((number + 1) * (2 * at + 2_654_435_761)) >> 11))
}

// An audit of what a base delivers, which is kept apart from the link's own counts.
pub data Audit {
  sample_size: Int,

  // The number of the first sample that no event has covered.
  covered: Int = 0,
  received: Int = 0,
  lost: Int = 0,

  // Each gap's first sample and length.
  gaps: List<(Int, Int)> = [],
}

// Each event has to start where the last one ended, and each sample has to have its own bytes.
pub fn Audit.add(edit self, event: Event) {
  match event {
    :gap(first, length) => {
      expect first == @covered and length > 0
      @gaps.push((first, length))
      @lost += length
      @covered += length
    }
    :sample(number, bytes) => {
      expect number == @covered and bytes == sample(number, @sample_size)
      @received += 1
      @covered += 1
    }
  }
}

pub data Rig<H: End> {
  base: Base,
  headset: H,

  // The base's number for the slot that's about to run.
  slot: Int,

  // Set losses through the rig, so that it knows which channels are clear.
  lab: Lab,
  is_clear: [Bool; 64] = [true; 64],

  // What the test has given the ends.
  pushed: Int = 0,
  barred: List<Int> = [],

  // What a CountingHeadset should take the latest slot's number to be, if it has heard a beacon.
  count: Int? = none,

  // What has come of it.
  stream: Audit,
  unanswered: Int = 0,
  beacons: Int = 0,

  // Where the latest delivery started, and the length of the gap that it had there.
  delivery: (Int, Int) = (0, 0),

  // The base's map in the latest slot.
  map: ChannelSet,

  // Each slot in which that map changed, and the channels that the new one lacks.
  changes: List<(Int, List<Int>)> = [],
}

// Returns a link in a clear lab, whose base begins with this slot.
pub fn Rig.new(settings: Settings = usual, slot: Int = 0) -> Rig<H> {
  Rig {
    base: Base.new(settings),
    headset: H.make(settings),
    slot,
    lab: Lab.new(1),
    stream: Audit { sample_size: settings.sample_size },
    map: settings.band(),
  }
}

// Pushes some samples, runs a slot, and returns whether it had a reply. The stream is audited, the
// base is checked here, and the headset is checked by its kind's `exchange`.
//
// A CountingHeadset is told `beginnings` times that the slot has begun, so any but 1 is a slip.
pub fn Rig.run_slot(edit self, samples: Int = 1, beginnings: Int = 1) -> Bool {
  slot = @slot
  @begin_slot(samples, beginnings)

  is_review = slot >= @base.plan.switch_at
  (covered, lost) = (@stream.covered, @stream.lost)
  is_answered = H.exchange(edit self, slot)
  expect is_answered == (@base.latest_reply == slot)
  if is_answered {
    expect @base.is_up(slot)
    @delivery = (covered, @stream.lost - lost)
  } else {
    @unanswered += 1
  }

  if @base.beacon(slot) is some(beacon) {
    expect not @base.is_up(slot) and beacon.bytes().size <= 77
    @beacons += 1
  }

  map = @base.map(slot)
  expect map.size() >= @base.settings.min_map_size
  if is_review {
    expect not @barred.any(channel => @base.plan.next_map.has(channel))
  }

  if map != @map {
    @changes.push((slot, members(@base.settings.band().without(map))))
  }

  @map = map
  is_answered
}

fn Rig.begin_slot(edit self, samples: Int, beginnings: Int) {
  @slot += 1
  for _ in 0..beginnings { @headset.tick() }
  @count = @count.map(count => count + beginnings)
  @push(samples)
}

// What the rig needs of a kind of headset.
pub trait End {
  make(settings: Settings) -> Self
  tick(edit self)
  take_sample(edit self, sample: [u8])

  // Runs a slot in the rig's lab, checks the headset, and returns whether a reply got through.
  exchange(edit rig: Rig<Self>, slot: Int) -> Bool fails Refusal
}

pub Headset is End {
  fn make(settings: Settings) -> Headset { Headset.new(settings) }

  fn tick(edit self) {}

  fn take_sample(edit self, sample: [u8]) { @push(sample) }

  fn exchange(edit rig: Rig<Headset>, slot: Int) -> Bool {
    is_answered =
      rig.lab.run_slot(slot, edit rig.base, edit rig.headset, event => rig.stream.add(event))
    channel = rig.base.channel(slot)
    is_met = rig.headset.channel(slot) == channel
    if is_met and rig.is_clear[channel] { expect is_answered }
    if is_answered { expect rig.headset.plan == rig.base.plan }
    if rig.headset.map(slot) == rig.base.map(slot) { expect is_met }
    expect rig.headset.map(slot).size() >= rig.base.settings.min_map_size
    is_answered
  }
}

pub CountingHeadset is End {
  fn make(settings: Settings) -> CountingHeadset { CountingHeadset.new(settings) }

  fn tick(edit self) { @begin_slot() }

  fn take_sample(edit self, sample: [u8]) { @push(sample) }

  fn exchange(edit rig: Rig<CountingHeadset>, slot: Int) -> Bool {
    var base = copy rig.base, headset = copy rig.headset
    is_answered = rig.lab.run_counted_slot(
      slot,
      edit rig.base,
      edit rig.headset,
      event => rig.stream.add(event),
    )
    channel = rig.base.channel(slot)
    is_heard = headset.channel() == channel and rig.is_clear[channel]
    if is_heard { expect is_answered == (rig.count == slot) }
    if is_answered { expect rig.headset.slot() == slot }

    // The lab wouldn't show a reply that the base refused, so copies of the ends show there's none.
    if is_heard and not is_answered {
      expect headset.answer(base.poll(slot).bytes()) fails :damaged
      if base.beacon(slot) is some(beacon) {
        expect headset.answer(beacon.bytes()) is none and rig.headset.slot() == slot
      }
    }

    if rig.headset.slot() == slot { rig.count = slot }
    is_answered
  }
}

// Runs some slots, and returns how many of them had a reply.
pub fn Rig.run(edit self, slots: Int, samples_per_slot: Int = 1) -> Int {
  var replies = 0
  for _ in 0..slots { replies += Int(@run_slot(samples_per_slot)) }
  replies
}

pub fn Rig.run_through(edit self, last: Int) { _ = @run(last + 1 - @slot) }

// Runs just the base, as if the headset were off.
pub fn Rig.poll_through(edit self, last: Int) {
  for slot in @slot..=last { _ = @base.poll(slot) }
  @slot = last + 1
}

// Runs just the headset, as if the base were off.
pub fn Rig.pause_through(edit self, last: Int) {
  for _ in @slot..=last { @begin_slot(samples: 1, beginnings: 1) }
}

// Runs up to the next reply, which has to come by this slot, and returns the slot that it came in.
pub fn Rig.reply_by(edit self, last: Int) -> Int {
  while not @run_slot() { expect @slot <= last }
  @slot - 1
}

pub fn Rig.push(edit self, count: Int) {
  for _ in 0..count {
    @headset.take_sample(sample(@pushed, @base.settings.sample_size))
    @pushed += 1
  }
}

pub fn Rig.set_loss(edit self, first: Channel, last: Channel, loss: F64) {
  @lab.set_loss(first, last, loss)
  @is_clear[first..last + 1].fill(loss == 0.0)
}

// Jams these channels, and clears the rest.
pub fn Rig.jam_only(edit self, channels: [Int]) {
  @set_loss(0, 63, 0.0)
  for channel in channels { @set_loss(channel, channel, 1.0) }
}

// Clears these channels, and jams the rest.
pub fn Rig.clear_only(edit self, channels: [Int]) {
  @set_loss(0, 63, 1.0)
  for channel in channels { @set_loss(channel, channel, 0.0) }
}

// Offers the base a set to bar, and checks that it takes just those that it can honor.
pub fn Rig.bar(edit self, channels: [Int]) {
  band = span(0, @base.settings.channel_count - 1)
  if channels.first_where(channel => not band.has(channel)) is some(outside) {
    expect @base.bar(channels) fails :outside_band(named) and named == outside
  } else if band.count(channel => not channels.has(channel)) < @base.settings.min_map_size {
    expect @base.bar(channels) fails :too_few_left
  } else {
    @base.bar(channels)
    @barred = channels
  }

  for channel in 0..64 { expect @base.barred.has(channel) == @barred.has(channel) }
}

// Puts in a new base, whose stream has to begin at this sample.
pub fn Rig.replace_base(edit self, wanted: Int) {
  @base = Base.new(@base.settings, wanted)
  @barred = []
  @stream.covered = wanted
}

// Returns the base's channel in the slot that's about to run.
pub fn Rig.channel(self) -> Channel { @base.channel(@slot) }

pub fn Rig.channels_in_use(self) -> List<Int> { members(@base.map(@slot)) }
