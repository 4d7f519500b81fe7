// Whole links whose headset isn't given slot numbers, through the package's public names only.
import hoplink { Base, CountingHeadset, Frame, Settings }

const usual = Settings { link_id: 7, sample_size: 2 }

// Sets of channels have a bit for each.
const whole_band = u64.max_value()

fn only(channel: Int) -> u64 { u64(1) << channel }

// A link, its radio, and an audit of its stream that's kept apart from the link's own counts.
type Rig {
  base: Base,
  headset: CountingHeadset,
  slot: Int,
  clear: u64 = whole_band,
  pushed: Int = 0,
  covered: Int = 0,
  beacons: Int = 0,
  transmissions: Int = 0,

  // What the headset should take the latest slot's number to be, if it has ever heard a beacon.
  count: Int? = none,

  // The latest delivery's first sample, and the length of the gap that starts there.
  delivery: (Int, Int) = (0, 0),
}

fn Rig.new(settings: Settings, slot: Int = 0) -> Rig {
  Rig { base: Base.new(settings), headset: CountingHeadset.new(settings), slot }
}

// Returns a link that has streamed from slot 0 up to this one.
fn Rig.streaming(slot: Int) -> Rig {
  var rig = Rig.new(usual)
  rig.run_until(slot)
  expect rig.headset.slot() == slot - 1 and rig.covered == slot
  rig
}

// A sample's bytes depend on its number, so one that comes after a miscounted gap is noticed.
fn sample(number: Int, size: Int) -> List<u8> {
  List.filled_by(size, at => u8.wrap(((number + 1) * (2 * at + 2_654_435_761)) >> 11))
}

// Runs a slot whose beginning is reported this many times, and returns whether it had a reply.
fn Rig.run_slot(edit self, beginnings: Int = 1) -> Bool {
  slot = @slot
  @slot += 1
  for _ in 0..beginnings { @headset.begin_slot() }
  @count = @count.map(count => count + beginnings)
  @headset.push(sample(@pushed, @base.settings.sample_size))
  @pushed += 1

  poll = @base.poll(slot)
  channel = @base.channel(slot)
  is_heard = @headset.channel() == channel and @clear & only(channel) != 0
  if is_heard and (@headset.answer(poll.bytes()) catch :damaged { none }) is some(reply) {
    @transmissions += 1
    @deliver(reply)
    expect @headset.slot() == slot and @base.is_up(slot)
  }

  if @base.beacon(slot) is some(beacon) {
    @beacons += 1
    expect not @base.is_up(slot) and beacon.bytes().size <= 77
    if is_heard {
      expect @headset.answer(beacon.bytes()) is none and @headset.slot() == slot
      @count = slot
    }
  }

  @base.latest_reply == slot
}

fn Rig.deliver(edit self, reply: Frame) {
  @delivery = (@covered, 0)
  for event in @base.receive(reply.bytes()) {
    match event {
      :gap(first, length) => {
        expect first == @covered and length > 0
        @delivery = (first, length)
        @covered += length
      }
      :sample(number, bytes) => {
        expect number == @covered and bytes == sample(number, @base.settings.sample_size)
        @covered += 1
      }
    }
  }
}

fn Rig.run_until(edit self, slot: Int) {
  while @slot < slot { _ = @run_slot() }
}

// Runs just the base, as if the headset were off.
fn Rig.poll_until(edit self, slot: Int) {
  for polled in @slot..slot { _ = @base.poll(polled) }
  @slot = slot
}

// Runs up to the next reply, which has to come by this slot, and returns the slot that it came in.
fn Rig.reply_by(edit self, last: Int) -> Int {
  while not @run_slot() { expect @slot <= last }
  @slot - 1
}

// Returns the slots within which a reply is due, if the whole band or a rescue channel is clear.
fn Rig.limit(self) -> Int {
  is_half_a_round_out = @count is some(count) and (count + 1 - @slot).floor_mod(16) == 8
  (for_band, for_rescue) = if is_half_a_round_out { (320, 600) } else { (250, 500) }
  if @clear == whole_band { for_band } else { for_rescue }
}

test "a headset that's switched on late finds its base's number" {
  var rig = Rig.new(usual, 1_000_000)
  expect not rig.base.is_up(1_000_000) and rig.base.latest_reply is none
  rig.poll_until(1_005_000)
  expect not rig.headset.is_joined() and rig.headset.slot() is none

  slot = rig.reply_by(1_005_249)
  expect rig.base.is_up(slot) and rig.headset.is_joined() and rig.headset.slot() == slot
  expect rig.delivery.0 == 0 and rig.covered > 0
}

test "a headset that misses a slot's beginning, or is told of it twice, is heard again" {
  var rig = Rig.streaming(1000)
  expect not rig.run_slot(beginnings: each(0, 2))
  slot = rig.reply_by(1249)
  expect rig.delivery == (1000, max(slot + 1 - 128 - 1000, 0))
}

test "one clear rescue channel is enough, whenever the headset is switched on" {
  var waiting = Rig.new(usual)
  waiting.clear = only(each(0, 20, 39))
  for start in 5000..=5287 {
    waiting.poll_until(start)
    var rig = copy waiting
    _ = rig.reply_by(start + 499)
  }
}

test "a short outage leaves the headset joined and the base up, and loses nothing" {
  var rig = Rig.streaming(1000)
  beacons = rig.beacons
  rig.clear = 0
  for slot in 1000..1100 {
    expect not rig.run_slot() and rig.headset.is_joined() and rig.base.is_up(slot)
  }

  rig.clear = whole_band
  expect rig.run_slot() and rig.delivery == (1000, 0) and rig.beacons == beacons
}

test "after a long outage, a headset is back though the rescue channels stay jammed" {
  var rig = Rig.streaming(1000)
  rig.clear = 0
  rig.run_until(1127)
  expect rig.base.is_up(1126) and rig.headset.is_joined()
  rig.run_until(1128)
  expect not rig.base.is_up(1127) and rig.base.latest_reply == 999 and not rig.headset.is_joined()

  rig.run_until(3000)
  rig.clear = ~(only(0) | only(20) | only(39))
  slot = rig.reply_by(3099)
  expect rig.delivery == (1000, slot - 1127)
}

test "a headset joins a new base that counts from 0, and its samples keep their numbers" {
  var rig = Rig.streaming(5000)
  rig = Rig { ..rig, base: Base.new(usual), slot: 0, covered: 0 }
  slot = rig.reply_by(249)
  expect rig.delivery == (0, max(4999, rig.pushed - 128)) and rig.headset.slot() == slot
}

test "a headset that has restarted finds the number, and then refuses the polls" {
  var rig = Rig.streaming(1000)
  rig = Rig { ..rig, headset: CountingHeadset.new(usual), transmissions: 0 }
  var first_refusal: Int? = none
  for slot in 1000..3000 {
    _ = rig.run_slot() catch :restarted {
      first_refusal = first_refusal else slot
      false
    }

    expect rig.base.is_up(slot) == (slot < 1127)
  }

  expect first_refusal is some(slot) and slot <= 1249
  expect rig.transmissions == 0
}

test "another link's frames, and damaged beacons, leave a headset searching" {
  var ours = Base.new(usual), theirs = Base.new(Settings { ..usual, link_id: 8 })
  var headset = CountingHeadset.new(usual)
  for slot in 0..100_000 {
    headset.begin_slot()
    headset.push(sample(slot, 2))
    _ = ours.poll(slot)
    beacon = ours.beacon(slot) else panic("it's down")
    var damaged = copy beacon.bytes()
    damaged[slot % damaged.size] ^= u8(slot / damaged.size % 255 + 1)
    expect headset.answer(damaged) fails :damaged

    expect headset.answer(theirs.poll(slot).bytes()) fails :damaged
    foreign = theirs.beacon(slot) else panic("it's down")
    expect headset.answer(foreign.bytes()) fails :damaged
    expect not headset.is_joined() and headset.slot() is none
  }
}

test "any slip, anywhere in the search's cycle, is mended in time" {
  clear = each(whole_band, only(0), only(20), only(39))

  // The map shrinks to channels 1 to 8, so that it has no rescue channel and few hops are lucky.
  var steady = Rig.new(usual)
  steady.clear = 0x1fe
  steady.run_until(4000)
  expect steady.base.map(4000).bits == 0x1fe and steady.headset.slot() == 3999

  for _ in 0..192 {
    _ = steady.run_slot()
    for beginnings in [0, 2, 9, 17, 49, 65] {
      var rig = copy steady
      rig.clear = clear
      _ = rig.run_slot(beginnings)
      _ = rig.reply_by(steady.slot + rig.limit() - 1)
    }
  }
}

test "an outage of any length is over within 100 slots, with the rescue channels jammed" {
  var jammed = Rig.streaming(1000)
  jammed.clear = 0

  // The hops' probes and the search repeat together every 1920 slots.
  for _ in 0..128 + 1920 {
    _ = jammed.run_slot()
    var rig = copy jammed
    rig.clear = ~(only(0) | only(20) | only(39))
    _ = rig.reply_by(jammed.slot + 99)
  }
}

test "a headset whose map is jammed is heard on three other channels, or on any one" {
  var steady = Rig.new(usual)
  steady.clear = 0xff << 30
  steady.run_until(5000)
  expect steady.base.map(5000).bits == steady.clear

  for clear in [only(11) | only(12) | only(13)] + List.filled_by(40, only) {
    var rig = copy steady
    rig.clear = clear
    slot = rig.reply_by(12_999)
    expect rig.delivery == (5000, max(slot - 5127, 0))
  }
}

test "a headset that missed a move to other channels is heard with the rescue channels jammed" {
  settings = Settings { ..usual, channel_count: 12, min_map_size: 4, rescue_channels: [2, 6, 10] }
  var rig = Rig.new(settings)
  rig.base.bar([0, 1, 2, 3, 4, 5])
  rig.run_until(5000)
  rig.clear = 0
  rig.run_until(5010)
  rig.base.bar([6, 7, 8, 9, 10, 11])
  rig.run_until(5200)
  rig.clear = ~(only(2) | only(6) | only(10))
  _ = rig.reply_by(7599)
}

type Step =
  | run(u8)
  | jam(u64)
  | outage
  | miss(u8)
  | repeat(u8)
  | restart_base(u32)
  | resume_base(u32)

test "whatever happens, the headset is heard again in time, and no sample goes astray" (
  link_id: u32,
  shape: [u8; 6],
  steps: List<Step>,
  last_channel: u8,
) {
  count = shape[0] % 64 + 1
  settings = Settings {
    link_id,
    sample_size: shape[1] % 32 + 1,
    channel_count: count,
    min_map_size: shape[2] % count + 1,
    rescue_channels: [shape[3] % count, shape[4] % count, shape[5] % count],
  }

  var history = Rig.new(settings, each(0, (1 << 56) - 1_000_000))
  for step in steps {
    match step {
      :run(slots) => history.run_until(history.slot + 2 * Int(slots))
      :jam(channels) => history.clear = ~channels
      :outage => history.clear = 0
      :miss(slots) => for _ in 0..=Int(slots) { _ = history.run_slot(beginnings: 0) }
      :repeat(times) => _ = history.run_slot(beginnings: 2 + Int(times))
      :restart_base(slot) => history = Rig { ..history, base: Base.new(settings), slot, covered: 0 }
      :resume_base(slot) => {
        history = Rig { ..history, base: Base.new(settings, wanted: history.covered), slot }
      }
    }
  }

  for rescue in settings.rescue_channels {
    var rig = copy history
    rig.clear = only(rescue)
    _ = rig.reply_by(rig.slot + rig.limit() - 1)
  }

  history.clear = whole_band
  _ = history.reply_by(history.slot + history.limit() - 1)
  history.run_until(history.slot + 16)
  expect history.covered == history.pushed

  // Its count is right by now, so after an outage any one channel will do.
  history.clear = 0
  history.run_until(history.slot + 128)
  history.clear = only(last_channel % count)
  _ = history.reply_by(history.slot + 200 * Int(count) - 1)
}
