// Whole links in a simulated lab, through the package's public names only.
import hoplink { Base, Channel, Headset, Settings }
import hoplink/lab { Lab }

const usual = Settings { link_id: 7, sample_size: 8 }

// A link, and an audit of its stream that's kept apart from the link's own counts.
type Rig {
  lab: Lab,
  base: Base,
  headset: Headset,
  slot: Int = 0,
  pushed: Int = 0,
  received: Int = 0,
  lost: Int = 0,
  gaps: List<(Int, Int)> = [],
  barred: List<Int> = [],
}

fn Rig.new(settings: Settings, seed: Int = 1) -> Rig {
  Rig { lab: Lab.new(seed), base: Base.new(settings), headset: Headset.new(settings) }
}

// A sample's bytes depend on its number, so one that comes after a miscounted gap is noticed.
fn sample(number: Int, size: Int) -> List<u8> {
  List.filled_by(size, at => u8.wrap(((number + 1) * (2 * at + 2_654_435_761)) >> 11))
}

fn Rig.push(edit self, count: Int) {
  for _ in 0..count {
    @headset.push(sample(@pushed, @headset.settings.sample_size))
    @pushed += 1
  }
}

// Offers the base a set to bar, and checks that it takes just those that it can honor.
fn Rig.bar(edit self, channels: [Int]) {
  band = span(0, @base.settings.channel_count - 1)
  if channels.first_where(channel => not band.has(channel)) is some(outside) {
    expect @base.bar(channels) fails :outside_band(named) and named == outside
  } else if band.count(channel => not channels.has(channel)) < @base.settings.min_map_size {
    expect @base.bar(channels) fails :too_few_left
  } else {
    @base.bar(channels)
    @barred = channels
  }

  for channel in 0..64 { expect @base.barred.has(channel) == @barred.has(channel) }
}

// Runs some slots, checks the rules in each, and returns how many of them got a reply.
fn Rig.run(edit self, slots: Int, samples_per_slot: Int = 1) -> Int {
  settings = @base.settings
  var replies = 0
  for slot in @slot..@slot + slots {
    @push(samples_per_slot)
    is_review = slot >= @base.plan.switch_at
    is_answered = @lab.run_slot(slot, edit @base, edit @headset, event => match event {
      :gap(first, length) => {
        expect first == @received + @lost and length > 0
        @gaps.push((first, length))
        @lost += length
      }
      :sample(number, bytes) => {
        expect number == @received + @lost and bytes == sample(number, settings.sample_size)
        @received += 1
      }
    })

    replies += Int(is_answered)
    expect @base.map(slot).size() >= settings.min_map_size
    expect @headset.map(slot).size() >= settings.min_map_size
    if is_review {
      expect not @barred.any(channel => @base.plan.next_map.has(channel))
    }

    if is_answered { expect @headset.plan == @base.plan }
    if @headset.map(slot) == @base.map(slot) {
      expect @headset.channel(slot) == @base.channel(slot)
    }
  }

  @slot += slots
  replies
}

fn Rig.channels_in_use(self) -> List<Int> {
  List.filled_by(64, channel => channel).filter(channel => @base.map(@slot).has(channel))
}

fn span(first: Int, last: Int) -> List<Int> { List.filled_by(last - first + 1, i => first + i) }

test "a quiet lab loses nothing and retires nothing" {
  var rig = Rig.new(usual)
  expect rig.run(2000, samples_per_slot: 8) == 2000
  expect rig.received == 16_000 and rig.channels_in_use() == span(0, 39)
}

test "jammed channels are retired, and come back once they clear" {
  var rig = Rig.new(usual)
  rig.lab.set_loss(10, 29, 1.0)
  _ = rig.run(1000)
  expect rig.channels_in_use() == span(0, 9) + span(30, 39)

  // All that fails now is 40 probes, and the 26 or 27 rescue slots on channel 20.
  expect rig.run(1280) is 1213..=1214
  expect rig.lost == 0

  // Six good probes restore a channel, and then there's a review and its notice.
  rig.lab.set_loss(10, 29, 0.0)
  _ = rig.run(6 * 640 + 128)
  expect rig.channels_in_use() == span(0, 39)
}

test "a link learns on the widest band, however late in its session" {
  var rig = Rig.new(Settings { ..usual, link_id: 0xffff_ffff, channel_count: 64 })

  // The later runs pass 2^16 and 2^32, and come close to the last slot.
  rig.slot = each(0, (1 << 16) - 500, (1 << 32) - 500, (1 << 56) - 10_000)
  rig.lab.set_loss(44, 63, 1.0)
  _ = rig.run(2000)
  expect rig.channels_in_use() == span(0, 43)

  rig.lab.set_loss(44, 63, 0.0)
  _ = rig.run(6 * 1024 + 128)
  expect rig.channels_in_use() == span(0, 63) and rig.lost == 0
}

test "when nearly all are jammed, the map keeps its minimum and the good channels" {
  var rig = Rig.new(usual)
  rig.lab.set_loss(0, 39, 1.0)
  rig.lab.set_loss(31, 33, 0.0)
  _ = rig.run(3000)
  expect rig.channels_in_use().size == 8
  expect span(31, 33).all(channel => rig.channels_in_use().has(channel))
}

test "an outage leaves the map alone, and is one gap of exact length" {
  var rig = Rig.new(usual)
  _ = rig.run(100)
  rig.lab.set_loss(0, 39, 1.0)
  expect rig.run(5000) == 0
  rig.lab.set_loss(0, 39, 0.0)
  expect rig.run(200) == 200

  // 5001 samples were taken before the next reply, and the queue held the last 32.
  expect rig.gaps == [(100, 4969)] and rig.received == 5300 - 4969
  expect rig.channels_in_use() == span(0, 39)
}

test "many outages in a row shrink a clear map, which goes on working and grows back" {
  var rig = Rig.new(usual)
  for _ in 0..10 {
    rig.lab.set_loss(0, 39, 1.0)
    _ = rig.run(200)
    rig.lab.set_loss(0, 39, 0.0)
    _ = rig.run(5)
  }

  expect rig.channels_in_use().size == 8
  expect rig.run(16) >= 1
  expect rig.run(6 * 640 + 128) == 6 * 640 + 128
  expect rig.channels_in_use() == span(0, 39)
}

test "a neighbor on the same clock doesn't keep channels from coming back" {
  neighbor = Headset.new(Settings { ..usual, link_id: usual.link_id + each<u32>(1, 8, 15) })
  var rig = Rig.new(usual)
  rig.lab.set_loss(10, 29, 1.0)
  _ = rig.run(1000)
  expect rig.channels_in_use().size == 20

  for _ in 0..10_000 {
    rig.lab.set_loss(0, 39, 0.0)
    rig.lab.set_loss(neighbor.channel(rig.slot), neighbor.channel(rig.slot), 1.0)
    _ = rig.run(1)
  }

  expect rig.channels_in_use() == span(0, 39)
}

test "ends on different maps meet again with only one rescue channel clear" {
  rescue = each(0, 20, 39)
  var rig = Rig.new(usual)
  rig.lab.set_loss(0, 39, 1.0)
  rig.lab.set_loss(1, 8, 0.0)
  _ = rig.run(3000)
  expect rig.channels_in_use() == span(1, 8)
  stale = rig.headset

  // The base moves on to other channels, and the headset is put back as if it had heard nothing.
  rig.lab.set_loss(1, 8, 1.0)
  rig.lab.set_loss(21, 28, 0.0)
  _ = rig.run(8000 + 7 * each(0..7), samples_per_slot: 0)
  expect rig.channels_in_use() == span(21, 28)
  rig.headset = stale

  // Neither map has a rescue channel, and they have no channel in common.
  rig.lab.set_loss(0, 39, 1.0)
  rig.lab.set_loss(rescue, rescue, 0.0)
  expect rig.run(48) >= 1
  expect rig.headset.map(rig.slot) == rig.base.map(rig.slot)
}

test "a headset that's deaf for a whole announcement misses the change, and recovers" {
  var rig = Rig.new(usual)
  rig.lab.set_loss(1, 19, 1.0)
  while rig.base.plan.next_map.size() == 40 {
    if rig.slot % 64 == 0 { rig.lab.set_loss(0, 39, 1.0) }
    _ = rig.run(1)
    if rig.base.plan.next_map.size() == 40 {
      rig.lab.set_loss(0, 39, 0.0)
      rig.lab.set_loss(1, 19, 1.0)
    }
  }

  expect rig.run(64) == 0
  expect rig.headset.map(rig.slot) != rig.base.map(rig.slot)
  rig.lab.set_loss(0, 0, 0.0)
  expect rig.run(48) >= 1
  expect rig.headset.map(rig.slot) == rig.base.map(rig.slot)
}

test "a headset that misses a bar follows from the next rescue slot" {
  var rig = Rig.new(usual)
  rig.bar(span(8, 39))
  _ = rig.run(200)

  // It hears nothing of the move to a map that has no channel in common with its own.
  rig.lab.set_loss(0, 39, 1.0)
  rig.bar(span(0, 31))
  expect rig.run(200) == 0
  expect rig.channels_in_use() == span(32, 39) and rig.headset.map(rig.slot).has(0)

  rig.lab.set_loss(0, 39, 0.0)
  expect rig.run(16) >= 1
  expect rig.run(100) == 100 and rig.received + rig.lost == rig.pushed
}

// Runs just the slots that README.md says not to skip, and every `stride`th one.
fn Rig.run_sparsely(edit self, slots: Int, stride: Int) {
  end = @slot + slots
  while @slot < end {
    is_unskippable = (@slot + Int(@base.settings.link_id)) % 8 == 0
    if is_unskippable or @slot % stride == 0 { _ = @run(1) } else { @slot += 1 }
  }
}

test "a base that skips all the slots it may still leaves a jammed map" {
  stride = each(2, 5, 16, 1_000_000)
  var rig = Rig.new(usual)
  rig.lab.set_loss(0, 39, 1.0)
  rig.lab.set_loss(1, 8, 0.0)
  rig.run_sparsely(10_000, stride)
  expect rig.channels_in_use() == span(1, 8)

  rig.lab.set_loss(0, 39, 0.0)
  rig.lab.set_loss(1, 8, 1.0)
  rig.run_sparsely(10_000, stride)
  expect rig.channels_in_use() == span(0, 0) + span(9, 39)
  expect rig.headset.map(rig.slot) == rig.base.map(rig.slot)
}

type Step =
  | run(u8)
  | push(u8)
  | sleep(u16)
  | interfere(Channel, Channel, u8)
  | bar(List<u8>)
  | resume_base

test "whatever happens, every sample arrives or is in a gap" (
  link_id: u32,
  shape: [u8; 6],
  steps: List<Step>,
) {
  count = shape[0] % 64 + 1
  var rig = Rig.new(Settings {
    link_id,
    sample_size: shape[1] % 32 + 1,
    channel_count: count,
    min_map_size: shape[2] % count + 1,
    rescue_channels: [shape[3] % count, shape[4] % count, shape[5] % count],
  })

  for step in steps {
    match step {
      :run(slots) => _ = rig.run(slots)
      :push(samples) => rig.push(samples)
      :sleep(slots) => rig.slot += slots
      :interfere(a, b, level) => rig.lab.set_loss(min(a, b), max(a, b), F64(level % 4 + 1) / 4.0)
      :bar(numbers) => rig.bar(numbers.map(number => Int(number % (count + 1))))
      :resume_base => {
        rig.base = Base.new(rig.base.settings, wanted: rig.received + rig.lost)
        rig.barred = []
      }
    }
  }

  // A rescue slot comes within 16 slots, and from then on nothing fails.
  rig.lab.set_loss(0, 63, 0.0)
  expect rig.run(16, samples_per_slot: 0) >= 1
  expect rig.run(100, samples_per_slot: 0) == 100
  expect rig.received + rig.lost == rig.pushed
}
