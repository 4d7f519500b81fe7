// Whole links that learn which channels are spoiled, and recover from what they've missed.
import hoplink { Channel, Headset, Settings }
import ./rig { Rig, settings_from, span }

// The queue holds 32 of these samples, and a reply holds 8.
const large_samples = Settings { link_id: 7, sample_size: 8 }

test "a quiet lab loses nothing and retires nothing" {
  var rig = Rig<Headset>.new(large_samples)
  expect rig.run(2000, samples_per_slot: 8) == 2000
  expect rig.stream.received == 16_000 and rig.channels_in_use() == span(0, 39)
}

test "jammed channels are retired, and come back once they clear" {
  var rig = Rig<Headset>.new(large_samples)
  rig.set_loss(10, 29, 1.0)
  _ = rig.run(1000)
  expect rig.channels_in_use() == span(0, 9) + span(30, 39)

  // All that fails now is 40 probes, and the 26 or 27 rescue slots on channel 20.
  expect rig.run(1280) is 1213..=1214
  expect rig.stream.lost == 0

  // Six good probes restore a channel, and then there's a review and its notice.
  rig.set_loss(10, 29, 0.0)
  _ = rig.run(6 * 640 + 128)
  expect rig.channels_in_use() == span(0, 39)
}

test "a link learns on the widest band, however late in its session" {
  var rig = Rig<Headset>.new(Settings { ..large_samples, link_id: 0xffff_ffff, channel_count: 64 })

  // The later runs pass 2^16 and 2^32, and come close to the last slot.
  rig.slot = each(0, (1 << 16) - 500, (1 << 32) - 500, (1 << 56) - 10_000)
  rig.set_loss(44, 63, 1.0)
  _ = rig.run(2000)
  expect rig.channels_in_use() == span(0, 43)

  rig.set_loss(44, 63, 0.0)
  _ = rig.run(6 * 1024 + 128)
  expect rig.channels_in_use() == span(0, 63) and rig.stream.lost == 0
}

test "when nearly all are jammed, the map keeps its minimum and the good channels" {
  var rig = Rig<Headset>.new(large_samples)
  rig.set_loss(0, 39, 1.0)
  rig.set_loss(31, 33, 0.0)
  _ = rig.run(3000)
  expect rig.channels_in_use().size == 8
  expect span(31, 33).all(channel => rig.channels_in_use().has(channel))
}

test "an outage leaves the map alone, and is one gap of exact length" {
  var rig = Rig<Headset>.new(large_samples)
  _ = rig.run(100)
  rig.set_loss(0, 39, 1.0)
  expect rig.run(5000) == 0
  rig.set_loss(0, 39, 0.0)
  expect rig.run(200) == 200

  // 5001 samples were taken before the next reply, and the queue held the last 32.
  expect rig.stream.gaps == [(100, 4969)] and rig.stream.received == 5300 - 4969
  expect rig.channels_in_use() == span(0, 39)
}

test "many outages in a row shrink a clear map, which goes on working and grows back" {
  var rig = Rig<Headset>.new(large_samples)
  for _ in 0..10 {
    rig.set_loss(0, 39, 1.0)
    _ = rig.run(200)
    rig.set_loss(0, 39, 0.0)
    _ = rig.run(5)
  }

  expect rig.channels_in_use().size == 8
  expect rig.run(16) >= 1
  expect rig.run(6 * 640 + 128) == 6 * 640 + 128
  expect rig.channels_in_use() == span(0, 39)
}

test "ends on different maps meet again with only one rescue channel clear" {
  rescue = each(0, 20, 39)
  var rig = Rig<Headset>.new(large_samples)
  rig.set_loss(0, 39, 1.0)
  rig.set_loss(1, 8, 0.0)
  _ = rig.run(3000)
  expect rig.channels_in_use() == span(1, 8)
  stale = rig.headset

  // The base moves on to other channels, and the headset is put back as if it had heard nothing.
  rig.set_loss(1, 8, 1.0)
  rig.set_loss(21, 28, 0.0)
  _ = rig.run(8000 + 7 * each(0..7), samples_per_slot: 0)
  expect rig.channels_in_use() == span(21, 28)
  rig.headset = stale

  // Neither map has a rescue channel, and they have no channel in common.
  rig.set_loss(0, 39, 1.0)
  rig.set_loss(rescue, rescue, 0.0)
  expect rig.run(48) >= 1
  expect rig.headset.map(rig.slot) == rig.base.map(rig.slot)
}

test "a headset that's deaf for a whole announcement misses the change, and recovers" {
  var rig = Rig<Headset>.new(large_samples)
  rig.set_loss(1, 19, 1.0)
  while rig.base.plan.next_map.size() == 40 {
    if rig.slot % 64 == 0 { rig.set_loss(0, 39, 1.0) }
    _ = rig.run(1)
    if rig.base.plan.next_map.size() == 40 {
      rig.set_loss(0, 39, 0.0)
      rig.set_loss(1, 19, 1.0)
    }
  }

  expect rig.run(64) == 0
  expect rig.headset.map(rig.slot) != rig.base.map(rig.slot)
  rig.set_loss(0, 0, 0.0)
  expect rig.run(48) >= 1
  expect rig.headset.map(rig.slot) == rig.base.map(rig.slot)
}

test "a headset that misses a bar follows from the next rescue slot" {
  var rig = Rig<Headset>.new(large_samples)
  rig.bar(span(8, 39))
  _ = rig.run(200)

  // It hears nothing of the move to a map that has no channel in common with its own.
  rig.set_loss(0, 39, 1.0)
  rig.bar(span(0, 31))
  expect rig.run(200) == 0
  expect rig.channels_in_use() == span(32, 39) and rig.headset.map(rig.slot).has(0)

  rig.set_loss(0, 39, 0.0)
  expect rig.run(16) >= 1
  expect rig.run(100) == 100 and rig.stream.covered == rig.pushed
}

// Runs just the slots that README.md says not to skip, and every `stride`th one.
fn run_sparsely(edit rig: Rig<Headset>, slots: Int, stride: Int) {
  end = rig.slot + slots
  while rig.slot < end {
    is_unskippable = (rig.slot + Int(rig.base.settings.link_id)) % 8 == 0
    if is_unskippable or rig.slot % stride == 0 { _ = rig.run(1) } else { rig.slot += 1 }
  }
}

test "a base that skips all the slots it may still leaves a jammed map" {
  stride = each(2, 5, 16, 1_000_000)
  var rig = Rig<Headset>.new(large_samples)
  rig.set_loss(0, 39, 1.0)
  rig.set_loss(1, 8, 0.0)
  run_sparsely(edit rig, 10_000, stride)
  expect rig.channels_in_use() == span(1, 8)

  rig.set_loss(0, 39, 0.0)
  rig.set_loss(1, 8, 1.0)
  run_sparsely(edit rig, 10_000, stride)
  expect rig.channels_in_use() == span(0, 0) + span(9, 39)
  expect rig.headset.map(rig.slot) == rig.base.map(rig.slot)
}

type Step =
  | run(u8)
  | push(u8)
  | sleep(u16)
  | interfere(Channel, Channel, u8)
  | bar(List<u8>)
  | resume_base

test "whatever happens, every sample arrives or is in a gap" (
  link_id: u32,
  shape: [u8; 6],
  steps: List<Step>,
) {
  var rig = Rig<Headset>.new(settings_from(link_id, shape))
  count = rig.base.settings.channel_count
  for step in steps {
    match step {
      :run(slots) => _ = rig.run(slots)
      :push(samples) => rig.push(samples)
      :sleep(slots) => rig.slot += slots
      :interfere(a, b, level) => rig.set_loss(min(a, b), max(a, b), F64(level % 4 + 1) / 4.0)
      :bar(numbers) => rig.bar(numbers.map(number => Int(number % (count + 1))))
      :resume_base => rig.replace_base(wanted: rig.stream.covered)
    }
  }

  // A rescue slot comes within 16 slots, and from then on nothing fails.
  rig.set_loss(0, 63, 0.0)
  expect rig.run(16, samples_per_slot: 0) >= 1
  expect rig.run(100, samples_per_slot: 0) == 100
  expect rig.stream.covered == rig.pushed
}
