// Whole links whose headset isn't given slot numbers.
import hoplink { Base, ChannelSet, CountingHeadset, Settings }
import ./rig { Rig, members, sample, settings_from, span, usual }

// Returns a link that has streamed from slot 0 through this one.
fn streamed_through(last: Int) -> Rig<CountingHeadset> {
  var rig = Rig<CountingHeadset>.new()
  rig.run_through(last)
  expect rig.headset.slot() == last and rig.stream.covered == last + 1
  rig
}

// Returns the slots within which a reply is due, if the whole band or a rescue channel is clear.
fn time_limit(rig: Rig<CountingHeadset>) -> Int {
  is_half_a_round_out = rig.count is some(count) and (count + 1 - rig.slot).floor_mod(16) == 8
  (for_band, for_rescue) = if is_half_a_round_out { (320, 600) } else { (250, 500) }
  if rig.is_clear.has(false) { for_rescue } else { for_band }
}

test "a headset that's switched on late finds its base's number" {
  var rig = Rig<CountingHeadset>.new(slot: 1_000_000)
  expect not rig.base.is_up(1_000_000) and rig.base.latest_reply is none
  rig.poll_through(1_004_999)
  expect not rig.headset.is_joined() and rig.headset.slot() is none

  slot = rig.reply_by(1_005_249)
  expect rig.base.is_up(slot) and rig.headset.is_joined() and rig.headset.slot() == slot
  expect rig.delivery.0 == 0 and rig.stream.covered > 0
}

test "a headset that misses a slot's beginning, or is told of it twice, is heard again" {
  var rig = streamed_through(999)
  expect not rig.run_slot(beginnings: each(0, 2))
  slot = rig.reply_by(1249)
  expect rig.delivery == (1000, max(slot + 1 - 128 - 1000, 0))
}

test "one clear rescue channel is enough, whenever the headset is switched on" {
  var waiting = Rig<CountingHeadset>.new()
  waiting.clear_only([each(0, 20, 39)])
  for start in 5000..=5287 {
    waiting.poll_through(start - 1)
    var rig = copy waiting
    _ = rig.reply_by(start + 499)
  }
}

test "a short outage leaves the headset joined and the base up, and loses nothing" {
  var rig = streamed_through(999)
  beacons = rig.beacons
  rig.clear_only([])
  for slot in 1000..1100 {
    expect not rig.run_slot() and rig.headset.is_joined() and rig.base.is_up(slot)
  }

  rig.jam_only([])
  expect rig.run_slot() and rig.delivery == (1000, 0) and rig.beacons == beacons
}

test "after a long outage, a headset is back though the rescue channels stay jammed" {
  var rig = streamed_through(999)
  rig.clear_only([])
  rig.run_through(1126)
  expect rig.base.is_up(1126) and rig.headset.is_joined()
  rig.run_through(1127)
  expect not rig.base.is_up(1127) and rig.base.latest_reply == 999 and not rig.headset.is_joined()

  rig.run_through(2999)
  rig.jam_only([0, 20, 39])
  slot = rig.reply_by(3099)
  expect rig.delivery == (1000, slot - 1127)
}

test "a headset joins a new base that counts from 0, and its samples keep their numbers" {
  var rig = streamed_through(4999)
  rig.replace_base(wanted: 0)
  rig.slot = 0
  slot = rig.reply_by(249)
  expect rig.delivery == (0, max(4999, rig.pushed - 128)) and rig.headset.slot() == slot
}

test "a headset that has restarted finds the number, and then refuses the polls" {
  var rig = streamed_through(999)
  rig = Rig { ..rig, headset: CountingHeadset.new(usual), count: none }
  var first_refusal: Int? = none
  for slot in 1000..3000 {
    is_answered = rig.run_slot() catch :restarted {
      first_refusal = first_refusal else slot
      false
    }

    expect not is_answered and rig.base.is_up(slot) == (slot < 1127)
  }

  expect first_refusal is some(slot) and slot <= 1249
}

test "another link's frames, and damaged beacons, leave a headset searching" {
  var ours = Base.new(usual), theirs = Base.new(Settings { ..usual, link_id: 8 })
  var headset = CountingHeadset.new(usual)
  for slot in 0..100_000 {
    headset.begin_slot()
    headset.push(sample(slot, 2))
    _ = ours.poll(slot)
    beacon = ours.beacon(slot) else panic("it's down")
    var damaged = copy beacon.bytes()
    damaged[slot % damaged.size] ^= u8(slot / damaged.size % 255 + 1)
    expect headset.answer(damaged) fails :damaged

    expect headset.answer(theirs.poll(slot).bytes()) fails :damaged
    foreign = theirs.beacon(slot) else panic("it's down")
    expect headset.answer(foreign.bytes()) fails :damaged
    expect not headset.is_joined() and headset.slot() is none
  }
}

test "any slip, anywhere in the search's cycle, is mended in time" {
  clear = each(span(0, 63), [0], [20], [39])

  // The map shrinks to channels 1 to 8, so that it has no rescue channel and few hops are lucky.
  var steady = Rig<CountingHeadset>.new()
  steady.clear_only(span(1, 8))
  steady.run_through(3999)
  expect steady.channels_in_use() == span(1, 8) and steady.headset.slot() == 3999

  for _ in 0..192 {
    _ = steady.run_slot()
    for beginnings in [0, 2, 9, 17, 49, 65] {
      var rig = copy steady
      rig.clear_only(clear)
      _ = rig.run_slot(beginnings: beginnings)
      _ = rig.reply_by(steady.slot + time_limit(rig) - 1)
    }
  }
}

test "an outage of any length is over within 100 slots, with the rescue channels jammed" {
  var jammed = streamed_through(999)
  jammed.clear_only([])

  // The hops' probes and the search repeat together every 1920 slots.
  for _ in 0..128 + 1920 {
    _ = jammed.run_slot()
    var rig = copy jammed
    rig.jam_only([0, 20, 39])
    _ = rig.reply_by(jammed.slot + 99)
  }
}

test "a headset whose map is jammed is heard on three other channels, or on any one" {
  var steady = Rig<CountingHeadset>.new()
  steady.clear_only(span(30, 37))
  steady.run_through(4999)
  expect steady.channels_in_use() == span(30, 37)

  for clear in [span(11, 13)] + List.filled_by(40, channel => span(channel, channel)) {
    var rig = copy steady
    rig.clear_only(clear)
    slot = rig.reply_by(12_999)
    expect rig.delivery == (5000, max(slot - 5127, 0))
  }
}

test "a headset that missed a move to other channels is heard with the rescue channels jammed" {
  settings = Settings { ..usual, channel_count: 12, min_map_size: 4, rescue_channels: [2, 6, 10] }
  var rig = Rig<CountingHeadset>.new(settings)
  rig.bar([0, 1, 2, 3, 4, 5])
  rig.run_through(4999)
  rig.clear_only([])
  rig.run_through(5009)
  rig.bar([6, 7, 8, 9, 10, 11])
  rig.run_through(5199)
  rig.jam_only([2, 6, 10])
  _ = rig.reply_by(7599)
}

test "in a band whose size is a multiple of 7, a headset is heard on the one clear channel" {
  var rig = Rig<CountingHeadset>.new(Settings { ..usual, channel_count: 42 })
  rig.clear_only(span(30, 37))
  rig.run_through(4999)
  rig.clear_only([11])
  expect rig.reply_by(7569) == 7569
  expect rig.delivery == (5000, 2442) and rig.stream.covered == 7474
}

test "a headset whose count is out by half a round is heard on the one clear rescue channel" {
  var rig = Rig<CountingHeadset>.new()
  rig.clear_only(span(1, 8))
  rig.run_through(4154)
  rig.clear_only([20])
  expect not rig.run_slot(beginnings: 9)
  expect rig.reply_by(4713) == 4713
  expect rig.delivery == (4155, 431) and rig.stream.covered == 4618
}

// README.md promises no time for this.
test "a headset that's switched on in slot 5000 is heard though the rescue channels are jammed" {
  var rig = Rig<CountingHeadset>.new()
  rig.poll_through(4999)
  rig.jam_only([0, 20, 39])
  expect rig.reply_by(5359) == 5359
  expect rig.delivery == (0, 232) and rig.stream.covered == 264
}

type Step =
  | run(u8)
  | jam(u64)
  | outage
  | miss(u8)
  | repeat(u8)
  | restart_base(u32)
  | resume_base(u32)

test "whatever happens, the headset is heard again in time, and no sample goes astray" (
  link_id: u32,
  shape: [u8; 6],
  steps: List<Step>,
  last_channel: u8,
) {
  settings = settings_from(link_id, shape)
  count = settings.channel_count
  var history = Rig<CountingHeadset>.new(settings, each(0, (1 << 56) - 1_000_000))
  for step in steps {
    match step {
      :run(slots) => _ = history.run(2 * Int(slots))
      :jam(bits) => history.jam_only(members(ChannelSet { bits }))
      :outage => history.clear_only([])
      :miss(slots) => for _ in 0..=Int(slots) { _ = history.run_slot(beginnings: 0) }
      :repeat(times) => _ = history.run_slot(beginnings: 2 + Int(times))
      :restart_base(slot) => {
        history.replace_base(wanted: 0)
        history.slot = slot
      }
      :resume_base(slot) => {
        history.replace_base(wanted: history.stream.covered)
        history.slot = slot
      }
    }
  }

  for rescue in settings.rescue_channels {
    var rig = copy history
    rig.clear_only([rescue])
    _ = rig.reply_by(rig.slot + time_limit(rig) - 1)
  }

  history.jam_only([])
  _ = history.reply_by(history.slot + time_limit(history) - 1)
  _ = history.run(16)
  expect history.stream.covered == history.pushed

  // Its count is right by now, so after an outage any one channel will do.
  history.clear_only([])
  _ = history.run(128)
  history.clear_only([last_channel % count])
  _ = history.reply_by(history.slot + 200 * Int(count) - 1)
}
