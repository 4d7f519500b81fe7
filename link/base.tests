import crc
import /tests/events { events }
import ./headset { Headset }
import ./queue

const usual = Settings { link_id: 7, sample_size: 2 }

fn push_samples(edit headset: Headset, count: Int) {
  for _ in 0..count { headset.push(u16.wrap(headset.sample_count()).le_bytes()) }
}

fn reply_in(slot: Slot, edit base: Base, edit headset: Headset) -> Frame {
  poll = base.poll(slot)
  headset.answer(slot, poll.bytes())
}

test "a reply that's lost is sent again" {
  var base = Base.new(usual), headset = Headset.new(usual)
  push_samples(edit headset, 2)
  _ = reply_in(0, edit base, edit headset)
  second = reply_in(1, edit base, edit headset)
  expect events(base.receive(second.bytes())) == ["0 is 0", "1 is 1"]
  third = reply_in(2, edit base, edit headset)
  expect events(base.receive(third.bytes())).is_empty()
}

test "a gap leaves out samples that arrived but were dropped before the headset knew" {
  var base = Base.new(usual), headset = Headset.new(usual)
  push_samples(edit headset, 3)
  first = reply_in(0, edit base, edit headset)
  expect events(base.receive(first.bytes())).size == 3

  // The queue holds 128, so it drops the three that arrived, and five more.
  push_samples(edit headset, 133)
  second = reply_in(1, edit base, edit headset)
  expect events(base.receive(second.bytes()))[..2] == ["5 lost from 3", "8 is 8"]
  expect base.wanted == 40
}

test "a reply that's heard twice or late delivers nothing" {
  var base = Base.new(usual), headset = Headset.new(usual)
  push_samples(edit headset, 1)
  reply = reply_in(0, edit base, edit headset)
  _ = base.receive(reply.bytes())
  expect base.receive(reply.bytes()) fails :unexpected
  _ = base.poll(1)
  expect base.receive(reply.bytes()) fails :damaged
}

test "a reply can't turn the stream back" {
  var base = Base { ..Base.new(usual), wanted: 1 }
  _ = base.poll(0)
  reply = wire.encode_reply(usual, 0, queue.Queue.new(2))
  expect base.receive(reply.bytes()) fails :malformed
}

// Returns a reply for slot 0, with one sample that has this number.
fn reply_from(first: u64) -> List<u8> {
  context = [u8(7), 0, 0, 0, 2, 40, 8, 0, 20, 39, 0, 0, 0, 0, 0, 0, 0, 0]
  body = concat(["R", first.le_bytes(), "ab"])
  concat([body, crc.crc32c(crc.crc32c(0, context), body).le_bytes()])
}

test "a reply can't run past the last sample's number" {
  var base = Base.new(usual)
  _ = base.poll(0)
  expect base.receive(reply_from(1 << 56)) fails :malformed
  expect base.receive(reply_from((1 << 56) - 1)).lost == (1 << 56) - 1
  expect base.wanted == 1 << 56
}

test "a reply before any poll, or a second empty one, is unexpected" {
  var base = Base.new(usual)
  reply = wire.encode_reply(usual, 0, queue.Queue.new(2))
  expect base.receive(reply.bytes()) fails :unexpected
  _ = base.poll(0)
  expect events(base.receive(reply.bytes())).is_empty()
  expect base.receive(reply.bytes()) fails :unexpected
}

test "a base is up in the slot of a reply and for the 127 after, whether or not it polls" {
  first = each(0, 1000, (1 << 56) - 128)
  is_polling = each(false, true)
  var base = Base.new(usual), headset = Headset.new(usual)
  expect not base.is_up(first) and base.latest_reply is none

  reply = reply_in(first, edit base, edit headset)
  expect base.receive(reply.bytes()[1..]) fails :damaged
  expect not base.is_up(first) and base.latest_reply is none

  _ = base.receive(reply.bytes())
  for later in 0..=128 {
    if is_polling and later > 0 { _ = base.poll(first + later) }
    expect base.is_up(first + later) == (later <= 127) and base.latest_reply == first
  }
}

test "a base has a beacon just while it's down, which a headset that's given numbers refuses" {
  var base = Base.new(usual), headset = Headset.new(usual)
  for slot in 0..300 {
    reply = reply_in(slot, edit base, edit headset)
    if slot == 100 { _ = base.receive(reply.bytes()) }
    expect (base.beacon(slot) is none) == (100 <= slot <= 227)
    if base.beacon(slot) is some(beacon) {
      expect wire.decode_beacon(usual, beacon.bytes()) == slot
      expect headset.answer(slot, beacon.bytes()) fails :damaged
    }
  }
}

test "a channel that fails is retired 64 slots after the review that finds it" {
  var base = Base.new(usual), headset = Headset.new(usual)
  var slot = 0
  while base.plan.next_map.has(5) {
    reply = reply_in(slot, edit base, edit headset)
    if base.channel(slot) != 5 { _ = base.receive(reply.bytes()) }
    slot += 1
  }

  review = slot - 1
  expect base.score(5) >= 5 and review % 64 == 0
  expect base.map(review + 63).size() == 40 and base.map(review + 64).size() == 39
  expect headset.plan == base.plan
}

test "a reply is a success for its channel, whatever it carries" {
  // The reply has no samples, or some, or a gap before them.
  pushed = each(0, 1, 200)
  settings = Settings { ..usual, channel_count: 1, min_map_size: 1, rescue_channels: [0, 0, 0] }
  var base = Base.new(settings), headset = Headset.new(settings)
  _ = base.poll(0)
  for slot in 1..=8 {
    push_samples(edit headset, pushed)
    reply = reply_in(slot, edit base, edit headset)
    expect base.score(0) == 1
    expect (base.receive(reply.bytes()).lost > 0) == (pushed == 200)
  }

  // Those eight successes have pushed the failure out.
  expect base.score(0) == 0
  _ = base.poll(9)
  expect base.score(0) == 0
}

test "an unanswered poll is one failure, which is counted at the next poll" {
  next_slot = each(4, 5, 1000, 1 << 50)
  var base = Base.new(usual)
  _ = base.poll(3)
  used = base.channel(3)
  expect base.score(used) == 0
  _ = base.poll(next_slot)
  for channel in 0..64 { expect base.score(channel) == Int(channel == used) }
}

test "a new set of barred channels replaces the old one" {
  var base = Base.new(usual)
  expect base.barred.bits == 0
  base.bar([3, 0, 3])
  expect base.barred.bits == 0b1001
  base.bar([39])
  expect base.barred.bits == 1 << 39
  base.bar([])
  expect base.barred.bits == 0
}

test "a set with a channel outside the band is refused, and changes nothing" {
  count = each<u8>(40, 64)
  outside = each(Int(count), 64, 65, 256, -1, Int.max_value(), Int.min_value())
  var base = Base.new(Settings { ..usual, channel_count: count })
  base.bar([count - 1])
  before = base
  expect base.bar([5, outside, 99]) fails :outside_band(named) and named == outside
  expect base == before
}

test "a set has to leave enough channels for the smallest map" {
  (count, minimum) = each<(u8, u8)>((40, 8), (40, 40), (64, 1), (1, 1))
  var base = Base.new(Settings {
    ..usual,
    channel_count: count,
    min_map_size: minimum,
    rescue_channels: [0, 0, 0],
  })

  // A channel that's listed twice counts once.
  most = List.filled_by(count - minimum, channel => channel)
  base.bar(most + most)
  before = base
  expect base.bar(most + [count - 1]) fails :too_few_left
  expect base.bar(most + [count - 1, count]) fails :outside_band(_)
  expect base == before

  _ = base.poll(0)
  expect base.map(64) == base.settings.band().without(base.barred)
  expect base.map(64).size() == minimum
}

test "a refusal to bar says why" {
  expect "{BarRefusal.outside_band(40)}" == "channel 40 is outside the band"
  expect "{BarRefusal.too_few_left}" == "fewer than min_map_size channels would be left"
}

test "a bar between a poll and its reply changes no score or plan, and loses no reply" {
  var base = Base.new(usual), headset = Headset.new(usual)
  _ = base.poll(0)
  reply = reply_in(1, edit base, edit headset)
  before = base
  base.bar([base.channel(0), base.channel(1)])
  expect base.scores == before.scores and base.plan == before.plan
  _ = base.receive(reply.bytes())
  expect base.score(base.channel(0)) == 1 and base.score(base.channel(1)) == 0
}

// What happens in a slot, or between two.
type Turn = answered | answered_twice | after_a_gap | unanswered | damaged | skipped(u16)

// The scores as README.md gives them. Each channel has a list of whether it failed.
type Tally { tries: List<List<Bool>>, run: List<Int> = [] }

fn Tally.add(edit self, channel: Channel, has_failed: Bool) {
  if not (has_failed and @run.has(channel)) { @tries[channel].push(has_failed) }
  if has_failed { @run.push(channel) } else { @run.clear() }
}

fn Tally.score(self, channel: Channel) -> Int {
  @tries[channel].last_items(8).count(has_failed => has_failed)
}

test "the base's scores agree with a list of each channel's tries" (
  link_id: u32,
  turns: List<Turn>,
) {
  // One channel soon has more than eight tries, and 64 reach the ends of the tables.
  count = each<u8>(1, 3, 64)
  var slot = each(0, 1 << 55)
  settings = Settings {
    ..usual,
    link_id,
    channel_count: count,
    min_map_size: 1,
    rescue_channels: [0, count / 2, count - 1],
  }

  var base = Base.new(settings), headset = Headset.new(settings)
  var tally = Tally { tries: List.filled_by(64, _ => List<Bool>()) }
  var silent: Channel? = none
  for turn in turns + turns + turns {
    if turn is :skipped(slots) {
      slot += slots
      continue
    }

    push_samples(edit headset, if turn == :after_a_gap { 200 } else { 1 })
    reply = reply_in(slot, edit base, edit headset)
    if silent is some(channel) { tally.add(channel, true) }
    silent = base.channel(slot)
    if turn == :damaged { expect base.receive(reply.bytes()[1..]) fails :damaged }
    if turn is :answered | :answered_twice | :after_a_gap {
      _ = base.receive(reply.bytes())
      tally.add(base.channel(slot), false)
      silent = none
    }

    if turn == :answered_twice { expect base.receive(reply.bytes()) fails :unexpected }
    for channel in 0..64 { expect base.score(channel) == tally.score(channel) }
    slot += 1
  }
}
