import bytes
import ./base { Base }

const usual = Settings { link_id: 7, sample_size: 2 }

fn joined_in(slot: Slot) -> CountingHeadset {
  var headset = CountingHeadset.new(usual)
  _ = headset.answer(wire.encode_beacon(usual, slot).bytes())
  headset
}

fn first_poll(slot: Slot) -> Frame {
  var base = Base.new(usual)
  base.poll(slot)
}

test "it's searching at first, and refuses even a poll that happens to fit its count" {
  var headset = CountingHeadset.new(usual)
  for _ in 0..3 {
    expect not headset.is_joined() and headset.slot() is none
    expect headset.answer(first_poll(headset.count).bytes()) fails :damaged
    headset.begin_slot()
  }
}

test "a beacon joins it for that slot and the 127 after, and gets no reply" {
  var headset = CountingHeadset.new(usual)
  expect headset.answer(wire.encode_beacon(usual, 5000).bytes()) is none
  for slot in 5000..=5127 {
    expect headset.is_joined() and headset.slot() == slot
    expect headset.channel() == Headset.new(usual).channel(slot)
    headset.begin_slot()
  }

  expect not headset.is_joined() and headset.slot() is none
}

test "a beacon sets its count up or down, whether it's joined or searching" {
  slot = each(0, 4999, 1 << 40)
  var headset = joined_in(5000)
  for _ in 0..each(0, 200) { headset.begin_slot() }
  _ = headset.answer(wire.encode_beacon(usual, slot).bytes())
  for _ in 0..127 { headset.begin_slot() }
  expect headset.slot() == slot + 127
  headset.begin_slot()
  expect headset.slot() is none
}

test "it answers a poll that fits its count as a Headset would, even while it's searching" {
  slot = 5000 + each(0, 127, 128, 1000)
  var headset = joined_in(5000), plain = Headset.new(usual)
  for _ in 5000..slot { headset.begin_slot() }
  headset.push("ab")
  plain.push("ab")

  expect headset.answer(first_poll(slot + 1).bytes()) fails :damaged
  expect headset.is_joined() == (slot <= 5127)

  poll = first_poll(slot)
  expect headset.answer(poll.bytes()) is some(reply)
    and reply.bytes() == plain.answer(slot, poll.bytes()).bytes()
  expect headset.slot() == slot and headset.sample_count() == 1
}

test "a beacon for the last slot can't make it panic, or lose its place in the search" {
  var headset = joined_in(1 << 56)
  expect headset.slot() == 1 << 56
  for passed in 1..300 {
    headset.begin_slot()
    expect headset.slot() is none and headset.channel() < 40
    expect headset.count % search_slots == ((1 << 56) + passed) % search_slots
  }
}

test "its whole state fits in 448 bytes" {
  expect bytes.memory_size(CountingHeadset.new(usual)) is some(size) and size <= 448
}
