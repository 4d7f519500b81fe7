import ./headset { Headset }
import ./queue

const usual = Settings { link_id: 7, sample_size: 2 }

fn push_samples(edit headset: Headset, count: Int) {
  for _ in 0..count { headset.push(u16.wrap(headset.sample_count()).le_bytes()) }
}

fn reply_in(slot: Slot, edit base: Base, edit headset: Headset) -> Frame {
  poll = base.poll(slot)
  headset.answer(slot, poll.bytes())
}

fn events(delivery: Delivery) -> List<Text> {
  var lines = List<Text>()
  for event in delivery {
    lines.push(match event {
      :gap(first, length) => "{length} lost from {first}"
      :sample(number, bytes) => "{number} is {bytes.load_le16(0)}"
    })
  }

  lines
}

test "a reply that's lost is sent again" {
  var base = Base.new(usual), headset = Headset.new(usual)
  push_samples(edit headset, 2)
  _ = reply_in(0, edit base, edit headset)
  second = reply_in(1, edit base, edit headset)
  expect events(base.receive(second.bytes())) == ["0 is 0", "1 is 1"]
  third = reply_in(2, edit base, edit headset)
  expect events(base.receive(third.bytes())).is_empty()
}

test "a gap leaves out samples that arrived but were dropped before the headset knew" {
  var base = Base.new(usual), headset = Headset.new(usual)
  push_samples(edit headset, 3)
  first = reply_in(0, edit base, edit headset)
  expect events(base.receive(first.bytes())).size == 3

  // The queue holds 128, so it drops the three that arrived, and five more.
  push_samples(edit headset, 133)
  second = reply_in(1, edit base, edit headset)
  expect events(base.receive(second.bytes()))[..2] == ["5 lost from 3", "8 is 8"]
  expect base.wanted == 40
}

test "a reply that's heard twice or late delivers nothing" {
  var base = Base.new(usual), headset = Headset.new(usual)
  push_samples(edit headset, 1)
  reply = reply_in(0, edit base, edit headset)
  _ = base.receive(reply.bytes())
  expect base.receive(reply.bytes()) fails :unexpected
  _ = base.poll(1)
  expect base.receive(reply.bytes()) fails :damaged
}

test "a reply can't turn the stream back" {
  var base = Base { ..Base.new(usual), wanted: 1 }
  _ = base.poll(0)
  reply = wire.encode_reply(usual, 0, queue.Queue.new(2))
  expect base.receive(reply.bytes()) fails :malformed
}

test "a channel that fails is retired 64 slots after the review that finds it" {
  var base = Base.new(usual), headset = Headset.new(usual)
  var slot = 0
  while base.plan.next_map.has(5) {
    reply = reply_in(slot, edit base, edit headset)
    if base.channel(slot) != 5 { _ = base.receive(reply.bytes()) }
    slot += 1
  }

  review = slot - 1
  expect base.score(5) >= 5 and review % 64 == 0
  expect base.map(review + 63).size() == 40 and base.map(review + 64).size() == 39
  expect headset.plan == base.plan
}
