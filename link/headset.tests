import bytes

const usual = Settings { link_id: 7, sample_size: 2 }
const upper = ChannelSet { bits: 0xff_0000_0000 }

fn poll(slot: Slot, wanted: Size) -> Frame {
  plan = Plan { map: usual.band(), next_map: upper, switch_at: 64 }
  wire.encode_poll(usual, slot, wire.Poll { wanted, plan })
}

test "one poll is enough to switch in the announced slot" {
  var headset = Headset.new(usual)
  _ = headset.answer(3, poll(3, 0).bytes())
  expect headset.map(63) == usual.band()
  expect headset.map(64) == upper and headset.map(1_000_000) == upper
  expect upper.has(headset.channel(64))
}

test "samples are sent until they're acknowledged" {
  var headset = Headset.new(usual)
  headset.push([1, 2])
  headset.push([3, 4])
  for slot, wanted in [0, 0, 1, 2] {
    frame = headset.answer(slot, poll(slot, wanted).bytes())
    reply = wire.decode_reply(usual, slot, frame.bytes())
    expect reply.first == wanted and reply.samples == [u8(1), 2, 3, 4][2 * wanted..]
  }
}

test "a headset that has restarted refuses its old base" {
  var headset = Headset.new(usual)
  headset.push([1, 2])
  expect headset.answer(0, poll(0, 2).bytes()) fails :restarted
  expect headset.map(64) == usual.band()
}

test "a sample that's queued but has never been sent can't be acknowledged" {
  var headset = Headset.new(usual)
  for _ in 0..40 { headset.push([1, 2]) }

  // The reply has room for 32 of them.
  _ = headset.answer(0, poll(0, 0).bytes())
  expect headset.answer(1, poll(1, 33).bytes()) fails :restarted
  _ = headset.answer(2, poll(2, 32).bytes())
  expect headset.first_unsent == 40
}

test "a frame with a good checksum is refused unless it's a poll that suits the settings" {
  var headset = Headset.new(usual)
  headset.push([1, 2])
  own_reply = headset.answer(0, poll(0, 0).bytes())
  too_small = Plan { map: usual.band(), next_map: ChannelSet { bits: 1 }, switch_at: 64 }
  frame = each(
    own_reply,
    wire.encode_reply(usual, 0, Queue.new(2)),
    wire.encode_poll(usual, 0, wire.Poll { wanted: 1, plan: too_small }),
  )

  before = headset
  expect headset.answer(0, frame.bytes()) fails :malformed
  expect headset.plan == before.plan and headset.queue.oldest == 0
}

test "the headset's whole state fits in 384 bytes" {
  expect bytes.memory_size(Headset.new(usual)) is some(size) and size <= 384
}
