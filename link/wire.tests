import codec

const usual = Settings { link_id: 7, sample_size: 2 }

fn example_poll() -> Poll {
  plan = Plan { map: usual.band(), next_map: ChannelSet { bits: 0xff00 }, switch_at: 128 }
  Poll { wanted: 258, plan }
}

fn example_reply() -> Frame {
  var queue = Queue.new(2)
  for n in [u8(1), 3, 5] { queue.push([n, n + 1]) }
  queue.acknowledge(1)
  encode_reply(usual, 100, queue)
}

// Gives any bytes a checksum that's right for slot 100.
fn forged(body: [u8]) -> List<u8> { concat([body, checksum(usual, 100, body).le_bytes()]) }

// A separate program worked these out from the format's description.
test "the bytes of each frame" {
  expect codec.hex(encode_poll(usual, 100, example_poll()).bytes())
    == "500201000000000000ffffffffff00000000ff0000000000001c39120501"
  expect codec.hex(example_reply().bytes()) == "52010000000000000003040506df8fd5d7"
  expect codec.hex(encode_beacon(usual, 100).bytes()) == "42070000006400000000000000658a713d"
}

// These come from the same program. No byte of the settings is zero, and nor is any of the slot's
// seven, so each has to be in its own place.
test "the bytes of each frame, late in a session with unusual settings" {
  settings = Settings {
    link_id: 0xfedc_ba98,
    sample_size: 32,
    channel_count: 64,
    min_map_size: 9,
    rescue_channels: [5, 33, 63],
  }

  slot = 0xf1_e2d3_c4b5_a697
  next_map = ChannelSet { bits: 0x8123_4567_89ab_cdef }
  plan = Plan { map: settings.band(), next_map, switch_at: slot + 64 }
  poll = encode_poll(settings, slot, Poll { wanted: 0xa1_b2c3_d4e5_f607, plan })
  expect codec.hex(poll.bytes()) == "5007f6e5d4c3b2a100ffffffffffffffffefcdab89674523814026c9de3b"

  var queue = Queue.new(32)
  payload = List.filled_by(64, at => u8(at))
  for sample in payload.chunks(32) { queue.push(sample) }
  expect codec.hex(encode_reply(settings, slot, queue).bytes())
    == "520000000000000000{codec.hex(payload)}6e659529"

  expect codec.hex(encode_beacon(settings, slot).bytes()) == "4298badcfe97a6b5c4d3e2f100c48f6f9c"
}

test "a poll reads back" (slot: Slot, wanted: SampleNumber, a: u64, b: u64, wait: u8) {
  settings = Settings { ..usual, channel_count: 64, min_map_size: 1 }
  plan = Plan {
    map: ChannelSet { bits: max(a, 1) },
    next_map: ChannelSet { bits: max(b, 1) },
    switch_at: slot + 1 + wait % 64,
  }

  frame = encode_poll(settings, slot, Poll { wanted, plan })
  expect decode_poll(settings, slot, frame.bytes()) == Poll { wanted, plan }
}

test "a reply reads back" {
  frame = example_reply()
  reply = decode_reply(usual, 100, frame.bytes())
  expect reply.first == 1 and reply.samples == [3, 4, 5, 6]
}

test "any flipped bit or lost byte is noticed" {
  poll = copy encode_poll(usual, 100, example_poll()).bytes()
  for frame in [poll, copy example_reply().bytes()] {
    for bit in 0..frame.size * 8 {
      var flipped = copy frame
      flipped[bit / 8] ^= u8(1) << (bit % 8)
      expect decode_poll(usual, 100, flipped) fails :damaged
      expect decode_reply(usual, 100, flipped) fails :damaged
      expect decode_poll(usual, 100, frame[..bit / 8]) fails :damaged
      expect decode_reply(usual, 100, frame[..bit / 8]) fails :damaged
    }
  }
}

test "a reply that's cut short just after bytes that match its checksum still has true samples" {
  // The second and third samples happen to be the checksum of all that comes before them.
  short = forged(concat(["R", u64(0).le_bytes(), "ab"]))
  var queue = Queue.new(2)
  for sample in short[9..].chunks(2) { queue.push(sample) }
  whole = encode_reply(usual, 100, queue)
  reply = decode_reply(usual, 100, whole.bytes()[..short.size])
  expect reply.first == 0 and reply.samples == "ab"
}

test "a frame is only good for its own slot and settings" {
  frame = encode_poll(usual, 100, example_poll())
  expect decode_poll(usual, 101, frame.bytes()) fails :damaged
  for other in [
    Settings { ..usual, link_id: 8 },
    Settings { ..usual, sample_size: 4 },
    Settings { ..usual, channel_count: 41 },
    Settings { ..usual, min_map_size: 7 },
    Settings { ..usual, rescue_channels: [0, 20, 38] },
  ] {
    expect decode_poll(other, 100, frame.bytes()) fails :damaged
    expect decode_beacon(other, encode_beacon(usual, 100).bytes()) is none
  }
}

test "every bit of the slot's number and of the link's id counts" {
  poll = encode_poll(usual, 100, example_poll())
  reply = example_reply()
  for bit in 0..56 {
    slot = Int(u64(100) ^ (u64(1) << bit))
    expect decode_poll(usual, slot, poll.bytes()) fails :damaged
    expect decode_reply(usual, slot, reply.bytes()) fails :damaged
  }

  for bit in 0..32 {
    other = Settings { ..usual, link_id: usual.link_id ^ (u32(1) << bit) }
    expect decode_poll(other, 100, poll.bytes()) fails :damaged
    expect decode_reply(other, 100, reply.bytes()) fails :damaged
  }
}

test "a poll that no base would send is refused" {
  (at, byte) = each<(Int, u8)>(
    (0, 'R'),    // It's the wrong kind.
    (8, 0x80),   // The sample's number is too large.
    (14, 1),     // The map has a channel outside the band.
    (18, 0x7f),  // The next map has only seven channels.
    (25, 0),     // There's no notice.
    (25, 65),    // There's too much.
  )

  var body = copy encode_poll(usual, 100, example_poll()).bytes()[..26]
  body[at] = byte
  expect decode_poll(usual, 100, forged(body)) fails :malformed
}

test "a reply is accepted only with up to 64 bytes of whole samples" {
  for size in 1..100 {
    frame = forged(concat(["R", List.filled(size - 1, u8(0))]))
    if 9 <= size <= 73 and size % 2 == 1 {
      expect decode_reply(usual, 100, frame).samples.size == size - 9
    } else {
      expect decode_reply(usual, 100, frame) fails :malformed
    }
  }
}

test "a reply whose sample's number is too large is refused" {
  largest = u64(1) << 56
  expect decode_reply(usual, 100, forged(concat(["R", largest.le_bytes()]))).first == largest
  for first in [largest + 1, u64.max_value()] {
    expect decode_reply(usual, 100, forged(concat(["R", first.le_bytes()]))) fails :malformed
  }
}

test "each refusal says what went wrong" {
  expect "{Refusal.damaged}" == "the frame is damaged, or belongs to another link or slot"
  expect "{Refusal.malformed}"
    == "the frame's checksum is right, but a partner couldn't have sent it"
  expect "{Refusal.restarted}"
    == "the base has samples that this headset never sent, so both need a new link_id"
  expect "{Refusal.unexpected}" == "no poll is waiting for a reply"
}

test "a base doesn't take its own poll for a reply" {
  settings = Settings { ..usual, sample_size: 1 }
  frame = encode_poll(settings, 100, example_poll())
  expect decode_reply(settings, 100, frame.bytes()) fails :malformed
}

test "a beacon reads back, and is only noise to the readers of other frames" (slot: Slot) {
  frame = encode_beacon(usual, slot)
  expect decode_beacon(usual, frame.bytes()) == slot
  expect decode_poll(usual, slot, frame.bytes()) fails :damaged
  expect decode_reply(usual, slot, frame.bytes()) fails :damaged
}

test "a beacon is refused with any byte changed, lost or added" {
  beacon = copy encode_beacon(usual, each(0, 100, 1 << 56)).bytes()
  expect decode_beacon(usual, concat([beacon, [u8(0)]])) is none
  for at in 0..beacon.size {
    expect decode_beacon(usual, beacon[..at]) is none
    for change in 1..256 {
      var changed = copy beacon
      changed[at] ^= u8(change)
      expect decode_beacon(usual, changed) is none
    }
  }
}

test "a beacon that no base of this link would send is refused, though its checksum is right" {
  (at, byte) = each<(Int, u8)>(
    (0, 'R'),    // It's the wrong kind.
    (1, 8),      // It has another link's id.
    (12, 0x80),  // The slot's number is too large.
  )

  var body = copy encode_beacon(usual, 100).bytes()[..13]
  body[at] = byte
  expect decode_beacon(usual, concat([body, (~checksum(usual, 100, body)).le_bytes()])) is none
}
