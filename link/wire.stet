// The three frames. In each slot the base sends a poll, and a headset that hears it sends a reply.
//
//   Poll                                        Reply
//   1 byte   'P'                                1 byte    'R'
//   8 bytes  the next sample that's wanted      8 bytes   the number of its first sample
//   8 bytes  the map in use                     0 to 64   whole samples
//   8 bytes  the next map                       4 bytes   checksum
//   1 byte   slots until the switch, 1 to 64
//   4 bytes  checksum
//
// Numbers are little-endian. Every poll has the whole plan, so hearing any one of them is enough to
// catch up, however many changes were missed.
//
// The checksum is a CRC-32C of 18 bytes that aren't sent, and then the frame's other bytes. Those
// 18 are the link's id in 4, a byte each for the sample size, the channel count, the minimum map
// size and the three rescue channels, and the slot's number in 8. So it nearly always rejects a
// frame from another link or slot, or from an end that's set up differently. laws/frames.stet
// says when that's certain.
//
// A base that's down also sends a beacon, from which a headset can learn the slot's number.
//
//   Beacon
//   1 byte   'B'
//   4 bytes  the link's id
//   8 bytes  the slot's number
//   4 bytes  checksum, with every bit inverted
//
// The inversion makes a headset that knows nothing of beacons refuse one as `:damaged`, which its
// caller already takes for noise.
import crc
import ./channels { ChannelSet }
import ./hop { Slot }
import ./plan { Plan, notice_slots }
import ./queue { Queue, SampleNumber }
import ./settings { Settings }

const checksum_size = 4
const poll_size = 30
const beacon_size = 17
const reply_header_size = 9
const max_payload = 64
const max_frame_size = reply_header_size + max_payload + checksum_size

// Why an end ignored a frame. A refused frame changes nothing.
pub type Refusal = damaged | malformed | restarted | unexpected

Refusal is Shown {
  fn text(self) -> Text {
    match self {
      :damaged => "the frame is damaged, or belongs to another link or slot"
      :malformed => "the frame's checksum is right, but a partner couldn't have sent it"
      :restarted => "the base has samples that this headset never sent, so both need a new link_id"
      :unexpected => "no poll is waiting for a reply"
    }
  }
}

// The bytes to transmit.
pub type Frame { buffer: [u8; max_frame_size], size: Size } where size <= max_frame_size

pub fn Frame.bytes(self) -> [u8] { @buffer[..@size] }

pub data Poll { wanted: SampleNumber, plan: Plan }
pub data Reply { first: SampleNumber, samples: [u8] }

pub fn encode_poll(settings: Settings, slot: Slot, poll: Poll) -> Frame {
  require slot < poll.plan.switch_at <= slot + notice_slots

  claim is_poll(settings, slot, result.bytes(), poll)

  var buffer = [u8(0); max_frame_size]
  buffer[0] = 'P'
  buffer.store_le64(1, u64(poll.wanted))
  buffer.store_le64(9, poll.plan.map.bits)
  buffer.store_le64(17, poll.plan.next_map.bits)
  buffer[25] = u8(poll.plan.switch_at - slot)
  seal(settings, slot, buffer, poll_size - checksum_size)
}

pub fn decode_poll(settings: Settings, slot: Slot, frame: [u8]) -> Poll fails Refusal {
  claim if succeeds {
    result.plan.suits(settings) and is_poll(settings, slot, frame, result)
  }

  claim every sent: Poll {
    if is_poll(settings, slot, frame, sent) and sent.plan.suits(settings) {
      succeeds and result == sent
    }
  }

  body = unseal(settings, slot, frame)
  if frame.size != poll_size or body[0] != 'P' { fail :malformed }
  wanted = SampleNumber.of(body.load_le64(1)) else fail :malformed
  countdown = Int(body[25])
  plan = Plan {
    map: ChannelSet { bits: body.load_le64(9) },
    next_map: ChannelSet { bits: body.load_le64(17) },
    switch_at: slot + countdown,
  }

  if not (1 <= countdown <= notice_slots and plan.suits(settings)) { fail :malformed }
  Poll { wanted, plan }
}

// Returns a reply with the queue's oldest samples.
pub fn encode_reply(settings: Settings, slot: Slot, queue: Queue) -> Frame {
  require queue.sample_size == settings.sample_size

  spec payload = min(queue.next - queue.oldest, 64 / queue.sample_size) * queue.sample_size
  claim is_reply(settings, slot, result.bytes())
  claim result.bytes().load_le64(1) == queue.oldest and result.bytes().size == 13 + payload
  claim every at in 0..payload {
    result.bytes()[9 + at] == queue.stream_byte(queue.oldest * queue.sample_size + at)
  }

  var buffer = [u8(0); max_frame_size]
  buffer[0] = 'R'
  buffer.store_le64(1, u64(queue.oldest))
  payload_size = queue.peek(edit buffer[reply_header_size..reply_header_size + max_payload])
  seal(settings, slot, buffer, reply_header_size + payload_size)
}

// Returns the number of the first sample that a reply from this queue leaves out.
pub fn reply_end(queue: Queue) -> SampleNumber {
  min(queue.next, queue.oldest + max_payload / queue.sample_size)
}

pub fn decode_reply(settings: Settings, slot: Slot, frame: [u8]) -> Reply fails Refusal {
  from frame

  claim succeeds == is_reply(settings, slot, frame)
  claim if succeeds {
    result.first == frame.load_le64(1) and result.samples == frame[9..frame.size - 4]
  }

  body = unseal(settings, slot, frame)
  if body.size < reply_header_size or frame.size > max_frame_size { fail :malformed }
  samples = body[reply_header_size..]
  if body[0] != 'R' or samples.size % settings.sample_size != 0 { fail :malformed }
  Reply { first: SampleNumber.of(body.load_le64(1)) else fail :malformed, samples }
}

pub fn encode_beacon(settings: Settings, slot: Slot) -> Frame {
  claim is_beacon(settings, slot, result.bytes())

  var buffer = [u8(0); max_frame_size]
  buffer[0] = 'B'
  buffer.store_le32(1, settings.link_id)
  buffer.store_le64(5, u64(slot))
  body_size = beacon_size - checksum_size
  buffer.store_le32(body_size, ~checksum(settings, slot, buffer[..body_size]))
  Frame { buffer, size: beacon_size }
}

// Returns the slot's number, if the frame is a good beacon of this link.
pub fn decode_beacon(settings: Settings, frame: [u8]) -> Slot? {
  claim if result is some(slot) { is_beacon(settings, slot, frame) }
  claim every sent: Slot {
    if is_beacon(settings, sent, frame) { result == sent }
  }

  if frame.size != beacon_size { return none }
  body = frame[..beacon_size - checksum_size]
  if body[0] != 'B' or body.load_le32(1) != settings.link_id { return none }
  slot = try Slot.of(body.load_le64(5))
  if frame.load_le32(body.size) != ~checksum(settings, slot, body) { return none }
  slot
}

fn seal(settings: Settings, slot: Slot, take buffer: [u8; max_frame_size], size: Size) -> Frame {
  require size <= max_frame_size - checksum_size

  claim result.bytes().size == size + 4 and is_sealed(settings, slot, result.bytes())
  claim result.bytes()[..size] == (old buffer)[..size]

  buffer.store_le32(size, checksum(settings, slot, buffer[..size]))
  Frame { buffer, size: size + checksum_size }
}

// Returns the frame without its checksum.
fn unseal(settings: Settings, slot: Slot, frame: [u8]) -> [u8] fails Refusal {
  from frame

  if frame.size < checksum_size { fail :damaged }
  body = frame[..frame.size - checksum_size]
  if frame.load_le32(body.size) != checksum(settings, slot, body) { fail :damaged }
  body
}

fn checksum(settings: Settings, slot: Slot, body: [u8]) -> u32 {
  claim result == checksum_of(settings, slot, body)

  var context = [u8(0); 18]
  context.store_le32(0, settings.link_id)
  context[4] = settings.sample_size
  context[5] = settings.channel_count
  context[6] = settings.min_map_size
  context[7..10].copy_from(settings.rescue_channels)
  context.store_le64(10, u64(slot))
  crc.crc32c(crc.crc32c(0, context), body)
}

// These restate the layout at the top of this file, for the claims.

pub spec fn is_poll(settings: Settings, slot: Slot, frame: [u8], poll: Poll) -> Bool {
  frame.size == 30
    and is_sealed(settings, slot, frame)
    and frame[0] == 'P'
    and frame.load_le64(1) == poll.wanted
    and frame.load_le64(9) == poll.plan.map.bits
    and frame.load_le64(17) == poll.plan.next_map.bits
    and frame[25] == poll.plan.switch_at - slot
    and 1 <= frame[25] <= 64
}

pub spec fn is_reply(settings: Settings, slot: Slot, frame: [u8]) -> Bool {
  13 <= frame.size <= 77
    and is_sealed(settings, slot, frame)
    and frame[0] == 'R'
    and frame.load_le64(1) <= 1 << 56
    and (frame.size - 13) % settings.sample_size == 0
}

pub spec fn is_beacon(settings: Settings, slot: Slot, frame: [u8]) -> Bool {
  frame.size == 17
    and frame[0] == 'B'
    and frame.load_le32(1) == settings.link_id
    and frame.load_le64(5) == slot
    and frame.load_le32(13) == ~checksum_of(settings, slot, frame[..13])
}

pub spec fn is_sealed(settings: Settings, slot: Slot, frame: [u8]) -> Bool {
  4 <= frame.size <= 77
    and frame.load_le32(frame.size - 4) == checksum_of(settings, slot, frame[..frame.size - 4])
}

pub spec fn checksum_of(settings: Settings, slot: Slot, body: [u8]) -> u32 {
  crc.crc32c_of(crc.crc32c_of(0, context_of(settings, slot)), body)
}

pub spec fn context_of(settings: Settings, slot: Slot) -> [u8] {
  settings.link_id.le_bytes()[..]
    + [settings.sample_size, settings.channel_count, settings.min_map_size]
    + settings.rescue_channels[..]
    + u64(slot).le_bytes()[..]
}
