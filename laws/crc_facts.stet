// Facts about any CRC-32C, on which the laws in frames.stet rest. None is about this link.
import crc

// The same bytes never bring two checksums together.
pub proof fn start_shows(a: u32, b: u32, data: [u8]) {
  claim if crc.crc32c_of(a, data) == crc.crc32c_of(b, data) { a == b }

  same_bytes_hide_nothing(~a, data, ~b, data, 0, data.size)
}

// Two strings with the same checksum can't differ in just four bytes in a row.
pub proof fn four_bytes_show(a: [u8], b: [u8], at: Int) {
  require 0 <= at, at + 4 <= a.size, a.size == b.size
  require every i in 0..a.size { at <= i < at + 4 or a[i] == b[i] }
  require crc.crc32c_of(0, a) == crc.crc32c_of(0, b)

  claim a[at] == b[at]
    and a[at + 1] == b[at + 1]
    and a[at + 2] == b[at + 2]
    and a[at + 3] == b[at + 3]

  start = ~u32(0)
  same_bytes_hide_nothing(start, a, start, b, 0, at)
  same_bytes_hide_nothing(start, a, start, b, at + 4, a.size)
  feeds_a_byte(start, a, at)
  feeds_a_byte(start, a, at + 1)
  feeds_a_byte(start, a, at + 2)
  feeds_a_byte(start, a, at + 3)
  feeds_a_byte(start, b, at)
  feeds_a_byte(start, b, at + 1)
  feeds_a_byte(start, b, at + 2)
  feeds_a_byte(start, b, at + 3)
  four_steps_show(
    register(start, a, at),
    [a[at], a[at + 1], a[at + 2], a[at + 3]],
    [b[at], b[at + 1], b[at + 2], b[at + 3]],
  )
}

// Two registers that are fed the same bytes are equal afterward just if they were before.
pub proof fn same_bytes_hide_nothing(x: u32, a: [u8], y: u32, b: [u8], first: Int, end: Int) {
  require 0 <= first <= end <= min(a.size, b.size)
  require every i in first..end { a[i] == b[i] }
  decreases end

  claim (register(x, a, end) == register(y, b, end))
    == (register(x, a, first) == register(y, b, first))

  if first < end {
    same_bytes_hide_nothing(x, a, y, b, first, end - 1)
    step_back(register(x, a, end - 1), a[end - 1], register(y, b, end - 1), b[end - 1])
  }
}

// Going back from equal registers, the difference grows by a byte at each step, until it meets the
// equal registers at the start. So there was none.
proof fn four_steps_show(start: u32, a: [u8; 4], b: [u8; 4]) {
  spec a1 = step(start, a[0])
  spec a2 = step(a1, a[1])
  spec a3 = step(a2, a[2])
  spec b1 = step(start, b[0])
  spec b2 = step(b1, b[1])
  spec b3 = step(b2, b[2])

  require step(a3, a[3]) == step(b3, b[3])

  claim a == b

  step_back(a3, a[3], b3, b[3])
  step_back(a2, a[2], b2, b[2])
  step_back(a1, a[1], b1, b[1])
  step_back(start, a[0], start, b[0])
}

// Registers that differ only in their low bytes differed in at most one more, a step earlier.
proof fn step_back(x: u32, a: u8, y: u32, b: u8) {
  spec before = x ^ y
  spec after = step(x, a) ^ step(y, b)
  claim (after == 0) == (step(x, a) == step(y, b))
  claim if after == 0 { before < 1 << 8 } by bits
  claim if after < 1 << 8 { before < 1 << 16 } by bits
  claim if after < 1 << 16 { before < 1 << 24 } by bits
  claim if after < 1 << 24 and x == y { a == b } by bits
  claim if after == 0 and a == b { x == y } by bits

  xor_shows_difference(step(x, a), step(y, b))
}

// Making the same change to two bytes that are 13 apart always changes the checksum.
pub proof fn repeated_change_shows(a: [u8], b: [u8], at: Int) {
  require 0 <= at, at + 13 < a.size, a.size == b.size
  require a[at] != b[at], a[at + 13] == a[at], b[at + 13] == b[at]
  require every i in 0..a.size { i == at or i == at + 13 or a[i] == b[i] }

  claim crc.crc32c_of(0, a) != crc.crc32c_of(0, b)

  start = ~u32(0)
  same_bytes_hide_nothing(start, a, start, b, 0, at)
  change_spreads(start, a, b, at, 13)
  feeds_a_byte(start, a, at + 13)
  feeds_a_byte(start, b, at + 13)
  step_is_linear(register(start, a, at + 13), a[at], register(start, b, at + 13), b[at])
  no_change_cancels(a[at], b[at])
  same_bytes_hide_nothing(start, a, start, b, at + 14, a.size)
}

// What a change to one byte has done to the register, once this many bytes from it on are in.
spec fn spread(change: u8, count: Int) -> u32 {
  if count <= 1 { step(0, change) } else { step(spread(change, count - 1), 0) }
}

proof fn change_spreads(start: u32, a: [u8], b: [u8], at: Int, count: Int) {
  require 0 <= at, 1 <= count, at + count <= min(a.size, b.size)
  require register(start, a, at) == register(start, b, at)
  require every i in at + 1..at + count { a[i] == b[i] }
  decreases count

  claim register(start, a, at + count) ^ register(start, b, at + count)
    == spread(a[at] ^ b[at], count)

  last = at + count - 1
  if count > 1 { change_spreads(start, a, b, at, count - 1) }
  xor_shows_difference(register(start, a, at), register(start, b, at))
  prove if count > 1 { a[last] ^ b[last] == 0 }
  step_is_linear(register(start, a, last), a[last], register(start, b, last), b[last])
}

proof fn step_is_linear(x: u32, a: u8, y: u32, b: u8) {
  claim step(x, a) ^ step(y, b) == step(x ^ y, a ^ b) by bits
}

proof fn no_change_cancels(a: u8, b: u8) {
  require a != b

  claim step(spread(a ^ b, 13), a ^ b) != 0
}

proof fn xor_shows_difference(x: u32, y: u32) { claim ((x ^ y) == 0) == (x == y) by bits }

proof fn feeds_a_byte(start: u32, data: [u8], at: Int) {
  require 0 <= at < data.size

  claim register(start, data, at + 1) == step(register(start, data, at), data[at])
}

const polynomial: u32 = 0x82f6_3b78

// The CRC's register after the first `count` bytes.
pub spec fn register(start: u32, data: [u8], count: Int) -> u32 {
  require count <= data.size

  crc.Crc.register_after(start, polynomial, data, count)
}

// The register after one more byte. Its eight shifts are written out for the proofs by bits.
spec fn step(before: u32, byte: u8) -> u32 {
  opaque

  claim result == crc.Crc.shift_bits(before ^ u32(byte), polynomial, 8) by {
    unfold crc.Crc.shift_bits(before ^ u32(byte), polynomial, 8) 9
  }

  shift(shift(shift(shift(shift(shift(shift(shift(before ^ u32(byte)))))))))
}

spec fn shift(bits: u32) -> u32 { crc.Crc.shift_one_bit(bits, polynomial) }
