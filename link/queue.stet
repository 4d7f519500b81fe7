// The samples that the base hasn't acknowledged yet.
//
// Samples are numbered from 0 and laid end to end in one stream of bytes, so the queue only has to
// keep a ring of that stream's latest bytes, and two numbers.
import ./settings { max_sample_size }

// This is most of the headset's state.
const ring_size = 256

pub type SampleNumber = Size

pub type Queue {
  ring: [u8; ring_size],
  pub readonly sample_size: u8,

  // It holds the samples from `oldest` up to, but not including, `next`.
  pub readonly oldest: SampleNumber,
  pub readonly next: SampleNumber,
} where 1 <= sample_size <= max_sample_size, oldest <= next
  claim (@next - @oldest) * @sample_size <= ring_size

pub fn Queue.new(sample_size: u8) -> Queue {
  require 1 <= sample_size <= max_sample_size

  claim result.sample_size == sample_size and result.oldest == 0 and result.next == 0

  Queue { ring: [0; ring_size], sample_size, oldest: 0, next: 0 }
}

// Adds a sample. If there's no room for it, the oldest one is dropped.
pub fn Queue.push(edit self, sample: [u8]) {
  require sample.size == @sample_size

  spec start = (old @next) * (old @sample_size)
  claim @sample_size == old @sample_size and @next == old @next + 1
  claim @oldest == old @oldest + Int((@next - old @oldest) * @sample_size > 256)
  claim every at, byte in sample { @stream_byte(start + at) == byte }
  claim every at in @oldest * @sample_size..start { @stream_byte(at) == (old self).stream_byte(at) }

  at = @next * @sample_size % ring_size
  before_wrap = min(sample.size, ring_size - at)
  @ring[at..at + before_wrap].copy_from(sample[..before_wrap])
  @ring[..sample.size - before_wrap].copy_from(sample[before_wrap..])

  @next += 1
  if (@next - @oldest) * @sample_size > ring_size { @oldest += 1 }
}

// Forgets the samples before this one.
pub fn Queue.acknowledge(edit self, wanted: SampleNumber) {
  require wanted <= @next

  claim @oldest == max(old @oldest, wanted)
  claim @sample_size == old @sample_size and @next == old @next
  claim every at: Int { @stream_byte(at) == (old self).stream_byte(at) }

  @oldest = max(@oldest, wanted)
}

// Copies as many whole samples as fit, oldest first, and returns their size in bytes.
pub fn Queue.peek(self, edit output: [u8]) -> Size {
  claim result == min(@next - @oldest, output.size / @sample_size) * @sample_size
  claim result <= output.size
  claim every at in 0..result { output[at] == @stream_byte(@oldest * @sample_size + at) }

  size = min(@next - @oldest, output.size / @sample_size) * @sample_size
  at = @oldest * @sample_size % ring_size
  before_wrap = min(size, ring_size - at)
  output[..before_wrap].copy_from(@ring[at..at + before_wrap])
  output[before_wrap..size].copy_from(@ring[..size - before_wrap])
  size
}

// The byte at this position in the stream, provided that its sample is still in the queue.
pub spec fn Queue.stream_byte(self, at: Int) -> u8 { @ring[at.floor_mod(ring_size)] }
