// What one reply adds to the stream.
import ./queue { SampleNumber }

// Each case starts with a sample's number. A gap then has how many samples were lost, from that one
// on, and a sample has its bytes.
pub type Event = gap(SampleNumber, Size) | sample(SampleNumber, [u8])

// Loop over this with `for`. It gives a gap, if there was one, and then the samples in order.
pub type Delivery {
  // The first sample that no event has covered yet.
  pub readonly position: SampleNumber,
  pub readonly lost: Size,
  pub readonly samples: [u8],
  pub readonly sample_size: u8,
} where sample_size >= 1, position + lost + samples.size / sample_size <= Size.largest()

pub fn Delivery.new(
  position: SampleNumber,
  lost: Size,
  samples: [u8],
  sample_size: u8,
) -> Delivery {
  require sample_size >= 1, position + lost + samples.size / sample_size <= Size.largest()

  Delivery { position, lost, samples, sample_size }
}

pub Delivery is Iterator {
  fn next(edit self) -> Event? {
    // Each event starts where the last one ended.
    claim @lost == 0 and @sample_size == old @sample_size
    claim match result {
      some(:gap(first, length)) => first == old @position
        and length == old @lost
        and length > 0
        and @position == first + length
        and @samples == old @samples
      some(:sample(number, bytes)) => number == old @position
        and old @lost == 0
        and @position == number + 1
        and bytes.size == @sample_size
        and bytes + @samples == old @samples
      none => old @lost == 0 and old @samples.size < @sample_size
    }

    claim never panics
    claim never allocates

    first = @position
    if @lost > 0 {
      length = @lost
      self = Delivery { ..self, position: first + length, lost: 0 }
      return :gap(first, length)
    }

    if @samples.size < @sample_size { return none }
    bytes = @samples[..@sample_size]
    self = Delivery { ..self, position: first + 1, samples: @samples[@sample_size..] }
    :sample(first, bytes)
  }
}
