// The hop sequence. It depends only on the settings, the map and the slot's number, so there's no
// state for two ends to disagree about.
import ./channels { Channel, ChannelSet }
import ./settings { Settings }

// Time is divided into slots, which both ends number alike. Each has one channel.
pub type Slot = Size

pub fn channel_for(settings: Settings, map: ChannelSet, slot: Slot) -> Channel {
  require settings.allows(map)

  claim result < settings.channel_count
  claim map.has(result)

  // The first choice ignores the map, so ends whose maps differ a little still meet in most slots.
  noise = scramble(scramble(settings.link_id) +% u64(slot))
  first_choice = scale(u32.wrap(noise), settings.channel_count)
  if map.has(first_choice) { return first_choice }
  map.member(scale(u32(noise >> 32), map.size()))
}

// SplitMix64's output function. Each bit of the result depends on every bit of the input.
pub fn scramble(input: u64) -> u64 {
  var bits = input +% 0x9e37_79b9_7f4a_7c15
  bits = (bits ^ (bits >> 30)) *% 0xbf58_476d_1ce4_e5b9
  bits = (bits ^ (bits >> 27)) *% 0x94d0_49bb_1331_11eb
  bits ^ (bits >> 31)
}

// Spreads noise evenly over 0..count, with no division.
fn scale(noise: u32, count: Int) -> Channel {
  require 1 <= count <= 64

  claim result < count

  (Int(noise) * count) >> 32
}
