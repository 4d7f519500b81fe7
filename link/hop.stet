// The hop sequence. It depends only on the settings, the map and the slot's number, so there's no
// state for two ends to disagree about.
import ./channels { Channel, ChannelSet }
import ./settings { Settings, rescue_channel_count }

// Time is divided into slots, which both ends number alike. Each has one channel.
pub type Slot = Size

// Each round of this many slots has one rescue slot and one probe slot.
pub const round_slots = 16

// Both ends go to a rescue or a probe slot's channel whatever their maps. They do so all the time,
// since an end that has missed a change doesn't know that it has.
pub type SlotKind = hop | rescue(Channel) | probe(Channel)

// Rescue slots take the rescue channels in turn. Probe slots take all of the band's channels in
// turn, which is how a retired one is tested again.
pub fn slot_kind(settings: Settings, slot: Slot) -> SlotKind {
  // The offset staggers links that share a clock, whose rescue slots would otherwise all collide.
  turn = slot + Int(settings.link_id)
  round = turn / round_slots
  if turn % round_slots == 0 {
    :rescue(settings.rescue_channels[round % rescue_channel_count])
  } else if turn % round_slots == round_slots / 2 {
    :probe(round % settings.channel_count)
  } else {
    :hop
  }
}

pub fn channel_for(settings: Settings, map: ChannelSet, slot: Slot) -> Channel {
  require settings.allows(map)

  claim result < settings.channel_count
  claim match slot_kind(settings, slot) {
    :hop => map.has(result)
    :rescue(channel) | :probe(channel) => result == channel
  }

  match slot_kind(settings, slot) {
    :hop => hop_within(settings, map, slot)
    :rescue(channel) | :probe(channel) => channel
  }
}

fn hop_within(settings: Settings, map: ChannelSet, slot: Slot) -> Channel {
  require settings.allows(map)

  claim result < settings.channel_count and map.has(result)

  // The first choice ignores the map, so ends whose maps differ a little still meet in most slots.
  noise = scramble(scramble(settings.link_id) +% u64(slot))
  first_choice = scale(u32.wrap(noise), settings.channel_count)
  if map.has(first_choice) { return first_choice }
  map.member(scale(u32(noise >> 32), map.size()))
}

// SplitMix64's output function. Each bit of the result depends on every bit of the input.
pub fn scramble(input: u64) -> u64 {
  var bits = input +% 0x9e37_79b9_7f4a_7c15
  bits = (bits ^ (bits >> 30)) *% 0xbf58_476d_1ce4_e5b9
  bits = (bits ^ (bits >> 27)) *% 0x94d0_49bb_1331_11eb
  bits ^ (bits >> 31)
}

// Spreads noise evenly over 0..count, with no division.
fn scale(noise: u32, count: Int) -> Channel {
  require 1 <= count <= 64

  claim result < count

  (Int(noise) * count) >> 32
}
