// The hop sequence. It depends only on the settings, the map and the slot's number, so there's no
// state for two ends to disagree about.
//
// The sequence is part of the protocol, since the two ends may be built from different versions.
// `is_in_sequence`, at the end of this file, defines it. The code may change, but that mustn't.
import ./channels { Channel, ChannelSet }
import ./settings { Settings, rescue_channel_count }

// Time is divided into slots, each of which has one channel. The base numbers them. A Headset is
// given the same numbers, and a CountingHeadset keeps a count, which is wrong after a slip.
pub type Slot = Size

// Each round of this many slots has one rescue slot and one probe slot.
pub const round_slots = 16

// Both ends go to a rescue or a probe slot's channel whatever their maps. They do so all the time,
// since an end that has missed a change doesn't know that it has.
pub type SlotKind = hop | rescue(Channel) | probe(Channel)

// Rescue slots take the rescue channels in turn. Probe slots take all of the band's channels in
// turn, which is how a retired one is tested again.
pub fn slot_kind(settings: Settings, slot: Slot) -> SlotKind {
  // The offset staggers links that share a clock, whose rescue slots would otherwise all collide.
  // laws/neighbors.stet says just which links it keeps apart.
  turn = slot + Int(settings.link_id)
  round = turn / round_slots
  if turn % round_slots == 0 {
    :rescue(settings.rescue_channels[round % rescue_channel_count])
  } else if turn % round_slots == round_slots / 2 {
    :probe(round % settings.channel_count)
  } else {
    :hop
  }
}

pub fn channel_for(settings: Settings, map: ChannelSet, slot: Slot) -> Channel {
  require settings.allows(map)

  claim result < settings.channel_count
  claim is_in_sequence(settings, map, slot, result)
  claim match slot_kind(settings, slot) {
    :hop => map.has(result)
    :rescue(channel) | :probe(channel) => result == channel
  }

  match slot_kind(settings, slot) {
    :hop => hop_within(settings, map, slot)
    :rescue(channel) | :probe(channel) => channel
  }
}

fn hop_within(settings: Settings, map: ChannelSet, slot: Slot) -> Channel {
  require settings.allows(map)

  claim result < settings.channel_count and map.has(result)
  claim is_hop(settings, map, slot, result)

  // The first choice ignores the map, so ends whose maps differ a little still meet in most slots.
  noise = scramble(scramble(settings.link_id) +% u64(slot))
  first_choice = scale(u32.wrap(noise), settings.channel_count)
  if map.has(first_choice) { return first_choice }
  map.member(scale(u32(noise >> 32), map.size()))
}

// SplitMix64's output function. Each bit of the result depends on every bit of the input.
pub fn scramble(input: u64) -> u64 {
  var bits = input +% 0x9e37_79b9_7f4a_7c15
  bits = (bits ^ (bits >> 30)) *% 0xbf58_476d_1ce4_e5b9
  bits = (bits ^ (bits >> 27)) *% 0x94d0_49bb_1331_11eb
  bits ^ (bits >> 31)
}

// Spreads noise evenly over 0..count, with no division.
fn scale(noise: u32, count: Int) -> Channel {
  require 1 <= count <= 64

  claim result < count

  (Int(noise) * count) >> 32
}

// These define the sequence for the claims. They share no helper or constant with the code.

pub spec fn is_in_sequence(
  settings: Settings,
  map: ChannelSet,
  slot: Slot,
  channel: Channel,
) -> Bool {
  turn = slot + settings.link_id
  match turn % 16 {
    0 => channel == settings.rescue_channels[turn / 16 % 3]
    8 => channel == turn / 16 % settings.channel_count
    else => is_hop(settings, map, slot, channel)
  }
}

// The hash's low half picks from the band. If that channel is retired, its high half picks from the
// map's channels, counting from the lowest.
spec fn is_hop(settings: Settings, map: ChannelSet, slot: Slot, channel: Channel) -> Bool {
  hash = split_mix(split_mix(settings.link_id) +% u64(slot))
  first = (Int(u32.wrap(hash)) * settings.channel_count) >> 32
  rank = (Int(hash >> 32) * map.bits.count_ones()) >> 32
  if (map.bits >> first) & 1 == 1 { return channel == first }
  (map.bits >> channel) & 1 == 1 and (map.bits & ((u64(1) << channel) - 1)).count_ones() == rank
}

spec fn split_mix(seed: u64) -> u64 {
  a = seed +% 0x9e37_79b9_7f4a_7c15
  b = (a ^ (a >> 30)) *% 0xbf58_476d_1ce4_e5b9
  c = (b ^ (b >> 27)) *% 0x94d0_49bb_1331_11eb
  c ^ (c >> 31)
}
