// The laws for which channel each end is on.
import ../link/base { Base }
import ../link/channels { Channel, ChannelSet }
import ../link/headset { Headset }
import ../link/hop { Slot, channel_for, is_in_sequence }
import ../link/settings { Settings }

pub proof fn same_map_means_same_channel(base: Base, headset: Headset, slot: Slot) {
  require base.settings == headset.settings, base.map(slot) == headset.map(slot)

  claim base.channel(slot) == headset.channel(slot)
}

// The sequence's definition leaves no choice, so any other version that keeps to it agrees with
// this.
pub proof fn versions_agree(settings: Settings, map: ChannelSet, slot: Slot, theirs: Channel) {
  require settings.allows(map), is_in_sequence(settings, map, slot, theirs)

  claim theirs == channel_for(settings, map, slot)

  ours = channel_for(settings, map, slot)
  ranks_rise(map.bits, ours, theirs)
  ranks_rise(map.bits, theirs, ours)
}

proof fn ranks_rise(bits: u64, low: Channel, high: Channel) {
  claim if low < high and (bits >> low) & 1 == 1 {
    (bits & ((u64(1) << low) - 1)).count_ones() < (bits & ((u64(1) << high) - 1)).count_ones()
  } by bits
}

// README.md tells a caller who skips slots to poll in these. They're enough for the next two laws.
spec fn is_unskippable(settings: Settings, slot: Int) -> Bool { (slot + settings.link_id) % 8 == 0 }

// In any 48 slots, there's one in which an end is on each rescue channel, whatever its map.
pub proof fn ends_meet_on_each_rescue_channel(settings: Settings, start: Slot, which: Int) {
  require 0 <= which < 3, start + 48 < 1 << 56

  spec wait = (16 * which - start - settings.link_id).floor_mod(48)
  claim 0 <= wait < 48 and is_unskippable(settings, start + wait)
  claim every map: ChannelSet {
    if settings.allows(map) {
      channel_for(settings, map, start + wait) == settings.rescue_channels[which]
    }
  }
}

// In any 16 slots for each of the band's channels, there's one in which an end is on this channel,
// even if its map leaves it out.
pub proof fn every_channel_is_tested_again(settings: Settings, start: Slot, channel: Channel) {
  require channel < settings.channel_count, start + 1024 < 1 << 56

  spec turn = start + settings.link_id
  spec first_round = (turn + 7) / 16
  spec round = first_round + (channel - first_round).floor_mod(settings.channel_count)
  spec wait = 16 * round + 8 - turn
  claim 0 <= wait < 16 * Int(settings.channel_count) and is_unskippable(settings, start + wait)
  claim every map: ChannelSet {
    if settings.allows(map) { channel_for(settings, map, start + wait) == channel }
  }
}
