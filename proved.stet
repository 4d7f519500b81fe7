// Laws that span several calls. This file is only here for its proofs.
import ./link/channels { Channel, ChannelSet }
import ./link/hop { Slot, channel_for }
import ./link/settings { Settings }

// In any 48 slots, there's one in which an end is on each rescue channel, whatever its map.
pub proof fn ends_meet_on_each_rescue_channel(settings: Settings, start: Slot, which: Int) {
  require 0 <= which < 3, start + 48 < 1 << 56

  spec wait = (16 * which - start - settings.link_id).floor_mod(48)
  claim 0 <= wait < 48
  claim every map: ChannelSet {
    if settings.allows(map) {
      channel_for(settings, map, start + wait) == settings.rescue_channels[which]
    }
  }
}

// In any 16 slots for each of the band's channels, there's one in which an end is on this channel,
// even if its map leaves it out.
pub proof fn every_channel_is_tested_again(settings: Settings, start: Slot, channel: Channel) {
  require channel < settings.channel_count, start + 1024 < 1 << 56

  spec turn = start + settings.link_id
  spec first_round = (turn + 7) / 16
  spec round = first_round + (channel - first_round).floor_mod(settings.channel_count)
  spec wait = 16 * round + 8 - turn
  claim 0 <= wait < 16 * Int(settings.channel_count)
  claim every map: ChannelSet {
    if settings.allows(map) { channel_for(settings, map, start + wait) == channel }
  }
}
