// Where a headset listens while it can't trust its count of the slots.
//
// It stays on one rescue channel for 48 slots, in which the base comes there once, whatever the
// base's number and map. For the next 16 it hops by its count, in case that's right and the rescue
// channels are jammed. Then it does the same with the next rescue channel.
//
// The base's visits repeat every 48 slots, and move on by a channel every 16. So a headset that
// moves on every 64 meets it exactly 64 slots after the last time.
//
// The hops take in every fourth probe slot, which in some bands leaves out most of the channels. So
// a headset that has joined before also leaves its stay for every 7th or 11th probe slot. If its
// count is out by half a round, that can cost it one of the base's visits, but never two in a row.
import ./channels { Channel, ChannelSet }
import ./hop { Slot, channel_for, round_slots, slot_kind }
import ./settings { Settings, rescue_channel_count }

// A pass is a stay on one rescue channel, and then one round of hops.
const pass_rounds = rescue_channel_count + 1

// The stays repeat after this many slots.
pub const search_slots = rescue_channel_count * pass_rounds * round_slots

pub fn search_channel(
  settings: Settings,
  map: ChannelSet,
  count: Slot,
  has_joined: Bool,
) -> Channel {
  require settings.allows(map)

  claim result < settings.channel_count

  if has_joined and extra_probe(settings, count) is some(channel) { return channel }

  // Adding 1 puts the hops in the rounds that probe channels 2, 6, 10 and so on. With the default
  // settings, none of those is a rescue channel.
  round = (count + Int(settings.link_id)) / round_slots + 1
  if round % pass_rounds == pass_rounds - 1 { return channel_for(settings, map, count) }
  settings.rescue_channels[round / pass_rounds % rescue_channel_count]
}

// Returns the channel that's probed at this count, if that's one of the probes to leave a stay for.
fn extra_probe(settings: Settings, count: Slot) -> Channel? {
  :probe(channel) = slot_kind(settings, count) else return none

  // A prime that doesn't divide the band's size steps through all of its channels. No band is large
  // enough for both of these to divide it.
  stride = if settings.channel_count % 7 == 0 { 11 } else { 7 }
  round = (count + Int(settings.link_id)) / round_slots
  if round % stride == 0 { channel } else { none }
}
