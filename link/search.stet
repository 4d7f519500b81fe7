// Where a headset listens while it can't trust its count of the slots. In each slot it either stays
// on a rescue channel, or follows its count in case that's right and the rescue channels are
// jammed.
//
// It stays on one rescue channel for 48 slots, in which the base comes there once, whatever the
// base's number and map. For the next 16 it hops by its count. Then it does the same with the next
// rescue channel. The base's visits repeat every 48 slots, and move on by a channel every 16. So a
// headset that moves on every 64 meets it exactly 64 slots after the last time.
//
// The hops take in every fourth probe slot, which in some bands leaves out most of the channels. So
// a headset whose count came from its base also makes a detour to every 7th or 11th probe slot. If
// its count is out by half a round, that can cost it one of the base's visits, but never two in a
// row.
import ./channels { Channel, ChannelSet }
import ./hop { Slot, channel_for, round_slots, slot_kind }
import ./settings { Settings, rescue_channel_count }

// A pass is a stay on one rescue channel, and then one round of hops.
const pass_rounds = rescue_channel_count + 1

// The stays repeat after this many slots.
pub const search_slots = rescue_channel_count * pass_rounds * round_slots

// Where a headset's count came from. One that a beacon set may still be right, however long ago.
pub type CountOrigin = arbitrary | beacon

pub fn search_channel(
  settings: Settings,
  map: ChannelSet,
  count: Slot,
  origin: CountOrigin,
) -> Channel {
  require settings.allows(map)

  claim result < settings.channel_count

  // Adding 1 puts the hops in the rounds that probe channels 2, 6, 10 and so on. With the default
  // settings, none of those is a rescue channel.
  round = (count + Int(settings.link_id)) / round_slots + 1
  is_hopping = round % pass_rounds == pass_rounds - 1
  if is_hopping or origin == :beacon and is_detour(settings, count) {
    channel_for(settings, map, count)
  } else {
    settings.rescue_channels[round / pass_rounds % rescue_channel_count]
  }
}

// Whether this count is one of the probe slots to leave a stay for.
fn is_detour(settings: Settings, count: Slot) -> Bool {
  if slot_kind(settings, count) is not :probe(_) { return false }

  // A prime that doesn't divide the band's size steps through all of its channels. No band is large
  // enough for both of these to divide it.
  stride = if settings.channel_count % 7 == 0 { 11 } else { 7 }
  (count + Int(settings.link_id)) / round_slots % stride == 0
}
