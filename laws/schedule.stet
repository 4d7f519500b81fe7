// Where a base and a searching headset are in each slot, for the laws in joining.stet. This
// restates link/search.stet, and shares no helper or constant with it.
//
// A search repeats every 192 slots. Those are three passes of 64, one for each rescue channel, and
// a pass is a stay of 48 slots and then 16 hops.
import ../link/channels { Channel }
import ../link/hop { Slot }
import ../link/settings { Settings }

// The base is on this rescue channel in this slot.
pub spec fn is_visit(settings: Settings, slot: Int, which: Int) -> Bool {
  (slot + settings.link_id) % 48 == 16 * which
}

// How many slots there are from this one to the base's next visit to this rescue channel.
pub spec fn slots_to_visit(settings: Settings, slot: Int, which: Int) -> Int {
  (16 * which - slot - settings.link_id).floor_mod(48)
}

// How far a headset with this count is through its search. The search is a round ahead of the hops.
pub spec fn place_in_search(settings: Settings, count: Int) -> Int {
  (count + settings.link_id + 16) % 192
}

// A headset that's searching is on this rescue channel at this count, unless it makes a detour.
pub spec fn is_stay(settings: Settings, count: Int, which: Int) -> Bool {
  64 * which <= place_in_search(settings, count) < 64 * which + 48
}

// How far into each stay the base's visit comes, for a headset that has this count in this slot.
// It's the same for every stay. From one to the next is 64 slots, or 16 more than the 48 in which
// the visits repeat, and the base's visit to the next rescue channel is 16 later too.
spec fn visit_offset(settings: Settings, count: Int, slot: Int) -> Int {
  first_stay = slot - place_in_search(settings, count)
  slots_to_visit(settings, first_stay, 0)
}

// How many slots there are from this one to the next visit that falls in a stay. Each pass has one.
pub spec fn slots_to_any_meeting(settings: Settings, count: Int, slot: Int) -> Int {
  (visit_offset(settings, count, slot) - place_in_search(settings, count)).floor_mod(64)
}

// The same, for just the stays on this rescue channel. Each search has one.
pub spec fn slots_to_meeting_on(settings: Settings, count: Int, slot: Int, which: Int) -> Int {
  meeting_place = 64 * which + visit_offset(settings, count, slot)
  (meeting_place - place_in_search(settings, count)).floor_mod(192)
}

// The channel that the base probes in this slot's round.
pub spec fn probed_channel(settings: Settings, slot: Int) -> Int {
  (slot + settings.link_id) / 16 % settings.channel_count
}

// A probe slot that a searching headset goes to, for either reason, if its count came from a
// beacon.
pub spec fn is_searched_probe(settings: Settings, count: Int) -> Bool {
  is_probe_among_hops(settings, count) or is_detour_probe(settings, count)
}

// A probe slot that falls among a search's hops. Each pass has one.
spec fn is_probe_among_hops(settings: Settings, count: Int) -> Bool {
  (count + settings.link_id) % 64 == 40
}

// A probe slot that a headset goes to even from a stay, if its count came from a beacon.
pub spec fn is_detour_probe(settings: Settings, count: Int) -> Bool {
  turn = count + settings.link_id
  turn % 16 == 8 and is_detour_round(settings.channel_count, turn / 16)
}

spec fn is_detour_round(band_size: Int, round: Int) -> Bool {
  if band_size % 7 == 0 { round % 11 == 0 } else { round % 7 == 0 }
}

// The first slot from this one on that's a detour to this channel. That's one of its next 11
// probes, which come every 16 slots for each channel of the band.
pub spec fn next_detour_probe(settings: Settings, start: Slot, channel: Channel) -> Int {
  opaque

  require channel < settings.channel_count

  claim start <= result < start + 176 * Int(settings.channel_count)
  claim is_detour_probe(settings, result)
  claim probed_channel(settings, result) == channel

  size = Int(settings.channel_count)
  next_round = (start + settings.link_id + 7) / 16
  probed = next_round + (channel - next_round).floor_mod(size)
  16 * (probed + size * probes_missed(size, probed)) + 8 - settings.link_id
}

// How many of a channel's probes, from the one in this round on, come before a detour to it.
spec fn probes_missed(band_size: Int, round: Int) -> Int {
  opaque

  require 1 <= band_size <= 64, round >= 0

  claim 0 <= result < 11 and is_detour_round(band_size, round + band_size * result)

  [0, 1, 2, 3, 4, 5, 6, 7, 8, 9].find_where(
    missed => is_detour_round(band_size, round + band_size * missed)
  ) else 10
}
