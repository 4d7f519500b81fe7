// The laws for how soon a counting headset is heard.
//
// Each runs the real ends from any state, a slot at a time, as one_slot.stet does. The time for a
// search is the sum of three parts:
// - After 127 slots with no reply, the base is down, and a headset that has heard nothing is
//   searching. Its count in slot `start + 127` is 128 more than it was before `start` began.
// - Then it waits for a beacon, which is sure to come when the base visits its stay on a clear
//   rescue channel. That's within a pass of 64 slots if all three are clear, or a search of 192 if
//   just one is. A count that's out by half a round can lose that visit to a detour, but not the
//   next one too, so then the wait is twice as long.
// - Once it has joined, a poll is answered by the base's next visit, which is within 48 slots.
import ../link/channels { Channel }
import ../link/counting_headset { CountingHeadset }
import ../link/hop { Slot }
import ./one_slot { Link, has_count, has_just_joined, makes_detour_in, run_slot }
import ./schedule {
  is_searched_probe, is_stay, is_visit, next_detour_probe, place_in_search, probed_channel,
  slots_to_any_meeting, slots_to_meeting_on, slots_to_visit,
}

// The first two parts at their longest, which is 511.
const longest_search = 127 + 2 * 192

// Whatever the count and the maps, a clear band gives a reply within 239 slots, or 303 if the count
// is out by half a round.
pub fn a_clear_band_is_enough(edit link: Link, start: Slot) {
  spec limit = if is_half_a_round_out((old link).headset, start - 1) { 303 } else { 239 }

  proved require link.is_ready_for(start) and start + limit < 1 << 56
  proved require every channel in 0..link.base.settings.channel_count { link.clear.has(channel) }

  claim has_reply_in(link, start, start + limit)

  spec count = link.headset.own_count() + 128
  spec first = slots_to_any_meeting(link.base.settings, count, start + 127)
  spec wait = if makes_detour_in(link.headset, 128 + first) { first + 64 } else { first }
  spec which = place_in_search(link.base.settings, count + wait) / 64
  run_search(edit link, start, proof_only(127 + wait), proof_only(which))
}

// Whatever the count and the maps, any one clear rescue channel gives a reply within 367 slots, or
// 559 if the count is out by half a round.
pub fn one_rescue_channel_is_enough(edit link: Link, start: Slot, which: Int) {
  spec limit = if is_half_a_round_out((old link).headset, start - 1) { 559 } else { 367 }

  proved require link.is_ready_for(start) and start + limit < 1 << 56
  proved require 0 <= which < 3 and link.clear.has(link.base.settings.rescue_channels[which])

  claim has_reply_in(link, start, start + limit)

  spec count = link.headset.own_count() + 128
  spec first = slots_to_meeting_on(link.base.settings, count, start + 127, which)
  spec wait = if makes_detour_in(link.headset, 128 + first) { first + 192 } else { first }
  run_search(edit link, start, proof_only(127 + wait), proof_only(which))
}

// With the default band, a headset whose count is right is heard within 64 slots, however long it
// has searched and whatever the maps, though the rescue channels are jammed.
pub fn default_band_needs_no_rescue_channel(edit link: Link, start: Slot) {
  proved require link.is_ready_for(start) and start + 64 < 1 << 56
  proved require link.base.settings.channel_count == 40 and has_count(link.headset, start - 1)
  proved require every channel in 0..40 { channel is 0 | 20 | 39 or link.clear.has(channel) }

  claim has_reply_in(link, start, start + 64)

  spec settings = link.base.settings

  // This is the next probe among the hops, which is of channel 2, 6, 10 or so on.
  spec meeting = start + (40 - start - settings.link_id).floor_mod(64)
  prove is_searched_probe(settings, meeting) and link.clear.has(probed_channel(settings, meeting))
  for slot in start..start + 64 {
    invariant slot <= meeting and has_count(link.headset, slot - 1)

    if run_slot(edit link, slot) == :reply { return }
  }
}

// A headset whose count is right is never stranded. Whatever the settings and the maps, any one
// clear channel gives a reply within 200 slots for each channel of the band.
pub fn any_channel_is_enough(edit link: Link, start: Slot, channel: Channel) {
  spec settings = (old link).base.settings
  spec limit = 200 * Int(settings.channel_count)

  proved require link.is_ready_for(start) and start + limit < 1 << 56
  proved require has_count(link.headset, start - 1)
  proved require channel < settings.channel_count and link.clear.has(channel)

  claim has_reply_in(link, start, start + limit)

  spec meeting = next_detour_probe(settings, start, channel)
  for slot in start..start + 200 * Int(link.base.settings.channel_count) {
    invariant slot <= meeting and has_count(link.headset, slot - 1)

    if run_slot(edit link, slot) == :reply { return }
  }
}

// Runs a search in which the base visits the headset's stay on a clear rescue channel, `wait` slots
// after the start. The headset hears a beacon by then, unless a reply comes first.
fn run_search(edit link: Link, start: Slot, wait: ProofOnly<Int>, which: ProofOnly<Int>) {
  spec count = (old link).headset.own_count()
  spec is_from_beacon = (old link).headset.silence() is not none

  proved require link.is_ready_for(start)
    and start + wait + 49 < 1 << 56
    and 127 <= wait < longest_search
  proved require 0 <= which < 3 and link.clear.has(link.base.settings.rescue_channels[which])
  proved require is_visit(link.base.settings, start + wait, which)
  proved require is_stay(link.base.settings, link.headset.own_count() + 1 + wait, which)
  proved require not makes_detour_in(link.headset, 1 + wait)

  claim has_reply_in(link, start, start + wait + 49)

  for slot in start..start + longest_search {
    invariant slot <= start + wait
    invariant if link.base.latest_reply is some(latest) { latest < start }
    invariant link.headset.own_count() % 192 == (count + slot - start) % 192
    invariant if link.headset.silence() is some(slots) {
      slots >= slot - start and is_from_beacon and link.headset.own_count() == count + slot - start
    }

    match run_slot(edit link, slot) {
      :reply => return
      :beacon => {
        run_joined(edit link, slot + 1, which)
        return
      }
      :nothing => {}
    }
  }
}

// A headset that has just joined is on a clear rescue channel with its base within 48 slots.
fn run_joined(edit link: Link, start: Slot, which: ProofOnly<Int>) {
  proved require link.is_ready_for(start) and start + 48 < 1 << 56
  proved require 0 <= which < 3 and link.clear.has(link.base.settings.rescue_channels[which])
  proved require has_just_joined(link.headset, start - 1)

  claim has_reply_in(link, start, start + 48)

  spec meeting = start + slots_to_visit(link.base.settings, start, which)
  for slot in start..start + 48 {
    invariant slot <= meeting and link.headset.own_count() == slot - 1
    invariant link.headset.silence() is some(slots) and slots <= slot - start

    if run_slot(edit link, slot) == :reply { return }
  }
}

spec fn has_reply_in(link: Link, first: Int, end: Int) -> Bool {
  link.base.latest_reply is some(slot) and first <= slot < end
}

// It has a count, which is 8, 24, 40 or so from this slot's number. So it takes the base's rescue
// slots for probe slots.
spec fn is_half_a_round_out(headset: CountingHeadset, slot: Int) -> Bool {
  headset.silence() is not none and (headset.own_count() - slot).floor_mod(16) == 8
}
