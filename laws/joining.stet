// The laws for how soon a counting headset is heard.
//
// Each runs the real ends from any state, with a poll and a sample in every slot. A frame gets
// through just if both ends are on the same channel, and that channel is clear.
import ../link/base { Base }
import ../link/channels { Channel, ChannelSet }
import ../link/counting_headset { CountingHeadset }
import ../link/hop { Slot, channel_for }
import ../link/settings { Settings }
import ../link/wire
import ./frames

// The two ends, and what stays the same while they look for each other.
pub data Link { base: Base, headset: CountingHeadset, clear: ChannelSet, sample: List<u8> }

// The ends have the same settings, the headset hasn't restarted, and this slot is still to come.
spec fn Link.is_ready_for(self, slot: Int) -> Bool {
  @base.settings == @headset.inner().settings
    and @sample.size == @base.settings.sample_size
    and @base.wanted <= @headset.inner().first_unsent
    and @base.free_slot <= slot
}

spec fn Link.has_reply_in(self, first: Int, end: Int) -> Bool {
  @base.latest_reply is some(slot) and first <= slot < end
}

// Whatever the count and the maps, a clear band gives a reply within 239 slots, or 303 if the count
// is out by half a round.
pub fn a_clear_band_is_enough(edit link: Link, start: Slot) {
  spec limit = if is_half_a_round_out((old link).headset, start - 1) { 303 } else { 239 }

  proved require link.is_ready_for(start) and start + limit < 1 << 56
  proved require every channel in 0..link.base.settings.channel_count { link.clear.has(channel) }

  claim link.has_reply_in(start, start + limit)

  spec place = place_in_search(link.base.settings, link.headset.own_count() + 128)
  spec first =
    ((place - start - 127 - link.base.settings.link_id).floor_mod(48) - place).floor_mod(64)
  spec wait = if is_away(link.headset, 128 + first) { first + 64 } else { first }
  run_search(edit link, start, proof_only(127 + wait), proof_only((place + wait) % 192 / 64))
}

// Whatever the count and the maps, any one clear rescue channel gives a reply within 367 slots, or
// 559 if the count is out by half a round.
pub fn one_rescue_channel_is_enough(edit link: Link, start: Slot, which: Int) {
  spec limit = if is_half_a_round_out((old link).headset, start - 1) { 559 } else { 367 }

  proved require link.is_ready_for(start) and start + limit < 1 << 56
  proved require 0 <= which < 3 and link.clear.has(link.base.settings.rescue_channels[which])

  claim link.has_reply_in(start, start + limit)

  spec place = place_in_search(link.base.settings, link.headset.own_count() + 128)
  spec into_stay = (place - start - 127 - link.base.settings.link_id).floor_mod(48)
  spec first = (64 * which + into_stay - place).floor_mod(192)
  spec wait = if is_away(link.headset, 128 + first) { first + 192 } else { first }
  run_search(edit link, start, proof_only(127 + wait), proof_only(which))
}

// With the default band, a headset whose count is right is heard within 64 slots, however long it
// has searched and whatever the maps, though the rescue channels are jammed.
pub fn a_right_count_is_enough(edit link: Link, start: Slot) {
  proved require link.is_ready_for(start) and start + 500 < 1 << 56
  proved require link.base.settings.channel_count == 40 and has_count(link.headset, start - 1)
  proved require every channel in 0..40 { channel is 0 | 20 | 39 or link.clear.has(channel) }

  claim link.has_reply_in(start, start + 64)

  spec settings = link.base.settings
  spec clear = link.clear
  spec meeting = start + (40 - start - settings.link_id).floor_mod(64)
  prove is_kept_probe(settings, meeting, clear)
  for slot in start..start + 64 {
    invariant slot <= meeting and has_count(link.headset, slot - 1)

    if run_slot(edit link, slot) == :reply { return }
  }
}

// A headset whose count is right is never stranded. Whatever the settings and the maps, any one
// clear channel gives a reply within 200 slots for each channel of the band.
pub fn any_channel_is_enough(edit link: Link, start: Slot, channel: Channel) {
  spec settings = (old link).base.settings
  spec limit = 200 * Int(settings.channel_count)

  proved require link.is_ready_for(start) and start + limit < 1 << 56
  proved require has_count(link.headset, start - 1)
  proved require channel < settings.channel_count and link.clear.has(channel)

  claim link.has_reply_in(start, start + limit)

  spec meeting = next_extra_probe(settings, start, channel)
  for slot in start..start + 200 * Int(link.base.settings.channel_count) {
    invariant slot <= meeting and has_count(link.headset, slot - 1)

    if run_slot(edit link, slot) == :reply { return }
  }
}

// After 127 slots with no reply, the base is down, and a headset that has heard nothing is
// searching. So it hears a beacon by the time that its stay on a clear rescue channel has the
// base's visit, unless it's away for a probe.
fn run_search(edit link: Link, start: Slot, wait: ProofOnly<Int>, which: ProofOnly<Int>) {
  spec count = (old link).headset.own_count()
  spec has_joined = (old link).headset.silence() is not none

  proved require link.is_ready_for(start) and start + wait + 49 < 1 << 56 and 127 <= wait < 511
  proved require 0 <= which < 3 and link.clear.has(link.base.settings.rescue_channels[which])
  proved require is_visit(link.base.settings, start + wait, which)
  proved require is_stay(link.base.settings, link.headset.own_count() + 1 + wait, which)
  proved require not is_away(link.headset, 1 + wait)

  claim link.has_reply_in(start, start + wait + 49)

  for slot in start..start + 511 {
    invariant slot <= start + wait
    invariant if link.base.latest_reply is some(latest) { latest < start }
    invariant link.headset.own_count() % 192 == (count + slot - start) % 192
    invariant if link.headset.silence() is some(slots) {
      slots >= slot - start and has_joined and link.headset.own_count() == count + slot - start
    }

    match run_slot(edit link, slot) {
      :reply => return
      :beacon => {
        run_joined(edit link, slot + 1, which)
        return
      }
      :nothing => {}
    }
  }
}

// A headset that has just joined is on a clear rescue channel with its base within 48 slots.
fn run_joined(edit link: Link, start: Slot, which: ProofOnly<Int>) {
  proved require link.is_ready_for(start) and start + 48 < 1 << 56
  proved require 0 <= which < 3 and link.clear.has(link.base.settings.rescue_channels[which])
  proved require link.headset.own_count() == start - 1 and link.headset.silence() == 0

  claim link.has_reply_in(start, start + 48)

  spec settings = link.base.settings
  spec meeting = start + (16 * which - start - settings.link_id).floor_mod(48)
  for slot in start..start + 48 {
    invariant slot <= meeting and link.headset.own_count() == slot - 1
    invariant link.headset.silence() is some(slots) and slots <= slot - start

    if run_slot(edit link, slot) == :reply { return }
  }
}

// What was taken in a slot.
type Outcome = reply | beacon | nothing

fn run_slot(edit link: Link, slot: Slot) -> Outcome {
  proved require link.is_ready_for(slot)

  spec before = old link
  spec settings = before.base.settings
  spec count = before.headset.own_count()
  spec silence = before.headset.silence()
  claim link.is_ready_for(slot + 1)
    and link.base.settings == settings
    and link.clear == before.clear
  claim if result == :reply { link.base.latest_reply == slot }
  claim if result != :reply { link.base.latest_reply == before.base.latest_reply }
  claim if result == :beacon {
    link.headset.own_count() == slot and link.headset.silence() == 0
  }

  claim if result == :nothing {
    link.headset.own_count() % 192 == (count + 1) % 192
      and (if count < 1 << 56 { link.headset.own_count() == count + 1 })
      and match link.headset.silence() {
        some(slots) => silence == slots - 1 and count < 1 << 56
        none => silence is none or count == 1 << 56
      }
  }

  // These are the slots in which the ends are sure to meet.
  claim if has_count(before.headset, slot - 1) and is_kept_probe(settings, slot, link.clear) {
    result == :reply
  }

  spec is_following = count == slot - 1 and (silence else 127) < 127
  spec is_lost = (silence else 127) >= 127 and not before.base.is_up(slot)
  claim every which in 0..3 {
    if is_visit(settings, slot, which) and link.clear.has(settings.rescue_channels[which]) {
      (if is_following { result == :reply })
        and if is_lost and is_stay(settings, count + 1, which) and not is_away(before.headset, 1) {
          result != :nothing
        }
    }
  }

  link.headset.begin_slot()
  link.headset.push(link.sample)
  poll = link.base.poll(slot)
  channel = link.base.channel(slot)
  if link.headset.channel() != channel or not link.clear.has(channel) { return :nothing }
  if exchange(edit link.base, edit link.headset, slot, poll.bytes()) { return :reply }

  beacon = link.base.beacon(slot) else return :nothing
  _ = link.headset.answer(beacon.bytes()) catch _ { return :nothing }
  :beacon
}

// If the headset takes the poll, the base takes its reply.
fn exchange(edit base: Base, edit headset: CountingHeadset, slot: Slot, poll: [u8]) -> Bool {
  proved require base.settings == headset.inner().settings and base.is_waiting_in(slot)
  proved require base.wanted <= headset.inner().first_unsent
  proved require wire.is_poll(base.settings, slot, poll, wire.Poll {
    wanted: base.wanted,
    plan: base.plan,
  })

  claim if has_count(old headset, slot) { result }
  claim if not result {
    identical(base, old base) and identical(headset, old headset)
  }

  claim if result { base.latest_reply == slot }
  claim base.settings == old base.settings and headset.inner().settings == base.settings
  claim base.wanted <= headset.inner().first_unsent and base.free_slot == slot + 1

  reply = (headset.answer(poll) catch _ { none }) else return false
  proof frames.slots_share_checksums(base.settings, headset.own_count(), slot, poll, reply.bytes())
  _ = base.receive(reply.bytes()) catch _ { return false }
  true
}

// It has heard its base at some time, and takes this to be the slot's number.
spec fn has_count(headset: CountingHeadset, slot: Int) -> Bool {
  headset.silence() is not none and headset.own_count() == slot
}

// It has a count, which is 8, 24, 40 or so from this slot's number. So it takes the base's rescue
// slots for probe slots.
spec fn is_half_a_round_out(headset: CountingHeadset, slot: Int) -> Bool {
  headset.silence() is not none and (headset.own_count() - slot).floor_mod(16) == 8
}

// The base is on this rescue channel in this slot.
spec fn is_visit(settings: Settings, slot: Int, which: Int) -> Bool {
  (slot + settings.link_id) % 48 == 16 * which
}

spec fn place_in_search(settings: Settings, count: Int) -> Int {
  (count + settings.link_id + 16) % 192
}

// A headset that's searching is on this rescue channel at this count.
spec fn is_stay(settings: Settings, count: Int, which: Int) -> Bool {
  64 * which <= place_in_search(settings, count) < 64 * which + 48
}

// If it hears nothing, it may leave its stay for a probe this many slots from now.
spec fn is_away(headset: CountingHeadset, slots: Int) -> Bool {
  headset.silence() is not none
    and is_extra_probe(headset.inner().settings, headset.own_count() + slots)
}

// This slot probes a clear channel, and a searching headset that has a count goes there.
spec fn is_kept_probe(settings: Settings, slot: Int, clear: ChannelSet) -> Bool {
  turn = slot + settings.link_id
  turn >= 0
    and (turn % 64 == 40 or is_extra_probe(settings, slot))
    and clear.has(turn / 16 % settings.channel_count)
}

spec fn is_extra_probe(settings: Settings, slot: Int) -> Bool {
  turn = slot + settings.link_id
  turn % 16 == 8 and is_extra_round(settings.channel_count, turn / 16)
}

spec fn is_extra_round(band_size: Int, round: Int) -> Bool {
  if band_size % 7 == 0 { round % 11 == 0 } else { round % 7 == 0 }
}

// The first slot from this one on that's an extra probe of this channel.
spec fn next_extra_probe(settings: Settings, start: Slot, channel: Channel) -> Int {
  opaque

  require channel < settings.channel_count

  claim start <= result < start + 176 * Int(settings.channel_count)
  claim is_extra_probe(settings, result)
  claim (result + settings.link_id) / 16 % settings.channel_count == channel

  size = Int(settings.channel_count)
  next_round = (start + settings.link_id + 7) / 16
  probed = next_round + (channel - next_round).floor_mod(size)
  16 * (probed + size * probes_missed(size, probed)) + 8 - settings.link_id
}

// How many of a channel's probes, from the one in this round on, come before an extra one.
spec fn probes_missed(band_size: Int, round: Int) -> Int {
  opaque

  require 1 <= band_size <= 64, round >= 0

  claim 0 <= result < 11 and is_extra_round(band_size, round + band_size * result)

  [0, 1, 2, 3, 4, 5, 6, 7, 8, 9].find_where(
    missed => is_extra_round(band_size, round + band_size * missed)
  ) else 10
}
