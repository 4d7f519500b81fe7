// One slot of a link whose headset counts slots, which the laws in joining.stet repeat.
//
// It runs the real ends, with a poll and a sample. A frame gets through just if both ends are on
// the same channel, and that channel is clear.
import ../link/base { Base }
import ../link/channels { ChannelSet }
import ../link/counting_headset { CountingHeadset }
import ../link/hop { Slot }
import ../link/wire
import ./frames
import ./schedule { is_detour_probe, is_searched_probe, is_stay, is_visit, probed_channel }

// The two ends, and what stays the same while they look for each other.
pub data Link { base: Base, headset: CountingHeadset, clear: ChannelSet, sample: List<u8> }

// What was taken in a slot.
pub type Outcome = reply | beacon | nothing

// The ends have the same settings, the headset hasn't restarted, and this slot is still to come.
pub spec fn Link.is_ready_for(self, slot: Int) -> Bool {
  @base.settings == @headset.inner().settings
    and @sample.size == @base.settings.sample_size
    and @base.wanted <= @headset.inner().first_unsent
    and @base.free_slot <= slot
}

pub fn run_slot(edit link: Link, slot: Slot) -> Outcome {
  proved require link.is_ready_for(slot)

  spec before = old link

  // The next slot can follow, on the same terms.
  claim link.is_ready_for(slot + 1)
  claim link.base.settings == before.base.settings and link.clear == before.clear

  // The outcome says what has become of each end.
  claim link.base.latest_reply
    == if result == :reply { some(slot) } else { before.base.latest_reply }
  claim if result == :beacon { has_just_joined(link.headset, slot) }
  claim if result == :nothing { has_only_counted(link.headset, before.headset) }

  // There are three kinds of slot in which the ends are sure to meet.
  claim if before.meets_at_probe(slot) { result == :reply }
  claim every which in 0..3 {
    if before.meets_while_joined(slot, which) { result == :reply }
  }

  claim every which in 0..3 {
    if before.meets_while_searching(slot, which) { result != :nothing }
  }

  link.headset.begin_slot()
  link.headset.push(link.sample)
  poll = link.base.poll(slot)
  channel = link.base.channel(slot)
  proof meets_base_at_probe(link.base, link.headset, slot)
  if link.headset.channel() != channel or not link.clear.has(channel) { return :nothing }
  if exchange(edit link.base, edit link.headset, slot, poll.bytes()) { return :reply }

  beacon = link.base.beacon(slot) else return :nothing
  _ = link.headset.answer(beacon.bytes()) catch _ { return :nothing }
  :beacon
}

// With the right count, a headset is at these probes whether it's joined or searching.
proof fn meets_base_at_probe(base: Base, headset: CountingHeadset, slot: Slot) {
  require base.settings == headset.inner().settings

  claim if has_count(headset, slot) and is_searched_probe(base.settings, slot) {
    headset.channel() == probed_channel(base.settings, slot)
      and base.channel(slot) == probed_channel(base.settings, slot)
  }
}

// If the headset takes the poll, the base takes its reply.
fn exchange(edit base: Base, edit headset: CountingHeadset, slot: Slot, poll: [u8]) -> Bool {
  proved require base.settings == headset.inner().settings and base.is_waiting_in(slot)
  proved require base.wanted <= headset.inner().first_unsent
  proved require wire.is_poll(base.settings, slot, poll, wire.Poll {
    wanted: base.wanted,
    plan: base.plan,
  })

  claim if has_count(old headset, slot) { result }
  claim if not result {
    identical(base, old base) and identical(headset, old headset)
  }

  claim if result { base.latest_reply == slot }
  claim base.settings == old base.settings and headset.inner().settings == base.settings
  claim base.wanted <= headset.inner().first_unsent and base.free_slot == slot + 1

  reply = (headset.answer(poll) catch _ { none }) else return false
  proof frames.slots_share_checksums(base.settings, headset.own_count(), slot, poll, reply.bytes())
  _ = base.receive(reply.bytes()) catch _ { return false }
  true
}

// It has heard its base at some time, and takes this to be the slot's number.
pub spec fn has_count(headset: CountingHeadset, slot: Int) -> Bool {
  headset.silence() is not none and headset.own_count() == slot
}

pub spec fn has_just_joined(headset: CountingHeadset, slot: Int) -> Bool {
  headset.own_count() == slot and headset.silence() == 0
}

// It has counted one more slot, and heard nothing. A count that passes 2^56 is forgotten, and keeps
// just its place in the search.
spec fn has_only_counted(headset: CountingHeadset, before: CountingHeadset) -> Bool {
  count = before.own_count()
  headset.own_count() % 192 == (count + 1) % 192
    and (if count < 1 << 56 { headset.own_count() == count + 1 })
    and match headset.silence() {
      some(slots) => before.silence() == slots - 1 and count < 1 << 56
      none => before.silence() is none or count == 1 << 56
    }
}

// If it hears nothing, a searching headset makes a detour this many slots from now.
pub spec fn makes_detour_in(headset: CountingHeadset, slots: Int) -> Bool {
  headset.silence() is not none
    and is_detour_probe(headset.inner().settings, headset.own_count() + slots)
}

// These are about a link that's about to run the slot.

// The count is right, and the slot probes a clear channel that even a searching headset goes to.
spec fn Link.meets_at_probe(self, slot: Slot) -> Bool {
  has_count(@headset, slot - 1)
    and is_searched_probe(@base.settings, slot)
    and @clear.has(probed_channel(@base.settings, slot))
}

// The headset is joined with the right count, and the base visits a clear rescue channel.
spec fn Link.meets_while_joined(self, slot: Int, which: Int) -> Bool {
  @is_clear_visit(slot, which)
    and has_count(@headset, slot - 1)
    and (@headset.silence() else 127) < 127
}

// The base is down, and visits the clear rescue channel on which the searching headset stays.
spec fn Link.meets_while_searching(self, slot: Int, which: Int) -> Bool {
  @is_clear_visit(slot, which)
    and not @base.is_up(slot)
    and (@headset.silence() else 127) >= 127
    and is_stay(@base.settings, @headset.own_count() + 1, which)
    and not makes_detour_in(@headset, 1)
}

spec fn Link.is_clear_visit(self, slot: Int, which: Int) -> Bool {
  0 <= which < 3
    and is_visit(@base.settings, slot, which)
    and @clear.has(@base.settings.rescue_channels[which])
}
