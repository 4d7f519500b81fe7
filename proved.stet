// Laws that span several calls. This file is only here for its proofs.
import ./link/base { BarRefusal, Base }
import ./link/channels { Channel, ChannelSet }
import ./link/headset { Headset }
import ./link/hop { Slot, channel_for, is_in_sequence }
import ./link/settings { Settings }
import ./link/wire

pub proof fn same_map_means_same_channel(base: Base, headset: Headset, slot: Slot) {
  require base.settings == headset.settings, base.map(slot) == headset.map(slot)

  claim base.channel(slot) == headset.channel(slot)
}

// The sequence's definition leaves no choice, so any other version that keeps to it agrees with
// this.
pub proof fn versions_agree(settings: Settings, map: ChannelSet, slot: Slot, theirs: Channel) {
  require settings.allows(map), is_in_sequence(settings, map, slot, theirs)

  claim theirs == channel_for(settings, map, slot)

  ours = channel_for(settings, map, slot)
  ranks_rise(map.bits, ours, theirs)
  ranks_rise(map.bits, theirs, ours)
}

proof fn ranks_rise(bits: u64, low: Channel, high: Channel) {
  claim if low < high and (bits >> low) & 1 == 1 {
    (bits & ((u64(1) << low) - 1)).count_ones() < (bits & ((u64(1) << high) - 1)).count_ones()
  } by bits
}

// README.md tells a caller who skips slots to poll in these. They're enough for the next two laws.
spec fn is_unskippable(settings: Settings, slot: Int) -> Bool { (slot + settings.link_id) % 8 == 0 }

// In any 48 slots, there's one in which an end is on each rescue channel, whatever its map.
pub proof fn ends_meet_on_each_rescue_channel(settings: Settings, start: Slot, which: Int) {
  require 0 <= which < 3, start + 48 < 1 << 56

  spec wait = (16 * which - start - settings.link_id).floor_mod(48)
  claim 0 <= wait < 48 and is_unskippable(settings, start + wait)
  claim every map: ChannelSet {
    if settings.allows(map) {
      channel_for(settings, map, start + wait) == settings.rescue_channels[which]
    }
  }
}

// In any 16 slots for each of the band's channels, there's one in which an end is on this channel,
// even if its map leaves it out.
pub proof fn every_channel_is_tested_again(settings: Settings, start: Slot, channel: Channel) {
  require channel < settings.channel_count, start + 1024 < 1 << 56

  spec turn = start + settings.link_id
  spec first_round = (turn + 7) / 16
  spec round = first_round + (channel - first_round).floor_mod(settings.channel_count)
  spec wait = 16 * round + 8 - turn
  claim 0 <= wait < 16 * Int(settings.channel_count) and is_unskippable(settings, start + wait)
  claim every map: ChannelSet {
    if settings.allows(map) { channel_for(settings, map, start + wait) == channel }
  }
}

// Runs a slot whose poll gets through, whatever the two ends have missed before. From then on they
// have the same plan, and so switch maps in the same slot.
pub fn one_poll_is_enough(edit base: Base, edit headset: Headset, slot: Slot) {
  require base.settings == headset.settings, slot >= base.free_slot
  require base.wanted <= headset.first_unsent

  claim succeeds and headset.plan == base.plan

  // If the reply is then lost, the headset still has every wanted sample that it had before.
  claim headset.oldest_queued() == max((old headset).oldest_queued(), base.wanted)
  claim headset.sample_count() == (old headset).sample_count() and base.wanted == old base.wanted
  claim every at: Int { headset.stream_byte(at) == (old headset).stream_byte(at) }

  poll = base.poll(slot)
  _ = headset.answer(slot, poll.bytes())
}

// Runs a slot whose poll gets through, and then slots whose polls are all lost. The ends are on the
// same channel in each, up to the announced switch and for 64 slots from it.
pub fn ends_switch_together(
  edit base: Base,
  edit headset: Headset,
  slot: Slot,
  last: Slot,
) -> ProofOnly<Bool> fails wire.Refusal {
  require base.settings == headset.settings, base.free_slot <= slot <= last

  claim if succeeds { result }

  poll = base.poll(slot)
  _ = headset.answer(slot, poll.bytes())
  heard = headset.plan
  for missed in slot + 1..last + 1 {
    invariant if missed <= heard.switch_at { base.plan == heard }
    invariant if heard.switch_at < missed <= heard.switch_at + 64 {
      base.plan.map == heard.next_map and base.plan.switch_at == heard.switch_at + 64
    }

    _ = base.poll(missed)
  }

  proof_only(if last < heard.switch_at + 64 { headset.channel(last) == base.channel(last) })
}

// Runs a slot whose poll and reply both get through, whatever was lost before.
pub fn gaps_are_exact(edit base: Base, edit headset: Headset, slot: Slot) -> ProofOnly<Bool> {
  require base.settings == headset.settings, slot >= base.free_slot
  require base.wanted <= headset.first_unsent

  claim succeeds and result
  claim base.wanted <= headset.first_unsent

  spec before = headset
  spec wanted = base.wanted
  spec size = Int(base.settings.sample_size)
  spec first = max(wanted, headset.oldest_queued())

  poll = base.poll(slot)
  reply = headset.answer(slot, poll.bytes())
  spec count = min(before.sample_count() - first, 64 / size)
  prove reply.bytes().load_le64(1) == first and reply.bytes().size == 13 + count * size

  delivery = base.receive(reply.bytes())

  // The gap is just the samples that the base never got and the headset no longer has. After it
  // come as many of the queued ones as fit in a reply, byte for byte.
  proof_only(
    delivery.position == wanted
      and delivery.lost == first - wanted
      and delivery.samples.size == count * size
      and every at, byte in delivery.samples { byte == before.stream_byte(first * size + at) },
  )
}

// Runs a slot whose reply is taken, and starts a later one. Whatever the reply held, no score is
// the worse for it.
pub fn a_reply_harms_no_channel(edit base: Base, frame: [u8], next_slot: Slot) -> ProofOnly<Bool>
    fails wire.Refusal {
  require next_slot >= base.free_slot

  claim if succeeds { result }

  spec before = base
  _ = base.receive(frame)
  _ = base.poll(next_slot)
  proof_only(every channel in 0..64 { base.score(channel) <= before.score(channel) })
}

// Runs a slot whose poll gets no reply, and starts a later one. That costs the channel that was
// used at most one failure, and does nothing to any other.
pub fn silence_harms_one_channel(edit base: Base, slot: Slot, next_slot: Slot) -> ProofOnly<Bool> {
  require base.free_slot <= slot < next_slot

  claim result

  _ = base.poll(slot)
  spec before = base
  _ = base.poll(next_slot)
  proof_only(
    every channel in 0..64 {
      0 <= base.score(channel) - before.score(channel) <= Int(channel == before.channel(slot))
    }
  )
}

// Bars a set, and then polls in each slot up to one that's at least 128 after the latest poll's,
// with any frame heard after each. The base is then on none of those channels, except for one probe
// slot in 16 × channel_count, and a rescue channel's slots.
pub fn a_bar_comes_into_force(
  edit base: Base,
  channels: [Int],
  heard: [List<u8>],
  last: Slot,
) -> ProofOnly<Bool> fails BarRefusal {
  require heard.size >= 128, last == base.free_slot + heard.size - 1

  claim if succeeds { result }

  base.bar(channels)
  start = base.free_slot
  spec barred = base.barred
  spec review = max(start, base.plan.switch_at)
  for at, frame in heard {
    invariant if start + at <= review { max(start, base.plan.switch_at) == review }
    invariant if review < start + at { avoids(base.plan.next_map, barred) }
    invariant if review < start + at <= review + 64 { base.plan.switch_at == review + 64 }
    invariant if review + 64 < start + at { avoids(base.plan.map, barred) }

    _ = base.poll(start + at)
    _ = some(base.receive(frame)) catch _ { none }
  }

  spec channel = base.channel(last)
  proof_only(
    avoids(base.map(last), barred)
      and if channels.has(channel) { is_fixed_visit(base.settings, last, channel) },
  )
}

spec fn avoids(map: ChannelSet, barred: ChannelSet) -> Bool {
  every channel in 0..64 { not (map.has(channel) and barred.has(channel)) }
}

// Whether this is one of the channel's rescue or probe slots.
spec fn is_fixed_visit(settings: Settings, slot: Slot, channel: Channel) -> Bool {
  turn = slot + settings.link_id
  turn % 16 == 0 and settings.rescue_channels[turn / 16 % 3] == channel
    or turn % 16 == 8 and turn / 16 % settings.channel_count == channel
}
