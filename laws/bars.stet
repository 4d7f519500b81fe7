// The law for how soon a bar comes into force.
import ../link/base { BarRefusal, Base }
import ../link/channels { Channel, ChannelSet }
import ../link/hop { Slot }
import ../link/settings { Settings }

// Bars a set, and then polls in each slot up to one that's at least 128 after the latest poll's,
// with any frame heard after each. The base is then on none of those channels, except for one probe
// slot in 16 × channel_count, and a rescue channel's slots.
pub fn a_bar_comes_into_force(
  edit base: Base,
  channels: [Int],
  heard: [List<u8>],
  last: Slot,
) -> ProofOnly<Bool> fails BarRefusal {
  require heard.size >= 128, last == base.free_slot + heard.size - 1

  claim if succeeds { result }

  base.bar(channels)
  start = base.free_slot
  spec barred = base.barred
  spec review = max(start, base.plan.switch_at)
  for at, frame in heard {
    invariant if start + at <= review { max(start, base.plan.switch_at) == review }
    invariant if review < start + at { avoids(base.plan.next_map, barred) }
    invariant if review < start + at <= review + 64 { base.plan.switch_at == review + 64 }
    invariant if review + 64 < start + at { avoids(base.plan.map, barred) }

    _ = base.poll(start + at)
    _ = some(base.receive(frame)) catch _ { none }
  }

  spec channel = base.channel(last)
  proof_only(
    avoids(base.map(last), barred)
      and if channels.has(channel) { is_fixed_visit(base.settings, last, channel) },
  )
}

spec fn avoids(map: ChannelSet, barred: ChannelSet) -> Bool {
  every channel in 0..64 { not (map.has(channel) and barred.has(channel)) }
}

// Whether this is one of the channel's rescue or probe slots.
spec fn is_fixed_visit(settings: Settings, slot: Slot, channel: Channel) -> Bool {
  turn = slot + settings.link_id
  turn % 16 == 0 and settings.rescue_channels[turn / 16 % 3] == channel
    or turn % 16 == 8 and turn / 16 % settings.channel_count == channel
}
