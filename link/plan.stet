// The map that's in use, the one that follows it, and the slot at which both ends switch.
import ./channels { Channel, ChannelSet }
import ./hop { Slot, channel_for }
import ./settings { Settings }

// A change is announced for this many slots, which is long enough to include every rescue channel.
pub const notice_slots = 64

// If no change is coming, the two maps are equal.
pub data Plan { map: ChannelSet, next_map: ChannelSet, switch_at: Int }

pub fn Plan.first(settings: Settings) -> Plan {
  claim result.suits(settings)

  Plan { map: settings.band(), next_map: settings.band(), switch_at: 0 }
}

pub fn Plan.suits(self, settings: Settings) -> Bool {
  settings.allows(@map) and settings.allows(@next_map)
}

pub fn Plan.map_at(self, slot: Slot) -> ChannelSet {
  if slot < @switch_at { @map } else { @next_map }
}

pub fn Plan.channel_at(self, settings: Settings, slot: Slot) -> Channel {
  require @suits(settings)

  channel_for(settings, @map_at(slot), slot)
}
