// A frequency-hopping radio link that learns which channels are spoiled.

pub module

// No frame off the air, however damaged, can crash an end.
must only panic explicitly

import ./link/channels
import ./link/hop
import ./link/settings

pub type Channel = channels.Channel
pub type ChannelSet = channels.ChannelSet
pub type Settings = settings.Settings
pub type Slot = hop.Slot
