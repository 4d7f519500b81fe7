// A frequency-hopping radio link that learns which channels are spoiled.

pub module

// No frame off the air, however damaged, can crash an end.
must only panic explicitly

import ./link/base
import ./link/channels
import ./link/delivery
import ./link/headset
import ./link/hop
import ./link/settings
import ./link/wire
import ./link/plan

pub type Plan = plan.Plan

pub type Base = base.Base
pub type Channel = channels.Channel
pub type ChannelSet = channels.ChannelSet
pub type Delivery = delivery.Delivery
pub type Event = delivery.Event
pub type Frame = wire.Frame
pub type Headset = headset.Headset
pub type Refusal = wire.Refusal
pub type Settings = settings.Settings
pub type Slot = hop.Slot
