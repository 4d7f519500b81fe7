// A frequency-hopping radio link that learns which channels are spoiled.
//
// Make a Base and a Headset from the same Settings. In each slot, the base sends `poll` on its
// `channel`, the headset passes what it hears to `answer`, and the base passes the reply to
// `receive`. Neither touches a radio or a clock. lab.stet has simulated channels to run them over.
//
// A CountingHeadset needs no slot numbers. Call its `begin_slot` as each slot begins, and have the
// base send its `beacon` too, whenever it has one.
//
// To keep the map off channels that other equipment uses, give them to the base's `bar`.
//
// To replace a base in the middle of a stream, give `Base.new` the first sample that's still
// wanted.
//
// The code is in link/. The files in laws/ are only there for their proofs.

pub module

// Every index, shift and sum in the link has to be proved safe, apart from the count of samples.
must only panic explicitly

import ./link/base
import ./link/channels
import ./link/counting_headset
import ./link/delivery
import ./link/headset
import ./link/hop
import ./link/plan
import ./link/settings
import ./link/wire

pub type BarRefusal = base.BarRefusal
pub type Base = base.Base
pub type Channel = channels.Channel
pub type ChannelSet = channels.ChannelSet
pub type CountingHeadset = counting_headset.CountingHeadset
pub type Delivery = delivery.Delivery
pub type Event = delivery.Event
pub type Frame = wire.Frame
pub type Headset = headset.Headset
pub type Plan = plan.Plan
pub type Refusal = wire.Refusal
pub type Settings = settings.Settings
pub type Slot = hop.Slot
