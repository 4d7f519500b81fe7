// Simulated channels, for trying a link with no radio. A seed always gives the same run.

pub module

import random
import ./hoplink { Base, Channel, CountingHeadset, Event, Frame, Headset, Refusal, Slot }
import ./link/channels { max_channels }

pub type Probability = F64 where 0.0 <= it <= 1.0

pub type Lab { loss: [F64; max_channels], rng: random.Rng }

// Returns a lab in which every channel is clear.
pub fn Lab.new(seed: Int) -> Lab { Lab { loss: [0.0; max_channels], rng: random.new(seed) } }

// Sets the chance that a frame is spoiled, on each channel from `first` to `last` inclusive.
pub fn Lab.set_loss(edit self, first: Channel, last: Channel, loss: Probability) {
  require first <= last

  @loss[first..last + 1].fill(loss)
}

// Runs one slot of a link, and passes on what the base delivers. Returns whether a reply got
// through. Damaged frames are the lab's own doing, so only other refusals make it fail.
pub fn Lab.run_slot(
  edit self,
  slot: Slot,
  edit base: Base,
  edit headset: Headset,
  on_event: fn(Event),
) -> Bool fails Refusal {
  poll = base.poll(slot)
  channel = base.channel(slot)
  if headset.channel(slot) != channel { return false }
  @exchange(channel, poll, edit base, heard => headset.answer(slot, heard), on_event)
}

// Does the same for a headset that counts slots, and then sends the base's beacon if it has one.
// Call the headset's `begin_slot` first, or leave that out to simulate a slip.
pub fn Lab.run_counted_slot(
  edit self,
  slot: Slot,
  edit base: Base,
  edit headset: CountingHeadset,
  on_event: fn(Event),
) -> Bool fails Refusal {
  poll = base.poll(slot)
  channel = base.channel(slot)
  if headset.channel() != channel { return false }
  if @exchange(channel, poll, edit base, heard => headset.answer(heard), on_event) { return true }

  beacon = base.beacon(slot) else return false
  _ = headset.answer(@carry(channel, beacon.bytes())) catch :damaged { none }
  false
}

// Carries a poll to a headset's `answer`, and any reply back. Returns whether the base took one.
// Without `inline`, `run_slot` takes about 7% longer.
inline fn Lab.exchange(
  edit self,
  channel: Channel,
  poll: Frame,
  edit base: Base,
  answer: fn([u8]) -> Frame? fails Refusal,
  on_event: fn(Event),
) -> Bool fails Refusal {
  heard_poll = @carry(channel, poll.bytes())
  response = answer(heard_poll) catch :damaged { return false }
  reply = response else return false
  heard_reply = @carry(channel, reply.bytes())
  delivery = base.receive(heard_reply) catch :damaged { return false }
  for event in delivery { on_event(event) }
  true
}

// Returns what's heard of a frame. One that's spoiled is either cut short or has a byte changed.
fn Lab.carry(edit self, channel: Channel, frame: [u8]) -> List<u8> {
  var heard = copy frame
  if @rng.chance(@loss[channel]) {
    at = @rng.below(frame.size)
    if @rng.chance(0.5) { heard.truncate(at) } else { heard[at] ^= u8(@rng.between(1, 255)) }
  }

  heard
}
