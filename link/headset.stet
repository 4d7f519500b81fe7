// The end that sends samples. It follows the base's plan, and keeps no scores.
import ./channels { Channel, ChannelSet }
import ./hop { Slot, channel_for }
import ./plan { Plan }
import ./queue { Queue }
import ./settings { Settings }
import ./wire { Frame, Refusal }

pub type Headset { pub readonly settings: Settings, pub readonly plan: Plan, queue: Queue }
  claim @plan.suits(@settings) and @queue.sample_size == @settings.sample_size

pub fn Headset.new(settings: Settings) -> Headset {
  claim never allocates

  Headset { settings, plan: Plan.first(settings), queue: Queue.new(settings.sample_size) }
}

// Queues a sample. If the queue is full, its oldest is dropped. The base will report that one in a
// gap, unless it had already arrived.
pub fn Headset.push(edit self, sample: [u8]) {
  require sample.size == @settings.sample_size

  claim never allocates

  @queue.push(sample)
}

// Returns how many samples have been pushed.
pub fn Headset.sample_count(self) -> Size { @queue.next }

// Returns the map for this slot, as far as the headset has heard.
pub fn Headset.map(self, slot: Slot) -> ChannelSet {
  claim result.size() >= @settings.min_map_size

  @plan.map_at(slot)
}

// Returns the channel on which to listen for this slot's poll, and then to reply.
pub fn Headset.channel(self, slot: Slot) -> Channel {
  claim result == channel_for(@settings, @map(slot), slot)
  claim never allocates

  @plan.channel_at(@settings, slot)
}

// Takes what was heard in this slot, and returns the reply. If it fails, send nothing.
pub fn Headset.answer(edit self, slot: Slot, frame: [u8]) -> Frame fails Refusal {
  claim if fails { identical(self, old self) }
  claim never allocates

  poll = wire.decode_poll(@settings, slot, frame)
  if poll.wanted > @queue.next { fail :restarted }
  @plan = poll.plan
  @queue.acknowledge(poll.wanted)
  wire.encode_reply(@settings, slot, @queue)
}
