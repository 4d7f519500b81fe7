// The end that sends samples. It follows the base's plan, and keeps no scores.
import ./channels { Channel, ChannelSet }
import ./hop { Slot, channel_for }
import ./plan { Plan }
import ./queue { Queue, SampleNumber }
import ./settings { Settings }
import ./wire { Frame, Refusal }

pub type Headset {
  pub readonly settings: Settings,
  pub readonly plan: Plan,
  queue: Queue,

  // No reply has had this sample or a later one. A base that wants a later one is refused, since it
  // either has samples from before the headset restarted, or was told to resume too far on.
  pub readonly first_unsent: SampleNumber = 0,
}
  claim @plan.suits(@settings) and @queue.sample_size == @settings.sample_size
  claim @first_unsent <= @queue.next

pub fn Headset.new(settings: Settings) -> Headset {
  claim result.settings == settings and result.sample_count() == 0 and result.oldest_queued() == 0
  claim result.first_unsent == 0
  claim every slot: Slot { result.map(slot) == settings.band() }
  claim never allocates

  Headset { settings, plan: Plan.first(settings), queue: Queue.new(settings.sample_size) }
}

// Queues a sample. If the queue is full, its oldest is dropped. The base will report that one in a
// gap, unless it had already arrived.
pub fn Headset.push(edit self, sample: [u8]) {
  require sample.size == @settings.sample_size

  spec size = Int(old @settings.sample_size)
  spec start = (old self).sample_count() * size
  claim @sample_count() == (old self).sample_count() + 1
  claim @plan == old @plan and @settings == old @settings and @first_unsent == old @first_unsent
  claim every at, byte in sample { @stream_byte(start + at) == byte }

  // Only the oldest sample can be dropped, and only when 256 bytes can't hold them all.
  spec oldest = (old self).oldest_queued()
  claim @oldest_queued() == oldest + Int((@sample_count() - oldest) * size > 256)
  claim every at in @oldest_queued() * size..start {
    @stream_byte(at) == (old self).stream_byte(at)
  }

  claim never allocates

  @queue.push(sample)
}

// Returns how many samples have been pushed.
pub fn Headset.sample_count(self) -> Size { @queue.next }

// Returns the map for this slot, as far as the headset has heard.
pub fn Headset.map(self, slot: Slot) -> ChannelSet {
  claim result.size() >= @settings.min_map_size
  claim result == if slot < @plan.switch_at { @plan.map } else { @plan.next_map }

  @plan.map_at(slot)
}

// Returns the channel on which to listen for this slot's poll, and then to reply.
pub fn Headset.channel(self, slot: Slot) -> Channel {
  claim result == channel_for(@settings, @map(slot), slot)
  claim never panics
  claim never allocates

  @plan.channel_at(@settings, slot)
}

// Takes what was heard in this slot, and returns the reply. If it fails, send nothing.
pub fn Headset.answer(edit self, slot: Slot, frame: [u8]) -> Frame fails Refusal {
  claim if fails { identical(self, old self) }
  claim @settings == old @settings and @sample_count() == (old self).sample_count()
  claim every at: Int { @stream_byte(at) == (old self).stream_byte(at) }

  // It answers nothing but a poll for this slot, and forgets only what that poll acknowledges.
  claim if succeeds {
    frame.size == 30
      and frame.load_le64(1) <= old @first_unsent
      and @oldest_queued() == max((old self).oldest_queued(), Int(frame.load_le64(1)))
      and wire.is_poll(@settings, slot, frame, wire.Poll {
        wanted: Int(frame.load_le64(1)),
        plan: @plan,
      })
  }

  // It takes any poll that its base could have sent.
  claim every poll: wire.Poll {
    if wire.is_poll(@settings, slot, frame, poll) and poll.plan.suits(@settings) {
      succeeds == (poll.wanted <= old @first_unsent)
        and if succeeds {
          @plan == poll.plan and @oldest_queued() == max((old self).oldest_queued(), poll.wanted)
        }
    }
  }

  // The reply has as many of the oldest samples as fit.
  spec size = Int(old @settings.sample_size)
  claim if succeeds {
    wire.is_reply(@settings, slot, result.bytes())
      and result.bytes().load_le64(1) == @oldest_queued()
      and result.bytes().size == 13 + min(@sample_count() - @oldest_queued(), 64 / size) * size
      and every at in 0..result.bytes().size - 13 {
        result.bytes()[9 + at] == @stream_byte(@oldest_queued() * size + at)
      }
  }

  // Only samples that go out in a reply can be acknowledged later.
  claim if succeeds {
    (@first_unsent - @oldest_queued()) * size == result.bytes().size - 13
  }

  claim never panics
  claim never allocates

  poll = wire.decode_poll(@settings, slot, frame)
  if poll.wanted > @first_unsent { fail :restarted }
  @plan = poll.plan
  @queue.acknowledge(poll.wanted)
  @first_unsent = wire.reply_end(@queue)
  wire.encode_reply(@settings, slot, @queue)
}

// The claims describe the queue in these terms.

pub spec fn Headset.oldest_queued(self) -> Int { @queue.oldest }

pub spec fn Headset.stream_byte(self, at: Int) -> u8 { @queue.stream_byte(at) }
