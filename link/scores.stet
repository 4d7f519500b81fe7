// Scores each channel by its failures, and chooses the map from the scores.
import ./channels { Channel, ChannelSet, max_channels }
import ./settings { Settings }

// A score is the number of failures in a channel's last eight tries. The distance between these two
// limits keeps a middling channel from going in and out of the map at every review.
const retire_score = 5
const restore_score = 2

pub type Scores {
  // Each has a 1 for a failure, with the latest try in the lowest bit.
  histories: [u8; max_channels] = [0; max_channels],

  // The channels that have failed since the last success on any channel.
  blamed: ChannelSet = ChannelSet {},
}

pub fn Scores.new() -> Scores {
  claim result.is_blank()

  Scores {}
}

pub fn Scores.score(self, channel: Channel) -> Int {
  claim result == @failures(channel)

  @histories[channel].count_ones()
}

pub fn Scores.record_success(edit self, channel: Channel) {
  claim @adds_success(old self, channel)
  claim every other in 0..64 { @failures(other) <= (old self).failures(other) }

  @histories[channel] = @histories[channel] <<% 1
  @blamed = ChannelSet {}
}

// A headset that's out of range fails on every channel, which says nothing about any of them. So an
// unbroken run of failures, however long, counts only once against each channel.
pub fn Scores.record_failure(edit self, channel: Channel) {
  claim @adds_failure(old self, channel)
  claim every other in 0..64 {
    0 <= @failures(other) - (old self).failures(other) <= Int(other == channel)
  }

  if @blamed.has(channel) { return }
  @blamed.add(channel)
  @histories[channel] = (@histories[channel] <<% 1) | 1
}

// Returns the map that should follow this one. Barred channels are left out, and the rest are
// judged by their scores.
pub fn Scores.revise(self, settings: Settings, map: ChannelSet, barred: ChannelSet) -> ChannelSet {
  require settings.can_spare(barred)

  claim settings.allows(result)
  claim every channel in 0..64 { not (result.has(channel) and barred.has(channel)) }

  // No channel is retired while one that scores worse is in the new map.
  claim every retired in 0..settings.channel_count {
    if map.has(retired) and not result.has(retired) and not barred.has(retired) {
      every kept in 0..settings.channel_count {
        if result.has(kept) { @score(kept) <= @score(retired) }
      }
    }
  }

  // A channel that works is never retired, and one that has recovered always comes back.
  claim every channel in 0..settings.channel_count {
    if @score(channel) <= 2 or map.has(channel) and @score(channel) < 5 {
      result.has(channel) or barred.has(channel)
    }
  }

  // A spoiled channel is only used if the map would be too small without it.
  claim every channel in 0..settings.channel_count {
    if result.has(channel) and @score(channel) >= 5 { result.size() == settings.min_map_size }
  }

  // A channel that's spoiled or hasn't recovered is only there to make up the minimum. None that
  // could take its place scores better, so a map at its minimum can't be stuck on the worst ones.
  claim every filler in 0..settings.channel_count {
    if result.has(filler) and @score(filler) >= (if map.has(filler) { 5 } else { 3 }) {
      result.size() == settings.min_map_size and every other in 0..settings.channel_count {
        result.has(other) or barred.has(other) or @score(filler) <= @score(other)
      }
    }
  }

  usable = settings.band().without(barred)
  fit = @fit_channels(settings, map).without(barred)
  var revised = fit
  while revised.size() < settings.min_map_size {
    decreases settings.min_map_size - revised.size()
    invariant revised.is_within(usable)
    invariant revised == fit or revised.size() <= settings.min_map_size

    // The map only grows, so every fit channel stays in it.
    invariant every channel in 0..64 {
      if fit.has(channel) { revised.has(channel) }
    }

    // Each channel that makes up the minimum scores no worse than any usable one that's left out.
    invariant every added in 0..settings.channel_count {
      if revised.has(added) and not fit.has(added) {
        every other in 0..settings.channel_count {
          revised.has(other) or barred.has(other) or @score(added) <= @score(other)
        }
      }
    }

    revised.add(@best_of(usable.without(revised), settings, map))
  }

  revised
}

fn Scores.fit_channels(self, settings: Settings, map: ChannelSet) -> ChannelSet {
  claim result.is_within(settings.band())
  claim every channel in 0..settings.channel_count { result.has(channel) == @is_fit(channel, map) }

  var fit = ChannelSet {}
  for channel in 0..settings.channel_count {
    invariant fit.is_within(settings.band())
    invariant every other in 0..64 { fit.has(other) == (other < channel and @is_fit(other, map)) }

    if @is_fit(channel, map) { fit.add(channel) }
  }

  fit
}

fn Scores.is_fit(self, channel: Channel, map: ChannelSet) -> Bool {
  if map.has(channel) { @score(channel) < retire_score } else { @score(channel) <= restore_score }
}

// Returns the best of these channels. A tie goes to one that's in the map, so that the map doesn't
// change for nothing, and then to the lowest.
fn Scores.best_of(self, candidates: ChannelSet, settings: Settings, map: ChannelSet) -> Channel {
  require candidates.size() > 0

  claim candidates.has(result)
  claim every other in 0..settings.channel_count {
    if candidates.has(other) { @score(result) <= @score(other) }
  }

  var best = candidates.member(0)
  for channel in 0..settings.channel_count {
    if candidates.has(channel) and @cost(channel, map) < @cost(best, map) { best = channel }
  }

  best
}

fn Scores.cost(self, channel: Channel, map: ChannelSet) -> Int {
  2 * @score(channel) + Int(not map.has(channel))
}

// The claims describe the scores in these terms.

// How many of the channel's last eight tries failed.
pub spec fn Scores.failures(self, channel: Channel) -> Int { @histories[channel].count_ones() }

// Nothing has failed yet.
pub spec fn Scores.is_blank(self) -> Bool {
  every channel in 0..64 { @histories[channel] == 0 and not @blamed.has(channel) }
}

// These are the earlier scores, after a success on one channel. That ends a run of failures.
pub spec fn Scores.adds_success(self, earlier: Scores, tried: Channel) -> Bool {
  every channel in 0..64 {
    not @blamed.has(channel)
      and @histories[channel]
        == if channel == tried {
          2 * Int(earlier.histories[channel]) % 256
        } else {
          Int(earlier.histories[channel])
        }
  }
}

// These are the earlier scores, after a failure on one channel. It counts if it's that channel's
// first in this run of failures.
pub spec fn Scores.adds_failure(self, earlier: Scores, tried: Channel) -> Bool {
  every channel in 0..64 {
    @blamed.has(channel) == (channel == tried or earlier.blamed.has(channel))
      and @histories[channel]
        == if channel == tried and not earlier.blamed.has(channel) {
          (2 * Int(earlier.histories[channel]) + 1) % 256
        } else {
          Int(earlier.histories[channel])
        }
  }
}
