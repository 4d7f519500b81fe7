// Sets of radio channels, with a bit for each. A channel map is one of these.

// A set is one machine word, which keeps both the headset's state and the frames small.
pub const max_channels = 64

pub type Channel = Int where 0 <= it < max_channels

pub data ChannelSet { bits: u64 = 0 }

// Returns the channels from 0 to count - 1.
pub fn ChannelSet.below(count: Int) -> ChannelSet {
  require 1 <= count <= max_channels

  claim result.size() == count
  claim every channel in 0..64 { result.has(channel) == (channel < count) }

  ChannelSet { bits: u64.max_value() >> (max_channels - count) }
}

pub fn ChannelSet.has(self, channel: Channel) -> Bool { (@bits >> channel) & 1 == 1 }

pub fn ChannelSet.size(self) -> Int { @bits.count_ones() }

pub fn ChannelSet.is_within(self, other: ChannelSet) -> Bool { @bits & ~other.bits == 0 }

pub fn ChannelSet.without(self, other: ChannelSet) -> ChannelSet {
  claim every channel in 0..64 {
    result.has(channel) == (@has(channel) and not other.has(channel))
  }

  claim if @size() > other.size() { result.size() > 0 }
  claim if other.is_within(self) { result.size() == @size() - other.size() }

  ChannelSet { bits: @bits & ~other.bits }
}

pub fn ChannelSet.add(edit self, channel: Channel) {
  claim every other in 0..64 { @has(other) == (other == channel or (old self).has(other)) }
  claim @size() == (old self).size() + Int(not (old self).has(channel))

  @bits |= u64(1) << channel
}

// Returns the member that has `rank` members below it.
pub fn ChannelSet.member(self, rank: Int) -> Channel {
  require 0 <= rank < @size()

  claim @has(result) and @count_below(result) == rank

  // This is a binary search, with no branch that depends on the set.
  var channel = 0
  for step in reverse 0..6 {
    invariant 0 <= channel and channel + (1 << step) <= max_channels
    invariant @count_below(channel) <= rank < @count_below(channel + (1 << step))

    channel += Int(@count_below(channel + (1 << step)) <= rank) << step
  }

  proof counts_each_member(self, channel)
  channel
}

fn ChannelSet.count_below(self, limit: Int) -> Int {
  require 0 <= limit <= max_channels

  if limit == max_channels { @size() } else { (@bits & ((u64(1) << limit) - 1)).count_ones() }
}

proof fn counts_each_member(set: ChannelSet, channel: Channel) {
  claim set.count_below(channel + 1) == set.count_below(channel) + Int(set.has(channel)) by bits
}

// Whether this set has just the channels that are in the list. This is for the claims.
pub spec fn ChannelSet.is_listed_by(self, channels: [Int]) -> Bool {
  every channel in 0..64 { @has(channel) == channels.has(channel) }
}

pub proof fn lists_one_set(channels: [Int], a: ChannelSet, b: ChannelSet) {
  claim if a.is_listed_by(channels) and b.is_listed_by(channels) { a == b }
}
