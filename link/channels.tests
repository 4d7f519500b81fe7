test "a set agrees with a plain list of its members" (bits: u64) {
  set = ChannelSet { bits }
  members = List.filled_by(64, i => i).filter(channel => bits & (u64(1) << channel) != 0)
  expect set.size() == members.size
  for channel in 0..64 { expect set.has(channel) == members.has(channel) }
  for rank, channel in members { expect set.member(rank) == channel }
}

test "the smallest and the largest band" {
  expect ChannelSet.below(1).bits == 1
  expect ChannelSet.below(64).size() == 64 and ChannelSet.below(64).member(63) == 63
}
