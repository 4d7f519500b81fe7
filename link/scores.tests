const small = Settings {
  link_id: 1,
  sample_size: 1,
  channel_count: 6,
  min_map_size: 3,
  rescue_channels: [0, 3, 5],
}

fn scored(failures: [Int]) -> Scores {
  var scores = Scores.new()
  for channel, count in failures { scores.histories[channel] = u8((1 << count) - 1) }
  scores
}

fn revised(failures: [Int], bits: u64) -> u64 {
  scored(failures).revise(small, ChannelSet { bits }).bits
}

test "a score counts the failures in the last eight tries" {
  var scores = Scores.new()
  for tries in 1..=10 {
    scores.record_failure(4)
    scores.record_success(0)
    expect scores.score(4) == min(tries, 8)
  }

  for tries in 1..=8 {
    scores.record_success(4)
    expect scores.score(4) == 8 - tries
  }
}

test "an outage costs each channel one failure, however long it lasts" {
  var scores = Scores.new()
  for slot in 0..600 { scores.record_failure(slot % 6) }
  for channel in 0..6 { expect scores.score(channel) == 1 }
}

test "a channel leaves at five failures, and comes back at two" {
  expect revised([4, 5, 0, 0, 0, 0], 0b111111) == 0b111101
  expect revised([3, 2, 0, 0, 0, 0], 0b111100) == 0b111110
}

test "when too many are spoiled, the worst are the ones that go" {
  expect revised([8, 5, 7, 6, 8, 0], 0b111111) == 0b101010
}

test "at the minimum size, a bad channel gives way to a retired one that's better" {
  expect revised([8, 0, 0, 6, 4, 8], 0b000111) == 0b010110
}

test "a tie leaves the map alone" { expect revised([8, 8, 8, 8, 8, 8], 0b101010) == 0b101010 }

// The model works from the other side: it starts with the whole band, and drops the worst.
test "revising agrees with a sorted list" (histories: [u8; 64], bits: u64, minimum: Channel) {
  settings = Settings { ..small, channel_count: 64, min_map_size: u8(minimum + 1) }
  is_used = List.filled_by(64, channel => (bits >> channel) & 1 == 1)
  failures = histories.map(history => history.count_ones())
  unfit = List
    .filled_by(64, channel => channel)
    .filter(channel => failures[channel] >= if is_used[channel] { 5 } else { 3 })
    .sorted_by(channel => (-failures[channel], is_used[channel], -channel))
  dropped = unfit.first_items(63 - minimum)

  map = Scores { histories }.revise(settings, ChannelSet { bits })
  for channel in 0..64 { expect map.has(channel) == (not dropped.has(channel)) }
}
