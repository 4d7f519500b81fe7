const small = Settings {
  link_id: 1,
  sample_size: 1,
  channel_count: 6,
  min_map_size: 3,
  rescue_channels: [0, 3, 5],
}

fn scored(failures: [Int]) -> Scores {
  var scores = Scores.new()
  for channel, count in failures { scores.histories[channel] = u8((1 << count) - 1) }
  scores
}

fn revised(failures: [Int], bits: u64, barred: u64 = 0) -> u64 {
  scored(failures).revise(small, ChannelSet { bits }, ChannelSet { bits: barred }).bits
}

test "a score counts the failures in the last eight tries" {
  var scores = Scores.new()
  for tries in 1..=10 {
    scores.record_failure(4)
    scores.record_success(0)
    expect scores.score(4) == min(tries, 8)
  }

  for tries in 1..=8 {
    scores.record_success(4)
    expect scores.score(4) == 8 - tries
  }
}

test "an outage costs each channel one failure, however long it lasts" {
  var scores = Scores.new()
  for slot in 0..600 { scores.record_failure(slot % 6) }
  for channel in 0..6 { expect scores.score(channel) == 1 }
}

test "a channel leaves at five failures, and comes back at two" {
  expect revised([4, 5, 0, 0, 0, 0], 0b111111) == 0b111101
  expect revised([3, 2, 0, 0, 0, 0], 0b111100) == 0b111110
}

test "when too many are spoiled, the worst are the ones that go" {
  expect revised([8, 5, 7, 6, 8, 0], 0b111111) == 0b101010
}

test "at the minimum size, a bad channel gives way to a retired one that's better" {
  expect revised([8, 0, 0, 6, 4, 8], 0b000111) == 0b010110
}

test "a tie leaves the map alone" { expect revised([8, 8, 8, 8, 8, 8], 0b101010) == 0b101010 }

test "a barred channel is left out, however well it scores" {
  expect revised([0, 4, 4, 4, 4, 4], 0b111111, barred: 0b000001) == 0b111110
  expect revised([0, 4, 4, 4, 4, 4], 0b111110, barred: 0b000001) == 0b111110
}

test "a barred channel never makes up the minimum" {
  expect revised([0, 0, 5, 8, 7, 8], 0b000111, barred: 0b000111) == 0b111000
  expect revised([0, 0, 0, 8, 7, 6], 0b000111, barred: 0b000011) == 0b110100
  expect revised([8, 8, 8, 8, 8, 8], 0b000111, barred: 0b000001) == 0b001110
}

// The model works from the other side: it starts with all that isn't barred, and drops the worst.
test "revising agrees with a sorted list" (
  histories: [u8; 64],
  bits: u64,
  minimum: Channel,
  unwanted: List<Channel>,
) {
  settings = Settings { ..small, channel_count: 64, min_map_size: u8(minimum + 1) }
  barred = unwanted.first_items(each(0, 63 - minimum))
  usable = List.filled_by(64, channel => channel).filter(channel => not barred.has(channel))
  is_used = List.filled_by(64, channel => (bits >> channel) & 1 == 1)
  failures = histories.map(history => history.count_ones())
  unfit = usable
    .filter(channel => failures[channel] >= if is_used[channel] { 5 } else { 3 })
    .sorted_by(channel => (-failures[channel], is_used[channel], -channel))
  dropped = unfit.first_items(usable.size - settings.min_map_size)

  var barred_set = ChannelSet {}
  for channel in barred { barred_set.add(channel) }
  map = Scores { histories }.revise(settings, ChannelSet { bits }, barred_set)
  for channel in 0..64 {
    expect map.has(channel) == (usable.has(channel) and not dropped.has(channel))
  }
}
