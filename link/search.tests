const usual = Settings { link_id: 7, sample_size: 2 }

// The two maps have no rescue channel, and none in common, so the ends never meet by a lucky hop.
const ours = ChannelSet { bits: 0x1fe }
const theirs = ChannelSet { bits: 0x1fe0_0000 }

// Returns the most slots in a row that a search takes to meet the base on a clear channel.
fn longest_wait(settings: Settings, count: Int, slot: Int, is_clear: fn(Channel) -> Bool) -> Int {
  var longest = 0, wait = 0
  for passed in 0..1000 {
    wait += 1
    longest = max(longest, wait)
    channel = channel_for(settings, theirs, slot + passed)
    if is_clear(channel) and search_channel(settings, ours, count + passed) == channel { wait = 0 }
  }

  longest
}

test "whatever its count, a search meets the base every 64 slots, and on each rescue channel in 192" {
  for count in 0..search_slots {
    expect longest_wait(usual, count, 5000, _ => true) <= 64
    for rescue in [0, 20, 39] {
      expect longest_wait(usual, count, 5000, channel => channel == rescue) <= 192
    }
  }
}

test "with the right count, a search meets the base off the rescue channels every 64 slots" (
  link_id: u32,
  slot: u32,
) {
  settings = Settings { ..usual, link_id }
  expect longest_wait(settings, slot, slot, channel => channel is not 0 | 20 | 39) <= 64
}
