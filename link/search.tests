const usual = Settings { link_id: 7, sample_size: 2 }

// The two maps have no rescue channel, and none in common, so the ends never meet by a lucky hop.
const ours = ChannelSet { bits: 0x1fe }
const theirs = ChannelSet { bits: 0x1fe0_0000 }

// Returns the most slots in a row that a search takes to meet the base on a clear channel.
fn longest_wait(
  settings: Settings,
  count: Int,
  slot: Int,
  origin: CountOrigin,
  is_clear: fn(Channel) -> Bool,
) -> Int {
  var longest = 0, wait = 0
  for passed in 0..3000 {
    wait += 1
    longest = max(longest, wait)
    channel = channel_for(settings, theirs, slot + passed)
    if is_clear(channel) and search_channel(settings, ours, count + passed, origin) == channel {
      wait = 0
    }
  }

  longest
}

test "a search meets the base every 64 slots, and on each rescue channel in 192, or misses it once" {
  settings = Settings { ..usual, channel_count: each(40, 42) }
  origin = each(CountOrigin.all)
  for count in 0..search_slots {
    tries = if origin == :beacon and (5000 - count) % 16 == 8 { 2 } else { 1 }
    expect longest_wait(settings, count, 5000, origin, _ => true) <= 64 * tries
    for rescue in [0, 20, 39] {
      wait = longest_wait(settings, count, 5000, origin, channel => channel == rescue)
      expect wait <= 192 * tries
    }
  }
}

test "with the right count, a search meets the base off the rescue channels every 64 slots" (
  link_id: u32,
  slot: u32,
) {
  settings = Settings { ..usual, link_id }
  expect longest_wait(settings, slot, slot, :beacon, channel => channel is not 0 | 20 | 39) <= 64
}

test "with the right count, a search is there for a probe of each channel of any band in time" {
  size = each(1..65)
  settings = Settings { ..usual, channel_count: u8(size), min_map_size: 1, rescue_channels: [0; 3] }
  var met_at = List.filled(size, -1)
  for slot in 0..500 * size {
    :probe(channel) = slot_kind(settings, slot) else continue
    expect slot - met_at[channel] <= 200 * size
    if search_channel(settings, settings.band(), slot, :beacon) == channel {
      met_at[channel] = slot
    }
  }
}
