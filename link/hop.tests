const usual = Settings { link_id: 7, sample_size: 8 }

// This is the published first output of SplitMix64, for the seed 0.
expect scramble(0) == 0xe220_a839_7b1d_cdaf

fn one_round(link_id: u32, bits: u64, start: Slot) -> List<Int> {
  settings = Settings { ..usual, link_id }
  List.filled_by(16, offset => channel_for(settings, ChannelSet { bits }, start + offset))
}

// A separate program worked these out. If one changes, ends of different versions no longer meet.
test "the sequence is the same in every version" {
  whole: u64 = 0xff_ffff_ffff
  sparse: u64 = 0xf0_0000_0f0f
  expect one_round(7, whole, 0) == [19, 0, 35, 16, 35, 16, 38, 5, 4, 20, 19, 35, 2, 37, 31, 17]
  expect one_round(7, sparse, 0) == [36, 0, 38, 39, 1, 38, 38, 10, 2, 20, 10, 1, 2, 37, 2, 36]
  expect one_round(7, whole, 1 << 16)
    == [39, 16, 25, 25, 27, 2, 23, 28, 4, 39, 30, 27, 25, 25, 31, 6]
  expect one_round(0xfedc_ba98, sparse, (1 << 32) - 8)
    == [20, 1, 1, 0, 3, 10, 8, 1, 25, 36, 1, 36, 36, 36, 9, 2]
  expect one_round(0xffff_ffff, whole, (1 << 56) - 15)
    == [20, 39, 36, 13, 12, 26, 7, 18, 31, 30, 27, 10, 3, 3, 15, 17]
}

test "hops are spread evenly over the map" {
  map = ChannelSet { bits: 0xf0_0000_0f0f }
  var visits = [0; 64]
  for slot in 0..24_000 { visits[hop_within(usual, map, slot)] += 1 }
  for channel, count in visits {
    expect if map.has(channel) { 1850 <= count <= 2150 } else { count == 0 }
  }
}

test "links with neighboring ids collide no more than by chance" {
  other = Settings { ..usual, link_id: 8 }
  collisions = List.filled_by(8000, i => i).count(slot => {
    channel_for(usual, usual.band(), slot) == channel_for(other, usual.band(), slot)
  })

  expect collisions < 250  // Chance gives 200.
}

test "retiring a channel moves only the hops that were on it" (slot: Slot, retired: Channel) {
  smaller = ChannelSet { bits: usual.band().bits & ~(u64(1) << retired) }
  before = hop_within(usual, usual.band(), slot)
  expect (hop_within(usual, smaller, slot) == before) == (before != retired)
}

test "the first rounds, worked by hand" {
  kinds = List.filled_by(48, slot => slot_kind(usual, slot))
  expect kinds.filter(kind => kind is not :hop)
    == [:probe(0), :rescue(20), :probe(1), :rescue(39), :probe(2), :rescue(0)]
  expect kinds[1] == :probe(0) and kinds[9] == :rescue(20)
}
