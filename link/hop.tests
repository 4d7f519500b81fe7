const usual = Settings { link_id: 7, sample_size: 8 }

// This is the published first output of SplitMix64, for the seed 0.
expect scramble(0) == 0xe220_a839_7b1d_cdaf

test "hops are spread evenly over the map" {
  map = ChannelSet { bits: 0xf0_0000_0f0f }
  var visits = [0; 64]
  for slot in 0..24_000 { visits[hop_within(usual, map, slot)] += 1 }
  for channel, count in visits {
    expect if map.has(channel) { 1850 <= count <= 2150 } else { count == 0 }
  }
}

test "links with neighboring ids collide no more than by chance" {
  other = Settings { ..usual, link_id: 8 }
  collisions = List.filled_by(8000, i => i).count(slot => {
    channel_for(usual, usual.band(), slot) == channel_for(other, usual.band(), slot)
  })

  expect collisions < 250  // Chance gives 200.
}

test "retiring a channel moves only the hops that were on it" (slot: Slot, retired: Channel) {
  smaller = ChannelSet { bits: usual.band().bits & ~(u64(1) << retired) }
  before = hop_within(usual, usual.band(), slot)
  expect (hop_within(usual, smaller, slot) == before) == (before != retired)
}

test "the first rounds, worked by hand" {
  kinds = List.filled_by(48, slot => slot_kind(usual, slot))
  expect kinds.filter(kind => kind is not :hop)
    == [:probe(0), :rescue(20), :probe(1), :rescue(39), :probe(2), :rescue(0)]
  expect kinds[1] == :probe(0) and kinds[9] == :rescue(20)
}
