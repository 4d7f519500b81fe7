// What the two ends of a link agree on before it starts.
import ./channels { ChannelSet, max_channels }

pub const rescue_channel_count = 3

// A reply has to hold several samples, so that the link can catch up after a loss.
pub const max_sample_size = 32

pub data Settings {
  // Chooses the hop sequence, and which slots are rescue and probe slots. Use a new one for each
  // session. Links in one room also need different phases, which depend on their ids modulo 8 and
  // on when their bases start. README.md gives the rule, under "Sharing a lab".
  link_id: u32,

  // The bytes in one sample, such as 8 for four electrodes of 16 bits.
  sample_size: u8,

  // The band's channels are numbered from 0.
  channel_count: u8 = 40,
  min_map_size: u8 = 8,

  // Spread these across the band, so that one neighbor can't spoil them all.
  rescue_channels: [u8; rescue_channel_count] = [0, 20, 39],
}
  where 1 <= sample_size <= max_sample_size,
    1 <= min_map_size <= channel_count <= max_channels,
    every channel in rescue_channels { channel < channel_count }

pub fn Settings.band(self) -> ChannelSet { ChannelSet.below(@channel_count) }

// Whether the link may hop over this map.
pub fn Settings.allows(self, map: ChannelSet) -> Bool {
  map.is_within(@band()) and map.size() >= @min_map_size
}

// Whether the band has enough channels for a map without these.
pub fn Settings.can_spare(self, channels: ChannelSet) -> Bool {
  @band().without(channels).size() >= @min_map_size
}
