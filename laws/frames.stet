// The laws for which frames are always refused, and not just with high probability. Most rest on
// one fact: a CRC-32 shows any change that's confined to four bytes in a row.
import crc
import ../link/hop { Slot }
import ../link/settings { Settings }
import ../link/wire { checksum_of, context_of, is_beacon, is_sealed }
import ./crc_facts {
  four_bytes_show, register, repeated_change_shows, same_bytes_hide_nothing, start_shows,
}

// Where each part of a checksum's context starts. link/wire.stet has the layout.
const id_at = 0
const sizes_at = 4
const rescues_at = 7
const slot_at = 10

// A frame that's heard late, or played again, is never good in a second slot of the same 2^32.
pub proof fn frame_has_one_slot(settings: Settings, slot: Slot, other: Slot, frame: [u8]) {
  require slot >> 32 == other >> 32
  require is_sealed(settings, slot, frame), is_sealed(settings, other, frame)

  claim slot == other

  context_shows(settings, slot, settings, other, frame[..frame.size - 4], slot_at)
}

// Two slots from different blocks of 2^32 can share one frame's checksum. Then they share them all.
pub proof fn slots_share_checksums(settings: Settings, a: Slot, b: Slot, known: [u8], frame: [u8]) {
  require is_sealed(settings, a, known), is_sealed(settings, b, known)

  claim is_sealed(settings, a, frame) == is_sealed(settings, b, frame)

  ours = context_of(settings, a)
  theirs = context_of(settings, b)
  start_shows(crc.crc32c_of(0, ours), crc.crc32c_of(0, theirs), known[..known.size - 4])
}

// Links that number their slots alike never take each other's frames, if just their ids differ.
pub proof fn frame_has_one_link(settings: Settings, link_id: u32, slot: Slot, frame: [u8]) {
  spec other = Settings { ..settings, link_id }

  require is_sealed(settings, slot, frame), is_sealed(other, slot, frame)

  claim link_id == settings.link_id

  context_shows(settings, slot, other, slot, frame[..frame.size - 4], id_at)
}

// Nor do ends whose sizes differ, or whose rescue channels do, if the rest is the same.
pub proof fn frame_has_one_setup(settings: Settings, other: Settings, slot: Slot, frame: [u8]) {
  spec has_same_rescues = other.rescue_channels == settings.rescue_channels

  require other.link_id == settings.link_id
  require has_same_rescues
    or other == Settings { ..settings, rescue_channels: other.rescue_channels }
  require is_sealed(settings, slot, frame), is_sealed(other, slot, frame)

  claim other == settings

  context_shows(
    settings,
    slot,
    other,
    slot,
    frame[..frame.size - 4],
    if has_same_rescues { sizes_at } else { rescues_at },
  )
}

// Two contexts that give a body the same checksum can't differ in just the four bytes from `at`.
proof fn context_shows(
  ours: Settings,
  our_slot: Slot,
  theirs: Settings,
  their_slot: Slot,
  body: [u8],
  at: Int,
) {
  spec a = context_of(ours, our_slot)
  spec b = context_of(theirs, their_slot)

  require 0 <= at <= 14, every i in 0..18 { at <= i < at + 4 or a[i] == b[i] }
  require checksum_of(ours, our_slot, body) == checksum_of(theirs, their_slot, body)

  claim a[at] == b[at]
    and a[at + 1] == b[at + 1]
    and a[at + 2] == b[at + 2]
    and a[at + 3] == b[at + 3]

  start_shows(crc.crc32c_of(0, a), crc.crc32c_of(0, b), body)
  four_bytes_show(a, b, at)
}

// Any two links that number their slots alike have the same checksum for every frame, or for none.
// So trying one frame, in any slot, settles it.
pub proof fn one_frame_tells_links_apart(
  ours: Settings,
  theirs: Settings,
  tried_slot: Slot,
  tried: [u8],
  slot: Slot,
  frame: [u8],
) {
  require is_sealed(ours, tried_slot, tried), is_sealed(ours, slot, frame)

  claim is_sealed(theirs, slot, frame) == is_sealed(theirs, tried_slot, tried)

  settings_decide(ours, theirs, tried_slot, tried)
  settings_decide(ours, theirs, slot, frame)
}

// Only the context's first ten bytes, which are the settings, can set two links' checksums apart.
proof fn settings_decide(ours: Settings, theirs: Settings, slot: Slot, frame: [u8]) {
  spec start = ~u32(0)

  require is_sealed(ours, slot, frame)

  claim is_sealed(theirs, slot, frame)
    == (register(start, context_of(ours, 0), 10) == register(start, context_of(theirs, 0), 10))

  a = context_of(ours, slot)
  b = context_of(theirs, slot)
  start_shows(crc.crc32c_of(0, a), crc.crc32c_of(0, b), frame[..frame.size - 4])
  same_bytes_hide_nothing(start, a, start, b, 10, 18)

  // Each link's first ten bytes are the same in every slot.
  same_bytes_hide_nothing(start, a, start, context_of(ours, 0), 0, 10)
  same_bytes_hide_nothing(start, b, start, context_of(theirs, 0), 0, 10)
}

// A frame with one byte changed is never good, wherever that byte is.
pub proof fn changed_byte_shows(settings: Settings, slot: Slot, frame: [u8], at: Int, byte: u8) {
  require is_sealed(settings, slot, frame), 0 <= at < frame.size, byte != frame[at]

  claim not is_sealed(settings, slot, frame.with_item_at(at, byte))

  end = frame.size - 4
  if at < end {
    crc.crc32c_shows_change(crc.crc32c_of(0, context_of(settings, slot)), frame[..end], at, byte)
  }
}

// A headset that's given slot numbers never finds a good checksum on its base's beacon.
pub proof fn beacon_is_noise(settings: Settings, slot: Slot, frame: [u8]) {
  require is_beacon(settings, slot, frame)

  claim not is_sealed(settings, slot, frame)
}

// A beacon is good for just one link's id and one slot, whatever the other settings.
pub proof fn beacon_has_one_link(ours: Settings, theirs: Settings, a: Slot, b: Slot, frame: [u8]) {
  require is_beacon(ours, a, frame), is_beacon(theirs, b, frame)

  claim ours.link_id == theirs.link_id and a == b
}

// Nor is it good where the sizes differ, or the rescue channels do, if the rest is the same.
pub proof fn beacon_has_one_setup(settings: Settings, other: Settings, slot: Slot, frame: [u8]) {
  spec has_same_rescues = other.rescue_channels == settings.rescue_channels

  require has_same_rescues
    or other == Settings { ..settings, rescue_channels: other.rescue_channels }
  require is_beacon(settings, slot, frame), is_beacon(other, slot, frame)

  claim other == settings

  context_shows(
    settings,
    slot,
    other,
    slot,
    frame[..13],
    if has_same_rescues { sizes_at } else { rescues_at },
  )
}

// A beacon with one byte changed is never good, for its own slot or any other.
pub proof fn changed_beacon_shows(
  settings: Settings,
  slot: Slot,
  other: Slot,
  frame: [u8],
  at: Int,
  byte: u8,
) {
  require is_beacon(settings, slot, frame), 0 <= at < frame.size, byte != frame[at]

  claim not is_beacon(settings, other, frame.with_item_at(at, byte))

  // The checksum covers the slot's number twice, 13 bytes apart, so a change to it counts twice.
  changed = frame.with_item_at(at, byte)
  if 5 <= at < 13 and is_beacon(settings, other, changed) {
    ours = context_of(settings, slot) + frame[..13]
    theirs = context_of(settings, other) + changed[..13]
    context_has_slot(settings, slot, frame)
    context_has_slot(settings, other, changed)
    repeated_change_shows(ours, theirs, at + 5)
  }
}

proof fn context_has_slot(settings: Settings, slot: Slot, frame: [u8]) {
  require frame.size == 17, frame.load_le64(5) == slot

  claim context_of(settings, slot).size == 18
  claim every i in 10..18 { context_of(settings, slot)[i] == frame[i - 5] }
}
