// Long, noisy runs, whose answers were recorded from earlier versions.
import crc
import hoplink { Base, CountingHeadset, Headset, Settings }
import hoplink/lab { Lab }

const usual = Settings { link_id: 7, sample_size: 2 }
const narrow = Settings { ..usual, channel_count: 6, min_map_size: 3, rescue_channels: [0, 3, 5] }
const wide = Settings { ..usual, channel_count: 64, min_map_size: 30 }

// Moves the interference every 1500 slots, in a band of this many channels.
fn interfere(edit lab: Lab, slot: Int, count: Int) {
  if slot % 1500 != 0 { return }
  phase = slot / 1500
  lab.set_loss(0, 63, 0.05)
  lab.set_loss(7 * phase % count / 3, count - 1 - phase % 3, [1.0, 0.5, 0.8, 0.0][phase % 4])
}

// Returns a checksum of each slot's channel, score and plan.
fn checksum_of_run(settings: Settings) -> u32 {
  var lab = Lab.new(1), base = Base.new(settings), headset = Headset.new(settings)
  var checksum: u32 = 0
  for slot in 0..30_000 {
    interfere(edit lab, slot, settings.channel_count)
    _ = lab.run_slot(slot, edit base, edit headset, _ => {})
    channel = base.channel(slot)
    plan = base.plan
    answers =
      "{channel} {base.score(channel)} {plan.map.bits} {plan.next_map.bits} {plan.switch_at}"
    checksum = crc.crc32c(checksum, answers)
  }

  checksum
}

test "a base on which nothing is barred gives the answers that it always has" {
  expect [usual, narrow, wide].map(checksum_of_run) == [2_453_214_482, 959_692_714, 378_983_999]
}

// Returns a checksum of where a headset that keeps slipping listens, and of what comes of it.
fn checksum_of_counted_run(settings: Settings) -> u32 {
  var lab = Lab.new(1), base = Base.new(settings), headset = CountingHeadset.new(settings)
  var checksum: u32 = 0
  for slot in 0..30_000 {
    interfere(edit lab, slot, settings.channel_count)
    if slot % 700 != 699 { headset.begin_slot() }
    headset.push(u16(slot).le_bytes())
    channel = headset.channel()
    is_answered = lab.run_counted_slot(slot, edit base, edit headset, _ => {})
    answers = "{channel} {is_answered} {headset.slot() else -1} {base.wanted}"
    checksum = crc.crc32c(checksum, answers)
  }

  checksum
}

test "a counting headset's search, and a seed's run of it, are what they always have been" {
  expect [usual, narrow, wide].map(checksum_of_counted_run)
    == [1_169_874_503, 4_081_842_353, 2_349_495_102]
}
