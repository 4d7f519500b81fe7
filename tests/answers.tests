// A base's answers over long, noisy runs, as recorded before it could bar channels.
import crc
import hoplink { Base, Headset, Settings }
import hoplink/lab { Lab }

// Returns a checksum of each slot's channel, score and plan, under interference that keeps moving.
fn checksum_of_run(settings: Settings) -> u32 {
  var lab = Lab.new(1), base = Base.new(settings), headset = Headset.new(settings)
  var checksum: u32 = 0
  count = Int(settings.channel_count)
  for slot in 0..30_000 {
    if slot % 1500 == 0 {
      phase = slot / 1500
      lab.set_loss(0, 63, 0.05)
      lab.set_loss(7 * phase % count / 3, count - 1 - phase % 3, [1.0, 0.5, 0.8, 0.0][phase % 4])
    }

    _ = lab.run_slot(slot, edit base, edit headset, _ => {})
    channel = base.channel(slot)
    plan = base.plan
    answers =
      "{channel} {base.score(channel)} {plan.map.bits} {plan.next_map.bits} {plan.switch_at}"
    checksum = crc.crc32c(checksum, answers)
  }

  checksum
}

test "a base on which nothing is barred gives the answers that it always has" {
  usual = Settings { link_id: 7, sample_size: 2 }
  narrow = Settings { ..usual, channel_count: 6, min_map_size: 3, rescue_channels: [0, 3, 5] }
  wide = Settings { ..usual, channel_count: 64, min_map_size: 30 }
  expect [usual, narrow, wide].map(checksum_of_run) == [2_453_214_482, 959_692_714, 378_983_999]
}
