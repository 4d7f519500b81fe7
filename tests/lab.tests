// The simulated lab itself. The tests of whole links mean little if it's kinder than it says.
import hoplink { Base, CountingHeadset, Headset, Settings }
import hoplink/lab { Lab }
import ./rig { Rig, usual }

// With one channel, the ends always meet, so only the lab's losses stop a reply.
const narrow = Settings {
  link_id: 7,
  sample_size: 1,
  channel_count: 1,
  min_map_size: 1,
  rescue_channels: [0, 0, 0],
}

// Returns whether each slot got its reply.
fn outcomes(seed: Int, loss: F64, slots: Int) -> List<Bool> {
  var lab = Lab.new(seed), base = Base.new(narrow), headset = Headset.new(narrow)
  lab.set_loss(0, 0, loss)
  var answered = List<Bool>()
  for slot in 0..slots {
    answered.push(lab.run_slot(slot, edit base, edit headset, _ => {}))
  }

  answered
}

test "the poll and the reply are each lost with the chance that was set" {
  // Of 10,000 slots, (1 - loss)^2 get through. The margin is four standard deviations at most.
  (loss, expected, margin) = each((0.0, 10_000, 0), (0.2, 6400, 200), (0.5, 2500, 200), (1.0, 0, 0))
  expect (outcomes(1, loss, 10_000).count(is_answered => is_answered) - expected).abs() <= margin
}

test "a seed always gives the same run, and another seed a different one" {
  expect outcomes(1, 0.3, 200) == outcomes(1, 0.3, 200)
  expect outcomes(1, 0.3, 200) != outcomes(2, 0.3, 200)
}

test "a loss applies to just the channels that were named" {
  settings = Settings { link_id: 7, sample_size: 1, channel_count: 64, min_map_size: 64 }
  var lab = Lab.new(1), base = Base.new(settings), headset = Headset.new(settings)
  lab.set_loss(10, 63, 1.0)
  lab.set_loss(20, 29, 0.0)
  for slot in 0..1024 {
    is_answered = lab.run_slot(slot, edit base, edit headset, _ => {})
    expect is_answered == (base.channel(slot) is 0..=9 | 20..=29)
  }
}

test "ends on different channels don't hear each other, even in a clear lab" {
  settings = Settings { link_id: 7, sample_size: 1 }
  var lab = Lab.new(1), base = Base.new(settings), headset = Headset.new(settings)
  lab.set_loss(10, 29, 1.0)
  for slot in 0..1000 {
    _ = lab.run_slot(slot, edit base, edit headset, _ => {})
  }

  // A headset that has heard nothing still hops over the whole band.
  lab.set_loss(0, 63, 0.0)
  var misses = 0
  for slot in 1000..1048 {
    headset = Headset.new(settings)
    is_met = headset.channel(slot) == base.channel(slot)
    expect lab.run_slot(slot, edit base, edit headset, _ => {}) == is_met
    misses += Int(not is_met)
  }

  expect misses > 0
}

test "a refusal that the lab didn't cause is passed on" {
  var lab = Lab.new(1), base = Base.new(narrow), headset = Headset.new(narrow)
  headset.push([1])
  expect lab.run_slot(0, edit base, edit headset, _ => {})
  headset = Headset.new(narrow)
  expect lab.run_slot(1, edit base, edit headset, _ => {}) fails :restarted
}

test "a counting headset's refusal is passed on too" {
  var lab = Lab.new(1), base = Base.new(usual), headset = CountingHeadset.new(usual)
  for slot in 0..1000 {
    headset.begin_slot()
    headset.push("ab")
    _ = lab.run_counted_slot(slot, edit base, edit headset, _ => {})
  }

  base = Base.new(usual, wanted: 1001)
  headset.begin_slot()
  headset.push("ab")
  expect lab.run_counted_slot(1000, edit base, edit headset, _ => {}) fails :restarted
}

test "a beacon is lost with the chance that was set" {
  // The margin is four standard deviations.
  (loss, expected, margin) = each((0.0, 10_000, 0), (0.5, 5000, 200), (1.0, 0, 0))
  var lab = Lab.new(1), base = Base.new(narrow), joins = 0
  lab.set_loss(0, 0, loss)
  for slot in 0..10_000 {
    var headset = CountingHeadset.new(narrow)
    expect not lab.run_counted_slot(slot, edit base, edit headset, _ => {})
    joins += Int(headset.slot() == slot)
  }

  expect (joins - expected).abs() <= margin
}

test "a headset that slips again and again in a noisy lab accounts for every sample" (seed: u8) {
  var rig = Rig { ..Rig<CountingHeadset>.new(), lab: Lab.new(seed) }
  rig.set_loss(0, 39, 0.3)
  for slot in 0..3300 {
    if slot == 3000 { rig.set_loss(0, 39, 0.0) }
    _ = rig.run_slot(beginnings: Int(slot % 500 != 499))
  }

  expect rig.stream.covered == 3300
}
