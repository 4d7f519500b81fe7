// Whole links on which channels are barred.
import hoplink { Base, CountingHeadset, Headset }
import ./rig { Rig, members, span, usual }

// Returns a link on which channels 10 to 14 have just been barred, after slot 1000.
fn with_bars() -> Rig<Headset> {
  var rig = Rig<Headset>.new()
  rig.run_through(1000)
  rig.bar(span(10, 14))
  rig
}

// Runs through the last slot, and returns those from the first on that were on this channel.
fn visits(edit rig: Rig<Headset>, channel: Int, first: Int, last: Int) -> List<Int> {
  rig.run_through(first - 1)
  var slots = List<Int>()
  for slot in first..=last {
    _ = rig.run_slot()
    if rig.base.channel(slot) == channel { slots.push(slot) }
  }

  slots
}

test "barred channels leave the map, and are then only probed" {
  var rig = with_bars()
  expect visits(edit rig, 10, first: 1088, last: 2999) == [1441, 2081, 2721]
  expect rig.changes == [(1088, span(10, 14))] and rig.unanswered == 0
}

test "channels that are barred before the first poll leave the map in slot 64" {
  var rig = Rig<Headset>.new()
  rig.bar(span(10, 14))
  rig.run_through(2999)
  expect rig.changes == [(64, span(10, 14))] and rig.unanswered == 0
}

test "a new set replaces the old one, and the empty set lifts every bar" {
  var rig = with_bars()
  rig.run_through(2000)
  rig.bar([30, 31])
  rig.run_through(3000)
  rig.bar([])
  rig.run_through(4000)
  expect rig.changes == [(1088, span(10, 14)), (2112, [30, 31]), (3072, [])]
  expect rig.unanswered == 0
}

test "the old set stays in force after a refusal" {
  var rig = with_bars()
  rig.run_through(2000)
  expect rig.base.bar([5, 40]) fails :outside_band(40)
  expect members(rig.base.barred) == span(10, 14)
  rig.run_through(2999)
  expect rig.changes == [(1088, span(10, 14))]
}

test "a channel that was jammed while it was barred stays out when the bar is lifted" {
  var rig = with_bars()
  rig.run_through(1099)
  rig.set_loss(12, 12, 1.0)
  rig.run_through(9000)
  rig.bar([])
  expect rig.base.score(12) == 8
  rig.run_through(10_000)
  expect rig.changes == [(1088, span(10, 14)), (9088, [12])]
}

test "a counting headset finds its base on a barred rescue channel" {
  var rig = Rig<CountingHeadset>.new()
  rig.bar([20])
  rig.clear_only([20])
  rig.poll_through(4999)
  expect rig.reply_by(5097) == 5097
  expect rig.base.channel(5097) == 20 and not rig.base.map(5097).has(20)
}

test "a bar comes into force 65 to 128 slots after the latest poll" {
  (latest, wait) = each((63, 65), (64, 128))
  var rig = Rig<Headset>.new()
  rig.run_through(latest)
  rig.bar([5])
  rig.run_through(300)
  expect rig.changes == [(latest + wait, [5])]
}

test "after a pause, the old map is used for 64 more slots" {
  var base = Base.new(usual)
  _ = base.poll(0)
  base.bar([5])
  _ = base.poll(5000)
  expect base.map(5063).has(5) and not base.map(5064).has(5)
}

test "a bar that's lifted before the next review has no effect" {
  var rig = with_bars()
  rig.run_through(1023)
  rig.bar([])
  rig.run_through(1300)
  expect rig.changes.is_empty()
}

test "a barred rescue channel keeps its rescue slots and its probes" {
  var rig = Rig<Headset>.new()
  rig.bar([20])
  expect visits(edit rig, 20, first: 64, last: 64 + 1920 - 1).size == 1920 / 48 + 1920 / 640
}

test "a channel that scores 3 when its bar is lifted has to recover first" {
  var rig = with_bars()
  rig.run_through(1099)
  rig.set_loss(10, 10, 1.0)
  rig.run_through(2999)
  rig.set_loss(10, 10, 0.0)
  rig.bar([])
  expect rig.base.score(10) == 3

  // The sixth good probe, in slot 6561, pushes out the first failure.
  rig.run_through(7000)
  expect rig.changes == [(1088, span(10, 14)), (3072, [10]), (6656, [])]
}

test "barring the only channels that work leaves a map of spoiled ones" {
  var rig = Rig<Headset>.new()
  rig.set_loss(8, 39, 1.0)
  rig.run_through(3000)
  expect members(rig.base.map(3000)) == span(0, 7)
  rig.bar(span(0, 7))
  rig.run_through(4000)
  expect members(rig.base.map(4000)) == span(8, 15)
}
