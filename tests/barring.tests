// Whole links on which channels are barred, through the package's public names only.
import hoplink { Base, ChannelSet, CountingHeadset, Headset, Settings }
import hoplink/lab { Lab }

const usual = Settings { link_id: 7, sample_size: 2 }

fn span(first: Int, last: Int) -> List<Int> { List.filled_by(last - first + 1, i => first + i) }

fn members(set: ChannelSet) -> List<Int> { span(0, 63).filter(channel => set.has(channel)) }

// A link with the usual settings, and a record of what it has done.
type Rig {
  lab: Lab,
  base: Base,
  headset: Headset,

  // The channel of each slot so far.
  channels: List<Int> = [],

  // Each slot in which the map changed, and the channels that the new one lacks.
  changes: List<(Int, List<Int>)> = [],
  unanswered: Int = 0,
}

fn Rig.new() -> Rig {
  Rig { lab: Lab.new(1), base: Base.new(usual), headset: Headset.new(usual) }
}

fn Rig.run_through(edit self, last: Int) {
  for slot in @channels.size..=last {
    @headset.push(u16(slot).le_bytes())
    if not @lab.run_slot(slot, edit @base, edit @headset, _ => {}) { @unanswered += 1 }
    @channels.push(@base.channel(slot))
    lacking = span(0, 39).filter(channel => not @base.map(slot).has(channel))
    is_same = if @changes.last() is some((_, last_lacking)) {
      lacking == last_lacking
    } else {
      lacking.is_empty()
    }

    if not is_same { @changes.push((slot, lacking)) }
  }
}

fn Rig.visits(self, channel: Int, first: Int) -> List<Int> {
  span(first, @channels.size - 1).filter(slot => @channels[slot] == channel)
}

// Returns a link on which channels 10 to 14 have just been barred, after slot 1000.
fn Rig.with_bars() -> Rig {
  var rig = Rig.new()
  rig.run_through(1000)
  rig.base.bar(span(10, 14))
  rig
}

test "barred channels leave the map, and are then only probed" {
  var rig = Rig.with_bars()
  rig.run_through(2999)
  expect rig.changes == [(1088, span(10, 14))] and rig.unanswered == 0
  expect rig.visits(10, first: 1088) == [1441, 2081, 2721]
}

test "channels that are barred before the first poll leave the map in slot 64" {
  var rig = Rig.new()
  rig.base.bar(span(10, 14))
  rig.run_through(2999)
  expect rig.changes == [(64, span(10, 14))] and rig.unanswered == 0
}

test "a new set replaces the old one, and the empty set lifts every bar" {
  var rig = Rig.with_bars()
  rig.run_through(2000)
  rig.base.bar([30, 31])
  rig.run_through(3000)
  rig.base.bar([])
  rig.run_through(4000)
  expect rig.changes == [(1088, span(10, 14)), (2112, [30, 31]), (3072, [])]
  expect rig.unanswered == 0
}

test "the old set stays in force after a refusal" {
  var rig = Rig.with_bars()
  rig.run_through(2000)
  expect rig.base.bar([5, 40]) fails :outside_band(40)
  expect members(rig.base.barred) == span(10, 14)
  rig.run_through(2999)
  expect rig.changes == [(1088, span(10, 14))]
}

test "a channel that was jammed while it was barred stays out when the bar is lifted" {
  var rig = Rig.with_bars()
  rig.run_through(1099)
  rig.lab.set_loss(12, 12, 1.0)
  rig.run_through(9000)
  rig.base.bar([])
  expect rig.base.score(12) == 8
  rig.run_through(10_000)
  expect rig.changes == [(1088, span(10, 14)), (9088, [12])]
}

test "a counting headset finds its base on a barred rescue channel" {
  var lab = Lab.new(1), base = Base.new(usual), headset = CountingHeadset.new(usual)
  base.bar([20])
  lab.set_loss(0, 39, 1.0)
  lab.set_loss(20, 20, 0.0)
  for slot in 0..5000 { _ = base.poll(slot) }
  for slot in 5000..=5097 {
    headset.begin_slot()
    headset.push(u16(slot).le_bytes())
    expect lab.run_counted_slot(slot, edit base, edit headset, _ => {}) == (slot == 5097)
  }

  expect base.channel(5097) == 20 and not base.map(5097).has(20)
}

test "a bar comes into force 65 to 128 slots after the latest poll" {
  (latest, wait) = each((63, 65), (64, 128))
  var rig = Rig.new()
  rig.run_through(latest)
  rig.base.bar([5])
  rig.run_through(300)
  expect rig.changes == [(latest + wait, [5])]
}

test "after a pause, the old map is used for 64 more slots" {
  var base = Base.new(usual)
  _ = base.poll(0)
  base.bar([5])
  _ = base.poll(5000)
  expect base.map(5063).has(5) and not base.map(5064).has(5)
}

test "a bar that's lifted before the next review has no effect" {
  var rig = Rig.with_bars()
  rig.run_through(1023)
  rig.base.bar([])
  rig.run_through(1300)
  expect rig.changes.is_empty()
}

test "a barred rescue channel keeps its rescue slots and its probes" {
  var rig = Rig.new()
  rig.base.bar([20])
  rig.run_through(64 + 1920 - 1)
  expect rig.visits(20, first: 64).size == 1920 / 48 + 1920 / 640
}

test "a channel that scores 3 when its bar is lifted has to recover first" {
  var rig = Rig.with_bars()
  rig.run_through(1099)
  rig.lab.set_loss(10, 10, 1.0)
  rig.run_through(2999)
  rig.lab.set_loss(10, 10, 0.0)
  rig.base.bar([])
  expect rig.base.score(10) == 3

  // The sixth good probe, in slot 6561, pushes out the first failure.
  rig.run_through(7000)
  expect rig.changes == [(1088, span(10, 14)), (3072, [10]), (6656, [])]
}

test "barring the only channels that work leaves a map of spoiled ones" {
  var rig = Rig.new()
  rig.lab.set_loss(8, 39, 1.0)
  rig.run_through(3000)
  expect members(rig.base.map(3000)) == span(0, 7)
  rig.base.bar(span(0, 7))
  rig.run_through(4000)
  expect members(rig.base.map(4000)) == span(8, 15)
}
