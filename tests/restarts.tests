// One end starts afresh, and its partner doesn't.
import hoplink { Base, CountingHeadset, Headset }
import ./events { events }
import ./rig { Rig, span, usual }

fn push(edit headset: Headset, value: Int) { headset.push(u16(value).le_bytes()) }

// Runs a slot whose frames both get through, and describes what the base delivers.
fn exchange(slot: Int, edit base: Base, edit headset: Headset) -> List<Text> {
  poll = base.poll(slot)
  reply = headset.answer(slot, poll.bytes())
  events(base.receive(reply.bytes()))
}

test "a headset that has restarted goes on refusing its old base, however many samples it takes" {
  var base = Base.new(usual), headset = Headset.new(usual)
  for sample in [10, 11, 12] { push(edit headset, sample) }
  expect exchange(0, edit base, edit headset) == ["0 is 10", "1 is 11", "2 is 12"]

  // Its count passes the base's, and then its queue overflows.
  headset = Headset.new(usual)
  for slot in 1..300 {
    push(edit headset, 19 + slot)
    expect exchange(slot, edit base, edit headset) fails :restarted
  }
}

test "a headset that restarts before its base has any samples begins the stream afresh" {
  var base = Base.new(usual), headset = Headset.new(usual)
  expect exchange(0, edit base, edit headset).is_empty()
  push(edit headset, 10)

  headset = Headset.new(usual)
  push(edit headset, 20)
  expect exchange(1, edit base, edit headset) == ["0 is 20"]
}

test "a base that has restarted keeps the samples' numbers, and reports the earlier ones as a gap" {
  var base = Base.new(usual), headset = Headset.new(usual)
  for slot, sample in [10, 11, 12] {
    push(edit headset, sample)
    expect exchange(slot, edit base, edit headset) == ["{slot} is {sample}"]
  }

  // The headset hadn't yet heard that the last one arrived.
  base = Base.new(usual)
  push(edit headset, 13)
  expect exchange(3, edit base, edit headset) == ["2 lost from 0", "2 is 12", "3 is 13"]
}

// Returns a headset whose samples 0 to 999 have arrived, one in each slot. Each is its number.
fn after_a_thousand() -> Headset {
  var base = Base.new(usual), headset = Headset.new(usual)
  for slot in 0..1000 {
    push(edit headset, slot)
    expect exchange(slot, edit base, edit headset) == ["{slot} is {slot}"]
  }

  headset
}

test "a base that resumes where the last one stopped has no gap, and repeats nothing" {
  var headset = after_a_thousand(), base = Base.new(usual, wanted: 1000)
  push(edit headset, 1000)
  expect exchange(1000, edit base, edit headset) == ["1000 is 1000"]
}

test "a base that resumes late reports just the samples that were dropped meanwhile" {
  var headset = after_a_thousand(), base = Base.new(usual, wanted: 1000)
  for slot in 1000..=1300 { push(edit headset, slot) }
  samples = List.filled_by(32, at => "{1173 + at} is {1173 + at}")
  expect exchange(1300, edit base, edit headset) == ["173 lost from 1000"] + samples
}

test "a base that resumes from too early has a gap from there, and one with no number from 0" {
  (made, gap) =
    each((Base.new(usual, wanted: 990), "9 lost from 990"), (Base.new(usual), "999 lost from 0"))
  var headset = after_a_thousand(), base = copy made
  push(edit headset, 1000)
  expect exchange(1000, edit base, edit headset) == [gap, "999 is 999", "1000 is 1000"]
}

test "a headset goes on refusing a base that resumes past what it has sent" {
  var headset = after_a_thousand(), base = Base.new(usual, wanted: each(1001, 1 << 56))
  for slot in 1000..1300 {
    push(edit headset, slot)
    expect exchange(slot, edit base, edit headset) fails :restarted
  }

  expect base.latest_reply is none
}

test "a counting headset that waited for a base to resume loses just what its queue dropped" {
  var rig = Rig<CountingHeadset>.new()
  rig.run_through(999)
  rig.replace_base(wanted: 1000)
  rig.pause_through(1299)
  expect rig.reply_by(1304) == 1304
  expect rig.delivery == (1000, 177) and rig.stream.covered == 1209
}

test "a counting headset that has refused one base answers the next, which resumes rightly" {
  var rig = Rig<CountingHeadset>.new()
  rig.run_through(999)
  rig.replace_base(wanted: 1001)
  for _ in 1000..1100 { expect rig.run_slot() fails :restarted }

  rig.replace_base(wanted: 1000)
  expect rig.run_slot() and rig.base.latest_reply == 1100
  expect rig.delivery == (1000, 0) and rig.stream.covered == 1032
}

test "a base that resumes has no bars, and its headset follows it back to the whole band" {
  var rig = Rig<Headset>.new()
  rig.bar(span(8, 39))
  rig.run_through(999)
  rig.replace_base(wanted: 1000)
  expect rig.base.barred.size() == 0 and rig.channels_in_use() == span(0, 39)

  expect not rig.run_slot()
  expect rig.run_slot() and rig.delivery == (1000, 0) and rig.stream.covered == 1002
  expect rig.run(198) == 198 and rig.base.latest_reply == 1199
}
