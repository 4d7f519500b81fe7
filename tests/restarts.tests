// One end starts afresh, and its partner doesn't.
import hoplink { Base, Headset, Settings }
import ./events { events }
import ./rig { usual }

fn push(edit headset: Headset, value: Int) { headset.push(u16(value).le_bytes()) }

// Runs a slot whose frames both get through, and describes what the base delivers.
fn exchange(slot: Int, edit base: Base, edit headset: Headset) -> List<Text> {
  poll = base.poll(slot)
  reply = headset.answer(slot, poll.bytes())
  events(base.receive(reply.bytes()))
}

test "a headset that has restarted goes on refusing its old base, however many samples it takes" {
  var base = Base.new(usual), headset = Headset.new(usual)
  for sample in [10, 11, 12] { push(edit headset, sample) }
  expect exchange(0, edit base, edit headset) == ["0 is 10", "1 is 11", "2 is 12"]

  // Its count passes the base's, and then its queue overflows.
  headset = Headset.new(usual)
  for slot in 1..300 {
    push(edit headset, 19 + slot)
    expect exchange(slot, edit base, edit headset) fails :restarted
  }
}

test "a headset that restarts before its base has any samples begins the stream afresh" {
  var base = Base.new(usual), headset = Headset.new(usual)
  expect exchange(0, edit base, edit headset).is_empty()
  push(edit headset, 10)

  headset = Headset.new(usual)
  push(edit headset, 20)
  expect exchange(1, edit base, edit headset) == ["0 is 20"]
}

test "a base that has restarted keeps the samples' numbers, and reports the earlier ones as a gap" {
  var base = Base.new(usual), headset = Headset.new(usual)
  for slot, sample in [10, 11, 12] {
    push(edit headset, sample)
    expect exchange(slot, edit base, edit headset) == ["{slot} is {sample}"]
  }

  // The headset hadn't yet heard that the last one arrived.
  base = Base.new(usual)
  push(edit headset, 13)
  expect exchange(3, edit base, edit headset) == ["2 lost from 0", "2 is 12", "3 is 13"]
}

// Returns a headset whose samples 0 to 999 have arrived, one in each slot. Each is its number.
fn after_a_thousand() -> Headset {
  var base = Base.new(usual), headset = Headset.new(usual)
  for slot in 0..1000 {
    push(edit headset, slot)
    expect exchange(slot, edit base, edit headset) == ["{slot} is {slot}"]
  }

  headset
}

test "a base that resumes where the last one stopped has no gap, and repeats nothing" {
  var headset = after_a_thousand(), base = Base.new(usual, wanted: 1000)
  push(edit headset, 1000)
  expect exchange(1000, edit base, edit headset) == ["1000 is 1000"]
}

test "a base that resumes late reports just the samples that were dropped meanwhile" {
  var headset = after_a_thousand(), base = Base.new(usual, wanted: 1000)
  for slot in 1000..=1300 { push(edit headset, slot) }
  samples = List.filled_by(32, at => "{1173 + at} is {1173 + at}")
  expect exchange(1300, edit base, edit headset) == ["173 lost from 1000"] + samples
}

test "a base that resumes from too early has a gap from there, and one with no number from 0" {
  (made, gap) =
    each((Base.new(usual, wanted: 990), "9 lost from 990"), (Base.new(usual), "999 lost from 0"))
  var headset = after_a_thousand(), base = copy made
  push(edit headset, 1000)
  expect exchange(1000, edit base, edit headset) == [gap, "999 is 999", "1000 is 1000"]
}

test "a headset goes on refusing a base that resumes past what it has sent" {
  var headset = after_a_thousand(), base = Base.new(usual, wanted: each(1001, 1 << 56))
  for slot in 1000..1300 {
    push(edit headset, slot)
    expect exchange(slot, edit base, edit headset) fails :restarted
  }

  expect base.latest_reply is none
}
