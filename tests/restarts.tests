// One end starts afresh, and its partner doesn't.
import hoplink { Base, Headset, Settings }

const usual = Settings { link_id: 7, sample_size: 2 }

// Runs a slot whose frames both get through, and describes what the base delivers.
fn exchange(slot: Int, edit base: Base, edit headset: Headset) -> List<Text> {
  poll = base.poll(slot)
  reply = headset.answer(slot, poll.bytes())
  var lines = List<Text>()
  for event in base.receive(reply.bytes()) {
    lines.push(match event {
      :gap(first, length) => "{length} lost from {first}"
      :sample(number, bytes) => "{number} is {bytes.utf8_lossy()}"
    })
  }

  lines
}

test "a headset that has restarted goes on refusing its old base, however many samples it takes" {
  var base = Base.new(usual), headset = Headset.new(usual)
  for sample in ["a0", "a1", "a2"] { headset.push(sample) }
  expect exchange(0, edit base, edit headset) == ["0 is a0", "1 is a1", "2 is a2"]

  // Its count passes the base's, and then its queue overflows.
  headset = Headset.new(usual)
  for slot in 1..300 {
    headset.push("b{(slot - 1) % 10}")
    expect exchange(slot, edit base, edit headset) fails :restarted
  }
}

test "a headset that restarts before its base has any samples begins the stream afresh" {
  var base = Base.new(usual), headset = Headset.new(usual)
  expect exchange(0, edit base, edit headset).is_empty()
  headset.push("a0")

  headset = Headset.new(usual)
  headset.push("b0")
  expect exchange(1, edit base, edit headset) == ["0 is b0"]
}

test "a base that has restarted keeps the samples' numbers, and reports the earlier ones as a gap" {
  var base = Base.new(usual), headset = Headset.new(usual)
  for slot, sample in ["a0", "a1", "a2"] {
    headset.push(sample)
    expect exchange(slot, edit base, edit headset) == ["{slot} is {sample}"]
  }

  // The headset hadn't yet heard that the last one arrived.
  base = Base.new(usual)
  headset.push("a3")
  expect exchange(3, edit base, edit headset) == ["2 lost from 0", "2 is a2", "3 is a3"]
}

// A sample's bytes are the last two digits of its number.
fn digits(number: Int) -> Text { (number % 100).zero_pad(2) }

// Returns a headset whose samples 0 to 999 have arrived, one in each slot.
fn after_a_thousand() -> Headset {
  var base = Base.new(usual), headset = Headset.new(usual)
  for slot in 0..1000 {
    headset.push(digits(slot))
    expect exchange(slot, edit base, edit headset) == ["{slot} is {digits(slot)}"]
  }

  headset
}

test "a base that resumes where the last one stopped has no gap, and repeats nothing" {
  var headset = after_a_thousand(), base = Base.new(usual, wanted: 1000)
  headset.push(digits(1000))
  expect exchange(1000, edit base, edit headset) == ["1000 is 00"]
}

test "a base that resumes late reports just the samples that were dropped meanwhile" {
  var headset = after_a_thousand(), base = Base.new(usual, wanted: 1000)
  for slot in 1000..=1300 { headset.push(digits(slot)) }
  samples = List.filled_by(32, at => "{1173 + at} is {digits(1173 + at)}")
  expect exchange(1300, edit base, edit headset) == ["173 lost from 1000"] + samples
}

test "a base that resumes from too early has a gap from there, and one with no number from 0" {
  (made, gap) =
    each((Base.new(usual, wanted: 990), "9 lost from 990"), (Base.new(usual), "999 lost from 0"))
  var headset = after_a_thousand(), base = copy made
  headset.push(digits(1000))
  expect exchange(1000, edit base, edit headset) == [gap, "999 is 99", "1000 is 00"]
}

test "a headset goes on refusing a base that resumes past what it has sent" {
  var headset = after_a_thousand(), base = Base.new(usual, wanted: each(1001, 1 << 56))
  for slot in 1000..1300 {
    headset.push(digits(slot))
    expect exchange(slot, edit base, edit headset) fails :restarted
  }

  expect base.latest_reply is none
}
