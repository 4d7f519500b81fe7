// One end starts afresh, and its partner doesn't.
import hoplink { Base, Headset, Settings }

const usual = Settings { link_id: 7, sample_size: 2 }

// Runs a slot whose frames both get through, and describes what the base delivers.
fn exchange(slot: Int, edit base: Base, edit headset: Headset) -> List<Text> {
  poll = base.poll(slot)
  reply = headset.answer(slot, poll.bytes())
  var lines = List<Text>()
  for event in base.receive(reply.bytes()) {
    lines.push(match event {
      :gap(first, length) => "{length} lost from {first}"
      :sample(number, bytes) => "{number} is {bytes.utf8_lossy()}"
    })
  }

  lines
}

test "a headset that has restarted goes on refusing its old base, however many samples it takes" {
  var base = Base.new(usual), headset = Headset.new(usual)
  for sample in ["a0", "a1", "a2"] { headset.push(sample) }
  expect exchange(0, edit base, edit headset) == ["0 is a0", "1 is a1", "2 is a2"]

  // Its count passes the base's, and then its queue overflows.
  headset = Headset.new(usual)
  for slot in 1..300 {
    headset.push("b{(slot - 1) % 10}")
    expect exchange(slot, edit base, edit headset) fails :restarted
  }
}
