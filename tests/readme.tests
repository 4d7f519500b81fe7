// The examples in README.md, with what each one prints.
import hoplink { Base, CountingHeadset, Headset, Settings }

test "README.md's example of streaming through an outage" {
  settings = Settings { link_id: 7, sample_size: 2 }
  var base = Base.new(settings), headset = Headset.new(settings), printed = List<Text>()
  for slot in 0..400 {
    headset.push(u16(slot).le_bytes())
    poll = base.poll(slot)
    if headset.channel(slot) != base.channel(slot) or 3 <= slot < 300 { continue }

    reply = headset.answer(slot, poll.bytes())
    for event in base.receive(reply.bytes()) {
      match event {
        :gap(first, length) => printed.push("lost {length} samples, from number {first}")
        :sample(number, bytes) => if number < 3 { printed.push("got {bytes.load_le16(0)}") }
      }
    }
  }

  expect printed == ["got 0", "got 1", "got 2", "lost 170 samples, from number 3"]
}

test "README.md's example of a headset that counts slots" {
  settings = Settings { link_id: 7, sample_size: 2 }
  var base = Base.new(settings), headset = CountingHeadset.new(settings), was_up = false
  var printed = List<Text>()
  for slot in 0..2000 {
    poll = base.poll(slot)

    if slot < 500 { continue }
    if slot != 1000 { headset.begin_slot() }
    headset.push(u16(slot).le_bytes())

    is_heard = headset.channel() == base.channel(slot)
    if is_heard and (headset.answer(poll.bytes()) catch :damaged { none }) is some(reply) {
      for event in base.receive(reply.bytes()) {
        if event is :gap(first, length) { printed.push("lost {length}, from number {first}") }
      }
    }

    if base.beacon(slot) is some(beacon) and is_heard {
      _ = headset.answer(beacon.bytes()) catch :damaged { none }
      if headset.slot() is some(number) { printed.push("joined in slot {number}") }
    }

    if base.is_up(slot) != was_up {
      was_up = not was_up
      printed.push("{if was_up { "up" } else { "down" }} in slot {slot}")
    }
  }

  expect printed == [
    "joined in slot 516",
    "up in slot 517",
    "down in slot 1127",
    "joined in slot 1145",
    "lost 19, from number 500",
    "up in slot 1146",
  ]
}

test "README.md's example of barring channels" {
  var base = Base.new(Settings { link_id: 7, sample_size: 2 }), printed = ""
  base.bar([10, 11, 12, 13, 14])
  base.bar([5, 40]) catch refusal { printed = "refused: {refusal}" }
  _ = base.poll(0)
  expect printed == "refused: channel 40 is outside the band"
  expect base.barred.size() == 5 and base.map(64).size() == 35
}
