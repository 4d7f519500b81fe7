// Times both ends of a link for a day of 1 ms slots, with half of the band jammed. The jam moves
// every minute, and each hour has an outage.
import bytes
import hoplink { Base, Headset, Settings }

const slots = 24 * 3600 * 1000

fn is_jammed(channel: Int, slot: Int) -> Bool {
  slot % 3_600_000 < 1000 or (channel + slot / 60_000) % 40 < 20
}

fn main() {
  settings = Settings { link_id: 1, sample_size: 8 }
  var base = Base.new(settings), headset = Headset.new(settings)
  var received = 0, lost = 0
  start = Clock.monotonic()
  for slot in 0..slots {
    headset.push(u64(slot).le_bytes())
    poll = base.poll(slot)
    channel = base.channel(slot)
    if headset.channel(slot) != channel or is_jammed(channel, slot) { continue }
    reply = headset.answer(slot, poll.bytes())
    for event in base.receive(reply.bytes()) {
      match event {
        :gap(_, length) => lost += length
        :sample(_, sample) => {
          if sample.load_le64(0) != received + lost { panic("a sample is out of place") }
          received += 1
        }
      }
    }
  }

  elapsed = Clock.monotonic() - start
  Console.print("{slots} slots in {elapsed}, or {elapsed.micros() * 1000 / slots} ns each")
  Console.print("{received} samples arrived and {lost} were lost")
  Console.print("The headset takes {bytes.memory_size(headset) else panic("it's plain")} bytes")
}
