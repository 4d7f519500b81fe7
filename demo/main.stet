// Streams made-up headset samples through a lab whose other radios come and go. Each line shows the
// map after another 500 slots, with # for a channel in use. Then a headset that isn't given slot
// numbers is switched on late, and slips.
import hoplink { Base, ChannelSet, CountingHeadset, Headset, Settings }
import hoplink/lab { Lab }

const settings = Settings { link_id: 2027, sample_size: 8 }

// Four electrodes of 16 bits, each with a sawtooth wave of its own.
fn read_electrodes(slot: Int) -> [u8; 8] {
  var sample = [u8(0); 8]
  for electrode in 0..4 {
    sample.store_le16(2 * electrode, u16(slot * (electrode + 1) % 1000))
  }

  sample
}

fn disturb(edit lab: Lab, slot: Int) {
  match slot {
    500 => {
      Console.print("Wi-Fi starts on channels 3 to 13 and 22 to 32.")
      lab.set_loss(3, 13, 0.8)
      lab.set_loss(22, 32, 0.8)
    }
    2500 => {
      Console.print("The headset goes out of range for 200 slots, and the upper Wi-Fi stops.")
      lab.set_loss(0, 39, 1.0)
    }
    2700 => {
      lab.set_loss(0, 39, 0.0)
      lab.set_loss(3, 13, 0.8)
    }
    else => {}
  }
}

fn picture(map: ChannelSet) -> Text {
  var text = ""
  for channel in 0..settings.channel_count {
    text.push(if map.has(channel) { '#' } else { '.' })
  }

  text
}

fn show_learning() {
  var lab = Lab.new(1), base = Base.new(settings), headset = Headset.new(settings)
  var received = 0, lost = 0, replies = 0
  for slot in 0..7000 {
    disturb(edit lab, slot)
    headset.push(read_electrodes(slot))
    is_answered = lab.run_slot(slot, edit base, edit headset, event => match event {
      :sample(_, _) => received += 1
      :gap(first, length) => {
        Console.print("Gap: {length} samples were lost, from number {first}.")
        lost += length
      }
    })

    replies += Int(is_answered)
    if (slot + 1) % 500 == 0 {
      Console.print("{"{slot + 1}".pad_start(5)} {picture(base.map(slot))} {replies / 5}% answered")
      replies = 0
    }
  }

  Console.print("Of {headset.sample_count()} samples, {received} arrived and {lost} were lost.")
}

fn describe_ends(base: Base, headset: CountingHeadset, slot: Int) -> Text {
  base_state = if base.is_up(slot) { "up" } else { "down" }
  headset_state = if headset.is_joined() { "joined" } else { "searching" }
  "the base is {base_state}, and the headset is {headset_state}"
}

fn show_joining() {
  var lab = Lab.new(1), base = Base.new(settings), headset = CountingHeadset.new(settings)
  for slot in 0..5000 { _ = base.poll(slot) }
  Console.print("Slot 5000: a headset that isn't given slot numbers is switched on.")

  var shown = "", received = 0, lost = 0
  for slot in 5000..7000 {
    if slot == 6000 {
      Console.print("Slot {slot}: the headset misses the slot's beginning.")
    } else {
      headset.begin_slot()
    }

    headset.push(read_electrodes(slot))
    _ = lab.run_counted_slot(slot, edit base, edit headset, event => match event {
      :sample(_, _) => received += 1
      :gap(first, length) => {
        Console.print("Gap: {length} samples were lost, from number {first}.")
        lost += length
      }
    })

    states = describe_ends(base, headset, slot)
    if states != shown { Console.print("Slot {slot}: {states}.") }
    shown = states
  }

  Console.print("Of {headset.sample_count()} samples, {received} arrived and {lost} were lost.")
}

fn main() {
  show_learning()
  Console.print("")
  show_joining()
}
