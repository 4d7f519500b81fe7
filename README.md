# hoplink
A frequency-hopping link from a headset to its base. The base scores each channel by its failures, retires the spoiled ones and tests them again later. Both ends switch to each new map in the same slot, and a headset that misses a change finds its base on three fixed rescue channels. Lost samples are sent again while they fit in the headset's queue, and are otherwise reported as a gap.

The headset's whole state takes at most 384 bytes, queue included. Neither end uses the heap, a clock or a radio: you pass in the slot's number and the bytes that you heard.

## Using it
Add the package with `stet add PATH/TO/THIS/FOLDER radio/hoplink`.

```stet
import radio/hoplink { Base, Headset, Settings }

fn main() {
  settings = Settings { link_id: 7, sample_size: 2 }
  var base = Base.new(settings), headset = Headset.new(settings)
  for slot in 0..400 {
    headset.push(u16(slot).le_bytes())
    poll = base.poll(slot)

    // This stands in for the radio. It's out of range from slot 3 to slot 299.
    if headset.channel(slot) != base.channel(slot) or 3 <= slot < 300 { continue }

    reply = headset.answer(slot, poll.bytes()) catch :damaged { continue }
    delivery = base.receive(reply.bytes()) catch :damaged { continue }
    for event in delivery {
      match event {
        :gap(first, length) => Console.print("lost {length} samples, from number {first}")
        :sample(number, bytes) => if number < 3 { Console.print("got {bytes.load_le16(0)}") }
      }
    }
  }
}
```
It prints `got 0`, `got 1`, `got 2` and `lost 170 samples, from number 3`.

Both ends must number the slots alike, counting up by one. If either restarts, make both anew with a new `link_id`. The checksum catches noise and other links, but not an attacker.

| Setting | Default | Range |
|-|-|-|
| `link_id` | | Any u32. Use a different one for each link and each session |
| `sample_size` | | 1 to 32 bytes. The queue holds 256 bytes of samples, and a reply holds 64 |
| `channel_count` | 40 | 1 to 64 |
| `min_map_size` | 8 | 1 to `channel_count` |
| `rescue_channels` | `[0, 20, 39]` | Any three below `channel_count`, so set these for a smaller band |

A setting that's out of range, a sample of the wrong size or a poll that doesn't move on to a later slot is the caller's mistake, and panics.

`radio/hoplink/lab` has simulated channels, each with a chance of loss that you set. demo/main.stet uses them to show the map as Wi-Fi comes and goes. Build it with `stet build demo/main.stet -o tmp/demo`, and run `tmp/demo`. bench/main.stet streams for a day of 1 ms slots, which took about 100 ns a slot for both ends together.

## How it works
- **Slots.** In each slot the base sends a poll, and a headset that hears it replies with its oldest samples. link/wire.stet has the format.
- **Hops.** In 14 slots of every 16, a hash of the link's id and the slot picks a channel from the map. Of the other two, the rescue slot takes the rescue channels in turn, and the probe slot takes every channel in turn, retired or not.
- **Scores.** A score is the failures in a channel's last 8 tries. At 5 it's retired, and at 2 it comes back. If that leaves too few, the best of the rest make up the minimum.
- **Changes.** Every 64 slots, the base chooses the map that will start 64 slots later. Each poll has both maps and the countdown.

## What's proved
For all settings:
- Two ends with the same settings, map and slot pick the same channel. Outside rescue and probe slots, it's in the map.
- Neither end's map is ever below the minimum size, whatever frames it hears.
- A review never retires a channel while keeping one that scores worse, and keeps a spoiled one only to reach the minimum. Working out the scores from the replies is only tested.
- A change is decided 64 slots before it takes effect, and isn't altered after that. A headset that hears any one poll from its base then has the base's plan.
- Whatever their maps, both ends are on each rescue channel together once in any 48 slots. They're on each of the band's channels once in any 16 × `channel_count` slots.
- When a poll and its reply get through undamaged, the gap is exactly the samples that the base never got and the headset no longer has, and the samples after it are the queued ones, byte for byte. Deliveries never overlap or leave a hole. An unacknowledged sample is dropped only when the queue is full.
- No frame can make an end panic, and a refused frame changes nothing.
- Pushing, polling, answering and receiving never allocate.

The laws that involve both ends are in proved.stet.

## What's only tested
- That the link learns: jammed channels are retired, cleared ones come back, and an outage leaves the map alone.
- That damaged frames are refused. A 32-bit checksum lets about one in four billion of the badly damaged ones through.
- That hops are spread evenly, the headset's size, and the simulated lab.
- Whole runs, with generated settings and interference, in which every sample has to arrive or be in a gap.
