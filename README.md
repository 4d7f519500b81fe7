# hoplink
This package streams samples from a headset to its base by radio, in a lab that's crowded with other radios. The link hops among channels, learns which ones are spoiled and stops using them. Every sample either arrives once and in order, or is reported in a gap of exact length.

The package has no radio or clock of its own. You say when to send, carry the bytes, and pass in what was heard.

## How it works
Time is divided into numbered **slots**, and each slot uses one channel of the band. In a slot the base sends a **poll**, and a headset that hears it sends a **reply** with its oldest samples. A sample is sent again until it arrives or the headset's queue overflows.

The **map** is the set of channels that the link hops over. The base gives each channel a **score**, which is the number of failures in its last 8 tries. A channel is retired from the map at a score of 5 or more, and comes back at 2 or less. If that leaves too few, the best of the rest make up the minimum. Every 64 slots the base chooses the map that will start 64 slots later, and each poll announces it.

In 14 slots of every 16, the ends hop to a channel of the map. The other two slots ignore the map:
- A **rescue slot** takes three fixed rescue channels in turn. That's where a headset that missed a change finds its base.
- A **probe slot** takes every channel of the band in turn. That's how a retired channel is tested again.

## Streaming samples
Make a project with `stet new DIR tool empty`, and in it run `stet add PATH/TO/THIS/FOLDER radio/hoplink`. Then save this as src/main.stet, and run it with `stet run src/main.stet`.

```stet
import radio/hoplink { Base, Headset, Settings }

fn main() {
  settings = Settings { link_id: 7, sample_size: 2 }
  var base = Base.new(settings), headset = Headset.new(settings)
  for slot in 0..400 {
    headset.push(u16(slot).le_bytes())
    poll = base.poll(slot)

    // This stands in for the radio. It's out of range from slot 3 to slot 299.
    if headset.channel(slot) != base.channel(slot) or 3 <= slot < 300 { continue }

    reply = headset.answer(slot, poll.bytes()) catch :damaged { continue }
    delivery = base.receive(reply.bytes()) catch :damaged { continue }
    for event in delivery {
      match event {
        :gap(first, length) => Console.print("lost {length} samples, from number {first}")
        :sample(number, bytes) => if number < 3 { Console.print("got {bytes.load_le16(0)}") }
      }
    }
  }
}
```
It prints `got 0`, `got 1`, `got 2` and `lost 170 samples, from number 3`.

Make both ends from the same settings:

| Setting | Default | Range |
|-|-|-|
| `link_id` | | It can be any u32. Use a new one for each session, and see "Sharing a lab" if there are other links. |
| `sample_size` | | It's 1 to 32 bytes. The queue holds 256 bytes of samples, and a reply holds 64. |
| `channel_count` | 40 | It's 1 to 64. |
| `min_map_size` | 8 | It's 1 to `channel_count`. |
| `rescue_channels` | `[0, 20, 39]` | They're any three below `channel_count`, so set them for a smaller band. |

Keep these in mind:
- **Poll in every slot where `slot + link_id` is a multiple of 8.** Those are the rescue and probe slots. The base may skip other slots, or pause altogether. But a base that polls only in even slots, with an odd `link_id`, never tests a retired channel, and stays dead while its map is jammed. Nothing checks this.
- If a headset restarts, make both ends anew with a new `link_id`. A headset refuses a poll as `:restarted` if the base has samples that it never sent.
- A gap is reported with the next reply that gets through, so none is reported if the headset never comes back.
- The checksum doesn't stop an attacker. Damage to several bytes gets past it about once in four billion times, and so does a poll that's heard by a headset whose count is in another block of 2^32 slots.
- A caller's mistake panics. That means a setting that's out of range, a sample of the wrong size, a poll that doesn't move on to a later slot, a slot's number or a number to resume from that's outside 0 to 2^56, or pushing more than 2^56 samples.

## Which headset to choose
Choose a `Headset` if you can give it the same slot numbers as the base, counting up by one. Its whole state, queue included, takes at most 384 bytes.

Choose a `CountingHeadset` if its radio only knows when a slot begins. It takes at most 448 bytes. It counts the slots itself, and learns their numbers from a **beacon**, which the base sends when replies stop. So it recovers from a late start, and from a **slip**, in which it misses a slot's beginning or is told of one twice. Lining up the slots' edges is the radio's job.

```stet
import radio/hoplink { Base, CountingHeadset, Settings }

fn main() {
  settings = Settings { link_id: 7, sample_size: 2 }
  var base = Base.new(settings), headset = CountingHeadset.new(settings), was_up = false
  for slot in 0..2000 {
    poll = base.poll(slot)

    // The headset is switched on in slot 500, and misses the beginning of slot 1000.
    if slot < 500 { continue }
    if slot != 1000 { headset.begin_slot() }
    headset.push(u16(slot).le_bytes())

    // This stands in for the radio.
    is_heard = headset.channel() == base.channel(slot)
    if is_heard and (headset.answer(poll.bytes()) catch :damaged { none }) is some(reply) {
      for event in base.receive(reply.bytes()) {
        if event is :gap(first, length) { Console.print("lost {length}, from number {first}") }
      }
    }

    // If the base is still down, its beacon ends the slot. A beacon gets no reply.
    if base.beacon(slot) is some(beacon) and is_heard {
      _ = headset.answer(beacon.bytes()) catch :damaged { none }
      if headset.slot() is some(number) { Console.print("joined in slot {number}") }
    }

    if base.is_up(slot) != was_up {
      was_up = not was_up
      Console.print("{if was_up { "up" } else { "down" }} in slot {slot}")
    }
  }
}
```
It prints `joined in slot 516`, `up in slot 517`, `down in slot 1127`, `joined in slot 1145`, `lost 19, from number 500` and `up in slot 1146`.

The base is **up** in a slot in which it takes a reply, and for the 127 after. Otherwise it's **down**. `is_up(slot)` says which, and `latest_reply` is that reply's slot, if there has been one.

The headset is **joined** in a slot in which it takes a poll or a beacon, and for the 127 after by its own count. Otherwise it's **searching**, and mostly waits on the rescue channels, as link/search.stet describes. `is_joined()` says which, and `slot()` gives the number while it's joined. After a slip, that number is wrong until the next beacon.

While the base is down, `beacon(slot)` gives a frame of 17 bytes. Send it on the slot's channel, after the time for a reply has passed. A `Headset` refuses it as `:damaged`.

**Pass each frame to `answer` before the next `begin_slot`.** The beacon comes at the very end of its slot, so the radio has to listen until then. If beacons are handed over late, the headset says that it's joined but answers no poll.

### How soon a counting headset is heard
The base takes a reply within this many slots of a late start, a slip or the band's clearing, whichever came last. Rely on the third column. The last has the bound that's proved for this version. Both hold for any maps, and for any settings unless the row says otherwise.

| What's clear | The headset's count | Slots | Proved |
|-|-|-|-|
| The whole band | It started late, or is out by one slot at most. | 250 | 239 |
| Any one rescue channel | It started late, or is out by one slot at most. | 500 | 367 |
| The whole band | It's out by any amount. | 320 | 303 |
| Any one rescue channel | It's out by any amount. | 600 | 559 |
| All but the rescue channels, with default settings | It has joined, and is still right. | 100 | 64 |
| Any one channel | It has joined, and is still right. | 200 × `channel_count` | The same |

These times assume that the base polls and sends its beacons in every slot, that a clear channel loses nothing in any slot, that there's no further slip, and that the time ends before slot 2^56. They hold for a new base too, unless it's refused as `:restarted`.

A headset that has never joined, or whose count is wrong, may never be heard while all three rescue channels are jammed.

## Barring channels
To keep the map off channels that other equipment uses, give them to the base at any time. Nothing is set on the headset.

```stet
import radio/hoplink { Base, Settings }

fn main() {
  var base = Base.new(Settings { link_id: 7, sample_size: 2 })
  base.bar([10, 11, 12, 13, 14])
  base.bar([5, 40]) catch refusal { Console.print("refused: {refusal}") }
  _ = base.poll(0)
  Console.print("{base.barred.size()} barred, and {base.map(64).size()} in the map from slot 64")
}
```
It prints `refused: channel 40 is outside the band` and `5 barred, and 35 in the map from slot 64`.

- Each set replaces the last, and `bar([])` lifts every bar. Once its bar is lifted, a channel that has left the map comes back by its score, like any other.
- `bar` fails with a `BarRefusal`, and the old set stays. That's `:outside_band(channel)`, or `:too_few_left` if fewer than `min_map_size` channels would be left.

**A bar takes 65 to 128 slots to come into force,** counted from the latest poll. It waits for the next map to be chosen, and then for that map to start. If the base skips or pauses, it can take longer, since that map is chosen at its first poll in or after slot `plan.switch_at`. A set that's given before the first poll is in force 64 slots after that poll, and until then the map is the whole band.

**A barred channel is still visited,** and those tries are scored. It's probed once in 16 × `channel_count` slots. A rescue channel is also used once in 48 slots, for each time that it's in `rescue_channels`, so choose ones that you won't need to bar. A visit is a poll, any reply, and a beacon if the base is down. A searching headset still listens on a barred rescue channel, but transmits only to answer a poll.

## Replacing a base
To carry on a stream with a new base, keep the settings, and give it the number just after the last sample or gap that you recorded. After samples 0 to 999, that's `Base.new(settings, wanted: 1000)`. If you've recorded every delivery, it's the old base's `wanted`.

- The base neither delivers an earlier sample nor counts one in a gap. It starts with no scores and the whole band as its map. It has nothing barred, so give it the set again.
- A base can't tell that its number is too low. Samples that had already arrived are then reported as a gap or delivered again. With no number, it starts from 0.
- If the number is past what the headset has sent, each poll is refused as `:restarted`.

## Sharing a lab
**Give each link a different phase.** A link's phase is `link_id + first_slot - start`, modulo 8, from 0 to 7. Here `first_slot` is the number that its base gives its first slot, and `start` is when that slot begins, counted in slots on one clock for the whole lab.

If their slots' edges line up, links with different phases never have their rescue or probe slots at the same time. That allows 8 links. Links with the same phase have all of those slots at the same time, which can keep clear channels retired for good. Nothing checks the phases.

- The simplest way is to have every base number its slots by the lab's clock, however late it starts. Then the ids just need different remainders modulo 8.
- If each base counts from 0, its start matters. Link 7 that starts at 0 has phase 7, and so has link 8 that starts a slot later.
- A base keeps its phase as long as its numbers keep up with the clock, through any pause. Work it out again for a base that restarts.
- Hops can still land on a neighbor's channel by chance, in any slot.

**A rare pair of links take each other's polls and replies every time.** About one pair in four billion have the same checksums, such as id 7 with the default rescue channels and id 58157 with `[20, 2, 19]`. A base then delivers its neighbor's samples as its own. To rule that out, number all slots by the lab's clock, and give all links the same settings apart from their ids.

- If two links need different settings, still number their slots alike, and check the pair once. Pass `poll(0)` of a new base with one link's settings to `answer`, in slot 0, of a new `Headset` with the other's. If that fails with `:damaged`, they never take each other's frames. Otherwise change an id, and check again.
- Neither way covers an end that has another number for the slot, such as a `CountingHeadset` after a slip. It takes another link's poll about once in four billion times.

**A steady pulse can stop a link for good.** With id 7, a pulse that spoils every channel in slots 1, 9, 17 and so on hits every rescue and probe slot, as can one every 2 or 4 slots. Once the map's channels are jammed too, no reply comes for as long as both last, though other channels are clear between pulses. The base just goes down. If equipment pulses in step with the slots, give the link a phase that it misses.

## Trying it without a radio
`radio/hoplink/lab` has simulated channels, each with a chance of loss that you set. The demo uses them to show the map as Wi-Fi comes and goes, and then a late start and a slip. Run it with `stet run demo/main.stet`.

The bench streams for a day of 1 ms slots. Build it with `stet build bench/main.stet -o tmp/bench`, and run `tmp/bench`. We measured about 140 ns a slot for both ends together, but that depends on the machine.

## What's proved
These hold for all settings, if both ends have the same ones. Unless they say otherwise, neither end has restarted. The laws that span several calls are in laws/, and the rest are beside the code in link/.

**Channels and maps.** Here the headset is a `Headset` with its base's slot numbers.
- Two ends with the same map and slot pick the same channel, which is in the map outside rescue and probe slots. It's the one that link/hop.stet defines, so versions that keep to that definition agree.
- Whatever their maps, the ends meet on each rescue channel in any 48 slots, and on each channel of the band in any 16 × `channel_count`. Those are among the slots that you mustn't skip.
- Links with different phases never share a rescue or probe slot, and links with the same phase always do.
- Neither end's map is ever below the minimum, whatever frames it hears. That holds for a `CountingHeadset` too.
- A change is decided 64 slots ahead, and isn't altered after that. Any one poll gives the headset both maps. If it hears no more, it stays on the same channel as a base that polls in every slot, up to the switch and for 64 slots from it.

**Scores**
- A reply that's taken is a success for its poll's channel. A poll that got none is a failure when the next is sent, unless its channel has already failed since the last success on any channel. Nothing else changes a score.
- Barred channels aside, a new map never retires a channel while keeping one that scores worse. It keeps every channel of the old map that scores under 5, and brings back every one that scores 2 or less. Any other is there only to reach the minimum, and scores no worse than those left out.

**Bars**
- No map that the base chooses has a channel that's barred at the time. A new base has nothing barred, and only `bar` changes the set.
- `bar` takes just the sets that are within the band and leave enough channels. `barred` is then exactly that set, and nothing else has changed. A refusal changes nothing, and `bar` never panics.
- A bar is in force within 128 slots of the latest poll, if the base skips no slot and the set isn't replaced. The base is then on a barred channel only in that channel's rescue and probe slots.

**Samples.** These assume that a frame arrives whole or is refused, and don't promise that one ever arrives.
- When a poll and its reply get through, and the headset has the right number for the slot, both are taken. The delivery has as many of the queued samples as fit in a reply.
- With either kind of headset, after any mix of pushes, losses, slips and restarts, each delivery starts at the first sample that the base still wants. Its gap is just the samples that the headset no longer has, and each sample has the bytes that were pushed under its number.
- If each new base resumes where the last one stopped, their deliveries make one stream, with no overlap and no hole.
- A headset never answers a base that has its samples from before a restart, or that resumed past what it sent. So two recordings are never spliced.
- A `Headset` drops an unacknowledged sample only when its queue is full.

**Finding the base**
- A base is up, and a `CountingHeadset` is joined, just as described above. While joined, it's on the channel that a `Headset` would pick for its count, and each poll that it takes gives it the base's maps.
- A base has a beacon just while it's down, and making one changes nothing. A `CountingHeadset` takes every good beacon of its link, and then has exactly that slot's number. Otherwise its count goes up by one as each slot begins, until it passes 2^56.
- The bounds under "How soon a counting headset is heard" hold. A count needs the longer ones, 303 and 559, only if it's out by an odd multiple of 8.

**Frames**
- Frames have the layout in link/wire.stet. Their checksum covers the settings, the slot's number and every other byte, and neither end takes a frame whose checksum is wrong.
- A frame is always refused if one of its bytes has changed, or if it's heard under the same slot number on a link that differs in just one setting.
- A beacon is always refused on a link with any other id, and a `Headset` never takes one.
- A poll or a reply is always refused in another slot of the same block of 2^32, which is 49 days of 1 ms slots.
- Two links with the same slot numbers have the same checksum for every poll and reply, or for none. So checking one poll settles it.
- A headset answers nothing but a poll, and a base takes nothing but a reply.
- No frame can make an end panic, either then or when it next begins a slot, gives a channel, polls or steps through the delivery. A refused frame changes nothing.
- Making an end, beginning a slot, asking for its channel or status, pushing, polling, barring, making a beacon, answering, receiving and stepping through a delivery never allocate.

## What's only tested
- The link learns. Jammed channels are retired, cleared ones come back, even beside a link with another phase, and one outage leaves a clear band's map alone.
- Samples get through. In whole runs with generated settings, interference, new bases, and bars or slips, every sample arrives or is in a gap.
- The hop sequence and the frames match answers that a separate program worked out. Only these tests would notice a change to both the code and its definition.
- Recorded runs in a noisy lab give the same answers as in earlier versions.
- A pulse every 8 slots stops a link whose map is jammed just if it hits the rescue and probe slots.
- A tie between channels goes to the one in the map, and then to the lowest. Hops are spread evenly.
- A frame that's cut short is refused, unless its last four bytes happen to be a good checksum. Which refusal a frame or a set to bar gets is tested too.
- A `CountingHeadset` finds the number in time after it restarts. Its replies have the same bytes as a `Headset`'s, and it too drops a sample only when its queue is full.
- The caller's mistakes panic, since each is checked at run time. For a poll that doesn't move on, it's also proved that the call never returns.
- The headsets fit in their sizes, and the examples above and the simulated lab do what's said of them.
