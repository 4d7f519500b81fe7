# hoplink
A frequency-hopping link from a headset to its base. The base scores each channel by its failures, retires the spoiled ones and tests them again later. Both ends switch to each new map in the same slot, and a headset that misses a change finds its base on three fixed rescue channels. Lost samples are sent again while they fit in the headset's queue, and are otherwise reported as a gap.

A `Headset` is given each slot's number, and its whole state takes at most 384 bytes, queue included. A `CountingHeadset` finds the number by itself, and takes at most 448. Neither end uses the heap, a clock or a radio: you say when a slot begins, and pass in the bytes that you heard.

## Using it
Add the package with `stet add PATH/TO/THIS/FOLDER radio/hoplink`.

```stet
import radio/hoplink { Base, Headset, Settings }

fn main() {
  settings = Settings { link_id: 7, sample_size: 2 }
  var base = Base.new(settings), headset = Headset.new(settings)
  for slot in 0..400 {
    headset.push(u16(slot).le_bytes())
    poll = base.poll(slot)

    // This stands in for the radio. It's out of range from slot 3 to slot 299.
    if headset.channel(slot) != base.channel(slot) or 3 <= slot < 300 { continue }

    reply = headset.answer(slot, poll.bytes()) catch :damaged { continue }
    delivery = base.receive(reply.bytes()) catch :damaged { continue }
    for event in delivery {
      match event {
        :gap(first, length) => Console.print("lost {length} samples, from number {first}")
        :sample(number, bytes) => if number < 3 { Console.print("got {bytes.load_le16(0)}") }
      }
    }
  }
}
```
It prints `got 0`, `got 1`, `got 2` and `lost 170 samples, from number 3`.

With a `Headset`, both ends must number the slots alike, counting up by one. If a headset of either kind restarts, make both ends anew with a new `link_id`. The checksum catches nearly all noise, but not an attacker. For other links, see "Sharing a lab".

The base may skip slots, or pause. But while it's streaming, **poll in every slot where `slot + link_id` is a multiple of 8.** Those are the rescue and probe slots. A base that polls only in even slots, with an odd `link_id`, never tests a retired channel again, and stays dead for as long as its map is jammed.

| Setting | Default | Range |
|-|-|-|
| `link_id` | | Any u32. Use a different one for each link and each session. See "Sharing a lab" for how to choose them |
| `sample_size` | | 1 to 32 bytes. The queue holds 256 bytes of samples, and a reply holds 64 |
| `channel_count` | 40 | 1 to 64 |
| `min_map_size` | 8 | 1 to `channel_count` |
| `rescue_channels` | `[0, 20, 39]` | Any three below `channel_count`, so set these for a smaller band |

A setting or a number to resume from that's out of range, a sample of the wrong size or a poll that doesn't move on to a later slot is the caller's mistake, and panics.

### Without a shared slot number
A `CountingHeadset` is only told that a slot has begun. Lining up the slots' edges is the radio's job.

```stet
import radio/hoplink { Base, CountingHeadset, Settings }

fn main() {
  settings = Settings { link_id: 7, sample_size: 2 }
  var base = Base.new(settings), headset = CountingHeadset.new(settings), was_up = false
  for slot in 0..2000 {
    poll = base.poll(slot)

    // The headset is switched on in slot 500, and misses the beginning of slot 1000.
    if slot < 500 { continue }
    if slot != 1000 { headset.begin_slot() }
    headset.push(u16(slot).le_bytes())

    // This stands in for the radio.
    is_heard = headset.channel() == base.channel(slot)
    if is_heard and (headset.answer(poll.bytes()) catch :damaged { none }) is some(reply) {
      for event in base.receive(reply.bytes()) {
        if event is :gap(first, length) { Console.print("lost {length}, from number {first}") }
      }
    }

    // If the base is still down, its beacon ends the slot. A beacon gets no reply.
    if base.beacon(slot) is some(beacon) and is_heard {
      _ = headset.answer(beacon.bytes()) catch :damaged { none }
      if headset.slot() is some(number) { Console.print("joined in slot {number}") }
    }

    if base.is_up(slot) != was_up {
      was_up = not was_up
      Console.print("{if was_up { "up" } else { "down" }} in slot {slot}")
    }
  }
}
```
It prints `joined in slot 516`, `up in slot 517`, `down in slot 1127`, `joined in slot 1145`, `lost 19, from number 500` and `up in slot 1146`.

- The headset is *joined* in a slot in which it takes a poll or a beacon, and for the 127 after by its own count. Otherwise it's *searching*. `is_joined()` says which, and `slot()` gives the number while it's joined. After a slip, that number is wrong until the next beacon.
- The base is *up* in a slot in which it takes a reply, and for the 127 after. Otherwise it's *down*. `is_up(slot)` says which, and `latest_reply` is that reply's slot, if there has been one.
- While the base is down, `beacon(slot)` gives a frame of 17 bytes. Send it on the slot's channel, after the time for a reply has passed. So the headset's radio has to listen to the end of the slot, and pass each frame to `answer` in the slot in which it was heard. If each beacon is handed over after the next `begin_slot`, the headset says that it's joined but answers no poll. A `Headset` refuses a beacon as `:damaged`.

If the base polls in every slot and sends its beacons, it takes a reply within this many slots of a late start, a slip or the band's clearing, whichever came last:

| What's clear | Slots | For |
|-|-|-|
| The whole band | 250 | Any settings and maps, after a late start or with a count that's wrong by one slot at most |
| Any one rescue channel | 500 | The same |
| The whole band | 320 | Any settings, maps and count |
| Any one rescue channel | 600 | The same |
| All but the rescue channels | 100 | Default settings, and a headset that has joined and whose count is still right |
| Any one channel | 200 × `channel_count`, or 8000 by default | Any settings and maps, and a headset that has joined and whose count is still right |

### Barring channels
To keep the map off channels that other equipment uses, give them to the base, at any time. Nothing is set on the headset.

```stet
import radio/hoplink { Base, Settings }

fn main() {
  var base = Base.new(Settings { link_id: 7, sample_size: 2 })
  base.bar([10, 11, 12, 13, 14])
  base.bar([5, 40]) catch refusal { Console.print("refused: {refusal}") }
  _ = base.poll(0)
  Console.print("{base.barred.size()} barred, and {base.map(64).size()} in the map from slot 64")
}
```
It prints `refused: channel 40 is outside the band` and `5 barred, and 35 in the map from slot 64`.

- Each set replaces the last, and `bar([])` lifts every bar. `barred` is the set that the base last took. A new base has nothing barred, so give the set again after a restart.
- `bar` fails with a `BarRefusal`, and the old set stays. That's `:outside_band(channel)`, or `:too_few_left` if fewer than `min_map_size` channels would be left.
- Barring changes no score. Once its bar is lifted, a channel that has left the map comes back at a score of 2 or less, like any other.

**A bar takes 65 to 128 slots to come into force,** counted from the latest poll, if the base polls in every slot. It waits for the next map to be chosen, and then for that map's 64 slots of notice. If the base skips or pauses, that map is chosen at its first poll in or after slot `plan.switch_at`. A set that's given before the first poll is in force 64 slots after that poll, and until then the map is the whole band.

**A barred channel is still visited,** and those tries are scored:

| Visit | How often | With the defaults |
|-|-|-|
| A probe slot, for every channel | Once in 16 × `channel_count` slots | Once in 640 |
| A rescue slot too, for a rescue channel | Once in 48 slots, for each time that it's in `rescue_channels` | Once in 48 on 0, 20 and 39 |

A visit is a poll and any reply, and a beacon too while the base is down. A searching headset still listens on a barred rescue channel, but transmits only to answer a poll. If you can, choose rescue channels that you won't need to bar.

### Replacing a base
To carry on a stream with a new base, keep the settings and give it the number of the first sample that's still wanted, from 0 to 2^56. After samples 0 to 999, that's `Base.new(settings, wanted: 1000)`.

- The base neither delivers an earlier sample nor counts one in a gap. In all else it's a new base, with no scores or bars, and the whole band as its map.
- Give the number just after the last sample or gap that you recorded. If you've recorded every delivery, that's the old base's `wanted`.
- With a lower number, samples that had already arrived are reported as a gap or delivered again. With no number, it starts from 0.
- A headset that never sent that many samples refuses each poll as `:restarted`.

### Sharing a lab
**Give each link a different phase.** A link's phase is `link_id + first_slot - start`, modulo 8, from 0 to 7. Here `first_slot` is the number that its base gives its first slot, and `start` is when that slot begins, counted in slots on one clock for the whole lab.

If their slots' edges line up, links with different phases never have their rescue or probe slots at the same time, whatever their other settings. That allows **8 links**. Links with the same phase have all of those slots at the same time, which can keep clear channels retired for good. Following the rule is up to you, and nothing checks it.

- The simplest way is to have every base number its slots by the lab's clock, however late it starts. Then the ids just need different remainders modulo 8.
- If each base counts from 0, its start matters. Link 7 that starts at 0 has phase 7. So has link 8 that starts a slot later, but link 9 would then have phase 0.
- A base keeps its phase as long as its numbers keep up with the clock, through any pause. Work it out again for a base that restarts.
- Hops can still land on a neighbor's channel by chance, in any slot.

**A rare pair of links take each other's polls and replies every time.** About one pair in four billion have the same checksums, such as id 7 with the default rescue channels and id 58157 with `[20, 2, 19]`. A base then delivers its neighbor's samples as its own. To rule that out, have every base number its slots by the lab's clock, and give all links the same settings apart from their ids.

- If two links need different settings, still number their slots alike, and check the pair once. Pass `poll(0)` of a new base with one link's settings to `answer`, in slot 0, of a new `Headset` with the other's. If that fails with `:damaged`, they never take each other's frames. Otherwise change an id, and check again.
- Neither way covers an end that has another number for the slot, such as a `CountingHeadset` between a slip and its next beacon. It's left with the chance of about one in four billion.

**A steady pulse can stop a link for good.** Only rescue and probe slots reach channels outside the map, and they come every 8 slots, where `slot + link_id` is a multiple of 8. With id 7, a pulse that spoils every channel in slots 1, 9, 17 and so on hits them all, as can one every 2 or 4 slots. Once the map's channels are jammed too, no reply comes for as long as both last, though the other channels are clear between pulses. The base just goes down, and reports no gap. If equipment pulses in step with the slots, give the link a phase that it misses. The times in this file count a channel as clear only if it's clear in every slot.

### Trying it
`radio/hoplink/lab` has simulated channels, each with a chance of loss that you set. demo/main.stet uses them to show the map as Wi-Fi comes and goes, and then a late start and a slip. Build it with `stet build demo/main.stet -o tmp/demo`, and run `tmp/demo`. bench/main.stet streams for a day of 1 ms slots, which took about 100 ns a slot for both ends together.

## How it works
- **Slots.** In each slot the base sends a poll, and a headset that hears it replies with its oldest samples. link/wire.stet has the format.
- **Hops.** In 14 slots of every 16, a hash of the link's id and the slot picks a channel from the map. Of the other two, the rescue slot takes the rescue channels in turn, and the probe slot takes every channel in turn, retired or not.
- **Scores.** A score is the failures in a channel's last 8 tries. At 5 it's retired, and at 2 it comes back. If that leaves too few, the best of the rest make up the minimum. Barred channels are left out of both choices.
- **Changes.** Every 64 slots, the base chooses the map that will start 64 slots later. Each poll has both maps and the countdown.
- **Searching.** A searching headset waits on one rescue channel for 48 slots, in which the base comes there once. Then it hops by its old count for 16, in case that's right, and moves on to the next rescue channel. If it has ever joined, it also goes to every 7th probe slot by that count, or every 11th if `channel_count` is a multiple of 7, which takes it to each channel in turn. A beacon gives it the number, and the next poll that it hears gives it the maps.

## What's proved
These hold for all settings. The rules on channels, maps and samples are about a `Headset`. For a `CountingHeadset`, see "Finding the base" and "Frames".

**Channels**
- Two ends with the same settings, map and slot pick the same channel. Outside rescue and probe slots, it's in the map.
- That channel is the one that the definition in link/hop.stet gives, so any two versions that keep to the definition agree.
- Whatever their maps, the ends meet on each rescue channel at least once in any 48 slots, and on each of the band's channels at least once in any 16 × `channel_count`. In those slots, `slot + link_id` is a multiple of 8. Polling in them is up to the caller.
- Two links whose slots' edges line up never have rescue or probe slots at the same time if their phases differ, and always do if they're equal.

**Scores and maps**
- `score` is the number of failures in the channel's last 8 tries. A reply that's taken is a success for its poll's channel, with or without a gap. A poll that got none is a failure when the next is sent, unless its channel has already failed since the last success on any channel. Nothing else changes a score.
- Barred channels aside, a new map never retires a channel while keeping one that scores worse. It keeps every channel of the old map that scores under 5, and brings back every one that scores 2 or less.
- Any other channel is in the new map only to reach the minimum, and scores no worse than any unbarred one that's left out.
- Neither end's map is ever below the minimum size, whatever frames it hears. That holds for a `CountingHeadset` too.
- A change is decided 64 slots before it takes effect, and isn't altered after that.
- A headset that hears any one poll from its base then has the base's plan. If the base goes on polling in every slot and the headset hears no more, they're still on the same channel up to the announced switch, and for 64 slots from it.

**Bars**
- No map has a channel that was barred when the base chose it. A base's first map isn't chosen: it's the whole band.
- `bar` takes just the sets that are within the band and leave at least `min_map_size` channels. `barred` is then exactly that set, and nothing else has changed. A refusal changes nothing. `bar` never panics or allocates.
- A new base has nothing barred, and polling and receiving leave the set alone.
- A bar is in force within 128 slots of the last poll before it, if the base skips no slot from that poll on and the set isn't replaced. The base is then on a barred channel only in that channel's rescue and probe slots.

**Samples**
- When a poll and its reply get through undamaged, both are taken. The gap is exactly the samples that the base never got and the headset no longer has. Deliveries never overlap or leave a hole.
- After any mix of pushes, lost polls, lost replies and restarts, each sample that's delivered has the bytes that were pushed under its number. Each delivery starts at the first of the headset's samples that this base wants and hasn't delivered or put in a gap.
- A headset that restarts under its old `link_id` never answers a base that has its earlier samples, so two recordings are never spliced.
- A base that resumes begins its first delivery at the number that it was given, and a headset that never sent that many never answers it. If each new base resumes where the last one stopped, their deliveries make one stream, with no overlap, no hole and exact gaps. Both hold for a `CountingHeadset` too.
- An unacknowledged sample is dropped only when the queue is full.

**Finding the base**
- A base is up, and a `CountingHeadset` is joined, just as described above. While joined, the headset is on the channel that a `Headset` with its maps would pick for its count, and each poll that it takes gives it the base's maps.
- A base has a beacon just while it's down, and making one changes nothing. A `CountingHeadset` takes every good beacon of its link, and then has exactly that slot's number. Nothing else sets its count, which otherwise goes up by one as each slot begins, until it passes 2^56.
- From any count and any two maps, the base takes a reply within 239 slots if the band is clear, and within 367 if any one rescue channel is. If the count is wrong by 8, 24, 40 or any other odd multiple of 8, those are 303 and 559.
- If the headset has joined before and its count is still right, the base takes a reply within 200 × `channel_count` slots if any one channel is clear, whatever the maps. It does within 64 slots on a band of 40 channels with all clear but 0, 20 and 39.
- After any mix of pushes, late starts, slips, losses and restarts, each delivery starts at the first sample that this base wants and hasn't delivered or put in a gap. Its gap is just the samples that the headset no longer has, and each sample has the bytes that were pushed under its number. A restarted headset never answers a base that has its earlier samples.

**Frames**
- Frames have the layout in link/wire.stet. Their checksum covers the settings, the slot's whole number and every other byte, and neither end takes a frame whose checksum is wrong.
- A good poll or reply is always refused if one of its bytes has changed, if it's heard under the same slot number on a link that differs in just one setting, or if it's heard on its own link in another slot of the same block of 2^32. A block of 1 ms slots lasts 49 days.
- Two links with the same slot numbers have the same checksum for every poll and reply, or for none. So checking one poll settles it.
- A good beacon is always refused if one of its bytes has changed, if it's heard on a link with any other id, or on one that differs in just one setting. A `Headset` never takes one.
- A headset answers nothing but a poll, and a base takes nothing but a reply.
- No frame can make an end panic, either then or when it next begins a slot, gives a channel, polls or steps through the delivery. A refused frame changes nothing.
- Making an end, beginning a slot, asking for its channel or status, pushing, polling, making a beacon, answering, receiving and stepping through a delivery never allocate.

The laws that span several calls are in laws/.

### Where the proofs stop
- The laws about both ends assume that they were made from the same settings, and that a `Headset` is given the same slot numbers as its base. Unless they say otherwise, neither end has restarted.
- A `CountingHeadset` that has never joined, or whose count is wrong, may never be heard while all three rescue channels are jammed.
- Gaps are only exact across bases if each is given the number at which the last one stopped. A base can't tell that its number is too low.
- The laws about samples assume that a frame arrives whole or is refused. Damage to several bytes gets past a 32-bit checksum about once in four billion times, and a forger always can. So can a rare neighbor, unless it's ruled out as in "Sharing a lab".
- They say what happens when a frame gets through, and not that one ever will. A loss is only reported with the next reply.
- The times to find the base assume that the base polls and sends its beacons in every slot, that a clear channel loses nothing, that there's no further slip, and that more slots are left before 2^56 than both that time and 500. They hold even if the base has restarted, unless it resumed past what the headset has sent.
- A poll carries neither its slot's number nor its link's id, so only its checksum shows that it fits the headset's count. A count in another block of 2^32, or another link's poll on another clock, gets past that about once in four billion times. A beacon carries both.
- The hop sequence and the frames are proved against definitions in this package. Only the tests' known answers would notice a change to both the code and its definition.

## What's checked at run time
Each of these mistakes panics, and is tested to: a setting that's out of range, a sample of the wrong size, a slot's number or a number to resume from that's outside 0 to 2^56, and a poll for a slot that has been used or passed. It's proved that such a poll never returns.

Pushing more than 2^56 samples is tested to panic too.

## What's only tested
- That the link learns: jammed channels are retired, cleared ones come back, even beside a link with another phase, and one outage leaves a clear band's map alone.
- That a pulse every 8 slots stops a link whose map is jammed just if it hits the rescue and probe slots.
- That a base on which nothing is barred gives the same channels, scores and maps as before there were bars, on three recorded runs.
- Which refusal a set to bar gets.
- That a tie between channels goes to the one in the map, and then to the lowest.
- That a frame is refused if it's cut short, unless its last four bytes happen to be a good checksum. Also which refusal a frame gets.
- That the hop sequence and the frames' bytes match answers that a separate program worked out.
- That a restarted `CountingHeadset` finds the number in time. Also that a `CountingHeadset`'s replies have the same bytes as a `Headset`'s, and that it too drops a sample only when its queue is full.
- That hops are spread evenly, the headsets' sizes, the examples above, and the simulated lab.
- Whole runs, with generated settings, interference, bases that resume, and bars or slips, in which every sample has to arrive or be in a gap.
