# Reviews
Each review describes the package as it was then. README.md and NOTES.md say what holds today.

## 2027-01-06, at 634edae
One bug was found. Unless a case says otherwise, the link id is 7, samples have 2 bytes and the other settings are the defaults. The base polls in every slot from 0 and sends its beacons, and one sample is pushed before each poll.

### Bug: a `CountingHeadset` whose count is right can be stranded for good, with channels clear
This has been fixed since the second review.

**Input.** The headset is switched on in slot 0, and never slips. Only channels 30 to 37 are clear up to slot 4999, by which time they're the map and the base is up. From slot 5000, only 11, 12 and 13 are clear.

**Right answer.** The link comes back on the clear channels. NOTES.md's rule 11 says "Searching doesn't strand a headset whose count was right", and SPEC.md has retired channels tested again. README.md at this commit calls it proved that both ends are on each channel once in 640 slots, whatever their maps. A `Headset` on the same input is heard in slot 5297, and 998,735 of its first million samples arrive. (Rule 11's limit of 100 slots doesn't cover this input. The fault is that it's never heard.)

**What it did.** The base took no reply in slots 5000 to 999,999, and its map stayed 30 to 37. No sample after number 4999 arrived, and no gap was reported. It's the same if the three clear channels start at 3, 7, 15, 23 or 27. After a full outage in slots 5000 to 5199 it's also the same, though it does come back if 10 to 12, or 11 to 14, are then clear.

**It also happens with most of the band clear, and the whole of the base's map.** Take 12 channels, `min_map_size` 4 and rescue channels `[2, 6, 10]`. Bar 0 to 5 before the first poll. Jam every channel in slots 5000 to 5199, and after slot 5009 give 6 to 11 as the set. From slot 5200, jam only the three rescue channels. A `Headset` is heard in slot 5201, but a `CountingHeadset` isn't heard by slot 999,999. With `[0, 6, 11]` as the jammed rescue channels, it's heard in slot 5217.

### For the owner to decide
README.md or NOTES.md names each of these, so they aren't counted as bugs. Each was tried, and could hurt a user.
- **A restarted base reports samples as lost that weren't.** After 1000 samples had arrived, a new base under the same id gave a gap of 999 from 0, and then sample 999 again. Nothing tells that gap from a real one.
- **Some losses are never reported.** A headset that queued 100 samples, and restarted before its base had any, began again at sample 0 with no gap. Nor is there a gap if a headset never comes back.
- **A new or restarted base hops on barred channels.** With 10 to 14 barred before the first poll, 7 of the first 64 slots were on them.
- **So does one that resumes after a pause,** however long ago the set was given. With the last poll and the bar in slot 1000, and the next poll in slot 100,000, they stayed in the map up to slot 100,063.
- **A barred rescue channel is still used often.** In 1920 slots, barred channel 20 had 43 visits, and barred channel 10 had 3.
- **A bar that cripples the link is taken with no warning.** With only 10 to 17 clear, and those barred, 120 of 10,000 polls were answered, and 6000 samples were reported lost.
- **Slips lose samples and spoil scores, even in a clear band.** One every 1000 slots lost 1807 of 100,000 samples, and one every 200 shrank the map to 15 channels.
- **Nothing checks the choice of ids or slots.** Beside a link with id 647 on the same clock, 19 channels that had cleared were still retired 97,000 slots later. A base that polled only in even slots never got another reply once its map was jammed, with 30 channels clear.
- **One forged reply ends a session.** It gave a gap of 999,000, and the real headset then refused the base as `:restarted`.

### What else was tried, with nothing found
All of it ran from a separate project that added the package.
- README.md's three examples, the demo, and the bench's day of slots.
- 4010 random runs of 10,000 slots, with both kinds of headset, checked against known samples. They had bands of 1 to 64 channels, the smallest and largest minimums and ids, slots across 2^32 and up to 2^56, moving interference, skipped slots and slips. Every sample and gap was exact, no map was too small or chosen with a barred channel, and the longest wait to be heard was 188 slots in a clear band and 367 with one rescue channel.
- About 200,000 sets to bar in those runs, with repeats and numbers far outside the band. Each got the right answer.
- Two million odd frames at each kind of end, most with a good checksum, and one frame of 100 MB at a base. None panicked.

## 2027-01-06, second review, at 2f3aaea
No new bug was found. The code hasn't changed, so the bug above is still open. This review looked at timed interference, neighboring links, one-way losses, restarts, the lab and other targets. The defaults for a case are as above, and the headset is a `Headset` unless it says otherwise.

### For the owner to decide
Each was tried, and could hurt a user. They aren't counted as bugs, since they follow from the hop sequence and the frames, which NOTES.md's rule 1 fixes. But the first four go beyond what README.md and NOTES.md warn of.
- **Interference that repeats in step with the slots can stop the link for good.** Only 30 to 37 are clear up to slot 4999, and from slot 5000 only the other 32 are. Throughout, a pulse also spoils every channel in slots 1, 9, 17 and so on, which are the rescue and probe slots. The base took no reply in slots 5000 to 999,999, though 32 channels were clear 7 slots in 8. With a pulse every 16 slots from slot 1, 39% of those polls were answered, and the last map had 8 channels, 5 of them jammed. With the pulses a slot earlier, 86% and 92% were answered.
- **Choosing ids as README.md says doesn't keep two links apart if their bases start at different times.** Links 7 and 8 each count from 0, their slots' edges line up, and a slot is lost when both are on one channel. Channels 3 to 18 are jammed up to slot 2999. If link 8 starts a slot later, link 7's map has only 8 channels in slot 999,999, with none of 3 to 18. If it starts 0 or 2 slots later, it's the whole band. Of the delays from 0 to 1919, one in 48 left all three rescue channels retired in slot 29,999, and one in 640 left all of 3 to 18 retired.
- **Nor does it always if they start together.** With 48 channels, the neighbor has id 15 and rescue channels `[5, 15, 25]`, and 3 to 30 are jammed up to slot 2999. Link 7 still had 5, 15 and 25 retired in slot 999,999. With id 16, they came back.
- **A rare pair of links can't tell each other's frames apart at all.** A base with id 7 took 100,000 of 100,000 replies from a link with id 58157, rescue channels `[20, 2, 19]` and the same slot numbers. With id 58158 it took none. In another run, its own headset pushed in every second slot, and it heard the neighbor's reply only when they shared a channel. In slot 11 it gave a false gap of 5 and the neighbor's sample as its own, and its headset then refused it as `:restarted`. NOTES.md's rule 8 makes no exception for this. But the id was worked out from the checksum: it takes settings that differ too, and then one id in four billion does it.
- **A radio that hands over each beacon just after the next `begin_slot` never connects.** README.md forbids that, but the beacon comes at the very end of its slot, and the headset looks well. In a clear band, a `CountingHeadset` said that it was joined in 97,673 of 100,000 slots, and answered no poll.

### What else was tried, with nothing found
- 4000 random runs of 40,000 slots from a separate project, with both kinds of headset and samples of 1 to 32 bytes. They had polls and replies jammed separately, bursts of up to 399 samples, changing bars, bases that poll only in the slots that they must, and base restarts, with new slot numbers for a `CountingHeadset`.
  - At each review, the scores and maps matched a separate model of the documented rules, ties included. Every sample and gap was exact for the base of the time.
  - A base never took its own poll, an old reply or the same reply twice.
  - The band was then left alone, with a channel clear (a rescue channel, for a `CountingHeadset`). Every run settled on the clear, unbarred channels, with others only to make up the minimum, and missed no poll on a clear one.
- The lab, with seven mixes of partial loss. A learning link never had fewer replies than one held to the whole band. The smallest and largest seeds gave the right rate of loss.
- 1920 late starts and 1920 slips with just the rescue channels jammed, for which no time is promised. All were heard, within 2015 and 761 slots.
- 160,200 good frames that were cut short, or padded with bytes of 0 or 255, at each kind of end. None was taken.
- The project's tests, built as JavaScript and as Wasm. They passed, apart from five that Wasm doesn't run.
