# Reviews

## 2027-01-06, at 634edae
One bug was found. Unless a case says otherwise, the link id is 7, samples have 2 bytes and the other settings are the defaults. The base polls in every slot from 0 and sends its beacons, and one sample is pushed before each poll.

### Bug: a `CountingHeadset` whose count is right can be stranded for good, with channels clear
**Input.** The headset is switched on in slot 0, and never slips. Only channels 30 to 37 are clear up to slot 4999, by which time they're the map and the base is up. From slot 5000, only 11, 12 and 13 are clear.

**Right answer.** The link comes back on the clear channels. NOTES.md's rule 11 says "Searching doesn't strand a headset whose count was right", and SPEC.md has retired channels tested again. README.md at this commit calls it proved that both ends are on each channel once in 640 slots, whatever their maps. A `Headset` on the same input is heard in slot 5297, and 998,735 of its first million samples arrive. (Rule 11's limit of 100 slots doesn't cover this input. The fault is that it's never heard.)

**What it did.** The base took no reply in slots 5000 to 999,999, and its map stayed 30 to 37. No sample after number 4999 arrived, and no gap was reported. It's the same if the three clear channels start at 3, 7, 15, 23 or 27. After a full outage in slots 5000 to 5199 it's also the same, though it does come back if 10 to 12, or 11 to 14, are then clear.

**It also happens with most of the band clear, and the whole of the base's map.** Take 12 channels, `min_map_size` 4 and rescue channels `[2, 6, 10]`. Bar 0 to 5 before the first poll. Jam every channel in slots 5000 to 5199, and after slot 5009 give 6 to 11 as the set. From slot 5200, jam only the three rescue channels. A `Headset` is heard in slot 5201, but a `CountingHeadset` isn't heard by slot 999,999. With `[0, 6, 11]` as the jammed rescue channels, it's heard in slot 5217.

### For the owner to decide
README.md or NOTES.md names each of these, so they aren't counted as bugs. Each was tried, and could hurt a user.
- **A restarted base reports samples as lost that weren't.** After 1000 samples had arrived, a new base under the same id gave a gap of 999 from 0, and then sample 999 again. Nothing tells that gap from a real one.
- **Some losses are never reported.** A headset that queued 100 samples, and restarted before its base had any, began again at sample 0 with no gap. Nor is there a gap if a headset never comes back.
- **A new or restarted base hops on barred channels.** With 10 to 14 barred before the first poll, 7 of the first 64 slots were on them.
- **So does one that resumes after a pause,** however long ago the set was given. With the last poll and the bar in slot 1000, and the next poll in slot 100,000, they stayed in the map up to slot 100,063.
- **A barred rescue channel is still used often.** In 1920 slots, barred channel 20 had 43 visits, and barred channel 10 had 3.
- **A bar that cripples the link is taken with no warning.** With only 10 to 17 clear, and those barred, 120 of 10,000 polls were answered, and 6000 samples were reported lost.
- **Slips lose samples and spoil scores, even in a clear band.** One every 1000 slots lost 1807 of 100,000 samples, and one every 200 shrank the map to 15 channels.
- **Nothing checks the choice of ids or slots.** Beside a link with id 647 on the same clock, 19 channels that had cleared were still retired 97,000 slots later. A base that polled only in even slots never got another reply once its map was jammed, with 30 channels clear.
- **One forged reply ends a session.** It gave a gap of 999,000, and the real headset then refused the base as `:restarted`.

### What else was tried, with nothing found
All of it ran from a separate project that added the package.
- README.md's three examples, the demo, and the bench's day of slots.
- 4010 random runs of 10,000 slots, with both kinds of headset, checked against known samples. They had bands of 1 to 64 channels, the smallest and largest minimums and ids, slots across 2^32 and up to 2^56, moving interference, skipped slots and slips. Every sample and gap was exact, no map was too small or chosen with a barred channel, and the longest wait to be heard was 188 slots in a clear band and 367 with one rescue channel.
- About 200,000 sets to bar in those runs, with repeats and numbers far outside the band. Each got the right answer.
- Two million odd frames at each kind of end, most with a good checksum, and one frame of 100 MB at a base. None panicked.
