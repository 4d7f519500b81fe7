# Notes

## Open questions
None.

## Rules that must always hold
1. Two ends with the same map and counter always pick the same channel, even if they were built from different versions. So the hop sequence and the bytes of polls, replies and beacons never change.
2. The map never shrinks below its minimum size. So a base refuses to bar a set that would leave fewer channels than that.
3. Of the channels that aren't barred, the worst-scoring are retired first. Every retired or barred channel gets tested again.
4. A map change is announced ahead of time, and ends that heard of it switch in the same slot.
5. A headset that missed a change finds its base on the rescue channels.
6. Every sample either arrives once, in order and unchanged, or is counted in a gap of exact length. That holds with either kind of headset, across late starts, slips and searches, and across new bases if each resumes where the last one stopped.
7. A headset's link state, queue included, fits in 384 bytes, or 448 if it counts slots itself. Neither end uses the heap, and no frame can make one panic.
8. A headset takes a slot number only from a base with its own id, and that number is exactly the base's. A refused frame changes nothing. A frame with one damaged byte is always refused, and so is one from a link that differs just in its id, if the end that hears it has the same number for the slot. Other damage, and other links' polls and replies, get through about once in four billion times, or every time for a rare pair of links.
9. A headset transmits only in reply to a good poll. A base sends its one extra frame, the beacon, only while it's down, and that never changes a score.
10. After a late start or a slip, a base that polls in every slot takes a reply within 250 slots if the band is clear, and within 500 if any one rescue channel is. For a count that's wrong by more than one slot, those are 320 and 600. That holds for all settings and maps.
11. A headset that has joined, and whose count is still right, is never stranded while a channel stays clear. A base that polls in every slot hears it within 200 slots for each channel of the band, for all settings and maps. With default settings it's back within 100 slots of an outage's end, even if the rescue channels stay jammed.
12. No map that the base chooses has a channel that's barred at the time, even to make up the minimum.
13. Giving the base a set to bar changes no score, and no map that it has announced. A set that's refused changes nothing, and doesn't panic.
14. A base on which nothing has ever been barred gives exactly the answers that it gave before there were bars.
15. Two links whose slots' edges line up never have their rescue or probe slots at the same time, if their callers give them different phases as README.md says.

## Other rules
- An unbroken run of unanswered polls counts at most once against each channel, so one outage adds at most 1 to a score. Many outages with few replies between them can shrink the map to its minimum, even in a clear band.
- A poll counts as failed when the next one is sent. A slot that the base skips counts for nothing.
- Between channels with the same score, the one that's already in the map stays, and then the lower-numbered one.
- A rescue channel can be retired from the map like any other. It's still used in its rescue slots.
- The base switches maps at the announced slot even if the headset never answered.
- A gap is reported with the next reply that gets through, so none is reported if the headset never comes back.
- A headset refuses a poll, as `:restarted`, if the base has samples that it never sent. If it restarts before the base has any, the stream begins with its first sample after the restart.
- A base that restarts under its old `link_id` is answered, and the samples keep their numbers. Unless it's told where to resume, it reports what the old one got as a gap from 0, and may deliver the last few again.
- A sample counts as sent once it has been in a reply, heard or not. So a headset refuses a base that resumes past that for good, even once it has pushed that many. Rules 10 and 11 don't cover a base that's refused as `:restarted`.
- Forgers aren't resisted. One forged reply can make the base report a gap of any length, after which its real headset refuses it. A forged or replayed beacon gives a headset a wrong number, like a slip.
- Polling in the rescue and probe slots is up to the caller, and nothing checks it, though rules 3 and 5 depend on it. Nor does the link resist a pulse that spoils all of those slots. In rules 10 and 11, a clear channel is one that's clear in every slot.
- A headset that counts slots takes a beacon's number whether it's joined or searching. A refused poll doesn't keep it joined.
- While it searches, it still answers a poll that fits its old count. Until its first beacon it has no such count, and refuses every poll as `:damaged`.
- No slot follows 2^56, so a headset whose count passes that forgets it, and is searching at once.
- Only the set that's barred when a map is chosen counts. A channel that's barred and freed between two reviews never leaves the map.
- A set may list its channels in any order, and more than once. If it has channels outside the band, the refusal names the first of them, even if the set is also too large.
- Scores have no say in whether a set is taken. Barring the only channels that work leaves a map of spoiled ones.
