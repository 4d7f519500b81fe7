# Notes

## Open questions
None.

## Rules that must always hold
1. Two ends with the same map and counter always pick the same channel, even if they were built from different versions. So the hop sequence and the bytes of polls, replies and beacons never change.
2. A map never has fewer channels than the minimum, and the base never chooses one with a channel that's barred at the time. So it refuses to bar a set that would leave too few. Barring changes no score and no announced map, and a refused set changes nothing and doesn't panic.
3. Of the channels that aren't barred, the worst-scoring are retired first. Every retired or barred channel gets tested again.
4. A map change is announced ahead of time, and ends that heard of it switch in the same slot.
5. A headset that has lost its base finds it again. One that missed a change does so on the rescue channels. For all settings and maps, a base that polls in every slot, and isn't refused as `:restarted`, takes a reply within these times:
   - After a late start or a slip, it takes 250 slots if the band is clear, and 500 if any one rescue channel is. For a count that's wrong by more than one slot, those are 320 and 600.
   - If the headset has joined and its count is still right, it takes 200 slots for each channel of the band while any one channel stays clear. With default settings it takes 100 from an outage's end, even if the rescue channels stay jammed.
6. Every sample either arrives once, in order and unchanged, or is counted in a gap of exact length. That holds with either kind of headset, across late starts, slips and searches, and across new bases if each resumes where the last one stopped.
7. A headset's link state, queue included, fits in 384 bytes, or 448 if it counts slots itself. Neither end uses the heap, and no frame can make one panic.
8. A headset takes a slot number only from a base with its own id, and that number is exactly the base's. A refused frame changes nothing. A frame with one damaged byte is always refused, and so is one from a link that differs just in its id, if the end that hears it has the same number for the slot. Other damage, and other links' polls and replies, get through about once in four billion times, or every time for a rare pair of links.
9. A headset transmits only in reply to a good poll. A base sends its one extra frame, the beacon, only while it's down, and that never changes a score.
10. Two links whose slots' edges line up never have their rescue or probe slots at the same time, if their callers give them different phases as README.md says.

## Other rules
- One outage adds at most 1 to a score, but many outages with few replies between them can shrink the map to its minimum, even in a clear band.
- A rescue channel can be retired from the map like any other. It's still used in its rescue slots.
- The base switches maps at the announced slot even if the headset never answered.
- If a headset restarts before its base has any samples, it isn't refused, and the stream begins with its first sample after the restart.
- A sample counts as sent once it has been in a reply, heard or not. So a headset refuses a base that resumes past that for good, even once it has pushed that many.
- One forged reply can make the base report a gap of any length, after which its real headset refuses it. A forged or replayed beacon gives a headset a wrong number, like a slip.
- A searching headset still answers a poll that fits its old count. Until its first beacon it has no such count, and refuses every poll as `:damaged`.
- No slot follows 2^56, so a headset whose count passes that forgets it, and is searching at once.
- Only the set that's barred when a map is chosen counts. A channel that's barred and freed between two reviews never leaves the map.
- A set may list its channels in any order, and more than once. If it has channels outside the band, the refusal names the first of them, even if the set is also too large.
- Scores have no say in whether a set is taken. Barring the only channels that work leaves a map of spoiled ones.
