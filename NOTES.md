# Notes

## Open questions
- **Who keeps the two slot counters equal?** SPEC.md takes a shared counter for granted. Here the caller passes the slot's number to both ends. Rescue mends a missed map, and not a clock that has slipped.
- **Must a link survive a restart of the headset?** A headset that has lost its count can't say how many samples are missing. Here a restart begins a new session, with a new `link_id` at both ends.
- **Should a base that restarts under its old `link_id` be refused?** Here the headset answers it, and the samples keep their numbers. But the new base reports what the old one got as a gap from 0, and may deliver the last few again. The alternative is for the headset to refuse a base that has gone back, which ends the session.
- **May a base skip slots as a habit, say to share its radio?** Here it may, but rules 3 and 5 depend on its polling in the rescue and probe slots, and nothing checks that it does. The alternatives are to forbid skipping, or to scatter those slots, which would break rule 1.
- **Must many links share a room and a clock?** Two whose ids differ by a multiple of 48 collide in every rescue slot. At a multiple of 16 × `channel_count` they collide in every probe slot, and their retired channels stay out. Here the caller chooses ids that don't. The alternative is to hash those slots' channels, which would break rule 1.
- **Must the link resist a forger?** Here it doesn't. One forged reply can make the base report a gap of any length, after which its real headset refuses it. The alternative is a keyed tag in place of the checksum, which would break rule 1.
- **Is a lost sample sent again?** SPEC.md doesn't say. Here it is, for as long as it fits in the headset's queue. A full queue drops its oldest sample, since fresh ones matter more to a live stream.
- **How much is "a few hundred bytes"?** Here it's at most 384, queued samples included, and no heap.

## Rules that must always hold
1. Two ends with the same map and counter always pick the same channel, even if they were built from different versions. So the hop sequence and the frames' bytes never change.
2. The map never shrinks below its minimum size.
3. The worst-scoring channels are retired first, and every retired channel gets tested again.
4. A map change is announced ahead of time, and ends that heard of it switch in the same slot.
5. A headset that missed a change finds its base on the rescue channels.
6. Every sample either arrives once, in order and unchanged, or is counted in a gap of exact length.
7. The headset's link state fits in a few hundred bytes.

## Other rules
- An unbroken run of unanswered polls counts at most once against each channel, so one outage adds at most 1 to a score. Many outages with few replies between them can shrink the map to its minimum, even in a clear band.
- A poll counts as failed when the next one is sent. A slot that the base skips counts for nothing.
- Between channels with the same score, the one that's already in the map stays, and then the lower-numbered one.
- A rescue channel can be retired from the map like any other. It's still used in its rescue slots.
- The base switches maps at the announced slot even if the headset never answered.
- A gap is reported with the next reply that gets through, so none is reported if the headset never comes back.
- A headset refuses a poll, as `:restarted`, if the base has samples that it never sent. If it restarts before the base has any, the stream begins with its first sample after the restart.
