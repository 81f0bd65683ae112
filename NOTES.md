# Notes

## Open questions
- **May a picture need a sound frame, or the reverse?** Not here. Sound and pictures are two tracks, and a frame needs only frames of its own. Otherwise a word could wait for a picture's repair.
- **Is sound that arrives late "undelivered"?** Here it is, since nobody heard it. It's on the clerk's list, though the decoder still gets it.
- **Is silence sound?** The receiver can't tell a pause from a loss, so any time that no frame covers is listed. A caller sends an empty frame for a pause.
- **When do frames "justify the cost"?** The spec gives no price. Sound always does. A picture's repair may cost 4 packets for each picture that it rescues, which the caller can change, or up to the cost of a fresh picture if the newest picture depends on it.

## Rules that must always hold
1. Nobody is handed a frame before they've been handed every frame that it needs.
2. Nothing is resent when its predicted arrival is past every deadline that it could serve. An abandoned frame's deadline doesn't count.
3. No picture is repaired while sound is waiting for repair.
4. The clerk's list has every stretch of sound that wasn't delivered in time, and nothing else.
5. The sender never stores more than its limits, however long the other end is silent.
6. A frame is delivered at most once, with the bytes and the needs that were sent.

## Other rules
- A frame that's ready exactly on its deadline is in time.
- The receiver judges deadlines by the sender's estimate of its clock, which is off by half of any difference between the two directions' delays. Until the first report gets back, the trip is taken to be half of `assumed_round_trip`.
- If a clock jumps by more than a round trip, as when its machine sleeps, the next report puts that right. A smaller jump may take minutes.
- A track's new frames go in the order that they were given. One that's predicted to be late still goes, unless it would make another miss its deadline, it's sound that's stuck behind its needs, or every deadline that it could serve has really passed.
- A fresh picture is expected to take as many packets as the last one did, or as the largest picture since. If mending would take the same number, the chain is mended.
- A repair's price counts the packets that are waiting to be resent, and not those already spent.
- A frame that needs an abandoned one is accepted and abandoned at once. If it's sound, it's listed.
- A frame is refused, and nothing changes, if it's larger than its store, needs a frame more than `max_frames` back, has needs that would fill half a packet (over 170 by default), is sound that overlaps the last, or comes after `close`.
- A frame counts against the store's limit until all older frames of its track are settled.
- The sender sends a status every 100 ms, even when it's idle. Neither end gives up on a silent peer by itself.
- The clerk's list grows by one entry for each gap, without a limit.
