# Notes
README.md explains the terms, and gives the known limits.

## Rules that must always hold
1. A frame is delivered at most once, with the bytes and the needs that were sent, and only after all those needs.
2. Nothing is resent, as a repair or a copy, when its predicted arrival is past every deadline that it could serve. The prediction counts from when it really leaves, at the pace that the sender is really going. The deadline of a frame that's written off or abandoned doesn't count.
3. No picture is repaired while sound is waiting for repair.
4. The clerk's list has every stretch of sound that wasn't delivered in time, as the receiver judges that, and nothing else. A complete list reaches the latest end of any sound that was given before `close`, whether it was accepted or refused.
5. The sender never stores more than its limits, however long the other end is silent.
6. However its calls are timed, and whatever reports come, the sender is never more than 50 ms and one packet ahead of the caller's rate, over any stretch of time. Its estimate is never above that rate.
7. No word is lost for want of reports, if the link delivers it by its deadline, the stores have room, the rate is ample for the sound, and the encoder obeys `wants_fresh`. That holds even if later packets overtake it, and with fitting on, even on a narrowed link. The owner has accepted these exceptions, which are among README.md's known limits:
   - The sender's machine sleeps while reports are lost.
   - Before the first report, a word has less time than the assumed trip and the wait for its needs.
   - A new receiver joins after the clocks have drifted.
   - Pictures fill a narrow link just after a late first report, or after a pause in which reports stopped.
   - Reports stay much slower than packets.
   - A new word waits for a burst of repairs that follows lost reports.
8. Once the sender has heard from a new receiver, `can_build_on` is false for every frame that it can never be given.
9. A picture within a nonzero allowance and `max_needs`, given at once, fits the store without loss to another frame, and is predicted to be in time.
10. A copy never goes ahead of a word that's waiting for its first sending. Without `sound_copy_delay`, no copies are sent, and no room is left for them.

Rules 1 and 4 hold for each receiver by itself, from time zero. All hold with fitting and copies on or off.

## Other rules
### Frames and stores
- A frame is refused if it needs anything but earlier frames of its own track, needs one more than `max_frames` back, has needs that would fill half a packet (over 170 by default), would take up more than its store, is sound that overlaps the last, or comes after `close`.
- A refusal changes nothing but how far a complete list reaches, so that stretch may be given again. A list that's cut off only reaches sound that was accepted.
- A frame takes up its bytes in a store, and 1 more for each packet and 8 for each need, until it and all older frames of its track are settled.
- A frame is settled once it's abandoned, or each of its packets is confirmed or written off. But a word that's written off and unconfirmed isn't settled until its deadline, so the list and the end of the hearing wait until then. They don't if the last word to be given up was pushed out of a full store.
- Neither end gives up on a silent peer by itself, and the list grows by one entry for each gap, without a limit.

### What goes first
- Packets go in this order: sound repairs, new sound, copies that are due, picture repairs, new pictures. But new sound goes before a repair whose loss no report has shown. New frames and copies go oldest first.
- A repair *rescues* the damaged frame and all that depend on it, as far as their deadlines are no earlier than the predicted arrival of its last packet. So a frame that's late itself may be repaired for the sake of later ones.
- A frame's needs are repaired before it is. Otherwise the repair that rescues the most for each packet goes first, counting pictures or length of sound, and then the more urgent.

### Giving up
- A frame is given up, with all that depend on it, if:
  - its repair would rescue nothing, or all those deadlines really pass before it's first sent
  - it's waiting to be sent, is predicted to miss all those deadlines, and is in the way of a frame that could be in time
  - it's a picture that the newest doesn't depend on, and has more than `resends_per_picture` (4) packets waiting to be resent for each picture rescued. That doesn't cap a picture's total, and sound has no such price.
  - it's a damaged or overdue part of the newest picture's chain, and that chain is short of more packets than a fresh picture would take. That's as many as the last fresh one took, or the largest picture since.
  - it's the newest word, and it would be late behind needs that haven't been sent yet, or their repairs would be.
- A frame that's given up for its losses, or is pushed out of the store after it was sent, is only *written off*, with all that depend on it. Those frames aren't repaired, but each is still sent once. Otherwise they're *abandoned*, and no more of them is sent.
- A picture is also abandoned if it wasn't all sent, or a report has shown that its loss is real. Once a report shows that of a written-off picture, every written-off picture is abandoned.
- A frame that needs a written-off or abandoned one is accepted, and shares its fate at once. `abandoned_frames` counts both kinds.
- `wants_fresh` is true for a track's first frame, and when its newest is written off or abandoned. For sound, it's also true while reports are missing, which is from when a packet is called lost with no report since it was sent, until the next report.

### Time
- A frame that's ready exactly on its deadline is in time.
- The receiver judges deadlines by the sender's estimate of its clock, which is off by half of any difference between the two directions' delays. There's no option to say that the clocks agree.
- Before the first report, and after a minute without any, deadlines count from a packet's arrival. Its trip is taken to be half of `assumed_round_trip` in the first case, and half of the quickest round trip in the second.
- If a clock jumps by more than a round trip, the next report puts that right, but doesn't mend the list. A smaller jump may take minutes.
- A receiver is known by when its first packet was sent and what its clock then read, so two that match in both, to the microsecond, are taken for one. If that packet was no newer than an earlier receiver's first, the sender may take another round trip to notice it.
- Until the sender hears from a new receiver, that one judges deadlines by the estimate for the old one. That's also off by the difference between their first packets' trips, and by any drift or sleep in between.
- A call that's late for `wake_at` makes up the time that it lost in a burst, up to 50 ms, at the caller's rate or the fitted pace. The first call is never late, and a frame only counts as waiting from the first `next_packet` after it's given.

### The allowance
- It's only advice, and is zero once the sender is closed.
- It leaves room for what the sound needs, and for a repair if the quickest would leave a quarter of the time for sending the picture. It's smaller for a program on a timer, whose reports wait.
- With copies on, it leaves room for a copy of all the sound that may still get one, even where reports come soon enough to spare them. So it's zero unless the link carries more than twice the sound.
- It allows for needs that fill half of each packet, unless `max_needs` rules that out. So with the default limits it's at most half of what could be sent beside the sound, and is zero if the store has under about 1,600 bytes free.
- What the sound needs is its average over about the last half second, with headers and statuses. For a pause's first half second it's what the words before it needed, if any. From a second into it, however it's cut, it's about what the empty frames take, until the next word.

### Fitting
- The pace starts at the caller's rate. It's cut when reports show a queue of over 30 ms, and grows while they don't, so pictures may take some seconds to follow a raised rate.
- The pace is never much more than the link was seen to carry in the last 2 s. When there are no pictures to show that, the sender times the link with up to 50 more statuses a second, and repeats some if a late call interrupts them.
- While reports are missing the pace is halved, and after half a second it's little more than the sound needs. It's never less than that, unless the caller's rate is.
- Sound that's new or known to be lost goes at the caller's rate. Pictures, copies and all other repairs keep to the fitted pace, and get what that sound leaves. So a word that's really lost while the reports are may not be repaired.
- From 5 s after a link narrows, pictures cost no speech, if it loses only its overflow, queues from 200 ms to 1 s and carries twice what the sound needs, and words have 250 ms to spare. README.md's known limits give the exceptions.
- Random loss of 5%, jitter or a longer route doesn't keep pictures small once they're flowing.

### Copies
- `sound_copy_delay` may be zero, but not negative. Empty frames get copies, and pictures and repairs don't.
- A packet gets no copy if by its turn it's been confirmed or resent, or rule 2 forbids one. That doesn't give its frame up.
- Copies count in `resent_packets`, and aren't part of what the sound needs.
