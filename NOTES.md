# Notes

## Rules that must always hold
1. Nobody is handed a frame before they've been handed every frame that it needs.
2. Nothing is resent when its predicted arrival is past every deadline that it could serve, counting from when it really leaves. The deadline of a frame that's written off or abandoned doesn't count. This goes for copies of sound too.
3. No picture is repaired while sound is waiting for repair.
4. The clerk's list has every stretch of sound that wasn't delivered in time, as the receiver judges that, and nothing else. A complete list has exactly the time that wasn't played, up to the latest end of any sound that was given before `close`, whether it was accepted or refused.
5. The sender never stores more than its limits, however long the other end is silent.
6. A frame is delivered at most once, with the bytes and the needs that were sent.
7. No word is lost for want of reports, if the link delivers the sender's packets promptly, the rate is ample for the sound, and the encoder obeys `wants_fresh`. Promptly means by the word's deadline, even if later packets overtake it, so long as the stores have room. With fitting on, that goes for a narrowed link too. The owner has accepted these limits:
   - If the sender's machine sleeps while reports are lost, that looks like a slow link. Its words are listed as late until a minute has passed without reports. After that they're played, as are words on a link that has really become slow.
   - Before any report has come, a word whose deadline is nearer than half of `assumed_round_trip` is judged late, however quick the link is. Any wait for its needs comes on top of that.
   - If the clocks have drifted, a new receiver may judge every word late until the sender hears from it.
   - On a narrow link, pictures can cost speech just after a late first report, and after a pause in which reports stopped.
   - Reports that stay much slower than packets can silence the rest of a hearing.
   - A report that follows lost ones can call for many repairs at once. A new word waits for those, so an ample rate has to allow for them.
8. Once the sender has heard from a new receiver, `can_build_on` is false for every frame that it can never be given.
9. A picture within a nonzero allowance, given at once, fits the store without loss to another frame, and is predicted to be in time. If it has over 1,024 needs, the caller has to say so.
10. Whatever reports come, fitting never takes the sender, or its estimate, above the caller's rate.
11. A copy never goes ahead of a word that's waiting for its first sending.
12. Without `sound_copy_delay`, no copies are sent, and no room is left for them.
13. However its calls are timed, the sender is never more than 50 ms and one packet ahead of the caller's rate, over any stretch of time.

Rules 1, 4 and 6 hold for each receiver by itself, from time zero. All hold with fitting and copies on or off, and predictions of arrival use the pace at which the sender is really going.

## Other rules
- A frame needs only frames of its own track, so a word never waits for a picture's repair.
- Sound that arrives late is on the clerk's list, though the decoder still gets it.
- Any time that no frame covers is listed, so a pause takes empty frames. One that's lost is listed whole.
- Sound always justifies its repair. A picture's repair may cost 4 packets for each picture that it rescues, which the caller can change, or up to the cost of a fresh picture if the newest picture depends on it.
- That price counts the packets that are waiting to be resent, and doesn't cap a picture's total.
- If the encoder ignores the allowance, and the link can barely carry its chain of pictures, nearly all are late, and `wants_fresh` says nothing until the arrears exceed a fresh picture.
- There's no option to say that the two clocks agree.
- A frame that's ready exactly on its deadline is in time.
- The receiver judges deadlines by the sender's estimate of its clock, which is off by half of any difference between the two directions' delays. Until the first report gets back, the trip is taken to be half of `assumed_round_trip`.
- A receiver is known by when its first packet was sent and what its clock then read, so two that match in both, to the microsecond, are taken for one. If that packet was no newer than an earlier receiver's first, the sender may take another round trip to notice it.
- Until the sender hears from a new receiver, that one judges deadlines by the estimate for the old one. That's also off by the difference between their first packets' trips, and by any drift or sleep in between.
- After a minute without reports the clocks may have drifted, so deadlines count from a packet's arrival, as before the first report. The trip is taken to be half of the quickest round trip.
- If a clock jumps by more than a round trip, as when its machine sleeps, the next report puts that right. A smaller jump may take minutes. The list isn't mended, so a receiver whose clock stops while packets wait may play them late, and not list them.
- Reports are missing from when a packet is called lost with no report since it was sent, until the next report.
- A track's new frames go in the order that they were given. One that's predicted to be late still goes, unless it would make another miss its deadline, it's the newest sound and would be late behind its unsent needs, or every deadline that it could serve has really passed.
- On a rate that's too low, chained sound loses little more than the excess, whatever the size of its words, if the encoder obeys `wants_fresh`. It loses more, as unchained sound does, if a word has no time to wait for the one before, or if uncompressed words meet jitter. The owner has accepted that.
- Pictures that ignore the allowance may nearly all be late on a thin rate beside sound, even if they need no others.
- A fresh picture is expected to take as many packets as the last one did, or as the largest picture since. If mending would take the same number, the chain is mended.
- A frame that needs an abandoned one is accepted and abandoned at once. If it's sound, it's listed. One that needs a written-off frame is sent once. `abandoned_frames` counts both kinds.
- Once a report shows that a written-off picture was really lost, every written-off picture is abandoned.
- A frame takes up its bytes in a store, and 1 more for each packet and 8 for each need.
- A frame is refused if it would take up more than its store, needs a frame more than `max_frames` back, has needs that would fill half a packet (over 170 by default), is sound that overlaps the last, or comes after `close`. A refusal changes nothing but how far a complete list reaches, so that stretch may be given again. A list that's cut off only reaches sound that was accepted.
- A frame counts against the store's limit until all older frames of its track are settled. A word that's written off and unconfirmed isn't settled until its deadline, so the list and the end of the hearing wait until then. They don't if the last word to be given up was pushed out of a full store.
- A call that's late for `wake_at` makes up the time that it lost, up to 50 ms, at the caller's rate or the fitted pace. So a program that calls at least every 50 ms gets the use of all of that. It has to leave its frames one and a half waits to spare. Any other call makes up 2 ms at most. The first call is never late, and a frame only counts as waiting from the first `next_packet` after it's given.
- The sender sends a status every 100 ms, even when it's idle, and more if it's fitting and has no pictures. Neither end gives up on a silent peer by itself.
- The clerk's list grows by one entry for each gap, without a limit.
- The allowance leaves room for the sound that keeps coming, and for a repair where the deadline has time for one. It's zero once the sender is closed, and it's only advice.
- A deadline has time for a repair if the quickest would leave a quarter of the time for sending the picture.
- The allowance allows for needs that fill half of each packet, unless `max_needs` rules that out. So with the default limits it's at most half of what could be sent beside the sound, and is zero if the store has under about 1,600 bytes free.
- What the sound needs is its average over about the last half second, with headers and statuses. For a pause's first half second it's what the words before it needed, if any. From a second into it, however it's cut, it's about what the empty frames take, until the next word. The estimate is never below that, unless the caller's rate is.
- With fitting on, a word's repair keeps to the fitted pace until a report shows that it's lost. So a word that's really lost while the reports are may not be repaired.
- A sender that's fitting starts at the caller's rate. If that's raised, pictures may take some seconds to follow.
- With fitting on, pictures and their repairs give way first, and the sender is never slowed below what the sound needs. A raised rate takes effect at once for sound.
- From 5 s after a link narrows, pictures cost no speech, if it loses only its overflow, queues from 200 ms to 1 s and carries twice what the sound needs, and words have 250 ms to spare. That doesn't hold just after a late first report, after a pause in which reports stopped, or for 100 ms words on a long link.
- Pictures are back within 15 s of a link's widening. Random loss of 5%, jitter or a longer route doesn't keep them small once they're flowing. Jitter can hold back the first ones, for over a minute beside uncompressed sound.
- Fitting has two more limits, which the owner has accepted:
  - It doesn't make packets smaller. A word has to wait for a picture's packet that's ahead of it, so with 9,000-byte packets on a link of 15,000 bytes a second, an encoder that ignores the allowance still costs speech.
  - Speech is only safe behind a queue of 200 ms or more. Shorter ones can overflow while the sender feels for the link's pace.
- With `sound_copy_delay`, which can't be negative, each packet of sound gets one copy that long after its first sending, unless by its turn it's been confirmed or resent. Empty frames get copies, and pictures and repairs don't.
- By rule 2, there's also no copy if at its turn it's predicted to be too late, or its frame is written off or abandoned. That doesn't give the frame up.
- Copies that are due go oldest first, after new sound and sound repairs, and before any picture. They count as resent packets.
- Once its copy has gone, a packet is called lost only when the copy is, and neither has been confirmed.
- Copies keep to the fitted pace, and aren't part of what the sound needs. So on a link that only carries the sound once, they give way. So they do on any link that loses over 15%.
- The allowance leaves room for a copy of all the sound that may still get one, and of the sound that keeps coming, even where reports come soon enough to spare them.
