# Reviews

## 2027-01-08, at 6734a38
I read the code, and ran over 40,000 simulated hearings through the public calls, over demo/network.stet. They mixed copies and fitting with loss, jitter, outages, narrow and long links, lost reports, pauses, restarts, drift and coarse timers. Of those, 4,000 drew extreme rates, limits, deadlines and copy delays. In those nothing panicked, spun on `wake_at`, or refused a true packet. I found no bug in the copies, and three in fitting.

Unless a case says otherwise, the rate is 250,000, copies are off, and the link takes 30 ms each way and loses only its overflow. A word of 80 bytes, which needs no other, is given every 20 ms. A picture is due every 40 ms, chained and cut to the allowance as in README.md's example. Deadlines are 300 ms away.

### Bugs, worst first
Fitting is on in all three, and each also shows in tests/rig.tests's `Rig`. In each, the link meets NOTES.md's terms for "from 5 s after a link narrows, pictures cost no speech". The clerk's list is true, but the speech shouldn't have been lost.

**1. On a long, narrow link, pictures cost speech for the whole hearing if words are 100 ms long.**
- Input: the link takes 300 ms each way, and narrows from 500,000 to 18,000 bytes a second at 10 s, with a queue of 200 ms. That's nearly four times what the sound needs. A word of 400 bytes is given every 100 ms. A picture that needs no other is due every 40 ms. It has 3,000 bytes, cut to the allowance, and is skipped under 300. Deadlines are 1 s away, and the hearing lasts 90 s.
- Right answer: nothing listed after 15 s, by that rule. That's so with no pictures, or with the same sound in 20 ms words.
- Seen: 19 gaps after 15 s, 2.9 s in all, from `20s to 20.1s` to `89.2s to 89.4s`. It doesn't settle: ten minutes lose 19.3 s.
- It also happens at 200 ms each way, though less. With a link of 15,000, chained pictures, and deadlines of 700 ms for words and 2 s for pictures, 0.4 s is lost from 15 s to 75 s.

**2. If the first report comes late, speech is lost just after it.**
- Input: the link carries 15,000 bytes a second from the start, with a queue of 1 s. Every report that's sent before 20 s is lost. Pictures begin at 10 s, and the hearing lasts 40 s.
- Right answer: an empty list, by rule 7 and because the link has been narrow for 20 s. With no reports lost, nothing is listed after 5 s.
- Seen: `20.06s to 21.68s`. A link of 60,000 loses 0.2 s.
- It also happens when the court simply joins late. With pictures from the start, and everything lost both ways until 20 s, words are heard from 20 s, and then `20.1s to 21.8s` is lost. A link of 30,000 loses 1.04 s.

**3. If reports stop during a pause, the first words after it are lost.**
- Input: words and pictures until 2 s. Then one empty frame covers 2 s to 30 s, with no pictures, and both resume until 40 s. Every report that's sent from 5 s to 35 s is lost. The link narrows from 500,000 to 15,000 at 10 s, with a queue of 1 s.
- Right answer: an empty list, by rule 7, as it is with no reports lost.
- Seen: `30.06s to 31.12s`. At 30 s, after 25 s without a report, `estimated_rate()` is still 250,000.

### For the owner to decide
README.md or NOTES.md names each of these gaps, so I don't count them as bugs. Each can hurt a user.

1. **Slow reports can silence a hearing for good, though every word arrives in time.** The way back carries 3,000 bytes a second with a queue of 1 s, which the receiver's own reports fill. All is well for 41 minutes. Then every word comes out as `:decode_only`, and a two-hour hearing lists `2460.76s to 7200s`. With no reports at all, an hour loses nothing. If reports take 600 ms from the start, everything after 0.64 s is lost. This is the limit on lopsided delays, but nothing says that it can cost the whole hearing, or that these reports need about 4,300 bytes a second.
2. **A `:complete` list can be empty though the end of the speech was refused.** For 30 s, every word needs the first, and the encoder asks only `wants_fresh`, which stays false. `send` refuses the last 475 words, whose need is over `max_frames` back. The sending program is told, but the clerk hears nothing of those 9.5 s.
3. **Fitting all but turns copies off when they'd help most.** On a wide link of 120 ms with 20% loss, 30 s of sound alone loses 6.0 s without copies, 1.3 s with 40 ms copies, and 4.9 s with copies and fitting (means of 8 seeds). Loss over 15% counts as a narrow link, but README.md mentions only the cost to pictures.
4. **Without fitting, copies can ruin a link that carried the sound.** On a link of 120 ms and 10,000 bytes a second, 30 s of sound alone loses nothing without copies. With them it loses 10 s behind a queue of 200 ms, and 15.6 s behind one of 1 s. With 3, that leaves no setting that's safe on an unknown link.
5. **Rule 7 has a third limit.** The receiver's clock runs slow by 100 parts in a million. It's replaced after an hour, and the new one's reports are lost for 20 s. All 20 s of speech arrive in time and go unplayed. NOTES.md names the drift, but says that the rule has two limits.
6. **A small jump of a clock costs a distant witness seconds.** On a link of 120 ms with 20 ms of jitter, the receiver's clock gains 200 ms at once. That cost from 0.3 to 5.5 s of speech over 8 seeds, with copies on.
7. **Copies are worth having sooner than README.md's "about 100 ms" if there's jitter.** With 3% loss and no copies, half a minute has 18 to 25 gaps at 80 ms plus up to 20 ms of jitter, and at most 2 without the jitter.
