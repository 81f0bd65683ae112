# Reviews

## 2027-01-08, at 6734a38
I read the code, and ran over 40,000 simulated hearings through the public calls, over demo/network.stet. They mixed copies and fitting with loss, jitter, outages, narrow and long links, lost reports, pauses, restarts, drift and coarse timers. Of those, 4,000 drew extreme rates, limits, deadlines and copy delays. In those nothing panicked, spun on `wake_at`, or refused a true packet. I found no bug in the copies, and three in fitting.

Unless a case says otherwise, the rate is 250,000, copies are off, and the link takes 30 ms each way and loses only its overflow. A word of 80 bytes, which needs no other, is given every 20 ms. A picture is due every 40 ms, chained and cut to the allowance as in README.md's example. Deadlines are 300 ms away.

### Bugs, worst first
Fitting is on in all three, and each also shows in tests/rig.tests's `Rig`. In each, the link meets NOTES.md's terms for "from 5 s after a link narrows, pictures cost no speech". The clerk's list is true, but the speech shouldn't have been lost.

**1. On a long, narrow link, pictures cost speech for the whole hearing if words are 100 ms long.**
- Input: the link takes 300 ms each way, and narrows from 500,000 to 18,000 bytes a second at 10 s, with a queue of 200 ms. That's nearly four times what the sound needs. A word of 400 bytes is given every 100 ms. A picture that needs no other is due every 40 ms. It has 3,000 bytes, cut to the allowance, and is skipped under 300. Deadlines are 1 s away, and the hearing lasts 90 s.
- Right answer: nothing listed after 15 s, by that rule. That's so with no pictures, or with the same sound in 20 ms words.
- Seen: 19 gaps after 15 s, 2.9 s in all, from `20s to 20.1s` to `89.2s to 89.4s`. It doesn't settle: ten minutes lose 19.3 s.
- It also happens at 200 ms each way, though less. With a link of 15,000, chained pictures, and deadlines of 700 ms for words and 2 s for pictures, 0.4 s is lost from 15 s to 75 s.

**2. If the first report comes late, speech is lost just after it.**
- Input: the link carries 15,000 bytes a second from the start, with a queue of 1 s. Every report that's sent before 20 s is lost. Pictures begin at 10 s, and the hearing lasts 40 s.
- Right answer: an empty list, by rule 7 and because the link has been narrow for 20 s. With no reports lost, nothing is listed after 5 s.
- Seen: `20.06s to 21.68s`. A link of 60,000 loses 0.2 s.
- It also happens when the court simply joins late. With pictures from the start, and everything lost both ways until 20 s, words are heard from 20 s, and then `20.1s to 21.8s` is lost. A link of 30,000 loses 1.04 s.

**3. If reports stop during a pause, the first words after it are lost.**
- Input: words and pictures until 2 s. Then one empty frame covers 2 s to 30 s, with no pictures, and both resume until 40 s. Every report that's sent from 5 s to 35 s is lost. The link narrows from 500,000 to 15,000 at 10 s, with a queue of 1 s.
- Right answer: an empty list, by rule 7, as it is with no reports lost.
- Seen: `30.06s to 31.12s`. At 30 s, after 25 s without a report, `estimated_rate()` is still 250,000.

### For the owner to decide
README.md or NOTES.md names each of these gaps, so I don't count them as bugs. Each can hurt a user.

1. **Slow reports can silence a hearing for good, though every word arrives in time.** The way back carries 3,000 bytes a second with a queue of 1 s, which the receiver's own reports fill. All is well for 41 minutes. Then every word comes out as `:decode_only`, and a two-hour hearing lists `2460.76s to 7200s`. With no reports at all, an hour loses nothing. If reports take 600 ms from the start, everything after 0.64 s is lost. This is the limit on lopsided delays, but nothing says that it can cost the whole hearing, or that these reports need about 4,300 bytes a second.
2. **A `:complete` list can be empty though the end of the speech was refused.** For 30 s, every word needs the first, and the encoder asks only `wants_fresh`, which stays false. `send` refuses the last 475 words, whose need is over `max_frames` back. The sending program is told, but the clerk hears nothing of those 9.5 s.
3. **Fitting all but turns copies off when they'd help most.** On a wide link of 120 ms with 20% loss, 30 s of sound alone loses 6.0 s without copies, 1.3 s with 40 ms copies, and 4.9 s with copies and fitting (means of 8 seeds). Loss over 15% counts as a narrow link, but README.md mentions only the cost to pictures.
4. **Without fitting, copies can ruin a link that carried the sound.** On a link of 120 ms and 10,000 bytes a second, 30 s of sound alone loses nothing without copies. With them it loses 10 s behind a queue of 200 ms, and 15.6 s behind one of 1 s. With 3, that leaves no setting that's safe on an unknown link.
5. **Rule 7 has a third limit.** The receiver's clock runs slow by 100 parts in a million. It's replaced after an hour, and the new one's reports are lost for 20 s. All 20 s of speech arrive in time and go unplayed. NOTES.md names the drift, but says that the rule has two limits.
6. **A small jump of a clock costs a distant witness seconds.** On a link of 120 ms with 20 ms of jitter, the receiver's clock gains 200 ms at once. That cost from 0.3 to 5.5 s of speech over 8 seeds, with copies on.
7. **Copies are worth having sooner than README.md's "about 100 ms" if there's jitter.** With 3% loss and no copies, half a minute has 18 to 25 gaps at 80 ms plus up to 20 ms of jitter, and at most 2 without the jitter.

## 2027-01-08, a second review, at 4530f7c
I looked mostly outside copies and fitting: at how often the sender is called, thin rates, long and chained words, muted microphones, sound that's given ahead, slow packets and a receiver that sleeps. I ran about 19,000 simulated hearings through the public calls, and found six bugs. These found nothing:
- 8,000 hearings that mixed tiny stores, random needs, restarts, `set_rate` and heavy reordering. All ended as `:complete`, with no panic and no true packet refused.
- 3,000 with lost reports and little jitter, and 3,000 with fitting on a narrowed link of 30 ms, with words of many sizes.
- A minute's outage with full stores, which took at most 3 s of work.

Unless a case says otherwise, the options are the defaults, the rate is 250,000, and the hearing lasts 30 s. The link takes 30 ms each way, and loses nothing. A word of 80 bytes, which needs no other, is given every 20 ms, and there are no pictures. Deadlines are 300 ms after a frame is given. A chained frame needs the one before, unless `wants_fresh` is true.

### Bugs, worst first
The clerk's list says truly what wasn't played in all of them. The main inputs of 2 to 5 also show in tests/rig.tests's `Rig`.

**1. A program that calls the sender once a frame can lose all its speech, or all its pictures, on a clear link.**
- Input: the rate is 50,000, nine times what the sound takes. Every 40 ms the program passes in the reports, gives two words, and calls `next_packet` until it returns none.
- Right answer: an empty list. Even if a late call has to cost some of the rate, the words that are sent should be in time, as on any thin link. This caller is late for `wake_at`, but so is any with a coarse timer. README.md mentions catching up by 2 ms only among the proofs, and gives no warning.
- Seen: `220ms to 30s`, though half of the words were sent. A lower rate does better: 20,000 loses 14.9 s.
- With README.md's own encoder, fitting off, a rate of 250,000 and a call every 20 ms or 15.625 ms, none of 750 pictures is played. Each is within its allowance, and `wants_fresh` stays false. With a call every 10 ms, all are played.
- It's milder if frames and reports are handled at once, and only `wake_at` is rounded up to 15.625 ms. Then 3,000-byte pictures are all played, but 232 of 750 chained ones are late if they're cut to the allowance from 6,000.

**2. Chained words go unheard for seconds on end, if the rate is a hair too low.**
- Input: a chained word of 1,600 bytes every 100 ms, for two minutes. The rate is 16,700, which is under 1% too low.
- Right answer: about a second listed at most, since README.md says that a thin link loses little more than the excess. The same words unchained lose 0.2 s.
- Seen: `56.8s to 64.7s` and `91s to 98.9s`, which is 13% of the hearing. Nearly all of those words are sent, and arrive late. With 3,200-byte words at 33,200, ten minutes lose 101 s chained, and nothing unchained.

**3. A short empty frame can stop the pictures for as long as the microphone is muted.**
- Input: the hearing begins muted. An empty frame covers the first 0.1 ms, up to the microphone's first sample, and empty frames of 20 ms follow for a minute.
- Right answer: an allowance of about 33,000, as when the first frame has 20 ms too. The sender uses 1,700 bytes a second. NOTES.md says that an empty frame doesn't lower the sound's need, but that need is an average over about half a second, and no half second came near this.
- Seen: the allowance is zero throughout, so no picture is given. At a rate of 40,000, a first frame of 1 ms is enough.
- It also builds up in mid-hearing. Mute at 5 s, with empty frames of random lengths from 1 µs to 20 ms, as from a loop that covers the time since it last woke. At a rate of 40,000, pictures stop at about 85 s, and haven't returned by 600 s.
- With fitting on it can cost speech. The first frame has 1 ms, the link narrows to 15,000 at 5 s with a queue of 1 s, and README.md's encoder ignores the allowance. Words begin at 30 s, when `estimated_rate()` is 40,300, and the list is `5.061s to 34.441s`. With a first frame of 20 ms, it ends at 6.64 s.

**4. Beside larger sound, a thin rate plays almost no pictures.**
- Input: the rate is 60,000, and words have 640 bytes. A picture of 3,000 bytes, which needs no other, is given every 40 ms, without asking for the allowance.
- Right answer: about 260 of the 750 played, by the same sentence of README.md as in 2. That many are, with no sound and the 26,500 bytes a second that it leaves.
- Seen: 7 are played, though the whole rate is used. At 100,000 it's 459, where 653 fit. With 80-byte words at 20,000 it's 58, where 141 fit.

**5. With fitting on and reports lost, words that arrive in time are never handed out.**
- Input: the rate is 20,000, and a word of 80 bytes is given every 100 ms, for 20 s. Every seventh packet to the court takes 200 ms longer, which leaves it 70 ms to spare. Every report that's sent from 5 s to 15 s is lost.
- Right answer: an empty list, by rule 7 if "promptly" means in time. It's empty if the reports get through, or if fitting is off.
- Seen: 11 gaps, from `7.2s to 7.3s` to `14.2s to 14.3s`. Those words don't even come out as `:decode_only`.
- At a rate of 250,000, with every fifth packet 230 ms slower and reports lost from 5 s to 25 s, half a minute loses 3.4 s. I didn't see it with 20 ms words in these cases.

**6. If chained sound is given ahead, one lost packet costs a different word.**
- Input: the rate is 7,000. Every 2 s, the next 100 chained words are given at once, as from a recording. Each deadline is 300 ms after the word's start. The first sending of the word at 2 s is lost.
- Right answer: an empty list, as without that loss, or with it if the words aren't chained. The rate has a fifth to spare.
- Seen: the lost word is repaired, but `3.98s to 4s` is abandoned.

### For the owner to decide
README.md or NOTES.md allows each of these, and the first review doesn't list them.

1. **A receiver that sleeps can leave late speech off the list.** Its program and its clock stop from 5 s to 8 s, and the packets wait for it, as they may for a paused virtual machine. It then hands out 136 words as `:play`, up to 2.7 s after their deadlines, and the list is empty. If its clock keeps running, the list is `4.98s to 7.7s`. NOTES.md says that the next report puts a jump right, but that doesn't mend the list.
2. **A lost pause is listed whole, as missing speech.** One empty frame covers 1 s to 61 s, and packets to the court are lost from 1 s to 1.3 s. The clerk gets `1s to 61s`, though no word was lost, and can't tell it from a minute of testimony. README.md doesn't advise short empty frames, or a far deadline for a long one.
3. **With uncompressed sound, fitting can keep a camera dark for over a minute on an unlimited link.** Words have 3,840 bytes, the rate is 5,000,000, and there's 2 ms of jitter each way. README.md's encoder starts at 10 s, and its first picture comes 13 to 82 s later, over 5 seeds. With fitting off, all are played. README.md says that jitter can keep the estimate low, but this encoder already cuts its pictures down as it advises.
