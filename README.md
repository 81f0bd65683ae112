# mediarepair
A partly reliable transport for live sound and pictures, as in a court's remote hearing. It carries opaque frames, each with a deadline and the earlier frames that it needs. A lost packet is resent only if it can still arrive in time and what it rescues is worth the cost. The receiver lists exactly which speech wasn't heard.

The package does no input or output. You give it packets and the time, and it gives you packets to send, over UDP for example. The two ends' clocks needn't agree, and may stop while a machine sleeps.

## Use it
Add it with `stet add DIR court/mediarepair`.

```stet
import court/mediarepair { Frame, Receiver, Sender, Stretch }

fn main() {
  start = Clock.monotonic()
  session: u32 = 42  // Agree on a new number for each sender.
  var sender = Sender.new(session, 100_000, start)  // It sends up to 100,000 bytes a second.
  var receiver = Receiver.new(session, start)

  for i, word in ["not", "guilty"] {
    stretch = Stretch { start: i * 20ms, end: (i + 1) * 20ms }
    deadline = start + stretch.start + 300ms
    _ = sender.send(Frame { content: :sound(stretch), bytes: copy word.bytes, deadline })
  }

  sender.close()
  for tick in 0..1000 {
    now = start + tick * 1ms
    while sender.next_packet(now) is some(packet) {
      if packet.contains("not") { continue }  // This network loses every copy of one word.
      for delivery in receiver.receive(packet, now) catch _ { [] } {  // Bad packets are ignored.
        match delivery {
          :play(_, frame) => Console.print("heard: {frame.bytes.utf8_lossy()}")
          :decode_only(_, _) => {}  // It's too late to play, but later frames may need it decoded.
        }
      }
    }

    if receiver.next_packet(now) is some(packet) { sender.receive(packet, now) catch _ {} }
  }

  match receiver.close() {
    :complete(missing) => Console.print("missing: {missing}")
    :cut_off(missing, time) => Console.print("missing: {missing}, and everything after {time}")
  }
}
```
```text
heard: guilty
missing: [0s to 20ms]
```
demo/main.stet is a minute's hearing, with pictures, over a bad network that narrows. Build it with `stet build demo/main.stet -o tmp/demo`.

| Call | What it does |
|-|-|
| `sender.send(frame)` | Queues a frame, and returns the id by which later frames can need it. |
| `sender.wants_fresh(track)` | Says that the next frame should need no others. Ask before you encode each one. |
| `sender.can_build_on(id)` | Says whether a frame is still worth needing, for encoders that choose their references. |
| `sender.picture_allowance(now, deadline)` | Says how many bytes the next picture may have. Zero means skip it. |
| `sender.estimated_rate()` | What the link is thought to carry, up to your rate. With fitting off, it's your rate. |
| `next_packet(now)` | Returns a packet for the other end. Call it until it returns none. |
| `receive(packet, now)` | Takes a packet from the other end. The receiver's returns the frames that are ready. |
| `wake_at()` | Says when to call `next_packet` again if nothing else happens. |
| `sender.set_rate(rate)` | Changes the rate. A higher one also shortens the wait for the last packet, so ask `wake_at` again. |
| `receiver.missing_sound()` | The clerk's list so far, which is final up to `sound_settled_until()`. |
| `sender.close()` | Ends the hearing. Keep passing packets until `is_finished()`, or you give up. |
| `receiver.close()` | Returns the final list, which is `:complete` once `has_ended` is true. |

- **Call the sender at `wake_at`, or at least every 50 ms.** Each time, pass in the reports, give the frames that are due, and then call `next_packet` until it returns none. A late call makes up the lost time in a burst, so you get your whole rate, or the fitted pace. Any wait beyond 50 ms is lost.
- **If you call on a timer, leave frames one and a half waits to spare.** A packet may wait for the next call, and a report that waits makes the receiver's deadlines early by half as long. The allowance is smaller for that too, which shows on thin links.
- **Cover each pause with short empty sound frames.** Time that no frame covers is listed as missing.
- **Sound that `send` refuses is listed,** unless you give that stretch again and it's played. A complete list reaches the end of all the sound that you gave before `close`.
- **Frames come out as soon as they're ready,** so a repaired one may follow a later one that didn't need it. Play sound by its stretch.
- **Give both ends the same `Limits`.** By default a packet has up to 1,200 bytes, and the sender stores 1 MiB of sound, 8 MiB of pictures and 1,024 frames of each. A full store gives up its oldest frames.
- **The receiver's deadlines are estimates.** Lopsided delays, or a slow link before the first report, can make it misjudge a deadline either way: it may list a word that came in time, or play one that came late. So can a slow link after a minute without reports.
- **There's no encryption or authentication.** A checksum only rejects damage and other sessions' packets, so use DTLS or a VPN.
- **If the receiver restarts, make a new one** with the same session number and limits. Once the sender hears from it, `wants_fresh` and `can_build_on` say what it lacks. Its list starts at time zero, so it includes what only the old receiver played.
- **If the sender restarts, start a new pair,** with a new session number.
- A sender and a receiver carry one direction. For two, use two pairs.

## Fit the pictures to the link
Turn on `fitting`, and ask for an allowance just before you encode each picture.

```stet
import court/mediarepair { Frame, FrameId, Options, Sender }

// Returns the id of the picture, or none if it was skipped.
fn give_picture(edit sender: Sender, last: FrameId?, now: MonotonicTime) -> FrameId? {
  var needs = List<FrameId>()
  if last is some(id) and not sender.wants_fresh(:picture) { needs.push(id) }
  (least_size, full_size) = if needs.is_empty() { (1000, 20_000) } else { (300, 3000) }

  deadline = now + 300ms
  size = min(sender.picture_allowance(now, deadline), full_size)
  if size < least_size { return none }
  bytes = List.filled(size, u8(0))  // Have your encoder make no more than this.
  sender.send(Frame { content: :picture, bytes, deadline, needs })
}

fn main() {
  now = Clock.monotonic()
  var sender = Sender.new(42, 250_000, now, Options { fitting: true })
  var last: FrameId? = none
  last = give_picture(edit sender, last, now) else last
  if sender.estimated_rate() < 70_000 { Console.print("the connection is poor") }
}
```

**The allowance** is advice, and works with fitting on or off. A picture within it fits the store, and is predicted to be in time after all that's waiting. It leaves room for the sound and any copies of it, and for a repair if the deadline has time for one. It covers a picture with up to 1,024 needs. Pass `max_needs` if yours may have more, or to be allowed more bytes for fewer.

**Fitting** keeps pictures to the pace that the link carries, and your rate stays the ceiling. Sound that's new or known to be lost still goes at your rate, and pictures get what it leaves.
- The pace is cut when reports show a queue of over 30 ms, and grows while they don't. It's never much more than the link was seen to carry in the last 2 s. When there are no pictures to show that, the sender times the link with up to 50 small packets a second, and repeats some if a late call interrupts them.
- While reports are missing the pace is halved, and after half a second it's little more than the sound needs.
- **Loss counts as a narrow link only if it's over 15% for about a second.** Any less is taken to be random. So a link whose queue is too short to measure, or never drains, may go on losing that much, words included, and the estimate may be too high. A wide link that loses more gets few pictures, and few copies.
- **Speech is only safe behind a queue of about 200 ms or more.** In trials on narrow links, a queue of 100 ms sometimes lost a few words a minute, and one of 50 ms could lose seconds.
- **Fitting doesn't make packets smaller,** and speech is only safe if a full packet crosses the link in about 100 ms. The default packet suits links down to about 12,000 bytes a second, so lower `max_packet_size` for thinner ones.
- **Cut a fresh picture down, and don't wait for its full size.** With no pictures to time, jitter or coarse timers can keep the estimate low until some are sent.

## Send each word twice for a distant witness
Give the sender `Options { sound_copy_delay: 40ms }`, and each packet of sound is sent again that long after its first sending, without waiting to hear of a loss. Either sending will do, and the receiver needs no setting. The delay may be zero, but not negative.

**Turn it on when the link loses packets, has room to spare, and is too long for a repair.** A repair arrives a little over three one-way trips after the word was first sent, so with deadlines of 300 ms that's a link of about 100 ms or more each way, or 80 ms with 20 ms of jitter. On a simulated link of 120 ms with 3% loss, copies took the clerk's list from 43 gaps in half a minute to 1 or 2.

**Choose a delay that's longer than a burst of loss,** but leaves the copy time for its trip. There's no copy if it's predicted to be too late, or if by its turn the packet has been confirmed, resent or given up.

**What it costs**
- **Sound takes twice the bytes,** headers included: 80-byte words every 20 ms go from about 5,500 to 11,000 bytes a second. Copies count in `resent_packets`. Few are sent if reports come back sooner than the delay.
- **Pictures pay for that.** A copy that's due goes before them, and their allowance always leaves room for copies, so it's zero unless the link carries more than twice the sound. Pictures get no copies.
- **A repair comes later by the delay,** since a packet is only lost once its copy is too. On a link that's just short enough for repairs, that can cost a word whose two sendings are both lost.
- **Copies keep to your rate, and to the fitted pace.** Turn on `fitting` if the link may narrow, so that they give way. Without it they can overload a link that would have carried the sound once.

## Known limits
REVIEWS.md has the cases behind most of these.

| Limit | What you can do |
|-|-|
| On a narrow link, even with fitting, pictures can cost a second or two of speech just after a late first report, or after a pause in which reports stopped. | Start, and resume after a long pause, at a rate that the link is sure to carry. Raise it once the court is hearing you. |
| On a long, narrow link, even with fitting, pictures can keep costing words of 100 ms. | Use words of 20 ms, or lower the rate. |
| Reports that stay much slower than packets can silence the rest of a hearing, though every word arrives in time. | Leave the way back room for them, which is about 4,300 bytes a second for sound and small pictures. If `round_trip()` grows, lengthen your deadlines. |
| A receiver whose clock stops while packets wait may play them late, and not list them. | Give it a clock that keeps running, or throw away the packets that waited. |
| A lost empty frame is listed whole, as if it were speech. | Cover pauses with short ones, such as 20 ms. |
| If the clocks have drifted, a new receiver may play nothing until one of its reports gets back. | If it's replaced late in a hearing, and reports may be lost, start a new pair. |
| A clock that jumps by less than a round trip can cost a distant witness seconds of speech. | Use clocks that don't jump, or longer deadlines. |
| With over 15% loss, fitting all but turns copies off. Without fitting, copies can ruin a link that carried the sound once. So no setting suits every link. | On a link that you know is wide, use copies without fitting. Otherwise keep fitting on. |
| On a thin rate, pictures that ignore the allowance can nearly all be late, above all beside large sound. | Cut them to the allowance. |
| With uncompressed sound and slight jitter, fitting can hold back the first picture for over a minute. | Compress the sound, or turn fitting off. |
| If chained sound is given far ahead, a loss can get its last word written off, or dropped if the first falls behind. | Give it as it comes due, or don't chain it. |
| A rate that's too low costs more than the excess if a word has no time to wait for the one before, or if uncompressed words meet jitter. | Keep words to a third of the time that the trip leaves them, and leave the rate some room. |

## How it chooses
Packets go in this order: sound repairs, new sound, copies of sound that are due, picture repairs, new pictures. But new sound goes before a repair whose loss no report has shown, since it may be only the reports that are lost.

A repair *rescues* the damaged frame and all that depend on it, as far as their deadlines are no earlier than the predicted arrival of its last packet. So a frame that's late itself may be repaired for the sake of later ones. A frame's needs are repaired before it is. Otherwise the repair that rescues the most for each packet goes first, counting pictures or length of sound, and then the more urgent.

A frame is given up, with all that depend on it, if:
- its repair would rescue nothing, or all those deadlines pass before it's first sent
- it's waiting to be sent, is predicted to miss all those deadlines, and is in the way of a frame that could be in time
- it's a picture that the newest doesn't depend on, and has more than `resends_per_picture` (4) packets waiting to be resent for each picture rescued
- it's a damaged or overdue part of the newest picture's chain, and that chain is short of more packets than a fresh picture would take
- it's the newest sound, and it would be late behind needs that haven't been sent yet, or their repairs would be

A frame that seems lost may have arrived. So if it's given up for its losses, or is pushed out of the store after it was sent, it's only *written off*, with all that depend on it. Those frames aren't repaired, but each is still sent once, and a word is waited for until its deadline if the store has room. Otherwise they're *abandoned*, and no more of them is sent. A picture is also abandoned if it wasn't all sent, or once a report shows that its loss is real.

When a track's newest frame is abandoned or written off, `wants_fresh` becomes true. For sound, it's also true while reports are missing.

## What's proved, and what's tested
The proofs share four gaps:
- **They don't say that anything gets through.** It's only tested that frames, repairs and copies are sent at all, that losses are noticed, that sound isn't given up too soon, and that a hearing ends as `:complete`.
- **"Played" means handed out as `:play`,** which rests on an estimate of the deadline. So a word that came in time can go unplayed, and one that came late can be played.
- **"Predicted" rests on estimates too.** A prediction adds up the wait for the link, the time to send, and the trip. Finding the pace and the length of the trip is only tested.
- **They don't rule out a panic,** except in parsing a packet. Other indexes and sums are checked at run time.

**Proved of a whole hearing** (core/proved.stet). These hold for any calls on the sender and any reports that it gets, however its packets are lost, repeated, reordered or delayed. So they hold for each receiver by itself, whenever it joins. They suppose that every packet which passes the receiver's checksum was written by that sender.
- A frame is delivered at most once, with the content, bytes and needs that were given to `send`, and only after all those needs.
- The clerk's final list has exactly the time that wasn't played, up to the end of all the sound that was given before `close`, whether it was accepted or refused. If it's cut off, that holds up to the time that it gives, and nothing later was played. The list so far is exact in the same way.

**Proved of the receiver,** whatever packets it's given
- No frame is handed out twice, or before the needs that it lists.
- No time that went unplayed is left off the list, as far as the list reaches, and the final list reaches the end of any sound in a packet that was accepted. The list stays in order, with no overlaps. A faulty sender can get sound listed that was played.
- A frame is handed out as `:play` if the deadline that comes with it hasn't passed, and otherwise as `:decode_only`. Putting the sender's deadline on the receiver's clock is only tested.
- No bytes can make the packet parser panic.

**Proved of the sender**
- A repair or a copy only goes if it's predicted to meet the deadline of its frame, or of one that depends on it, counting from the call that sends it. Frames that have been given up don't count.
- No picture is sent or repaired while sound is waiting for repair.
- A packet that isn't thought lost only goes again as a copy of sound, with `sound_copy_delay` set. A copy keeps to the fitted pace, and never goes while a word is waiting for its first sending or its repair.
- However you time your calls, and whatever reports come, the sender is never more than 50 ms and one packet ahead of your rate, over any stretch of time in which you don't change that.
- It only catches up by more than 2 ms in a call that it takes to be late. That those are just the calls which miss `wake_at` is only tested.
- `estimated_rate()` is never above your rate, and equals it with fitting off.
- A picture that's within a nonzero allowance and `max_needs`, and is given at once, isn't refused for its size and pushes no frame out of the store. It can still be refused for its needs, such as having over 170 with the default packet size.
- Such a picture is predicted to be in time, behind all that's waiting and the copies that stored sound may still get. Counting those copies is only tested.
- A track's store never has more frames, or more bytes of frames, than the limits that you gave. The log of sent packets is bounded too.
- Working out the receiver's clock from a truthful report on a newer packet is off by at most twice that packet's round trip, whatever the clocks did before. That's too loose to protect a word: it allows 480 ms on a link of 120 ms each way. It's only tested that reports are truthful and are put to use, and that the error is usually far smaller.

**Only tested,** and subject to the known limits
- The ranking and abandoning of repairs, against a slow, plain version.
- That a link which is too thin loses little more than the excess, for sound, chained or not, and for pictures that need no others and have the link to themselves.
- That a program which calls at least every 50 ms gets its whole rate, or the fitted pace.
- That from a second into a pause, however it's cut, the sound counts as needing about what it takes.
- That losing only reports loses no speech, if packets arrive by their deadlines, in any order, the stores have room, the rate is ample, and the encoder obeys `wants_fresh`.
- That the sender notices a new receiver, stops building on what that lacks, and ignores the old one's reports.
- That a raised rate takes effect at once, and that no run of rates beats the highest.
- Whole hearings with loss, reordering, repeats, outages, full stores and unrelated clocks. These check from outside that frames get through, and that packets keep to the rate and to `max_packet_size`. They work out from the packets and reports what's waiting, and check that nothing goes out of turn. They also check the proved rules on delivery, resending and the list.
- That fitting finds the link's pace, keeps pictures from costing speech from 5 s after it narrows, and brings them back within 15 s of its widening, on a simulated link. It hasn't been tried on a real network, or against competing traffic.
- That the allowance is ever above zero, and leaves room for repairs and for the sound to come.
- That each copy goes once, on time and before any picture, that a copied packet is lost only if both sendings are, and that copies give way on a link too narrow for them.
- That a report reads back as it was written.
- That a faulty peer can't crash either end, or make the receiver store more frames than its limits allow.

## Speed
These are from bench/main.stet, on one core, for both ends and the simulated network together.

| Load | Time |
|-|-|
| An 8-hour hearing at 2 Mbit/s with 3% loss: 8.9 million packets | 8 to 11 s, or about 1 µs a packet |
| The same, with fitting and the allowance | About the same |
| The same, with copies of sound too: 10.3 million packets | About 15% longer |
| One picture of 8 MiB, or of 1 GiB, with 20% loss | 24 ms, or 3 s |
| A default store of 1,024 sound frames, all lost | 20 ms, or 1.3 s if 512 of them share one long chain |
| 16,384 stored frames, all lost | 5 s |

Each repair is ranked against all that are waiting, so repairing a whole store takes at least quadratic time. So does queuing chained words faster than they leave, which costs about 3 µs a word behind 1,000 others. A store only fills when deadlines are many seconds away.
