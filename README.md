# mediarepair
This package carries live sound and pictures over a network that loses packets. It was made for a court's remote hearing, where a late picture is useless and a lost word matters. It resends a lost packet only if that can still arrive in time and is worth the cost, and it lists exactly which speech wasn't heard.

The package does no input or output. You give it packets and the time, and it gives you packets to send, over UDP for example. The two ends' clocks needn't agree.

## Hold a hearing
You give *frames* to a `Sender`, and take them from a `Receiver`. A frame is one picture or a short stretch of sound, which this page calls a *word*. It has your encoder's bytes, a deadline, and its *needs*, which are the earlier frames that it can't be decoded without. A frame with no needs is *fresh*, and frames that each need the one before are *chained*.

The sender keeps each frame in a *store*, cuts it into packets, and sends those no faster than the *rate* that you set, in bytes a second. The receiver sends back *reports*, which say what has arrived, and the sender *repairs* a frame by resending its lost packets. The sender also sends a small *status* ten times a second, so that the receiver learns of losses even when no frame follows them. In the end, the receiver returns *the clerk's list*, which tells the court's clerk what speech wasn't played.

Add the package with `stet add DIR court/mediarepair`, where DIR is this folder. This program sends two words over a network that loses one of them.

```stet
import court/mediarepair { Frame, Receiver, Sender, Stretch }

fn main() {
  start = Clock.monotonic()
  session: u32 = 42  // Agree on a new number for each sender.
  var sender = Sender.new(session, 100_000, start)  // It sends up to 100,000 bytes a second.
  var receiver = Receiver.new(session, start)

  for i, word in ["not", "guilty"] {
    stretch = Stretch { start: i * 20ms, end: (i + 1) * 20ms }
    deadline = start + stretch.start + 300ms
    _ = sender.send(Frame { content: :sound(stretch), bytes: copy word.bytes, deadline })
  }

  sender.close()
  for tick in 0..1000 {
    now = start + tick * 1ms
    while sender.next_packet(now) is some(packet) {
      if packet.contains("not") { continue }  // This network loses every copy of one word.
      for delivery in receiver.receive(packet, now) catch _ { [] } {  // Bad packets are ignored.
        match delivery {
          :play(_, frame) => Console.print("heard: {frame.bytes.utf8_lossy()}")
          :decode_only(_, _) => {}  // It's too late to play, but later frames may need it decoded.
        }
      }
    }

    if receiver.next_packet(now) is some(packet) { sender.receive(packet, now) catch _ {} }
  }

  match receiver.close() {
    :complete(missing) => Console.print("missing: {missing}")
    :cut_off(missing, time) => Console.print("missing: {missing}, and everything after {time}")
  }
}
```
It prints this:
```text
heard: guilty
missing: [0s to 20ms]
```
For a longer example, run `stet run demo/main.stet`. It holds a minute's hearing, with pictures, over a bad network.

### In your own program
- **Pass the packets both ways.** Give each packet that arrives to `receive`, give any frames that are due to `send`, and then call `next_packet` until it returns none. A sender and a receiver carry one direction, so a conversation takes two pairs.
- **Call each end again at its `wake_at()`.** You can call the sender on a timer of up to 50 ms instead, and still get your whole rate. Then leave your frames one and a half waits to spare, since packets and reports both wait for the timer.
- **Ask `wants_fresh(track)` before you encode each frame,** and make a fresh one if it's true. An encoder that chooses its own references can ask `can_build_on(id)` too.
- **Cover each pause with short empty words,** because any time that no frame covers is listed.
- **Play sound by its stretch.** Frames come out as soon as they're ready, so a repaired one may follow a later one.
- **Close the sender first,** and keep passing packets until `is_finished()` is true or you give up. The receiver's `close()` then returns the list, which is `:complete` if `has_ended` was true. Until then, `missing_sound()` returns the list so far, which is final up to `sound_settled_until()`.
- **Give both ends the same `Limits`.** By default a packet has up to 1,200 bytes, and the sender stores 1 MiB of sound, 8 MiB of pictures and 1,024 frames of each. A full store gives up its oldest frames.
- **If the receiver restarts, make a new one** with the same session number and limits. Its list includes what only the old one played. If the sender restarts, start a new pair with a new number.
- **Change the rate with `set_rate`,** and then ask `wake_at()` again, since a higher rate takes effect at once.

## Fit the pictures to the link
Before you encode a picture, ask for its *allowance*, which is how many bytes it can have and still be expected in time. Zero means that you should skip it. If you don't know what the link carries, also turn on *fitting*. The sender then learns that from the reports, and slows the pictures to match, so that they don't crowd out speech. `estimated_rate()` returns the pace that it has found. This program gives one picture in that way.

```stet
import court/mediarepair { Frame, FrameId, Options, Sender }

// Returns the id of the picture, or none if it was skipped.
fn give_picture(edit sender: Sender, last: FrameId?, now: MonotonicTime) -> FrameId? {
  var needs = List<FrameId>()
  if last is some(id) and not sender.wants_fresh(:picture) { needs.push(id) }
  (least_size, full_size) = if needs.is_empty() { (1000, 20_000) } else { (300, 3000) }

  deadline = now + 300ms
  size = min(sender.picture_allowance(now, deadline), full_size)
  if size < least_size { return none }
  bytes = List.filled(size, u8(0))  // Have your encoder make no more than this.
  sender.send(Frame { content: :picture, bytes, deadline, needs })
}

fn main() {
  now = Clock.monotonic()
  var sender = Sender.new(42, 250_000, now, Options { fitting: true })
  var last: FrameId? = none
  last = give_picture(edit sender, last, now) else last
  if sender.estimated_rate() < 70_000 { Console.print("the connection is poor") }
}
```
The allowance covers a picture with up to 1,024 needs. Pass `max_needs` if yours may have more, or to be allowed more bytes for fewer.

## Send each word twice for a distant witness
A repair arrives a little over three one-way trips after the word was first sent. With deadlines of 300 ms, that's too late on a link of 100 ms each way, or of 80 ms with 20 ms of jitter. If such a link has room to spare, give the sender `Options { sound_copy_delay: 40ms }`. It then sends a *copy* of each packet of sound that much later, without waiting to hear of a loss. Choose a delay that's longer than a burst of loss, but leaves the copy time for its trip.

On a simulated link of 120 ms with 3% loss, copies took the list from 43 gaps in half a minute to 1 or 2. In return, sound takes twice the bytes, pictures get that much less, and any repair comes later by the delay.

## What's proved, and what's only tested
These hold **for a whole hearing,** however its packets are lost, repeated, reordered or delayed, and whenever the receiver joins. The proofs suppose that every packet which passes the receiver's checksum came from its sender.
- A frame is delivered at most once, with the content, bytes and needs that you gave, and only after all those needs.
- A complete list has exactly the time that wasn't played, up to the end of all the sound that you gave before `close`, even if `send` refused it. The list so far, and one that's cut off, are exact as far as they reach. Nothing was played after a cut.

These are proved **of the receiver,** even if its sender is faulty.
- No frame is handed out twice, or before the needs that it lists.
- No unplayed time is left off the list, as far as that reaches. The list stays in order, has no overlaps, and finally reaches the end of any sound in an accepted packet. A faulty sender can get played sound listed too.
- A frame is handed out as `:play` if its deadline hasn't passed by the receiver's estimate, and otherwise as `:decode_only`.
- No bytes can make the packet parser panic.

These are proved **of the sender.**
- A repair or a copy only goes if it's predicted to meet the deadline of its frame, or of one that depends on it. Frames that have been given up don't count.
- No picture is sent or repaired while sound is waiting for repair.
- A packet that isn't thought lost only goes again as a copy of sound, with copies turned on. A copy keeps to the fitted pace, and never goes while a word is waiting to be sent or repaired.
- While you leave the rate alone, the sender is never more than 50 ms and one packet ahead of it. It only catches up by more than 2 ms in a call that it takes to be late.
- `estimated_rate()` is never above your rate, and equals it with fitting off.
- A picture that's within a nonzero allowance and `max_needs`, and is given at once, isn't refused for its size, pushes no frame out of the store, and is predicted to be in time. It can still be refused for its needs.
- A store never has more frames or bytes than your limits allow, and the log of sent packets is bounded too.
- After a truthful report on a newer packet, the estimate of the receiver's clock is off by at most twice that packet's round trip. That's too loose to protect a word.

**The proofs don't say that anything gets through,** or that the estimates behind "played" and "predicted" are good. They don't rule out a panic either, except in the parser. The following are **only tested,** on simulated links, and are subject to the known limits.
- Frames, repairs and copies get through in turn and within `max_packet_size`, losses are noticed, sound isn't given up too soon, and a hearing ends as `:complete`.
- Repairs are ranked and given up as a slow, plain version of the rules says.
- Reports are truthful and read back as they were written, and the estimates of the trip and the receiver's clock are usually close.
- Losing only reports loses no speech, if packets arrive by their deadlines, the stores have room, the rate is ample, and the encoder obeys `wants_fresh`.
- A rate that's too low loses little more than the excess, for sound whose encoder obeys `wants_fresh`, or for fresh pictures by themselves.
- A call only counts as late if it misses `wake_at`, and a program on a timer gets its whole rate. A raised rate takes effect at once, and no run of rates beats the highest.
- The sender notices a new receiver, stops building on what that lacks, and ignores the old one's reports.
- Fitting finds the link's pace, keeps pictures from costing speech from 5 s after it narrows, and brings them back within 15 s of its widening. It hasn't been tried on a real network, or against competing traffic.
- The allowance rises above zero, and leaves room for repairs, copies and the sound to come. A pause counts for about what it takes.
- Each copy goes once and on time, a copied packet is lost only if both sendings are, and copies give way on a narrow link.
- A faulty peer can't crash either end, or make the receiver store more frames than its limits allow.

## Known limits
| On any link | What you can do |
|-|-|
| There's no encryption or authentication. A checksum only rejects damage and other sessions' packets. | Use DTLS or a VPN. |
| A lost empty word is listed whole, as if it were speech. | Cover pauses with short ones, such as 20 ms. |
| The receiver may list a word that came in time, or play one that came late, if delays are lopsided, or if the link is slow before the first report or after a minute without any. | Leave deadlines some time to spare. |
| Before the first report, a word is judged late unless it has half of `assumed_round_trip`, and time to wait for its needs. | Set that option to suit the link. It's 100 ms by default. |
| Reports that stay much slower than packets can silence the rest of a hearing, though every word arrives in time. | Leave the way back room for them, which is about 4,300 bytes a second for sound and small pictures. If `round_trip()` grows, lengthen your deadlines. |
| A receiver whose clock stops while packets wait may play them late, and not list them. | Give it a clock that keeps running, or throw away the packets that waited. |
| If the sender's clock stops while reports are lost, its words are listed until a report comes, or a minute has passed without one. | Give it a clock that keeps running while its machine sleeps. |
| A clock that jumps by less than a round trip can cost a distant witness seconds of speech. | Use clocks that don't jump, or longer deadlines. |
| If the clocks have drifted, a new receiver may play nothing until one of its reports gets back. | If it's replaced late in a hearing, and reports may be lost, start a new pair. |

| At a low rate | What you can do |
|-|-|
| Pictures that ignore the allowance can nearly all be late, above all beside large sound. | Cut them to the allowance. |
| If chained sound is given far ahead, a loss can leave its last word without repairs, or unsent if the first falls behind. | Give it as it comes due, or don't chain it. |
| Sound loses more than the excess if a word has no time to wait for the one before, or if uncompressed words meet jitter. | Keep words to a third of the time that the trip leaves them, and leave the rate some room. |
| After lost reports, a burst of repairs can make a new word late. | Leave the rate room for them. |

| With fitting | What you can do |
|-|-|
| Speech is only safe if the link queues about 200 ms or more before it drops packets. A queue of 100 ms can lose a few words a minute, and one of 50 ms can lose seconds. | Set a rate that the link is sure to carry. |
| Loss of up to 15% is taken to be random. A link whose queue is too short to measure, or never drains, may go on losing that much, and the estimate may be too high. | Lower the rate. |
| Loss of over 15% for about a second is taken for a narrow link, so few pictures or copies go. But without fitting, copies can ruin a link that carried the sound once. | On a link that you know is wide, turn fitting off. Otherwise keep it on. |
| Packets aren't made smaller, and speech is only safe if a full one crosses the link in about 100 ms. | Lower `max_packet_size` for links of under about 12,000 bytes a second. |
| On a narrow link, pictures can cost a second or two of speech just after a late first report, or after a pause in which reports stopped. | Start, and resume after a long pause, at a rate that the link is sure to carry. Raise it once the court is hearing you. |
| On a long, narrow link, pictures can keep costing words of 100 ms. | Use words of 20 ms, or lower the rate. |
| Until some pictures are sent, jitter or coarse timers can keep the estimate low. | Cut a fresh picture down, and don't wait for its full size. |
| With uncompressed sound and slight jitter, the first picture can be held back for over a minute. | Compress the sound, or turn fitting off. |

## Speed
These times are from bench/main.stet, on one core, for both ends and the simulated network together.

| Load | Time |
|-|-|
| An 8-hour hearing at 2 Mbit/s with 3% loss, with or without fitting | 8 to 11 s, or about 1 µs a packet |
| The same, with copies | About 15% longer |
| One picture of 8 MiB, or of 1 GiB, with 20% loss | 24 ms, or 3 s |
| A default store of 1,024 words, all lost | 20 ms, or 1.3 s if 512 of them share one long chain |
| 16,384 stored words, all lost | 5 s |

Repairing a whole store takes at least quadratic time, and so does queuing chained words faster than they leave. A store only fills when deadlines are many seconds away.

NOTES.md has the finer rules, such as which repair goes first and when a frame is given up.
