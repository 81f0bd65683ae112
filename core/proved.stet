// Joins the two ends' claims into claims about a whole hearing, by making the real calls.
//
// The sender may be given any bytes as reports, so it can run first. The receiver then gets its
// packets in any order, any number of times or never, at any times.
import ./history { frame_of, has_needs_first, has_no_repeats, id_of, is_exact, plays }
import ./media { Delivery, Frame, Track }
import ./pacer { Rate }
import ./receiver { MissingSound, Receiver }
import ./script { Original, Script, is_sound_in_order, stays_allowed }
import ./sender { Options, Sender }
import ./wire

pub type SenderCall =
  | send(Frame)
  | next_packet(MonotonicTime)
  | receive(List<u8>, MonotonicTime)
  | set_rate(Rate)
  | close

// A packet is chosen by its place among those that the sender wrote.
pub type ReceiverCall = receive(Size, MonotonicTime) | next_packet(MonotonicTime)

pub data Setup {
  session: u32,
  rate: Rate,
  options: Options,
  sender_start: MonotonicTime,
  receiver_start: MonotonicTime,
}

// The frames that `send` accepted, by their numbers, and the packets that came out.
pub data Sent { sound: List<Frame> = [], pictures: List<Frame> = [], packets: List<List<u8>> = [] }

pub data Hearing { sent: Sent, delivered: List<Delivery>, missing: MissingSound }

pub fn hold_hearing(setup: Setup, sending: [SenderCall], receiving: [ReceiverCall]) -> Hearing {
  // A frame is delivered at most once, and only after every frame that it needs.
  claim every track: Track {
    has_no_repeats(of_track(result.delivered, track))
      and has_needs_first(of_track(result.delivered, track))
  }

  // It has the content, the bytes and the needs that were given to `send`.
  claim every delivery in result.delivered { result.sent.includes(delivery) }

  // The clerk's list has all the sound that wasn't played, and nothing else.
  claim match result.missing {
    :complete(missing) =>
      is_exact(missing, spoken_until(sending), of_track(result.delivered, :sound))
    :cut_off(missing, until) => until <= result.sent.sound_end()
      and is_exact(missing, until, of_track(result.delivered, :sound))
      and every time: Duration {
        if plays(of_track(result.delivered, :sound), time) { time < until }
      }
  }

  (sent, script) = run_sender(setup, sending)
  var receiver = Receiver.new(setup.session, setup.receiver_start, setup.options.limits)
  var delivered = List<Delivery>()
  for call in receiving {
    invariant receiver.session == setup.session and receiver.follows(script)
    invariant every track: Track { receiver.handed_out(track) == of_track(delivered, track) }

    match call {
      :receive(place, now) => if sent.packets.get(place) is some(packet) {
        delivered.append(receiver.receive(packet, now) catch _ { [] })
      }
      :next_packet(now) => _ = receiver.next_packet(now)
    }
  }

  Hearing { sent, delivered, missing: receiver.close() }
}

// Makes the calls of any stretch of time in which the rate isn't changed. Returns the bytes of all
// its packets but the last.
pub fn bytes_before_last(
  edit sender: Sender,
  calls: [SenderCall],
  from: MonotonicTime,
  until: MonotonicTime,
) -> Int {
  spec start = (old sender).elapsed(from) - 50ms
  spec end = (old sender).elapsed(until)
  spec rate = (old sender).pacing().rate

  require from <= until

  // However they're timed, the sender is never more than 50 ms and one packet ahead of the rate.
  // The longest Duration stands for forever.
  claim if end.micros() < 1 << 60 { result * 1_000_000 <= (end.micros() - start.micros()) * rate }

  var earlier = 0, last = 0
  for call in calls {
    invariant sender.pacing().rate == rate
      and sender.elapsed(from) - 50ms == start
      and sender.elapsed(until) == end

    invariant if sender.pacing().free_at.micros() < 1 << 60 {
      (earlier + last) * 1_000_000
        <= (max(sender.pacing().free_at, start).micros() - start.micros()) * rate
    }

    match call {
      :send(frame) => _ = sender.send(frame) catch _ {}
      :next_packet(now) => if from <= now <= until and sender.next_packet(now) is some(packet) {
        earlier += last
        last = packet.size
      }
      :receive(packet, now) => sender.receive(packet, now) catch _ {}
      :set_rate(_) => break
      :close => sender.close()
    }
  }

  earlier
}

fn run_sender(setup: Setup, calls: [SenderCall]) -> (Sent, ProofOnly<Script>) {
  claim result.0.follows(result.1, setup.session) and is_sound_in_order(result.1.sound)
  claim result.1.spoken_until == spoken_until(calls)

  var sender = Sender.new(setup.session, setup.rate, setup.sender_start, setup.options)
  var sent = Sent {}
  for at, call in calls {
    // Every packet so far is true of all the frames so far.
    invariant sender.session == setup.session and sent.is_record_of(sender)
    invariant sender.script().is_closed == closes(calls[..at])
    invariant sender.script().spoken_until == spoken_until(calls[..at])

    match call {
      :send(frame) => sent.send(edit sender, frame)
      :next_packet(now) => sent.take_packet(edit sender, now)
      :receive(packet, now) => sender.receive(packet, now) catch _ {}
      :set_rate(rate) => sender.set_rate(rate)
      :close => sent.close(edit sender)
    }
  }

  (sent, proof_only(sender.script()))
}

fn Sent.send(edit self, edit sender: Sender, frame: Frame) {
  proved require @is_record_of(sender)
  claim @is_record_of(sender)

  id = sender.send(frame) catch _ { return }
  prove every packet in @packets { is_allowed(packet, sender.script(), sender.session) } by {
    if sender.script().frame(id.track, id.number) is some(original)
        and wire.decode(packet, sender.session) returns said {
      stays_allowed((old sender).script(), original, said)
    }
  }

  edit frames = if id.track is :sound { @sound } else { @pictures }

  // The id that the caller is given is the frame's place in this list.
  prove id.number == frames.size
  frames.push(frame)
}

fn Sent.take_packet(edit self, edit sender: Sender, now: MonotonicTime) {
  proved require @is_record_of(sender)
  claim @is_record_of(sender)

  if sender.next_packet(now) is some(packet) { @packets.push(copy packet) }
}

fn Sent.close(self, edit sender: Sender) {
  proved require @is_record_of(sender)
  claim @is_record_of(sender)

  sender.close()
}

spec fn Sent.is_record_of(self, sender: Sender) -> Bool {
  @follows(sender.script(), sender.session)
}

// The latest end of any sound that was given before `close`, whether it was accepted or refused.
spec fn spoken_until(calls: [SenderCall]) -> Duration {
  last = calls.last() else return 0s
  earlier = calls[..calls.size - 1]
  if last is :send(frame) and frame.content is :sound(stretch) and not closes(earlier) {
    max(spoken_until(earlier), stretch.end)
  } else {
    spoken_until(earlier)
  }
}

spec fn closes(calls: [SenderCall]) -> Bool { calls.any(call => call is :close) }

spec fn of_track(deliveries: [Delivery], track: Track) -> [Delivery] {
  deliveries.filter(delivery => id_of(delivery).track == track)
}

spec fn Sent.includes(self, delivery: Delivery) -> Bool {
  id = id_of(delivery)
  frame = frame_of(delivery)
  frames = if id.track is :sound { @sound } else { @pictures }
  frames.get(id.number) is some(given)
    and frame.content == given.content
    and frame.bytes == given.bytes
    and frame.needs == given.needs
}

spec fn Sent.sound_end(self) -> Duration {
  if @sound.last() is some(frame) and frame.content is :sound(stretch) { stretch.end } else { 0s }
}

spec fn Sent.follows(self, script: Script, session: u32) -> Bool {
  all_match(script.sound, @sound)
    and all_match(script.pictures, @pictures)
    and every packet in @packets { is_allowed(packet, script, session) }
}

spec fn is_allowed(packet: [u8], script: Script, session: u32) -> Bool {
  if wire.decode(packet, session) returns said { script.allows(said) }
}

spec fn all_match(originals: [Original], frames: [Frame]) -> Bool {
  originals.size == frames.size
    and every number, frame in frames { originals[number].matches(frame) }
}
