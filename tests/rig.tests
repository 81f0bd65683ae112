// Runs a sender and a receiver over a simulated network, and checks NOTES.md's rules from outside,
// against its own record of what was sent.
import mediarepair {
  Delivery, Frame, FrameId, Limits, Options, Price, Receiver, Sender, Stretch, Track,
}
import ../core/wire
import ../demo/network { Channel, Weather }
import ./backlog { Backlog, PieceId, Work }
import ./frames { sender_clock }

const session: u32 = 77
const defaults = Options {}

// This is nowhere near the sender's clock.
fn receiver_clock(time: Duration) -> MonotonicTime { MonotonicTime.distant_past() + 900h + time }

pub unique data Rig {
  sender: Sender,
  receiver: Receiver,
  limits: Limits,
  rate: Int,
  there: Channel,
  back: Channel,
  // How far the receiver's idea of a deadline may be from the truth.
  clock_error: Duration,
  now: Duration = 0s,
  // The sending program sleeps for each of these in turn. If there are none, it keeps to `wake_at`.
  sleeps: List<Duration> = [],
  wakings: Int = 0,
  sent: Map<FrameId, Frame> = Map(),
  // The latest end of any sound that was given, even if it was refused.
  spoken_until: Duration = 0s,
  // When the packets so far will all have left, at the rate.
  link_free_at: Duration = 0s,
  sent_bytes: Int = 0,
  backlog: Backlog,
  // When each piece was sent, and how many of its first sendings are lost, whatever the weather.
  sendings: Map<PieceId, List<Duration>> = Map(),
  doomed: Map<PieceId, Int> = Map(),
  // How many words were repaired while a picture waited for repair.
  words_put_first: Int = 0,
  // These are the current receiver's.
  booted_at: Duration = 0s,
  delivered: Set<FrameId> = Set(),
  played: Set<FrameId> = Set(),
  // Receivers are numbered from 0. Each report is kept with the number of the one that wrote it.
  restarts: Int = 0,
  reports: Map<List<u8>, Int> = Map(),
  newest_heard: Int = 0,
}

pub fn Rig.new(
  there: Weather,
  back: Weather,
  rate: Int,
  seed: Int = 1,
  limits: Limits = Limits {},
  fitting: Bool = false,
  sound_copy_delay: Duration? = none,
  resends_per_picture: Price = defaults.resends_per_picture,
  assumed_round_trip: Duration = defaults.assumed_round_trip,
) -> Rig {
  // Half the difference between the two directions can't be measured. Before the first report, the
  // error is the difference from the trip that the sender assumes.
  unknowable = ((there.delay - back.delay).abs() + there.jitter + back.jitter) / 2
  Rig {
    sender: Sender.new(session, rate, sender_clock(0s), Options {
      limits,
      fitting,
      sound_copy_delay,
      resends_per_picture,
      assumed_round_trip,
    }),
    receiver: Receiver.new(session, receiver_clock(-3s), limits),
    limits,
    rate,
    there: Channel.new(there, seed),
    back: Channel.new(back, seed + 1),
    backlog: Backlog.new(sound_copy_delay),
    clock_error: max(unknowable, (there.delay - assumed_round_trip / 2).abs() + there.jitter) + 1us,
  }
}

fn Rig.receiver_time(self, time: Duration) -> MonotonicTime { receiver_clock(time - @booted_at) }

pub fn Rig.send(edit self, frame: Frame) -> FrameId {
  if frame.content is :sound(stretch) { @spoken_until = max(@spoken_until, stretch.end) }
  id = @sender.send(frame)
  @sent[id] = frame
  @backlog.note_frame(id)
  expect @sender.stored_bytes(id.track) <= @limits.max_bytes(id.track)
  id
}

// From now on, the sender is only called after each of these sleeps.
pub fn Rig.wake_after(edit self, sleeps: [Duration]) {
  @sleeps = copy sleeps

  // A report that waits for the program seems to have taken that much longer.
  @clock_error += (sleeps.max() else 0s) / 2
}

// A program that sleeps is left at its first waking from then on, with the reports passed in.
pub fn Rig.run_until(edit self, end: Duration) {
  if @sleeps.is_empty() { @keep_time_until(end) }
  while @now < end {
    @exchange()
    @sleep_until(@now + @sleeps[@wakings % @sleeps.size])
    @wakings += 1
    @pass_reports()
  }
}

// Goes from event to event, so an end that asked to be woken too late would miss its deadlines.
fn Rig.keep_time_until(edit self, end: Duration) {
  loop {
    @exchange()
    wakes = [
      @sender.wake_at().map(time => time - sender_clock(0s)),
      @next_at_court(),
      @back.next_arrival(),
    ]

    next = wakes.filter_map(time => time).min() else end
    if next >= end { break }
    @now = max(@now, next)
  }

  @now = end
}

fn Rig.sleep_until(edit self, end: Duration) {
  while @next_at_court() is some(next) and next < end {
    @now = max(@now, next)
    @run_court()
  }

  @now = end
}

fn Rig.next_at_court(self) -> Duration? {
  wakes = [@receiver.wake_at().map(time => time - @receiver_time(0s)), @there.next_arrival()]
  wakes.filter_map(time => time).min()
}

fn Rig.run_court(edit self) {
  while @there.arrived(@now) is some(packet) {
    for delivery in @receiver.receive(packet, @receiver_time(@now)) { @check_delivery(delivery) }
  }

  if @receiver.next_packet(@receiver_time(@now)) is some(packet) {
    @back.put(packet, @now)
    @reports[copy packet] = @restarts
  }
}

fn Rig.pass_reports(edit self) {
  while @back.arrived(@now) is some(packet) { @pass_report(packet) }
}

fn Rig.exchange(edit self) {
  @run_court()
  @pass_reports()
  var has_sent_picture = false
  while @sender.next_packet(sender_clock(@now)) is some(borrowed) {
    packet = copy borrowed
    expect packet.size <= @limits.max_packet_size
    @occupy_link(packet.size)
    @review_copies()
    :piece(header, label, _) = wire.decode(packet, session) else {
      @there.put(packet, @now)
      continue
    }

    id = FrameId { track: label.content.track(), number: label.number }
    piece: PieceId = (id, header.index)
    @sendings.get_or_insert(piece, []).push(@now)
    if @sendings[piece].size > (@doomed.get(piece) else 0) { @there.put(packet, @now) }
    work = @backlog.note_piece(header, label)
    pace = if work is :sound_repair | :new_sound { @rate } else { @sender.estimated_rate() }
    expect pace <= @rate
    if work is :sound_repair | :sound_copy | :picture_repair {
      expect @could_serve(id, @arrival(packet.size, pace))
    }

    @check_turn(work)
    if id.track is :picture { has_sent_picture = true } else { expect not has_sent_picture }
  }

  @review_copies()
}

fn Rig.arrival(self, size: Int, pace: Int) -> MonotonicTime {
  sender_clock(@now + (size * 1_000_000).ceil_div(pace) * 1us + @sender.transit())
}

fn Rig.review_copies(edit self) {
  var backlog = replace(edit @backlog, Backlog.new(none))
  pace = @sender.estimated_rate()
  backlog.review_copies(@now, (id, size) => @could_serve(id, @arrival(size, pace)))
  @backlog = backlog
}

pub fn Rig.pass_report(edit self, packet: [u8]) {
  @sender.receive(packet, sender_clock(@now))
  author = @reports[packet]
  if author < @newest_heard { return }
  if author > @newest_heard { @backlog.note_new_receiver() }
  @newest_heard = author
  if wire.decode(packet, session) is :report(report) { @backlog.note_report(report, @now) }
}

// A new receiver may be given the old one's start or the time now. After a reboot, its clock reads
// just what the old one's did at first.
pub type Restart = old_start | new_start | reboot

// Checks the receiver's list, and puts a new receiver in its place.
pub fn Rig.restart(edit self, kind: Restart = :new_start) {
  expect @receiver.missing_sound() == @unheard(@receiver.sound_settled_until())
  if kind is :reboot { @booted_at = @now }
  start = if kind is :new_start { @receiver_time(@now) } else { receiver_clock(-3s) }
  @receiver = Receiver.new(session, start, @limits)
  @delivered = Set()
  @played = Set()
  @restarts += 1
}

// Nothing that should have gone before this work is still waiting.
fn Rig.check_turn(edit self, work: Work) {
  var waiting = @backlog.waiting(@sender, @now)
  if work is :new_sound and @backlog.has_unanswered_sound(@now) {
    waiting.swap_remove(:sound_repair)
  }

  expect waiting.all(other => Int(other) >= Int(work))
  if work is :sound_repair and waiting.has(:picture_repair) { @words_put_first += 1 }
}

// A sender that was idle may catch up by 2 ms, or by 50 ms if its program sleeps.
fn Rig.occupy_link(edit self, size: Size) {
  expect @now >= @link_free_at
  @sent_bytes += size
  time_to_send = (size * 1_000_000).ceil_div(@rate) * 1us
  catch_up = if @sleeps.is_empty() { 2ms } else { 50ms }
  @link_free_at = max(@link_free_at, @now - catch_up) + time_to_send
}

// Whether an arrival meets the deadline of this frame or of one that depends on it. A frame that
// the sender has abandoned doesn't count.
fn Rig.could_serve(self, root: FrameId, arrival: MonotonicTime) -> Bool {
  var chain = Set<FrameId>()
  for number in root.number..@sent.size {
    id = FrameId { track: root.track, number }
    frame = @sent.get(id) else break
    depends = id == root or frame.needs.any(need => chain.has(need))
    if not depends or not @sender.can_build_on(id) { continue }
    if arrival <= frame.deadline { return true }
    chain.add(id)
  }

  false
}

fn Rig.check_delivery(edit self, delivery: Delivery) {
  (id, frame, is_played) = match delivery {
    :play(id, frame) => (id, frame, true)
    :decode_only(id, frame) => (id, frame, false)
  }

  original = @sent[id]
  expect not @delivered.has(id) and original.needs.all(need => @delivered.has(need))
  expect frame == Frame { ..original, deadline: frame.deadline }
  error = (frame.deadline - @receiver_time(0s)) - (original.deadline - sender_clock(0s))
  expect error.abs() <= @clock_error
  expect is_played == (@receiver_time(@now) <= frame.deadline)
  @delivered.add(id)
  if is_played { @played.add(id) }
}

pub fn Rig.share_played(self, track: Track) -> F64 {
  F64(@played.count(id => id.track == track)) / F64(@sent.count((id, _) => id.track == track))
}

// The time that wasn't played, up to a time.
pub fn Rig.unheard(self, until: Duration) -> List<Stretch> {
  var stretches = List<Stretch>(), heard_until = 0s
  for id, frame in @sent {
    :sound(stretch) = frame.content else continue
    if not @played.has(id) or stretch.start >= until { continue }
    if heard_until < stretch.start {
      stretches.push(Stretch { start: heard_until, end: stretch.start })
    }

    heard_until = stretch.end
  }

  if heard_until < until { stretches.push(Stretch { start: heard_until, end: until }) }
  stretches
}

// Closes the hearing, and checks the clerk's list both as it stands and in the end.
pub fn Rig.finish(take self) -> List<Stretch> {
  expect @receiver.missing_sound() == @unheard(@receiver.sound_settled_until())
  @sender.close()
  @run_until(@now + 60s)
  expect @sender.is_finished() and @receiver.stored_bytes() == 0

  // The sender never ends up offering a frame that this receiver doesn't have.
  for id, _ in @sent { expect @delivered.has(id) or not @sender.can_build_on(id) }
  missing = @unheard(@spoken_until)
  expect @receiver.missing_sound() == missing
  receiver = take @receiver
  expect receiver.close() == :complete(missing)
  missing
}
