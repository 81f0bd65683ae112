// The sending end. It stores frames, paces their packets, and repairs what's worth repairing.
//
// This file has the calls that users make. dispatch.stet chooses and writes each packet, and
// sender_specs.stet has what only proofs use.
part dispatch, sender_specs

import ./flights { Flight, Flights }
import ./inbox { BadPacket }
import ./link { Link }
import ./media { Frame, FrameId, Limits, Track }
import ./outbox { Counts, Refused }
import ./pacer { Pacer, Rate }
import ./peer { Peer }
import ./planner { Planner, could_serve, is_timely_copy, timely_piece_could_serve }
import ./policy { Price }
import ./route { Route }
import ./schedule { Schedule }
import ./script { Script, end_of, is_sound_in_order }
import ./speech { Speech }
import ./stores { Stores }
import ./wire { Header, Status }
import ./allowance
import ./statuses

pub data Options {
  limits: Limits = Limits {},
  // Used until the first report comes back.
  assumed_round_trip: Duration = 100ms,
  // How many packets may be waiting to be resent, for each picture that they would rescue.
  resends_per_picture: Price = 4,
  // Whether to learn from reports what the link carries, and keep to that as well as to the rate.
  fitting: Bool = false,
  // If this is set, each packet of sound is sent again so long after its first sending, unless it's
  // been confirmed or resent by then, or would be too late.
  sound_copy_delay: Duration? = none,
} where assumed_round_trip >= 0s and (sound_copy_delay else 0s) >= 0s

// When it's `ending`, every frame is settled, and the receiver has been told but hasn't answered.
type Phase = open | closed | ending | finished

pub unique type Sender {
  internal readonly session: u32,
  origin: MonotonicTime,
  stores: Stores,
  schedule: Schedule,
  route: Route,
  copy_delay: Duration?,
  peer: Peer = Peer.new(),
  speech: Speech = Speech.new(),
  flights: Flights,
  planner: Planner,
  sound_sent_until: Duration = 0s,
  // The latest end of any sound that was given before the close, even if it was refused.
  spoken_until: Duration = 0s,
  phase: Phase = :open,
  packet: List<u8> = [],
  limits: ProofOnly<Limits>,
}
  // Each track's store keeps within the limits that the caller gave.
  claim @stores.sound.max_frames == @limits.max_frames
    and @stores.sound.max_bytes == @limits.max_sound_bytes
  claim @stores.pictures.max_frames == @limits.max_frames
    and @stores.pictures.max_bytes == @limits.max_picture_bytes
  claim @stores.sound.track is :sound and @stores.pictures.track is :picture
  claim is_sound_in_order(@stores.sound.given) and @sound_sent_until == @script().sound_end()
  claim @sound_sent_until <= @spoken_until
  claim if @phase is :ending { @stores.sound.frames.size == 0 }

// Both ends need the same session number and limits. Choose a new number for each sender.
pub fn Sender.new(
  session: u32,
  rate: Rate,
  now: MonotonicTime,
  options: Options = Options {},
) -> Sender {
  claim result.limits == options.limits
  claim result.copy_delay == options.sound_copy_delay
  claim result.schedule.pacer.rate == rate and result.schedule.is_fitting() == options.fitting
  claim result.session == session
    and result.script() == Script { sound: [], pictures: [], spoken_until: 0s, is_closed: false }

  limits = options.limits

  // The log has room for every piece's sendings in flight, and as much again for lost ones.
  sendings = if options.sound_copy_delay is none { 1 } else { 2 }
  max_bytes = limits.max_sound_bytes + limits.max_picture_bytes
  max_pieces = max_bytes / (limits.max_packet_size / 2) + 2 * limits.max_frames
  Sender {
    session,
    origin: now,
    stores: Stores.new(limits),
    schedule: Schedule.new(rate, options.fitting),
    route: Route.new(options.assumed_round_trip),
    copy_delay: options.sound_copy_delay,
    flights: Flights.new(2 * sendings * max_pieces),
    planner: Planner.new(options.resends_per_picture),
    limits: proof_only(limits),
  }
}

// Queues a frame. If the store is full, its oldest frames are given up to make room. A frame that
// needs one which was given up is given up at once, and `can_build_on` then says so.
//
// Sound has to be sent in order. Any time that no frame covers is listed as missing, so cover a
// pause with a frame that has no bytes. Sound that's refused is listed too, unless it's given
// again.
pub fn Sender.send(edit self, take frame: Frame) -> FrameId fails Refused {
  claim @spoken_until
    == if (old frame).content is :sound(stretch) and old @phase is :open {
      max(old @spoken_until, stretch.end)
    } else {
      old @spoken_until
    }

  claim if fails {
    identical(self, Sender { ..old self, spoken_until: @spoken_until })
  }

  claim if succeeds {
    not (old self).script().is_closed
      and result.track == (old frame).content.track()
      and result.number == (old self).script().count(result.track)
      and @script().frame(result.track, result.number) is some(original)
      and original.matches(old frame)
      and original.deadline == (old frame).deadline - @origin
      and @script()
        == Script { ..(old self).script().with_frame(original), spoken_until: @spoken_until }
  }

  claim if (old frame).content is :picture {
    (size, need_count) = (old frame.bytes.size, old frame.needs.size)
    identical(self, Sender { ..old self, stores: @stores })
      and identical(@stores.sound, old @stores.sound)
      and if succeeds or fails :too_large {
        outbox.allows_needs(old @stores.pictures.max_packet_size, need_count)
      }
      and if (old @stores.pictures).has_room(size, need_count) {
        not fails :too_large
          and if succeeds {
            @stores.pictures.has_gained(old @stores.pictures, size, need_count)
          }
      }
  }

  Frame { content, bytes, deadline, needs } = take frame
  track = content.track()
  if @phase is not :open { fail Refused.closed }
  if content is :sound(stretch) {
    @spoken_until = max(@spoken_until, stretch.end)
    if stretch.start < @sound_sent_until { fail Refused.sound_overlaps }
  }

  if needs.any(need => need.track != track) { fail Refused.unknown_need }

  deadline_here = deadline - @origin
  size = bytes.size
  number = @stores.of(track).add(content, bytes, deadline_here, needs.map(need => need.number))
  if content is :sound(stretch) {
    @sound_sent_until = stretch.end
    @speech.note(stretch, size, @stores.sound.max_packet_size)
  }

  FrameId { track, number }
}

// Whether this frame is worth needing: it has been delivered, or it will be repaired if it's lost.
pub fn Sender.can_build_on(self, id: FrameId) -> Bool {
  @stores.of(id.track).can_build_on(id.number)
}

// Whether the track's next frame should be self-contained, because it's the first or because the
// newest one can't be built on. Ask just before encoding each frame.
pub fn Sender.wants_fresh(self, track: Track) -> Bool {
  // Without reports, a chain of sound would be resent whole for as long as it grew.
  @stores.of(track).wants_fresh() or (track is :sound and @flights.are_reports_missing())
}

// How many bytes the next picture may have, if it's given at once. Zero means skip it. Such a
// picture pushes nothing out of the store, and is predicted to arrive by its deadline. Needs take
// room too, so an encoder may be allowed more if it says how many the picture has at most.
pub fn Sender.picture_allowance(
  self,
  now: MonotonicTime,
  deadline: MonotonicTime,
  max_needs: u16 = 1024,
) -> Size {
  if @phase is not :open { return 0 }
  allowance.picture_allowance(
    @stores,
    @speech,
    @copy_delay is not none,
    @fitted_link(),
    @route,
    @schedule.alarm,
    now - @origin,
    deadline - @origin,
    max_needs,
  )
}

// Returns a packet to pass to the receiver, if one is due. It's valid until the next call. Call it
// until it returns none, after each `send` or `receive`, and at `wake_at` or at least every 50 ms.
pub fn Sender.next_packet(edit self, now: MonotonicTime) -> edit [u8]? {
  @notice_losses(now - @origin)
  has_packet = @write_packet(now - @origin)
  @schedule.expect_call(@next_work_at(), now - @origin)
  if not has_packet { return none }
  @packet[..]
}

// Takes a packet from the receiver. One that's refused changes nothing, so it's safe to carry on.
// One from a receiver that has since been replaced is ignored.
pub fn Sender.receive(edit self, packet: [u8], now: MonotonicTime) fails BadPacket {
  claim @script() == (old self).script()
  claim @schedule.pacer.rate == old @schedule.pacer.rate
    and @schedule.pacer.free_at == old @schedule.pacer.free_at

  time = now - @origin
  decoded = wire.decode(packet, @session) catch _ { fail BadPacket.damaged }
  :report(report) = decoded else fail BadPacket.inconsistent
  is_possible = 0s <= report.echo.sent_at <= statuses.latest_date(time)
    and report.echo.held_for >= 0s
    and report.runs.all(run => run.last < @flights.next_number())
  if not is_possible { fail BadPacket.inconsistent }

  match @peer.identify(report, time) {
    :current => {}
    :predecessor => return
    :successor => {
      @route.forget_receiver()
      @schedule.forget_receiver()
      @stores.sound.forget_receiver()
      @stores.pictures.forget_receiver()
    }
  }

  @route.measure(report.echo, time)
  confirmed = @flights.read_report(report.runs, flight => @stores.record(flight, :arrived))
  @schedule.note_report(confirmed, report.echo, time)
  @stores.sound.release()
  @stores.pictures.release()
  if report.has_ended and @phase is :ending { @phase = :finished }
  @schedule.expect_call(@next_work_at(), time)
}

// When to call `next_packet` again if nothing else happens, or none once the sender has finished.
// The time may already have passed.
pub fn Sender.wake_at(self) -> MonotonicTime? {
  if @phase is :finished { none } else { @origin + @next_work_at() }
}

// The sender never goes faster than this, and only goes slower if it's fitting. A higher rate takes
// effect at once, at least for sound, so ask `wake_at` again.
pub fn Sender.set_rate(edit self, rate: Rate) {
  claim @schedule.pacer.rate == rate

  @schedule.set_rate(rate)
}

// How many bytes a second the link is thought to carry, up to the caller's rate. With fitting off,
// it's that rate.
pub fn Sender.estimated_rate(self) -> Rate {
  claim min(@speech.need(), @schedule.pacer.rate) <= result <= @schedule.pacer.rate
  claim if not @schedule.is_fitting() { result == @schedule.pacer.rate }

  @fitted_link().rate
}

pub fn Sender.round_trip(self) -> Duration { @route.round_trip }

// How long a packet is predicted to take to reach the receiver.
pub fn Sender.transit(self) -> Duration { @route.transit() }

pub fn Sender.counts(self, track: Track) -> Counts { @stores.of(track).counts }

// What the track's frames count for against its limit.
pub fn Sender.stored_bytes(self, track: Track) -> Int {
  claim @stores.of(track).frames.items().sum(frame => frame.bytes.size)
    <= result
    <= @limits.max_bytes(track)

  @stores.of(track).used_bytes
}

// Says that there are no more frames. Keep passing packets until `is_finished`, or until you give
// up.
pub fn Sender.close(edit self) {
  if @phase is :open { @phase = :closed }
}

// Whether the receiver has confirmed the end, so that its list of missing sound is complete.
pub fn Sender.is_finished(self) -> Bool { @phase is :finished }
