// The receiving end. It delivers frames, reports which packets arrived, and keeps the clerk's list.
import ./arrivals { Arrivals }
import ./history {
  has_needs_first, has_no_repeats, hides_nothing, id_of, is_exact, is_judged_at, plays,
}
import ./inbox { BadPacket, Inbox }
import ./ledger { Ledger }
import ./media { Delivery, Limits, PacketSize, Stretch, Track }
import ./script { Script, is_sound_in_order }
import ./wire { Echo, Header, Label, ReceiverId, Report, Status }

// The clerk's final list. If the sender's last word never came, the list is exact up to the time
// that's given, no sound after that was delivered, and this end can't know how much there was.
pub type MissingSound = complete(List<Stretch>) | cut_off(List<Stretch>, Duration)

pub unique type Receiver {
  internal readonly session: u32,
  // When the first packet left and arrived, each by that end's clock.
  joined_at: Duration? = none,
  origin: MonotonicTime,
  max_packet_size: PacketSize,
  sound: Inbox,
  pictures: Inbox,
  ledger: Ledger = Ledger.new(),
  sound_sent_until: Duration = 0s,
  arrivals: Arrivals = Arrivals.new(),
  owed: OwedReport? = none,
  packet: List<u8> = [],
  // Whether the sender has closed, and all its frames are settled.
  pub readonly has_ended: Bool = false,
}
  claim @sound.track is :sound and @pictures.track is :picture
  // No frame is handed out twice, or before any frame that it needs.
  claim every track: Track {
    has_no_repeats(@handed_out(track)) and has_needs_first(@handed_out(track))
  }
  // Whatever packets it's given, no sound that went unplayed is left off the list.
  claim hides_nothing(@ledger.missing, @ledger.settled_until, @sound.handed_out)

// All of a track's frames that `receive` has returned, in order.
internal spec fn Receiver.handed_out(self, track: Track) -> [Delivery] {
  if track is :sound { @sound.handed_out } else { @pictures.handed_out }
}

// Whether all that it knows is true of this script. That's so at first, and stays so as long as
// each packet that it can decode is one that the script allows.
internal spec fn Receiver.follows(self, script: Script) -> Bool {
  @sound.agrees_with(@ledger, script)
    and @pictures.follows(script)
    and if @has_ended {
      script.is_closed
        and @sound_sent_until == @ledger.settled_until == script.spoken_until
        and script.sound_end() <= script.spoken_until
    } else {
      max(@sound_sent_until, @ledger.settled_until) <= script.sound_end()
    }
}

// When a report is due, and when the latest packet left and arrived.
type OwedReport { due: MonotonicTime, sent_at: Duration, arrived_at: MonotonicTime }

// Both ends need the same session number and limits. Choose a new number for each sender.
pub fn Receiver.new(session: u32, now: MonotonicTime, limits: Limits = Limits {}) -> Receiver {
  claim result.session == session
  claim every track: Track { result.handed_out(track) == [] }
  claim every script: Script {
    if is_sound_in_order(script.sound) { result.follows(script) }
  }

  Receiver {
    session,
    origin: now,
    max_packet_size: limits.max_packet_size,
    sound: Inbox.new(:sound, limits),
    pictures: Inbox.new(:picture, limits),
  }
}

// Takes a packet from the sender, and returns the frames that it makes ready, each after its needs.
// A packet that's refused is as good as lost, so it's safe to carry on.
pub fn Receiver.receive(edit self, packet: [u8], now: MonotonicTime) -> List<Delivery>
    fails BadPacket {
  spec returned = if succeeds { result } else { [] }

  claim every delivery in returned { is_judged_at(delivery, now) }
  claim every track: Track {
    @handed_out(track)
      == (old self).handed_out(track) + returned.filter(delivery => id_of(delivery).track == track)
  }

  // A list that's cut off reaches as far as any sound that it was told of.
  claim @sound_sent_until >= old @sound_sent_until
  claim if succeeds {
    match wire.decode(packet, @session) {
      :piece(_, label, _) => if label.content is :sound(stretch) {
        @sound_sent_until >= stretch.end
      }
      :status(status) => @sound_sent_until >= status.sound_sent_until
      :report(_) => false
    }
  }

  claim every script: Script {
    is_truthful = if wire.decode(packet, @session) returns said {
      script.allows(said)
    } else {
      true
    }

    if (old self).follows(script) and is_truthful { @follows(script) }
  }

  decoded = wire.decode(packet, @session) catch _ { fail BadPacket.damaged }
  match take decoded {
    :piece(header, label, bytes) => @receive_piece(header, label, bytes, now)
    :status(status) => {
      @receive_status(status, now)
      []
    }
    :report(_) => fail BadPacket.inconsistent
  }
}

fn Receiver.receive_piece(
  edit self,
  header: Header,
  take label: Label,
  bytes: [u8],
  now: MonotonicTime,
) -> List<Delivery> {
  claim every script: Script {
    if (old self).follows(script) and script.allows(:piece(header, label, bytes)) {
      @follows(script)
    }
  }

  joined_at = @join(header.sent_at, now)
  number = label.number
  content = label.content
  deadline = match header.due {
    :at(time) => @origin + (time - joined_at)
    :within(time) => now + time
  }

  edit track = if content is :picture { @pictures } else { @sound }
  track.settle(header.floor, edit @ledger)
  track.add_piece(label, header.index, bytes, deadline)
  deliveries = track.deliver_from(number, now)
  track.settle(header.floor, edit @ledger)
  if content is :sound(stretch) { @sound_sent_until = max(@sound_sent_until, stretch.end) }
  @arrivals.add(header.packet_number)
  @arrivals.forget_before(header.oldest_awaited)
  @owe_report(header.sent_at, now)
  deliveries
}

fn Receiver.receive_status(edit self, status: Status, now: MonotonicTime) {
  claim every script: Script {
    if (old self).follows(script) and script.allows_status(status) { @follows(script) }
  }

  _ = @join(status.sent_at, now)
  @sound.settle(status.sound_floor, edit @ledger)
  @pictures.settle(status.picture_floor, edit @ledger)
  @ledger.miss_until(status.sound_settled_until)
  @sound_sent_until = max(@sound_sent_until, status.sound_sent_until)
  @has_ended = @has_ended or status.has_ended
  @owe_report(status.sent_at, now)
}

// Until the sender hears from a new receiver, its deadlines are on the old one's clock. Each sets
// its count of time by the sender's, so that those are nearly right for it too. Returns what the
// count was at the origin.
fn Receiver.join(edit self, sent_at: Duration, now: MonotonicTime) -> Duration {
  if @joined_at is some(time) { return time }
  @joined_at = sent_at
  @origin = now
  sent_at
}

fn Receiver.owe_report(edit self, sent_at: Duration, now: MonotonicTime) {
  @owed = OwedReport { due: @wake_at() else (now + wire.report_delay), sent_at, arrived_at: now }
}

// Returns a packet to pass to the sender, if one is due. It's valid until the next call.
pub fn Receiver.next_packet(edit self, now: MonotonicTime) -> edit [u8]? {
  owed = try @owed
  if now < owed.due { return none }
  joined_at = @joined_at else panic("a report is only owed for a packet")
  author = ReceiverId { joined_at, clock_reading: @origin - MonotonicTime.distant_past() }
  echo = Echo {
    sent_at: owed.sent_at,
    arrived_at: joined_at + (owed.arrived_at - @origin),
    held_for: now - owed.arrived_at,
  }

  report = Report { author, echo, runs: @arrivals.newest_first(), has_ended: @has_ended }
  wire.put_report(edit @packet, @session, report, @max_packet_size)
  @owed = none
  @packet[..]
}

// When `next_packet` will have a packet, or none if that takes another `receive`.
pub fn Receiver.wake_at(self) -> MonotonicTime? { @owed?.due }

// The sound that wasn't delivered in time, up to `sound_settled_until`. Nothing is ever taken off
// the list, though its last stretch may grow.
pub fn Receiver.missing_sound(self) -> [Stretch] {
  claim hides_nothing(result, @sound_settled_until(), @handed_out(:sound))
  claim every script: Script {
    if @follows(script) {
      is_exact(result, @sound_settled_until(), @handed_out(:sound))
    }
  }

  @ledger.missing
}

pub fn Receiver.sound_settled_until(self) -> Duration { @ledger.settled_until }

// What the frames that are waiting for pieces or needs count for against the limits.
pub fn Receiver.stored_bytes(self) -> Int { @sound.held_bytes + @pictures.held_bytes }

// Gives up on whatever is still to come, and returns the clerk's list.
pub fn Receiver.close(take self) -> MissingSound {
  spec heard = (old self).handed_out(:sound)

  claim match result {
    :complete(missing) => old @has_ended and hides_nothing(missing, old @sound_sent_until, heard)
    :cut_off(missing, until) =>
      not old @has_ended and until >= old @sound_sent_until and hides_nothing(missing, until, heard)
  }

  claim every script: Script {
    if (old self).follows(script) {
      match result {
        :complete(missing) => script.is_closed and is_exact(missing, script.spoken_until, heard)
        :cut_off(missing, until) => until <= script.sound_end()
          and is_exact(missing, until, heard)
          and every time: Duration {
            if plays(heard, time) { time < until }
          }
      }
    }
  }

  @sound.settle_all(edit @ledger)
  @ledger.miss_until(@sound_sent_until)
  if @has_ended {
    :complete(@ledger.missing)
  } else {
    :cut_off(@ledger.missing, @ledger.settled_until)
  }
}
