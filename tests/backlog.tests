// Works out what a sender has waiting, from the packets that it sends and the reports that it gets.
// It shares only the estimate of how long to wait for a report with the code that it checks.
import mediarepair { FrameId, Sender }
import ../core/route { Route }
import ../core/wire { Header, Label, Report }

// In the order that they have to go.
pub type Work = sound_repair | new_sound | sound_copy | picture_repair | new_picture

pub type PieceId = (FrameId, Int)

data Sending {
  packet_number: Int,
  sent_at: Duration,
  size_limit: Int,
  // This is none once it's been called lost, or if it's a picture or isn't a first sending.
  copy_due: Duration?,
  copy_may_be_late: Bool = false,
  went_unanswered: Bool = false,
}

pub type Backlog {
  copy_delay: Duration?,
  route: Route = Route.new(100ms),
  partly_unsent: Set<FrameId> = Set(),
  ever_sent: Set<PieceId> = Set(),
  // The latest sending of each piece that no report has confirmed.
  unconfirmed: Map<PieceId, Sending> = Map(),
  unreported: Map<Int, PieceId> = Map(),
  newest_reported: Int = -1,
}

pub fn Backlog.new(copy_delay: Duration?) -> Backlog { Backlog { copy_delay } }

pub fn Backlog.note_frame(edit self, id: FrameId) { @partly_unsent.add(id) }

// Returns the kind of work that the packet did.
pub fn Backlog.note_piece(edit self, header: Header, label: Label) -> Work {
  id = FrameId { track: label.content.track(), number: label.number }
  piece: PieceId = (id, header.index)
  var work = if @ever_sent.has(piece) { repair_of(id) } else { first_sending_of(id) }

  // A packet that's pushed out of the sender's log is called lost.
  if @unconfirmed.get(piece) is some(Sending { copy_due: some(due), packet_number, .. })
      and packet_number >= header.oldest_awaited {
    expect header.sent_at >= due
    work = :sound_copy
  }

  @ever_sent.add(piece)
  @unconfirmed[piece] = Sending {
    packet_number: header.packet_number,
    sent_at: header.sent_at,
    size_limit: label.max_packet_size(),
    copy_due: if work is :new_sound {
      @copy_delay.map(delay => header.sent_at + delay)
    } else {
      none
    },
  }

  @unreported[header.packet_number] = piece
  if header.index == label.piece_count - 1 { @partly_unsent.swap_remove(id) }
  work
}

pub fn Backlog.note_new_receiver(edit self) { @route = Route.new(100ms) }

pub fn Backlog.note_report(edit self, report: Report, now: Duration) {
  @note_time(now)
  @route.measure(report.echo, now)
  for run in report.runs {
    @newest_reported = max(@newest_reported, run.last)
    for number in run.first..=run.last {
      if @unreported.swap_remove(number) is some(piece) { @unconfirmed.swap_remove(piece) }
    }
  }
}

// Marks the pieces that have run out of time before any report could say that they were lost.
fn Backlog.note_time(edit self, now: Duration) {
  wait = @route.patience().unanswered
  for _, edit sending in @unconfirmed {
    if sending.packet_number > @newest_reported and now >= sending.sent_at + wait {
      sending.went_unanswered = true
    }
  }
}

// Call this whenever the sender has been asked for a packet. A copy that's once too late may be
// dropped, even if a later frame then comes to depend on it.
pub fn Backlog.review_copies(edit self, now: Duration, is_in_time: fn(FrameId, Int) -> Bool) {
  if @copy_delay is none { return }
  for (id, _), edit sending in @unconfirmed {
    due = sending.copy_due else continue
    if sending.is_lost(now, @route, @newest_reported) { sending.copy_due = none }
    if now >= due and not is_in_time(id, sending.size_limit) { sending.copy_may_be_late = true }
  }
}

fn Sending.is_lost(self, now: Duration, route: Route, newest_reported: Int) -> Bool {
  patience = route.patience()
  wait = if @packet_number < newest_reported { patience.overtaken } else { patience.unanswered }
  now >= @sent_at + wait
}

pub fn Backlog.has_unanswered_sound(edit self, now: Duration) -> Bool {
  @note_time(now)
  @unconfirmed.any((piece, sending) => piece.0.track is :sound and sending.went_unanswered)
}

// The kinds of work that are waiting, for frames that the sender hasn't abandoned.
pub fn Backlog.waiting(edit self, sender: Sender, now: Duration) -> Set<Work> {
  @partly_unsent.retain(id => sender.can_build_on(id))
  @unconfirmed.retain((piece, _) => sender.can_build_on(piece.0))

  var kinds = Set<Work>()
  for id in @partly_unsent { kinds.add(first_sending_of(id)) }
  for (id, _), sending in @unconfirmed {
    if sending.is_lost(now, @route, @newest_reported) { kinds.add(repair_of(id)) }
    if sending.copy_due is some(due) and now >= due and not sending.copy_may_be_late {
      kinds.add(:sound_copy)
    }
  }

  kinds
}

fn repair_of(id: FrameId) -> Work {
  if id.track is :sound { :sound_repair } else { :picture_repair }
}

fn first_sending_of(id: FrameId) -> Work {
  if id.track is :sound { :new_sound } else { :new_picture }
}
