// Works out what a sender has waiting, from the packets that it sends and the reports that it gets.
// It shares only the estimate of how long to wait for a report with the code that it checks.
import mediarepair { FrameId, Sender }
import ../core/link { Link }
import ../core/wire { Header, Label, Report }

// In the order that they have to go.
pub type Work = sound_repair | new_sound | picture_repair | new_picture

type PieceId = (FrameId, Int)

data Sending { packet_number: Int, sent_at: Duration, went_unanswered: Bool = false }

pub type Backlog {
  link: Link = Link.new(1, 100ms),
  partly_unsent: Set<FrameId> = Set(),
  ever_sent: Set<PieceId> = Set(),
  // The latest copy of each piece that no report has confirmed.
  unconfirmed: Map<PieceId, Sending> = Map(),
  unreported: Map<Int, PieceId> = Map(),
  newest_reported: Int = -1,
}

pub fn Backlog.new() -> Backlog { Backlog {} }

pub fn Backlog.note_frame(edit self, id: FrameId) { @partly_unsent.add(id) }

// Returns the kind of work that the packet did.
pub fn Backlog.note_piece(edit self, header: Header, label: Label) -> Work {
  id = FrameId { track: label.content.track(), number: label.number }
  piece: PieceId = (id, header.index)
  work = if @ever_sent.has(piece) { repair_of(id) } else { first_sending_of(id) }
  @ever_sent.add(piece)
  @unconfirmed[piece] = Sending { packet_number: header.packet_number, sent_at: header.sent_at }
  @unreported[header.packet_number] = piece
  if header.index == label.piece_count - 1 { @partly_unsent.swap_remove(id) }
  work
}

pub fn Backlog.note_new_receiver(edit self) { @link = Link.new(1, 100ms) }

pub fn Backlog.note_report(edit self, report: Report, now: Duration) {
  @note_time(now)
  @link.measure(report.echo, now)
  for run in report.runs {
    @newest_reported = max(@newest_reported, run.last)
    for number in run.first..=run.last {
      if @unreported.swap_remove(number) is some(piece) { @unconfirmed.swap_remove(piece) }
    }
  }
}

// Marks the pieces that have run out of time before any report could say that they were lost.
fn Backlog.note_time(edit self, now: Duration) {
  wait = @link.patience().unanswered
  for _, edit sending in @unconfirmed {
    if sending.packet_number > @newest_reported and now >= sending.sent_at + wait {
      sending.went_unanswered = true
    }
  }
}

pub fn Backlog.has_unanswered_sound(edit self, now: Duration) -> Bool {
  @note_time(now)
  @unconfirmed.any((piece, sending) => piece.0.track is :sound and sending.went_unanswered)
}

// The kinds of work that are waiting, for frames that the sender hasn't abandoned.
pub fn Backlog.waiting(edit self, sender: Sender, now: Duration) -> Set<Work> {
  @partly_unsent.retain(id => sender.can_build_on(id))
  @unconfirmed.retain((piece, _) => sender.can_build_on(piece.0))

  var kinds = Set<Work>()
  for id in @partly_unsent { kinds.add(first_sending_of(id)) }
  patience = @link.patience()
  for (id, _), sending in @unconfirmed {
    is_overtaken = sending.packet_number < @newest_reported
    wait = if is_overtaken { patience.overtaken } else { patience.unanswered }
    if now >= sending.sent_at + wait { kinds.add(repair_of(id)) }
  }

  kinds
}

fn repair_of(id: FrameId) -> Work {
  if id.track is :sound { :sound_repair } else { :picture_repair }
}

fn first_sending_of(id: FrameId) -> Work {
  if id.track is :sound { :new_sound } else { :new_picture }
}
