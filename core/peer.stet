// Which receiver the sender is talking to. A new one may take the old one's place at any time, and
// the old one's reports may still come after that.
import ./wire { ReceiverId, Report }

pub type Author = current | successor | predecessor

type Known { id: ReceiverId, first_heard_at: Duration }

pub type Peer { known: Known? = none, latest_join: Duration = 0s }

pub fn Peer.new() -> Peer { Peer {} }

// Says who wrote a report. A successor is the current receiver from then on.
pub fn Peer.identify(edit self, report: Report, now: Duration) -> Author {
  var author = Author.current
  if @known is some(known) {
    if report.author == known.id { return :current }

    // A successor nearly always joins later. If its first packet was a straggler, it's known by
    // answering a packet that was sent after every predecessor had gone.
    is_newer = report.author.joined_at > @latest_join or report.echo.sent_at > known.first_heard_at
    if not is_newer { return :predecessor }
    author = :successor
  }

  @known = Known { id: report.author, first_heard_at: now }
  @latest_join = max(@latest_join, report.author.joined_at)
  author
}
