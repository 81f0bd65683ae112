// Reads from one receiver's reports how much the link is delivering, and whether it's overloaded.
// The reports are gathered into rounds, and each round gives a reading.
import ./flights { Confirmed }
import ./route { drift_divisor }
import ./wire { Echo }

const round_length = 100ms

// The least delay of this many rounds is taken to have met no queue. That's long enough for a queue
// of a second to drain, and a longer route is only mistaken for a queue until then.
const remembered_rounds = 50

// An average over longer than this, as when reports were lost, may hide that the link has narrowed.
const longest_average = 1s

// A smaller rise in the delay may be chance.
const least_rise = 10ms

// A packet's delay is its arrival time less its sending time, which includes the clocks' offset.
type Round {
  least_delay: Duration,
  // From the last arrival of the round before to its own, on the receiver's clock.
  span: Duration,
  tally: Tally,
}

// A packet is expected once it or a later one has arrived, so one that's only slow evens out.
type Tally { bytes: Size = 0, arrived: Size = 0, expected: Size = 0, overtaken_by: Duration = 0s }

pub data Reading {
  // In bytes a second.
  delivered: Size = 0,
  // How long even the round's quickest packet was held up.
  queue: Duration = 0s,
  // The most that a packet has lately been overtaken by. A queue keeps them in order.
  jitter: Duration = 0s,
  // Whether more is going in than is coming out, so that `delivered` is all that the link carries.
  is_overfull: Bool = false,
  // Whether heavy loss has lasted for about a second.
  is_lossy: Bool = false,
  // Whether the least delay has just risen. A queue that grows very slowly shows only in that.
  has_crept: Bool = false,
}

type Latest { echo: Echo, round_began: Duration, span_began: Duration, least_delay: Duration? }

pub type Gauge {
  rounds: List<Round> = [],
  tally: Tally = Tally {},
  latest: Latest? = none,
  least_delay: Duration = 0s,
  // How far that has risen since a reading last said so, beyond what drift explains.
  creep: Duration = 0s,
}

pub fn Gauge.new() -> Gauge { Gauge {} }

// Takes a report, and returns a reading if it ends a round.
pub fn Gauge.note_report(edit self, confirmed: Confirmed, echo: Echo, now: Duration) -> Reading? {
  @tally.bytes += confirmed.burst?.bytes else 0
  @tally.arrived += confirmed.count
  @tally.expected += confirmed.expected
  if @latest is none or @has_clock_jumped(echo, now) {
    latest = Latest {
      echo,
      round_began: now,
      span_began: echo.arrived_at,
      least_delay: delay_of(echo),
    }

    self = Gauge { latest, least_delay: delay_of(echo) }
  }

  edit latest = try @latest
  is_stale = echo.arrived_at <= latest.echo.arrived_at and echo.sent_at <= latest.echo.sent_at
  if is_stale { return none }
  @tally.overtaken_by = max(@tally.overtaken_by, latest.echo.sent_at - echo.sent_at)
  @creep -= max(@least_delay - delay_of(echo), 0s)
  @least_delay = min(@least_delay, delay_of(echo))
  least_delay = min(latest.least_delay else delay_of(echo), delay_of(echo))
  if now - latest.round_began < round_length {
    latest = Latest { ..latest, echo, least_delay }
    return none
  }

  span = echo.arrived_at - latest.span_began
  latest = Latest { echo, round_began: now, span_began: echo.arrived_at, least_delay: none }
  @end_round(least_delay, span)
}

fn Gauge.end_round(edit self, least_delay: Duration, span: Duration) -> Reading? {
  if @rounds.size == remembered_rounds { _ = @rounds.remove(0) }
  @rounds.push(Round { least_delay, span, tally: replace(edit @tally, Tally {}) })
  quickest = (try @rounds.min_by(round => round.least_delay)).least_delay
  @creep = max(@creep + (quickest - @least_delay) - span / drift_divisor, 0s)
  @least_delay = quickest
  reading = try @reading()
  if reading.has_crept { @creep = 0s }
  reading
}

// When the echoed packet would have been sent, to arrive when it did without being held up.
pub fn Gauge.cleared_at(self, echo: Echo) -> Duration { echo.arrived_at - @least_delay }

fn delay_of(echo: Echo) -> Duration { echo.arrived_at - echo.sent_at }

// No queue can have held a packet for longer than it's been since it was sent.
fn Gauge.has_clock_jumped(self, echo: Echo, now: Duration) -> Bool {
  @rounds.last() is some(last) and delay_of(echo) - last.least_delay > now - echo.sent_at
}

fn Gauge.reading(self) -> Reading? {
  [.., previous, last] = @rounds else return none
  bytes = previous.tally.bytes + last.tally.bytes
  recent = @rounds.last_items(12)
  Reading {
    delivered: rate_of(bytes, max(previous.span + last.span, round_length)),
    queue: last.least_delay - @least_delay,
    jitter: (try @rounds.max_by(round => round.tally.overtaken_by)).tally.overtaken_by,
    is_overfull: last.least_delay - previous.least_delay > least_rise
      or lose_heavily(recent.last_items(4)),
    is_lossy: recent.size == 12 and recent.chunks(4).all(lose_heavily),
    has_crept: @creep > least_rise,
  }
}

// In bytes a second. This is zero if the time is too long to say anything of the link as it is now.
pub fn rate_of(bytes: Size, time: Duration) -> Size {
  require time > 0s

  if time > longest_average { 0 } else { bytes * 1_000_000 / time.micros() }
}

// Whether more than 15% of their packets were lost.
fn lose_heavily(rounds: [Round]) -> Bool {
  rounds.sum(round => round.tally.arrived) * 100 < 85 * rounds.sum(round => round.tally.expected)
}
