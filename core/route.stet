// What reports have shown of the way to the receiver: how long a packet takes, and what the
// receiver's clock says. Times count from the sender's creation.
import ./flights { Patience }
import ./wire { Due, Echo }

// The two clocks are taken to drift apart by at most one part in this many.
pub const drift_divisor = 5000

// How long the estimate of the receiver's clock outlasts the last report. It may have drifted by
// 12 ms then, and would in the end make every frame seem late.
const clock_lifetime = 1m

// Allows for a lost report, which the next sound frame's report makes up for.
const timeout_margin = 40ms

// The receiver's clock is `offset` ahead, give or take `error`, as of `at`.
type ClockFix { offset: Duration, error: Duration, at: Duration }

type Measured {
  clock: ClockFix,
  // The smoothed arrival time less the sending time, which includes the clocks' offset.
  forward: Duration,
  last_sent_at: Duration,
  last_heard_at: Duration,
}

pub type Route {
  pub readonly round_trip: Duration,
  pub readonly jitter: Duration,
  measured: Measured? = none,
}
  claim @round_trip >= 0s

pub fn Route.new(assumed_round_trip: Duration) -> Route {
  require assumed_round_trip >= 0s

  Route { round_trip: assumed_round_trip, jitter: assumed_round_trip / 2 }
}

// How long a packet is expected to take, with the queues along the way as they are now.
pub fn Route.transit(self) -> Duration {
  measured = @measured else return @round_trip / 2
  max(measured.forward - measured.clock.offset, 0s)
}

pub fn Route.due(self, deadline: Duration, now: Duration) -> Due {
  measured = @measured else return :within(deadline - now - @transit())

  // The queues may have cleared since, so this allows for half of the quickest round trip.
  if now - measured.last_heard_at > clock_lifetime {
    return :within(deadline - now - measured.clock.error)
  }

  :at(deadline + measured.clock.offset)
}

pub fn Route.patience(self) -> Patience {
  Patience {
    overtaken: @round_trip + @jitter * 2 + wire.report_delay,
    unanswered: @round_trip + @jitter * 4 + timeout_margin,
  }
}

// How much later a piece usually arrives if it has to be resent.
pub fn Route.repair_time(self) -> Duration { @patience().overtaken + timeout_margin }

// The next report starts the estimates afresh.
pub fn Route.forget_receiver(edit self) { @measured = none }

// Learns from a report. The round trip is smoothed as in RFC 6298.
pub fn Route.measure(edit self, echo: Echo, now: Duration) {
  // However the clocks stood before, deadlines are now right to within two of this round trip.
  claim every ahead: Duration {
    (there, back) = delays(echo, now, ahead)
    if (old self).is_news(echo) and is_in_range(echo, now) and there >= 0 and back >= 0 {
      @due(0s, now) is :at(time) and (time.micros() - ahead.micros()).abs() <= 2 * (there + back)
    }
  }

  // On a very short link, drift can make the report seem to have been held for longer than it took.
  round_trip = max(now - echo.sent_at - echo.held_for, 0s)
  forward = echo.arrived_at - echo.sent_at
  clock = ClockFix { offset: forward - round_trip / 2, error: round_trip / 2, at: now }
  if @measured is none {
    @round_trip = round_trip
    @jitter = round_trip / 4
    @measured = Measured { clock, forward, last_sent_at: echo.sent_at, last_heard_at: now }
  }

  // A report that's repeated or overtaken would make the link look slower than it is.
  if edit @measured is some(known) and echo.sent_at > known.last_sent_at {
    known.last_sent_at = echo.sent_at
    known.last_heard_at = now
    known.forward += (forward - known.forward) / 8
    @jitter += ((round_trip - @round_trip).abs() - @jitter) / 4
    @round_trip += (round_trip - @round_trip) / 8

    // As in NTP, the quickest trip gives the best fix, since it met the fewest queues. But queues
    // can't explain a difference of more than the whole trip, so then a clock has jumped, as it
    // does when its machine sleeps.
    drift = (now - known.clock.at) / drift_divisor
    has_jumped = (clock.offset - known.clock.offset).abs() > round_trip
    if has_jumped { known.forward = forward }
    if has_jumped or clock.error <= known.clock.error + drift { known.clock = clock }
  }
}

spec fn Route.is_news(self, echo: Echo) -> Bool {
  if @measured is some(known) { echo.sent_at > known.last_sent_at }
}

// The microseconds that a packet and its report each took, if the receiver's clock is so far ahead.
spec fn delays(echo: Echo, now: Duration, ahead: Duration) -> (Int, Int) {
  arrived_at = echo.arrived_at.micros() - ahead.micros()
  (arrived_at - echo.sent_at.micros(), now.micros() - arrived_at - echo.held_for.micros())
}

// These times are under 4,000 years, so no sum of them is clamped.
spec fn is_in_range(echo: Echo, now: Duration) -> Bool {
  [echo.sent_at, echo.arrived_at, echo.held_for, now].all(time => time.micros().abs() < 1 << 57)
}
