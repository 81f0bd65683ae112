// What the sender knows of the link: when it's free, how long a packet takes, and what the
// receiver's clock says. Times count from the sender's creation.
import ./flights { Patience }
import ./wire { Due, Echo }

// In bytes a second, counting this package's headers but not those of UDP and IP.
pub type Rate = Int where it >= 1

// A frame, and the headers of all its packets.
pub type ByteTotal = Int where 0 <= it <= 1 << 40

// Timers fire late, so a sender that was idle may catch up by this much.
const burst = 2ms

// A program that's late for `wake_at` may make up for the time that it lost, up to this much.
const longest_sleep = 50ms

// The two clocks are taken to drift apart by at most one part in this many.
pub const drift_divisor = 5000

// How long the estimate of the receiver's clock outlasts the last report. It may have drifted by
// 12 ms then, and would in the end make every frame seem late.
const clock_lifetime = 1m

// Allows for a lost report, which the next sound frame's report makes up for.
const timeout_margin = 40ms

// The receiver's clock is `offset` ahead, give or take `error`, as of `at`.
type ClockFix { offset: Duration, error: Duration, at: Duration }

type Measured {
  clock: ClockFix,
  // The smoothed arrival time less the sending time, which includes the clocks' offset.
  forward: Duration,
  last_sent_at: Duration,
  last_heard_at: Duration,
}

pub type Link {
  pub readonly rate: Rate,
  // When the last packet began to leave, and its size.
  last_start: Duration = 0s,
  last_size: ByteTotal = 0,
  pub readonly free_at: Duration = 0s,
  // When the program should next ask for a packet, once it has begun to.
  pub readonly call_due: Duration? = none,
  pub readonly round_trip: Duration,
  pub readonly jitter: Duration,
  measured: Measured? = none,
}
  claim @round_trip >= 0s and @free_at >= 0s and @last_start >= 0s

pub fn Link.new(rate: Rate, assumed_round_trip: Duration) -> Link {
  require assumed_round_trip >= 0s

  Link { rate, round_trip: assumed_round_trip, jitter: assumed_round_trip / 2 }
}

pub fn time_to_send(bytes: ByteTotal, rate: Rate) -> Duration {
  (bytes * 1_000_000).ceil_div(rate) * 1us
}

// Work that has only come to light now doesn't make the program any later than it was.
pub fn Link.expect_call(edit self, time: Duration, now: Duration) {
  claim if @is_call_late(now) { (old self).is_call_late(now) }

  @call_due = max(time, min(@call_due else now, now))
}

pub fn Link.is_call_late(self, now: Duration) -> Bool { @earliest_start(now) < now - burst }

// A packet that's sent now may be charged to the link's idle time from here on. It still only
// leaves now, so that's when predictions count from.
pub fn Link.earliest_start(self, now: Duration) -> Duration {
  (@call_due else now).clamp(now - longest_sleep, now - burst)
}

// How much of the link's time a late call can make up at once, beyond what any call can.
pub fn Link.time_owed(self, now: Duration) -> Duration {
  max(now - burst - max(@free_at, @earliest_start(now)), 0s)
}

pub fn Link.occupy(edit self, bytes: ByteTotal, now: Duration) {
  claim if now >= old @free_at { @has_taken(bytes, old self, now) }

  @last_start = max(@free_at, @earliest_start(now))
  @last_size = bytes
  @free_at = @last_start + time_to_send(bytes, @rate)
}

// Whether a packet of this size went only once the link was free, and now holds it for as long as
// the rate calls for. It may catch up by 2 ms, or by 50 ms if the call was late. The longest
// Duration stands for forever.
pub spec fn Link.has_taken(self, bytes: Int, before: Link, now: Duration) -> Bool {
  catch_up = if before.call_due is some(time) and time < now { 50ms } else { 2ms }
  held_for = @free_at.micros() - max(before.free_at, now - catch_up).micros()
  now >= before.free_at
    and @rate == before.rate
    and (@free_at.micros() == 1 << 60 or bytes * 1_000_000 <= held_for * @rate)
}

// A higher rate applies to the last packet too, and a lower one only to those that follow.
pub fn Link.set_rate(edit self, rate: Rate) {
  @rate = rate
  @free_at = min(@free_at, @last_start + time_to_send(@last_size, @rate))
}

// The same link, for packets that have to keep to a second rate and wait as well.
pub fn Link.slowed(self, rate: Rate, free_at: Duration) -> Link {
  Link { ..self, rate: min(@rate, rate), free_at: max(@free_at, free_at) }
}

// How long a packet is expected to take, with the queues along the way as they are now.
pub fn Link.transit(self) -> Duration {
  measured = @measured else return @round_trip / 2
  max(measured.forward - measured.clock.offset, 0s)
}

// When the last of these bytes would arrive, if they were the next to be sent.
pub fn Link.predicted_arrival(self, bytes: ByteTotal, now: Duration) -> Duration {
  claim every deadline: Duration { (result <= deadline) == @meets(deadline, bytes, now) }

  max(now, @free_at) + time_to_send(bytes, @rate) + @transit()
}

// For how long the link could send, from when it's next free, and still meet a deadline.
pub fn Link.time_left(self, deadline: Duration, now: Duration) -> Duration {
  deadline - max(now, @free_at) - @transit()
}

// Whether these bytes would arrive by a deadline, after the wait for the link, the time to send
// them and the trip. The longest Duration stands for no deadline.
pub spec fn Link.meets(self, deadline: Duration, bytes: Int, now: Duration) -> Bool {
  spare = deadline.micros() - max(now, @free_at).micros() - @transit().micros()
  deadline.micros() == 1 << 60 or bytes * 1_000_000 <= spare * @rate
}

pub fn Link.due(self, deadline: Duration, now: Duration) -> Due {
  measured = @measured else return :within(deadline - now - @transit())

  // The queues may have cleared since, so this allows for half of the quickest round trip.
  if now - measured.last_heard_at > clock_lifetime {
    return :within(deadline - now - measured.clock.error)
  }

  :at(deadline + measured.clock.offset)
}

pub fn Link.patience(self) -> Patience {
  Patience {
    overtaken: @round_trip + @jitter * 2 + wire.report_delay,
    unanswered: @round_trip + @jitter * 4 + timeout_margin,
  }
}

// How much later a piece usually arrives if it has to be resent.
pub fn Link.repair_time(self) -> Duration { @patience().overtaken + timeout_margin }

// The next report starts the estimates afresh.
pub fn Link.forget_receiver(edit self) { @measured = none }

// Learns from a report. The round trip is smoothed as in RFC 6298.
pub fn Link.measure(edit self, echo: Echo, now: Duration) {
  // However the clocks stood before, deadlines are now right to within two of this round trip.
  claim every ahead: Duration {
    (there, back) = delays(echo, now, ahead)
    if (old self).is_news(echo) and is_in_range(echo, now) and there >= 0 and back >= 0 {
      @due(0s, now) is :at(time) and (time.micros() - ahead.micros()).abs() <= 2 * (there + back)
    }
  }

  // On a very short link, drift can make the report seem to have been held for longer than it took.
  round_trip = max(now - echo.sent_at - echo.held_for, 0s)
  forward = echo.arrived_at - echo.sent_at
  clock = ClockFix { offset: forward - round_trip / 2, error: round_trip / 2, at: now }
  if @measured is none {
    @round_trip = round_trip
    @jitter = round_trip / 4
    @measured = Measured { clock, forward, last_sent_at: echo.sent_at, last_heard_at: now }
  }

  // A report that's repeated or overtaken would make the link look slower than it is.
  if edit @measured is some(known) and echo.sent_at > known.last_sent_at {
    known.last_sent_at = echo.sent_at
    known.last_heard_at = now
    known.forward += (forward - known.forward) / 8
    @jitter += ((round_trip - @round_trip).abs() - @jitter) / 4
    @round_trip += (round_trip - @round_trip) / 8

    // As in NTP, the quickest trip gives the best fix, since it met the fewest queues. But queues
    // can't explain a difference of more than the whole trip, so then a clock has jumped, as it
    // does when its machine sleeps.
    drift = (now - known.clock.at) / drift_divisor
    has_jumped = (clock.offset - known.clock.offset).abs() > round_trip
    if has_jumped { known.forward = forward }
    if has_jumped or clock.error <= known.clock.error + drift { known.clock = clock }
  }
}

spec fn Link.is_news(self, echo: Echo) -> Bool {
  if @measured is some(known) { echo.sent_at > known.last_sent_at }
}

// The microseconds that a packet and its report each took, if the receiver's clock is so far ahead.
spec fn delays(echo: Echo, now: Duration, ahead: Duration) -> (Int, Int) {
  arrived_at = echo.arrived_at.micros() - ahead.micros()
  (arrived_at - echo.sent_at.micros(), now.micros() - arrived_at - echo.held_for.micros())
}

// These times are under 4,000 years, so no sum of them is clamped.
spec fn is_in_range(echo: Echo, now: Duration) -> Bool {
  [echo.sent_at, echo.arrived_at, echo.held_for, now].all(time => time.micros().abs() < 1 << 57)
}
