// The fastest that the link has lately been seen to go. An empty queue doesn't show that, if little
// is being sent, and one large picture could fill a narrow link before any report said so.
//
// A trial times some packets, from when the first was sent until all had arrived. They're pictures
// if there are any, and otherwise a probe, which is a burst of statuses.
import ./flights { Flight }
import ./gauge { Reading }

// A queue that's filled on the strength of an old trial still has time to drain within 5 s.
const lifetime = 2.2s
const probe_interval = 1s

// A probe is meant to hold the link for about this long. The size includes UDP's and IP's headers.
const probe_time = 50ms
const status_size = 48
const fewest_statuses = 16
const most_statuses = 50

// The quickest trip includes a small packet's own time, so a smaller one would seem to take none.
const least_timed_size = 160

// Timers are coarse, so a trial may have taken this much longer than it seems.
const timing_error = 2ms

// A probe's last status is dated at least this much after the others, so that a report's echo tells
// it from them.
pub const tick = 1us

type Burst { bytes: Size, first_sent_at: Duration }

type Probe {
  begins_at: Duration,
  size: Size,
  statuses_left: Size,
  burst: Burst? = none,
  last_sent_at: Duration = 0s,
  restart: Restart? = none,
}

// The part of a probe that came after its program slept, which is also timed by itself.
type Restart { slept: Duration, burst: Burst }

type Outcome { rate: Size, at: Duration }

pub type Trials {
  // In bytes a second. This is none until the first trial ends.
  pub readonly fastest: Size? = none,
  outcomes: List<Outcome> = [],
  // What the report that's being read has confirmed.
  confirmed: Burst? = none,
  has_picture: Bool = false,
  probe: Probe? = none,
  probe_due: Duration = 0s,
}

pub fn Trials.new() -> Trials { Trials {} }

// When a probe's next status should go, if nothing else can. Its last waits for the clock to move,
// unless the program would then sleep.
pub fn Trials.next_probe_at(self) -> Duration? {
  probe = try @probe
  match probe.statuses_left {
    0 => none
    1 if probe.restart is none => probe.last_sent_at + tick
    else => probe.begins_at
  }
}

// The time to put on a status that's sent now.
pub fn Trials.status_date(self, now: Duration) -> Duration {
  probe = @probe else return now
  if probe.statuses_left == 1 { max(now, probe.last_sent_at + tick) } else { now }
}

// A sleep in the middle of a probe would be taken for a slow link. So it starts again, while
// there's time to make up. Only a far longer sleep does that a second time, so it soon ends.
pub fn Trials.note_packet(edit self, size: Size, is_call_late: Bool, now: Duration) {
  edit probe = @probe else return
  if probe.burst is none or probe.statuses_left == 0 { return }
  slept = now - probe.last_sent_at
  if is_call_late and slept > 2 * (probe.restart?.slept else timing_error) {
    // The smallest probe is only half repeated, since twice as much would queue on a narrow link.
    probe.statuses_left = max(probe.statuses_left, probe.size - fewest_statuses / 2)
    probe.restart = Restart { slept, burst: Burst { bytes: 0, first_sent_at: now } }
  }

  // The words that came due in the sleep go first, so they're timed too.
  if edit probe.restart is some(restart) { restart.burst.bytes += max(size, status_size) }
}

pub fn Trials.probe_if_due(edit self, now: Duration) {
  if @probe is not none or now < @probe_due { return }
  statuses = (@fastest else 0) / (1s / probe_time) / status_size
  size = statuses.clamp(fewest_statuses, most_statuses)
  @probe = Probe { begins_at: now, size, statuses_left: size }
  @probe_due = now + probe_interval
}

pub fn Trials.note_status(edit self, sent_at: Duration) {
  if edit @probe is some(probe) and probe.statuses_left > 0 {
    burst = extend(probe.burst, status_size, sent_at)
    probe = Probe { ..probe, burst, statuses_left: probe.statuses_left - 1, last_sent_at: sent_at }
  }
}

pub fn Trials.note_arrival(edit self, flight: Flight) {
  @confirmed = extend(@confirmed, flight.size, flight.sent_at)
  if flight.track is :picture and flight.size >= least_timed_size { @has_picture = true }
}

fn extend(burst: Burst?, size: Size, sent_at: Duration) -> Burst {
  so_far = burst else return Burst { bytes: size, first_sent_at: sent_at }
  Burst { bytes: so_far.bytes + size, first_sent_at: min(so_far.first_sent_at, sent_at) }
}

// Takes a report, after the arrivals that it told of. Its latest packet would have arrived just as
// soon if it had been sent at `cleared_at`, and met no queue.
pub fn Trials.note_report(
  edit self,
  sent_at: Duration,
  cleared_at: Duration,
  reading: Reading,
  now: Duration,
) {
  // Packets that are paced can't show much more than their pace, so it needs some room to grow.
  least_rate = reading.delivered + reading.delivered / 16
  has_picture = replace(edit @has_picture, false)
  if @confirmed.take() is some(burst) and has_picture {
    @record(max(burst.rate(cleared_at), least_rate), now)
    @probe_due = now + probe_interval
  }

  if @probe is some(Probe { burst: some(burst), statuses_left: 0, last_sent_at, restart, .. })
      and sent_at >= last_sent_at {
    // Of many pictures some escape the jitter, but probes are too few for that.
    excused = min(reading.jitter, probe_time / 3)
    @record(max(burst.rate(cleared_at - excused), least_rate), now)
    if restart is some(part) { @record(part.burst.rate(cleared_at - excused), now) }
    @probe = none
  }

  if @outcomes.is_empty() { return }
  @outcomes.retain(outcome => now - outcome.at < lifetime)
  @fastest = @outcomes.max_by(outcome => outcome.rate)?.rate else 0
}

// Keeps only the latest, since the link may have narrowed after the others.
pub fn Trials.forget_earlier(edit self) { @outcomes = copy @outcomes.last_items(1) }

// An eighth is taken off, since short words spend more of the link on UDP's and IP's headers.
fn Burst.rate(self, cleared_at: Duration) -> Size {
  gauge.rate_of(@bytes, max(cleared_at - @first_sent_at, 0s) + timing_error) * 7 / 8
}

// Trials that end close together share an entry, so that the list stays short.
fn Trials.record(edit self, rate: Size, now: Duration) {
  if edit @outcomes.last() is some(last) and now - last.at < lifetime / 10 {
    last.rate = max(last.rate, rate)
  } else {
    @outcomes.push(Outcome { rate, at: now })
  }
}
