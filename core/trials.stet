// The fastest that the link has lately been seen to go. An empty queue doesn't show that, if little
// is being sent, and one large picture could fill a narrow link before any report said so.
//
// A trial times some packets, from when the first was sent until all had arrived. They're pictures
// if there are any, and otherwise a probe, which is a burst of statuses.
import ./burst { Burst, timing_error }
import ./flights { Confirmed }
import ./gauge { Reading }
import ./statuses { Answered, Statuses }

// A queue that's filled on the strength of an old trial still has time to drain within 5 s.
const lifetime = 2.2s
const probe_interval = 1s

// A probe is meant to hold the link for about this long.
const probe_time = 50ms

// The quickest trip includes a small packet's own time, so a smaller one would seem to take none.
const least_timed_size = 160

type Outcome { rate: Size, at: Duration }

pub type Trials {
  // In bytes a second. This is none until the first trial ends.
  pub readonly fastest: Size? = none,
  outcomes: List<Outcome> = [],
  probe_due: Duration = 0s,
}

pub fn Trials.new() -> Trials { Trials {} }

pub fn Trials.probe_if_due(edit self, edit statuses: Statuses, now: Duration) {
  if statuses.is_probing() or now < @probe_due { return }
  statuses.begin_probe((@fastest else 0) / (1s / probe_time), now)
  @probe_due = now + probe_interval
}

// Takes a report, and any probe that it answers. Its latest packet would have arrived just as soon
// if it had been sent at `cleared_at`, and met no queue.
pub fn Trials.note_report(
  edit self,
  confirmed: Confirmed,
  probe: Answered?,
  cleared_at: Duration,
  reading: Reading,
  now: Duration,
) {
  // Packets that are paced can't show much more than their pace, so it needs some room to grow.
  least_rate = reading.delivered + reading.delivered / 16
  if confirmed.burst is some(burst) and confirmed.largest_picture_packet >= least_timed_size {
    @record(max(rate_shown(burst, cleared_at), least_rate), now)
    @probe_due = now + probe_interval
  }

  if probe is some(Answered { whole, since_restart }) {
    // Of many pictures some escape the jitter, but probes are too few for that.
    excused = min(reading.jitter, probe_time / 3)
    @record(max(rate_shown(whole, cleared_at - excused), least_rate), now)
    if since_restart is some(part) { @record(rate_shown(part, cleared_at - excused), now) }
  }

  if @outcomes.is_empty() { return }
  @outcomes.retain(outcome => now - outcome.at < lifetime)
  @fastest = @outcomes.max_by(outcome => outcome.rate)?.rate else 0
}

// Keeps only the latest, since the link may have narrowed after the others.
pub fn Trials.forget_earlier(edit self) { @outcomes = copy @outcomes.last_items(1) }

// An eighth is taken off, since short words spend more of the link on UDP's and IP's headers.
fn rate_shown(burst: Burst, cleared_at: Duration) -> Size {
  gauge.rate_of(burst.bytes, max(cleared_at - burst.first_sent_at, 0s) + timing_error) * 7 / 8
}

// Trials that end close together share an entry, so that the list stays short.
fn Trials.record(edit self, rate: Size, now: Duration) {
  if edit @outcomes.last() is some(last) and now - last.at < lifetime / 10 {
    last.rate = max(last.rate, rate)
  } else {
    @outcomes.push(Outcome { rate, at: now })
  }
}
