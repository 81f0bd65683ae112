// When each status goes, and the time that's put on it. One goes at a steady interval. A probe is a
// burst of extra ones, which fitting asks for when it has no pictures to time.
import ./alarm { Alarm }
import ./burst { Burst, extend, timing_error }
import ./wire

pub const interval = 100ms

// What a status takes of the link. It's so small that the envelope can't be left out.
const status_size = wire.usual_status_size + wire.envelope_size

const fewest_in_probe = 16
const most_in_probe = 50

// A probe's last status is dated at least this much after the others, so that a report's echo tells
// it from them.
const tick = 1us

type Probe {
  begins_at: Duration,
  size: Size,
  statuses_left: Size,
  burst: Burst? = none,
  last_sent_at: Duration = 0s,
  restart: Restart? = none,
}

// The part of a probe that came after its program slept, which is also timed by itself.
type Restart { slept: Duration, burst: Burst }

// A probe that a report has answered.
pub data Answered { whole: Burst, since_restart: Burst? }

pub type Statuses {
  // When the next steady one is due. That goes before any piece.
  pub readonly steady_due: Duration = 0s,
  probe: Probe? = none,
}

pub fn Statuses.new() -> Statuses { Statuses {} }

// A probe's statuses come sooner than the steady one, but they wait for any piece that can go.
pub fn Statuses.next_at(self) -> Duration { min(@next_probe_at() else @steady_due, @steady_due) }

// A probe's last status waits for the clock to move, unless the program would then sleep.
pub fn Statuses.next_probe_at(self) -> Duration? {
  probe = try @probe
  match probe.statuses_left {
    0 => none
    1 if probe.restart is none => probe.last_sent_at + tick
    else => probe.begins_at
  }
}

// The time to put on a status that's sent now.
pub fn Statuses.date(self, now: Duration) -> Duration {
  probe = @probe else return now
  if probe.statuses_left == 1 { max(now, probe.last_sent_at + tick) } else { now }
}

// The latest time that a report may echo. A probe's last status that didn't wait for the clock is
// dated ahead of it, and may be answered before a coarse clock has moved.
pub fn latest_date(now: Duration) -> Duration { now + tick }

// Takes each packet that's sent, whether or not it's a status.
//
// A sleep in the middle of a probe would be taken for a slow link. So it starts again, while
// there's time to make up. Only a far longer sleep does that a second time, so it soon ends.
pub fn Statuses.note_packet(edit self, size: Size, alarm: Alarm, now: Duration) {
  edit probe = @probe else return
  if probe.burst is none or probe.statuses_left == 0 { return }
  slept = now - probe.last_sent_at
  if alarm.is_call_late(now) and slept > 2 * (probe.restart?.slept else timing_error) {
    // The smallest probe is only half repeated, since twice as much would queue on a narrow link.
    probe.statuses_left = max(probe.statuses_left, probe.size - fewest_in_probe / 2)
    probe.restart = Restart { slept, burst: Burst { bytes: 0, first_sent_at: now } }
  }

  // The words that came due in the sleep go first, so they're timed too.
  if edit probe.restart is some(restart) { restart.burst.bytes += max(size, status_size) }
}

// Counting the interval from when the link is free leaves room for frames at any rate.
pub fn Statuses.note_status(edit self, date: Duration, link_free_at: Duration) {
  @steady_due = link_free_at + interval
  if edit @probe is some(probe) and probe.statuses_left > 0 {
    probe.burst = extend(probe.burst, status_size, date)
    probe.statuses_left -= 1
    probe.last_sent_at = date
  }
}

// Takes the news that the link will be free sooner than was thought.
pub fn Statuses.hasten(edit self, link_free_at: Duration) {
  @steady_due = min(@steady_due, link_free_at + interval)
}

pub fn Statuses.is_probing(self) -> Bool { @probe is not none }

// Begins a probe of about so many bytes.
pub fn Statuses.begin_probe(edit self, bytes: Size, now: Duration) {
  size = (bytes / status_size).clamp(fewest_in_probe, most_in_probe)
  @probe = Probe { begins_at: now, size, statuses_left: size }
}

// Ends the probe, if a report has echoed its last status or a later packet.
pub fn Statuses.take_answered_probe(edit self, echoed: Duration) -> Answered? {
  probe = try @probe
  if probe.statuses_left > 0 or echoed < probe.last_sent_at { return none }
  answered = Answered { whole: try probe.burst, since_restart: probe.restart?.burst }
  @probe = none
  answered
}
