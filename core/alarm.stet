// When the sender asked to be called, and how much lost time a late call may make up.

// Timers fire late, so a sender that was idle may catch up by this much.
const burst = 2ms

// A program that's late for `wake_at` may make up for the time that it lost, up to this much.
const longest_sleep = 50ms

pub type Alarm {
  // When the program should next ask for a packet, once it has begun to.
  pub readonly call_due: Duration? = none,
}

pub fn Alarm.new() -> Alarm { Alarm {} }

// Work that has only come to light now doesn't make the program any later than it was.
pub fn Alarm.expect_call(edit self, time: Duration, now: Duration) {
  claim if @is_call_late(now) { (old self).is_call_late(now) }

  @call_due = max(time, min(@call_due else now, now))
}

pub fn Alarm.is_call_late(self, now: Duration) -> Bool { @earliest_start(now) < now - burst }

// A packet that's sent now may be charged to the link's idle time from here on. It still only
// leaves now, so that's when predictions count from.
pub fn Alarm.earliest_start(self, now: Duration) -> Duration {
  (@call_due else now).clamp(now - longest_sleep, now - burst)
}

// How much of the link's time a late call can make up at once, beyond what any call can.
pub fn Alarm.time_owed(self, free_at: Duration, now: Duration) -> Duration {
  max(now - burst - max(free_at, @earliest_start(now)), 0s)
}
