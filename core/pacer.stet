// Spaces packets at a rate.

// In bytes a second, counting this package's headers but not those of UDP and IP.
pub type Rate = Int where it >= 1

// A frame, and the headers of all its packets.
pub type ByteTotal = Int where 0 <= it <= 1 << 40

// Timers fire late, so a sender that was idle may catch up by this much.
const burst = 2ms

// A program that's late for `wake_at` may make up for the time that it lost, up to this much.
const longest_sleep = 50ms

pub type Pacer {
  pub readonly rate: Rate,
  // When the last packet began to leave, and its size.
  last_start: Duration = 0s,
  last_size: ByteTotal = 0,
  pub readonly free_at: Duration = 0s,
  // When the program should next ask for a packet, once it has begun to.
  pub readonly call_due: Duration? = none,
}
  claim @free_at >= 0s and @last_start >= 0s

pub fn Pacer.new(rate: Rate) -> Pacer { Pacer { rate } }

pub fn time_to_send(bytes: ByteTotal, rate: Rate) -> Duration {
  (bytes * 1_000_000).ceil_div(rate) * 1us
}

// Work that has only come to light now doesn't make the program any later than it was.
pub fn Pacer.expect_call(edit self, time: Duration, now: Duration) {
  claim if @is_call_late(now) { (old self).is_call_late(now) }

  @call_due = max(time, min(@call_due else now, now))
}

pub fn Pacer.is_call_late(self, now: Duration) -> Bool { @earliest_start(now) < now - burst }

// A packet that's sent now may be charged to the link's idle time from here on. It still only
// leaves now, so that's when predictions count from.
pub fn Pacer.earliest_start(self, now: Duration) -> Duration {
  (@call_due else now).clamp(now - longest_sleep, now - burst)
}

// How much of the link's time a late call can make up at once, beyond what any call can.
pub fn Pacer.time_owed(self, free_at: Duration, now: Duration) -> Duration {
  max(now - burst - max(free_at, @earliest_start(now)), 0s)
}

pub fn Pacer.occupy(edit self, bytes: ByteTotal, now: Duration) {
  claim if now >= old @free_at { @has_taken(bytes, old self, now) }

  @last_start = max(@free_at, @earliest_start(now))
  @last_size = bytes
  @free_at = @last_start + time_to_send(bytes, @rate)
}

// Whether a packet of this size went only once the link was free, and now holds it for as long as
// the rate calls for. It may catch up by 2 ms, or by 50 ms if the call was late. The longest
// Duration stands for forever.
pub spec fn Pacer.has_taken(self, bytes: Int, before: Pacer, now: Duration) -> Bool {
  catch_up = if before.call_due is some(time) and time < now { 50ms } else { 2ms }
  held_for = @free_at.micros() - max(before.free_at, now - catch_up).micros()
  now >= before.free_at
    and @rate == before.rate
    and (@free_at.micros() == 1 << 60 or bytes * 1_000_000 <= held_for * @rate)
}

// A higher rate applies to the last packet too, and a lower one only to those that follow.
pub fn Pacer.set_rate(edit self, rate: Rate) {
  @rate = rate
  @free_at = min(@free_at, @last_start + time_to_send(@last_size, @rate))
}
