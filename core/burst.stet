// Some packets that are timed together, from when the first was sent until all have arrived.

// Timers are coarse, so a burst may have taken this much longer than it seems.
pub const timing_error = 2ms

pub data Burst { bytes: Size, first_sent_at: Duration }

pub fn extend(burst: Burst?, size: Size, sent_at: Duration) -> Burst {
  so_far = burst else return Burst { bytes: size, first_sent_at: sent_at }
  Burst { bytes: so_far.bytes + size, first_sent_at: min(so_far.first_sent_at, sent_at) }
}
