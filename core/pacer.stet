// Spaces packets at a rate. The caller's rate and the fitted pace each have a pacer.

// In bytes a second, counting this package's headers but not those of UDP and IP.
pub type Rate = Int where it >= 1

// A frame, and the headers of all its packets.
pub type ByteTotal = Int where 0 <= it <= 1 << 40

pub type Pacer {
  pub readonly rate: Rate,
  // When the last packet began to leave, and its size.
  pub readonly last_start: Duration = 0s,
  last_size: ByteTotal = 0,
  pub readonly free_at: Duration = 0s,
}

pub fn Pacer.new(rate: Rate) -> Pacer { Pacer { rate } }

pub fn time_to_send(bytes: ByteTotal, rate: Rate) -> Duration {
  (bytes * 1_000_000).ceil_div(rate) * 1us
}

// Charges a packet from when the last one has left, as far as that's within these bounds.
pub fn Pacer.occupy(edit self, bytes: ByteTotal, earliest: Duration, latest: Duration? = none) {
  @last_start = max(min(@free_at, latest else @free_at), earliest)
  @last_size = bytes
  @free_at = @free_at_rate(@rate)
}

fn Pacer.free_at_rate(self, rate: Rate) -> Duration { @last_start + time_to_send(@last_size, rate) }

// A higher rate applies to the last packet too, and a lower one only to those that follow.
pub fn Pacer.set_rate(edit self, rate: Rate) {
  @rate = rate
  @free_at = min(@free_at, @free_at_rate(rate))
}

// The pacer as it would be if the last packet had gone at this rate, whether higher or lower.
pub fn Pacer.retimed(self, rate: Rate) -> Pacer {
  Pacer { ..self, rate, free_at: @free_at_rate(rate) }
}
