// Predicts when packets would arrive. Times count from the sender's creation.
import ./pacer { ByteTotal, Rate, time_to_send }

// The link as the next packet finds it: the pace to keep to, when it's free, and the trip's length.
pub data Link { rate: Rate, free_at: Duration = 0s, transit: Duration } where transit >= 0s

// When the last of these bytes would arrive, if they were the next to be sent.
pub fn Link.predicted_arrival(self, bytes: ByteTotal, now: Duration) -> Duration {
  claim every deadline: Duration { (result <= deadline) == @meets(deadline, bytes, now) }

  max(now, @free_at) + time_to_send(bytes, @rate) + @transit
}

// For how long the link could send, from when it's next free, and still meet a deadline.
pub fn Link.time_left(self, deadline: Duration, now: Duration) -> Duration {
  deadline - max(now, @free_at) - @transit
}

// Whether these bytes would arrive by a deadline, after the wait for the link, the time to send
// them and the trip. The longest Duration stands for no deadline.
pub spec fn Link.meets(self, deadline: Duration, bytes: Int, now: Duration) -> Bool {
  spare = deadline.micros() - max(now, @free_at).micros() - @transit.micros()
  deadline.micros() == 1 << 60 or bytes * 1_000_000 <= spare * @rate
}
