// A packet and its report, with a receiver whose clock is `ahead`.
fn Link.trip(edit self, sent_at: Duration, there: Duration, back: Duration, ahead: Duration = 7h) {
  echo = Echo { sent_at, arrived_at: sent_at + there + ahead, held_for: 5ms }
  @measure(echo, sent_at + there + 5ms + back)
}

test "packets are spaced by the rate, and an idle link saves up only a short burst" {
  var link = Link.new(100_000, 100ms)
  link.occupy(1000, 0s)
  link.occupy(1000, 10ms)
  expect link.free_at == 20ms and link.predicted_arrival(500, 15ms) == 75ms
  link.occupy(1000, 1s)
  expect link.free_at == 1008ms
}

test "a deadline is counted from arrival until the receiver's clock is known" {
  var link = Link.new(100_000, 100ms)
  expect link.due(1200ms, 1s) == :within(150ms)
  link.trip(0s, 30ms, 30ms)
  expect link.due(1200ms, 1s) == :at(7h + 1200ms) and link.transit() == 30ms
}

test "it's counted from arrival again after a minute without reports" {
  var link = Link.new(100_000, 100ms)
  link.trip(0s, 30ms, 30ms)
  expect link.due(62s, 60s) == :at(7h + 62s) and link.due(62s, 61s) == :within(970ms)
  link.trip(61s, 30ms, 30ms)
  expect link.due(63s, 62s) == :at(7h + 63s)
}

test "a queue on the way there delays arrivals, and one on the way back doesn't" {
  var link = Link.new(100_000, 100ms)
  link.trip(0s, 30ms, 30ms)
  for i in 1..100 { link.trip(i * 20ms, 130ms, 30ms) }
  expect (link.transit() - 130ms).abs() < 1ms
  for i in 100..200 { link.trip(i * 20ms, 30ms, 230ms) }
  expect (link.transit() - 30ms).abs() < 1ms and (link.round_trip - 260ms).abs() < 1ms
  expect link.due(9s, 8s) == :at(7h + 9s)
}

test "a clock that drifts is followed" {
  var link = Link.new(100_000, 100ms)
  for second in 0..3600 {
    link.trip(second * 1s, 30ms + (second % 7) * 1ms, 30ms, second * 100us)
  }

  expect link.due(1h, 1h) is :at(time) and (time - (1h + 360ms)).abs() < 2ms
}

test "a clock that jumps either way is followed at once, and so is the transit time" {
  var link = Link.new(100_000, 100ms)
  link.trip(0s, 30ms, 30ms)
  ahead = 7h + each(-10m, -200ms, 200ms, 10m)
  link.trip(1s, 80ms, 80ms, ahead)
  expect link.due(9s, 8s) == :at(ahead + 9s) and link.transit() == 80ms
}

test "a report that comes again teaches nothing" {
  var link = Link.new(100_000, 100ms)
  link.trip(0s, 30ms, 30ms)
  link.trip(0s, 30ms, 5s)
  expect link.round_trip == 60ms
}
