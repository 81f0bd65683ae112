// A packet and its report, with a receiver whose clock is `ahead`.
fn Route.trip(edit self, sent_at: Duration, there: Duration, back: Duration, ahead: Duration = 7h) {
  echo = Echo { sent_at, arrived_at: sent_at + there + ahead, held_for: 5ms }
  @measure(echo, sent_at + there + 5ms + back)
}

test "a deadline is counted from arrival until the receiver's clock is known" {
  var route = Route.new(100ms)
  expect route.due(1200ms, 1s) == :within(150ms)
  route.trip(0s, 30ms, 30ms)
  expect route.due(1200ms, 1s) == :at(7h + 1200ms) and route.transit() == 30ms
}

test "a deadline is counted from arrival again after a minute without reports" {
  var route = Route.new(100ms)
  route.trip(0s, 30ms, 30ms)
  expect route.due(62s, 60s) == :at(7h + 62s) and route.due(62s, 61s) == :within(970ms)
  route.trip(61s, 30ms, 30ms)
  expect route.due(63s, 62s) == :at(7h + 63s)
}

test "a queue on the way there delays arrivals, and one on the way back doesn't" {
  var route = Route.new(100ms)
  route.trip(0s, 30ms, 30ms)
  for i in 1..100 { route.trip(i * 20ms, 130ms, 30ms) }
  expect (route.transit() - 130ms).abs() < 1ms
  for i in 100..200 { route.trip(i * 20ms, 30ms, 230ms) }
  expect (route.transit() - 30ms).abs() < 1ms and (route.round_trip - 260ms).abs() < 1ms
  expect route.due(9s, 8s) == :at(7h + 9s)
}

test "a clock that drifts is followed" {
  var route = Route.new(100ms)
  for second in 0..3600 {
    route.trip(second * 1s, 30ms + (second % 7) * 1ms, 30ms, second * 100us)
  }

  expect route.due(1h, 1h) is :at(time) and (time - (1h + 360ms)).abs() < 2ms
}

test "a clock that jumps either way is followed at once, and so is the transit time" {
  var route = Route.new(100ms)
  route.trip(0s, 30ms, 30ms)
  ahead = 7h + each(-10m, -200ms, 200ms, 10m)
  route.trip(1s, 80ms, 80ms, ahead)
  expect route.due(9s, 8s) == :at(ahead + 9s) and route.transit() == 80ms
}

test "a report that comes again teaches nothing" {
  var route = Route.new(100ms)
  route.trip(0s, 30ms, 30ms)
  route.trip(0s, 30ms, 5s)
  expect route.round_trip == 60ms
}
