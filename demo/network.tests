// When packets of 1,000 bytes with their envelopes arrive, if they're sent at these times.
fn arrivals(weather: Weather, times: [Duration]) -> List<Duration> {
  var channel = Channel.new(weather, 1), arrived = List<Duration>()
  for time in times { channel.put(List.filled(972, u8(0)), time) }
  while channel.next_arrival() is some(time) {
    _ = channel.arrived(time)
    arrived.push(time)
  }

  arrived
}

test "a router passes packets in turn, and drops those that would wait too long" {
  weather = Weather { widths: [(0s, 10_000), (1s, 100_000)] }
  expect arrivals(weather, [0s, 0s, 0s, 0s, 1s]) == [130ms, 230ms, 330ms, 1040ms]
}

test "a new route changes the delay" {
  expect arrivals(Weather { new_route: (1s, 100ms) }, [0s, 1s]) == [30ms, 1100ms]
}
