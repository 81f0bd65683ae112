const patience = Patience { overtaken: 100ms, unanswered: 200ms }

// Packet n has frame n, and is sent at n ms.
fn flight(n: Serial) -> Flight {
  Flight { track: :sound, frame: n, index: 0, size: 100, sent_at: n * 1ms }
}

fn sent(count: Size, capacity: Size = 100) -> Flights {
  var flights = Flights.new(capacity)
  for n in 0..count { _ = flights.add(flight(n)) }
  flights
}

fn Flights.arrivals(edit self, first: Serial, last: Serial) -> List<Int> {
  var frames = List<Int>()
  @confirm(Run { first, last }, arrived => frames.push(arrived.frame))
  frames
}

fn Flights.losses(edit self, now: Duration) -> List<Int> {
  var frames = List<Int>()
  @judge(now, patience, lost => frames.push(lost.frame))
  frames
}

test "an overtaken packet is lost sooner than the last one, and each is lost once" {
  var flights = sent(4)
  expect flights.arrivals(1, 2) == [1, 2]
  expect flights.next_judgment(patience) == 100ms
  expect flights.losses(99ms).is_empty() and flights.losses(100ms) == [0]
  expect flights.next_judgment(patience) == 203ms
  expect flights.losses(202ms).is_empty() and flights.losses(203ms) == [3]
  expect flights.next_judgment(patience) is none and flights.losses(1s).is_empty()
}

test "a lost packet is remembered until a report confirms or skips it, however late" {
  var flights = sent(3)
  expect flights.losses(1h) == [0, 1, 2] and flights.arrivals(1, 2) == [1, 2]
  expect flights.losses(1h).is_empty() and flights.gaps() == [0]
  expect flights.losses(1h).is_empty() and flights.log.is_empty()
}

test "a packet that was called lost can still be confirmed, once" {
  var flights = sent(2)
  expect flights.losses(250ms) == [0, 1]
  expect flights.arrivals(0, 0) == [0] and flights.arrivals(0, 1) == [1]
}

test "a packet that's pushed out of a full log is lost, unless it has arrived" {
  var flights = sent(2, capacity: 2)
  _ = flights.arrivals(1, 1)
  expect flights.add(flight(2)) == flight(0) and flights.add(flight(3)) is none
  expect flights.losses(1s) == [2, 3]
}

fn Flights.gaps(edit self) -> List<Int> {
  var frames = List<Int>()
  @find_gaps(lost => frames.push(lost.frame))
  frames
}

test "a lost packet is a gap, once, when a report has skipped it" {
  var flights = sent(5)
  _ = flights.arrivals(1, 1)
  expect flights.gaps().is_empty()
  expect flights.losses(250ms) == [0, 2, 3, 4] and flights.gaps() == [0]
  _ = flights.arrivals(3, 3)
  expect flights.gaps() == [2]
}

test "reports are missing from when a packet runs out of time without any, until the next" {
  var flights = sent(1)
  flights.note_report()
  _ = flights.add(flight(1))
  expect flights.losses(200ms) == [0] and not flights.are_reports_missing()
  expect flights.losses(201ms) == [1] and flights.are_reports_missing()
  flights.note_report()
  expect not flights.are_reports_missing()
}

// The second of its two packets is a copy of the first.
fn copied(capacity: Size = 100) -> Flights {
  var flights = sent(1, capacity)
  expect flights.seek_copy(_ => true) == flight(0)
  flights.note_copy()
  _ = flights.add(flight(1))
  flights
}

test "a packet whose copy has gone isn't lost, a gap, or a sign that reports are missing" {
  var flights = copied()
  expect flights.losses(200ms).is_empty() and not flights.are_reports_missing()
  expect flights.losses(201ms) == [1] and flights.are_reports_missing()
  _ = flights.add(flight(2))
  expect flights.arrivals(2, 2) == [2] and flights.gaps() == [1]
}

test "a packet whose copy has gone can be confirmed, and isn't lost if it's pushed out of the log" {
  var flights = copied(capacity: 2)
  expect flights.losses(200ms).is_empty() and flights.arrivals(0, 0) == [0]
  flights = copied(capacity: 2)
  expect flights.add(flight(2)) is none and flights.add(flight(3)) == flight(1)
}
