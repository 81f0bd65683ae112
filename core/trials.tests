import ./flights { Flight }
import ./media { Track }

// A packet is sent at a time, and is held up by so much.
fn Trials.time(edit self, track: Track, size: Size, sent_at: Duration, held_up: Duration) {
  var confirmed = Confirmed {}
  confirmed.add(Flight { track, frame: 0, index: 0, size, sent_at })
  @note_report(confirmed, none, sent_at + held_up, Reading {}, sent_at + held_up + 60ms)
}

test "the best trial counts, until it's old" {
  var trials = Trials.new()
  trials.time(:picture, 1000, 0s, 8ms)
  trials.time(:picture, 1000, 1s, 98ms)
  expect trials.fastest == 87_500
  trials.time(:sound, 1000, 2.5s, 0s)
  expect trials.fastest == 8750
  trials.time(:picture, 100, 4s, 0s)
  expect trials.fastest == 0
}

// A report confirms no piece, and echoes the status with this date.
fn Trials.echo(
  edit self,
  edit statuses: Statuses,
  date: Duration,
  cleared_at: Duration,
  now: Duration,
) {
  @note_report(Confirmed {}, statuses.take_answered_probe(date), cleared_at, Reading {}, now)
}

test "a probe stands in for pictures after a second, and ends when its last status is echoed" {
  var trials = Trials.new(), statuses = Statuses.new()
  trials.time(:picture, 1000, 0s, 98ms)
  trials.probe_if_due(edit statuses, 1s)
  expect statuses.next_probe_at() is none

  trials.probe_if_due(edit statuses, 2s)
  var times = List<Duration>()
  while statuses.next_probe_at() is some(time) {
    statuses.note_status(time, time)
    times.push(time)
  }

  expect times == List.filled(15, 2s) + [2s + 1us]
  trials.echo(edit statuses, 2s, 2s, 2.06s)
  expect trials.fastest == 8750
  trials.echo(edit statuses, 2s + 1us, 2.008s, 2.07s)
  expect trials.fastest == 67_200
}

test "a report that ends a long silence shows nothing of the link as it is now" {
  var trials = Trials.new(), confirmed = Confirmed {}
  for _ in 0..200 {
    confirmed.add(Flight { track: :picture, frame: 0, index: 0, size: 1000, sent_at: 0s })
  }

  trials.note_report(confirmed, none, 10s, Reading {}, 10.06s)
  expect trials.fastest == 0
}
