// A new receiver joins a running sender.
import mediarepair { FrameId }
import ../demo/network { Weather }
import ./rig { Restart, Rig }
import ./witness { Coding, Witness }

// Finishes a hearing of 20 s, whose last receiver has to play all that's given from a time on.
fn expect_recovery(take rig: Rig, edit witness: Witness, restarted_at: Duration, from: Duration) {
  witness.testify_until(edit rig, 20s)
  rig.run_until(21s)
  expect witness.unplayed(rig, from).size == 0
  missing = rig.finish()
  expect missing[0].start == 0s and missing[0].end >= restarted_at - 100ms
  expect missing.all(gap => gap.end <= from)
}

test "a restarted receiver plays everything from a second later" {
  var rig = Rig.new(Weather {}, Weather {}, 250_000), witness = Witness { pictures: :chained }
  witness.testify_until(edit rig, each(5s, 5.013s, 5.036s))
  rig.restart()
  expect_recovery(rig, edit witness, 5s, 6s)
}

test "so does a third receiver" {
  var rig = Rig.new(Weather {}, Weather {}, 250_000), witness = Witness { pictures: :chained }
  for time in [5s, 12s] {
    witness.testify_until(edit rig, time)
    rig.restart()
  }

  expect_recovery(rig, edit witness, 12s, 13s)
}

test "a picture that only the old receiver had can't be built on" {
  var rig = Rig.new(Weather {}, Weather {}, 250_000), witness = Witness { pictures: :keyed }
  first = FrameId { track: :picture, number: 0 }
  witness.testify_until(edit rig, 4.9s)
  expect rig.sender.can_build_on(first)
  witness.testify_until(edit rig, 5s)
  rig.restart()
  witness.testify_until(edit rig, 5.5s)
  expect not rig.sender.can_build_on(first)
  expect_recovery(rig, edit witness, 5s, 6s)
}

test "lost reports only delay the recovery, and the old receiver's straggler doesn't undo it" {
  var rig = Rig.new(Weather {}, Weather { outages: [(5s, 7s)] }, 250_000)
  var witness = Witness { pictures: :chained }
  witness.testify_until(edit rig, 5s)
  straggler = copy (try rig.reports.keys().last())
  rig.restart()
  witness.testify_until(edit rig, 10s)
  rig.pass_report(straggler)
  expect_recovery(rig, edit witness, 5s, 8s)
  expect witness.asked_at.all(time => time < 8s)
}

test "packets that are delayed or repeated aren't taken for a restart" {
  weather = Weather { slow_every: (5, 40ms), repeat_every: 7 }
  var rig = Rig.new(weather, weather, 250_000), witness = Witness { pictures: :chained }
  witness.testify_until(edit rig, 20s)
  rig.run_until(21s)
  expect witness.unplayed(rig).size == 0 and witness.asked_at == [0s, 0s]
  expect rig.finish().is_empty()
}

type Percent = Int where 0 <= it <= 30
type Millis = Int where 0 <= it <= 400
type Restarts = List<(Millis, Restart)> where it.size <= 4

// Reports can take so long that an old receiver's come after a new one's.
test "however receivers come and go, the last ends up with all that can be built on" (
  restarts: Restarts,
  sound: Coding,
  pictures: Coding,
  losses: (Percent, Percent),
  seed: u16,
) {
  there = Weather { loss_percent: losses.0, repeat_percent: 10 }
  back = Weather { loss_percent: 3 * losses.1, repeat_percent: 10, jitter: (seed % 3) * 20ms }
  var rig = Rig.new(
    there,
    back,
    250_000,
    seed,
    fitting: each(false, true),
    sound_copy_delay: each(none, 40ms),
  )
  var witness = Witness { sound, pictures }
  for (wait, kind) in restarts {
    witness.testify_until(edit rig, rig.now + wait * 1ms)
    rig.restart(kind)
  }

  while rig.newest_heard < restarts.size { witness.testify_until(edit rig, rig.now + 20ms) }
  heard_at = rig.now
  stragglers = rig.reports.keys().filter(report => rig.reports[report] < restarts.size)
  witness.testify_until(edit rig, heard_at + 500ms)
  for report in stragglers { rig.pass_report(report) }
  witness.testify_until(edit rig, heard_at + 1s)
  rig.run_until(heard_at + 2s)

  // The link is too thin for every picture to be fresh.
  if losses == (0, 0) {
    expect witness.unplayed(rig, heard_at + 200ms)
      .all(id => id.track is :picture and pictures is :separate)
  }

  _ = rig.finish()
}
