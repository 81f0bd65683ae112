// A new receiver joins a running sender.
import mediarepair { FrameId }
import ../demo/network { Weather }
import ./hearing { Hearing }
import ./rig { Restart, Rig }
import ./witness { Coding, Witness }

// Finishes a hearing of 20 s, whose last receiver has to play all that's given from a time on.
fn expect_recovery(take hearing: Hearing, restarted_at: Duration, from: Duration) {
  hearing.stop_at(20s)
  expect hearing.unplayed(from).size == 0
  missing = hearing.finish()
  expect missing[0].start == 0s and missing[0].end >= restarted_at - 100ms
  expect missing.all(gap => gap.end <= from)
}

test "a restarted receiver plays everything from a second later" {
  rig = Rig.new(Weather {}, Weather {}, 250_000)
  var hearing = Hearing.new(rig, Witness { pictures: :chained })
  hearing.run_until(each(5s, 5.013s, 5.036s))
  hearing.rig.restart()
  expect_recovery(hearing, 5s, 6s)
}

test "a receiver that's restarted twice plays everything from a second later" {
  rig = Rig.new(Weather {}, Weather {}, 250_000)
  var hearing = Hearing.new(rig, Witness { pictures: :chained })
  for time in [5s, 12s] {
    hearing.run_until(time)
    hearing.rig.restart()
  }

  expect_recovery(hearing, 12s, 13s)
}

test "a picture that only the old receiver had can't be built on" {
  var hearing = Hearing.new(Rig.new(Weather {}, Weather {}, 250_000), Witness { pictures: :keyed })
  first = FrameId { track: :picture, number: 0 }
  hearing.run_until(4.9s)
  expect hearing.rig.sender.can_build_on(first)
  hearing.run_until(5s)
  hearing.rig.restart()
  hearing.run_until(5.5s)
  expect not hearing.rig.sender.can_build_on(first)
  expect_recovery(hearing, 5s, 6s)
}

test "lost reports only delay the recovery, and the old receiver's straggler doesn't undo it" {
  rig = Rig.new(Weather {}, Weather { outages: [(5s, 7s)] }, 250_000)
  var hearing = Hearing.new(rig, Witness { pictures: :chained })
  hearing.run_until(5s)
  straggler = copy (try hearing.rig.reports.keys().last())
  hearing.rig.restart()
  hearing.run_until(10s)
  hearing.rig.pass_report(straggler)
  hearing.run_until(20s)
  expect hearing.witness.asked_at.all(time => time < 8s)
  expect_recovery(hearing, 5s, 8s)
}

test "packets that are delayed or repeated aren't taken for a restart" {
  weather = Weather { slow_every: (5, 40ms), repeat_every: 7 }
  var hearing = Hearing.new(Rig.new(weather, weather, 250_000), Witness { pictures: :chained })
  hearing.stop_at(20s)
  expect hearing.unplayed().size == 0 and hearing.witness.asked_at == [0s, 0s]
  expect hearing.finish().is_empty()
}

type Percent = Int where 0 <= it <= 30
type Millis = Int where 0 <= it <= 400
type Restarts = List<(Millis, Restart)> where it.size <= 4

// Reports can take so long that an old receiver's come after a new one's.
test "however receivers come and go, the last ends up with all that can be built on" (
  restarts: Restarts,
  sound: Coding,
  pictures: Coding,
  losses: (Percent, Percent),
  seed: u16,
) {
  there = Weather { loss_percent: losses.0, repeat_percent: 10 }
  back = Weather { loss_percent: 3 * losses.1, repeat_percent: 10, jitter: (seed % 3) * 20ms }
  rig = Rig.new(
    there,
    back,
    250_000,
    seed,
    fitting: each(false, true),
    sound_copy_delay: each(none, 40ms),
  )
  var hearing = Hearing.new(rig, Witness { sound, pictures })
  for (wait, kind) in restarts {
    hearing.run_for(wait * 1ms)
    hearing.rig.restart(kind)
  }

  while hearing.rig.newest_heard < restarts.size { hearing.run_for(20ms) }
  heard_at = hearing.rig.now
  stragglers =
    hearing.rig.reports.keys().filter(report => hearing.rig.reports[report] < restarts.size)
  hearing.run_until(heard_at + 500ms)
  for report in stragglers { hearing.rig.pass_report(report) }
  hearing.stop_at(heard_at + 1s)

  // The link is too thin for every picture to be fresh.
  if losses == (0, 0) {
    expect hearing.unplayed(heard_at + 200ms)
      .all(id => id.track is :picture and pictures is :separate)
  }

  _ = hearing.finish()
}
