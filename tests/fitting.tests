// Hearings with fitting on, over a link that narrows and widens.
import mediarepair { Stretch }
import ../demo/network { Weather }
import ./frames { length_of }
import ./hearing { Hearing, Tally }
import ./rig { Rig }
import ./witness { Sizing, Witness, with_camera }

const wide = 500_000

fn fitted(
  there: Weather,
  back: Weather = Weather {},
  sizing: Sizing = :cut,
  seed: Int = 1,
  copy_delay: Duration? = none,
) -> Hearing {
  Hearing.new(
    Rig.new(there, back, 250_000, seed, fitting: true, sound_copy_delay: copy_delay),
    Witness { ..with_camera(), sizing },
  )
}

fn never_narrow() -> Weather { Weather { widths: [(0s, wide)] } }

fn narrowing(from: Duration, width: Int, queue: Duration) -> Weather {
  Weather { widths: [(0s, wide), (from, width)], queue }
}

fn Hearing.mean_estimate_until(edit self, end: Duration) -> Int {
  var estimates = List<Int>()
  while @rig.now < end {
    @run_for(40ms)
    estimates.push(@rig.sender.estimated_rate())
  }

  estimates.sum() / estimates.size
}

// Returns the clerk's list, and the pictures that were played of those from a time on.
fn Hearing.outcome(take self, from: Duration, end: Duration = 40s) -> (List<Stretch>, Tally) {
  @stop_at(end)
  shown = @shown(from)
  (@finish(), shown)
}

test "when the link narrows, the pictures shrink to fit it, and the speech is heard" {
  (from, queue) = each((10s, 200ms), (10s, 1s), (0s, 1s))
  var hearing = fitted(narrowing(from, 60_000, queue))

  // Until the first report, the receiver can't know how long a packet has queued.
  if from == 0s { hearing.rig.clock_error = 300ms }
  hearing.run_until(1s)
  hearing.rig.clock_error = 20ms
  hearing.run_until(15s)
  expect 40_000 <= hearing.mean_estimate_until(40s) <= 70_000
  (missing, shown) = hearing.outcome(15s)
  expect length_of(missing) <= 500ms and missing.all(gap => gap.end <= 15s)
  expect shown.count >= 550 and shown.bytes >= 25 * 35_000
}

test "when the link narrows, the speech is heard even if the encoder ignores the allowance" {
  (missing, _) = fitted(narrowing(10s, 60_000, each(200ms, 1s)), sizing: :full).outcome(15s)
  expect length_of(missing) <= 500ms and missing.all(gap => gap.end <= 15s)
}

test "a link with room for little but sound carries it, and the pictures return when it widens" {
  weather = Weather { widths: [(0s, wide), (10s, 15_000), (20s, wide)], queue: each(200ms, 1s) }
  (missing, shown) = fitted(weather, sizing: each(Sizing.all)).outcome(35s)
  expect missing.all(gap => gap.start >= 9.9s and gap.end <= 15s)
  expect shown.at_full_size == 125
}

test "on a link that never narrows, fitting costs nothing" {
  (missing, shown) = fitted(never_narrow()).outcome(5s)
  expect missing.is_empty() and shown.at_full_size == 875
}

test "random loss and jitter don't keep the pictures small" {
  back = Weather { loss_percent: 5, jitter: 30ms }
  there = Weather { ..back, widths: [(0s, wide)] }
  (_, shown) = fitted(there, back, seed: each(1, 3, 5)).outcome(5s)
  expect shown.bytes >= 35 * 65_000
}

test "packets that are far out of order don't keep the pictures small" {
  weather = each(Weather { slow_every: (5, 40ms) }, Weather { jitter: 80ms })
  (_, shown) = fitted(weather, weather).outcome(5s, 20s)
  expect shown.bytes >= 15 * 65_000
}

test "a longer route doesn't keep the pictures small" {
  back = Weather { new_route: (10s, 100ms) }
  (missing, shown) = fitted(Weather { ..back, widths: [(0s, wide)] }, back).outcome(30s)
  expect missing.is_empty() and shown.at_full_size == 250
}

test "a raised rate takes effect at once for sound, and the estimate is never above the rate" {
  var hearing = fitted(never_narrow())
  hearing.witness.pictures = :off
  for (rate, until) in [(250_000, 5s), (1, 6s), (250_000, 20s)] {
    hearing.rig.sender.set_rate(rate)
    while hearing.rig.now < until {
      expect hearing.rig.sender.estimated_rate() <= rate
      hearing.run_for(20ms)
    }
  }

  (missing, _) = hearing.outcome(0s, 20s)
  expect missing.all(gap => gap.start >= 5s and gap.end <= 5.8s)
}

// Sound alone doesn't show that the link has narrowed.
test "a camera that's switched on after the link has narrowed costs no speech" {
  var hearing = fitted(narrowing(2s, 15_000, 1s), sizing: each(:cut, :full))
  hearing.run_until(2s)
  hearing.witness.pictures = :off
  hearing.run_until(each(7s, 20s))
  hearing.witness.pictures = :separate
  (missing, _) = hearing.outcome(0s, 25s)
  expect missing.is_empty()
}

test "on a wide link, a camera that's switched on late has its pictures played at once" {
  var hearing = fitted(never_narrow(), sizing: each(Sizing.all))
  hearing.witness.pictures = :off
  hearing.run_until(10s)
  expect hearing.rig.sender.estimated_rate() == 250_000
  hearing.witness.pictures = :chained
  hearing.stop_at(12s)
  expect hearing.unplayed().is_empty()
  expect hearing.shown().at_full_size >= 48
}

test "jitter doesn't keep full pictures from starting" {
  back = Weather { loss_percent: 5, jitter: 30ms }
  var hearing = fitted(Weather { ..back, widths: [(0s, wide)] }, back, :all_or_nothing, each(1, 3))
  hearing.witness.pictures = :off
  hearing.run_until(5s)
  hearing.witness.pictures = :chained
  (_, shown) = hearing.outcome(20s, 24s)
  expect shown.at_full_size >= 90
}

test "lost reports cost no word on a narrowed link, and the pictures return with them" {
  hearing = fitted(narrowing(10s, 60_000, 1s), Weather { outages: [(20s, 30s)] })
  (missing, shown) = hearing.outcome(45s, 50s)
  expect missing.all(gap => gap.end <= 15s) and shown.count >= 110
}

// With a far deadline, there's time to resend each word many times.
test "lost reports cost no word on a link of twice the sound, even if it narrows meanwhile" {
  back = Weather { outages: [(each(3s, 5s, 12s), 20s)] }
  var hearing = fitted(narrowing(5s, 15_000, 1s), back, each(:cut, :full))
  hearing.witness.budget = each(300ms, 900ms)
  (missing, _) = hearing.outcome(0s, 25s)
  expect missing.all(gap => gap.end <= 10s)
}

test "a new receiver joins on a narrowed link, whatever its clock reads" {
  var hearing = fitted(narrowing(10s, 60_000, 1s))
  hearing.run_until(20s)
  hearing.rig.restart()
  hearing.rig.booted_at = each(1h, -1h)

  // Its first deadlines are also off by as long as its first packet queued.
  hearing.rig.clock_error += 80ms
  (missing, shown) = hearing.outcome(25s, 50s)
  expect missing.all(gap => gap.end <= 21s) and shown.count >= 550
}

test "from 5 s after a link narrows, pictures cost no speech, whatever its width and its length" {
  there = Weather {
    ..narrowing(2s, each(15_000, 22_000, 40_000), each(200ms, 1s)),
    delay: each(5ms, 100ms),
  }

  var hearing = fitted(there, Weather { delay: there.delay }, each(:cut, :full))
  hearing.witness.budget = there.delay + 250ms
  hearing.rig.clock_error += 5ms  // The first packets take this long to pass the router.
  (missing, _) = hearing.outcome(0s, 25s)
  expect missing.all(gap => gap.end <= 7s)
}

test "pictures return even if there's no sound, and the link has carried next to nothing" {
  var hearing = fitted(Weather { widths: [(0s, wide), (2s, 1000), (10s, wide)], queue: 1s })
  hearing.witness.sound = :off
  (_, shown) = hearing.outcome(25s, 27s)
  expect shown.at_full_size == 50
}

test "the sender keeps to its estimate, however much is waiting" {
  var hearing = fitted(narrowing(2s, 60_000, 1s), sizing: :full)
  hearing.witness.budget = 60s
  hearing.run_until(7s)
  before = hearing.rig.sent_bytes
  estimate = hearing.mean_estimate_until(17s)
  expect ((hearing.rig.sent_bytes - before) / 10 - estimate).abs() <= estimate / 50
}

test "if a new receiver joins while the queue is full, fitting doesn't take that for the route" {
  var hearing = fitted(narrowing(2s, 15_000, each(200ms, 1s)), sizing: each(:cut, :full))
  hearing.run_until(2.3s)
  hearing.rig.restart()
  hearing.rig.clock_error += 1s
  (missing, _) = hearing.outcome(0s, 15s)
  expect missing.all(gap => gap.end <= 7s)
}

test "copies give way on a link that can't carry the sound twice, and return when it widens" {
  back = Weather { delay: 120ms }
  widths: List<(Duration, Int)> = [(0s, wide), (2s, each(9000, 12_000)), (20s, wide)]
  var hearing = fitted(Weather { ..back, widths, queue: each(200ms, 1s) }, back, copy_delay: 40ms)
  hearing.witness.budget = 370ms
  hearing.rig.clock_error += 5ms  // The first packets take this long to pass the router.
  hearing.run_until(35s)
  copies_before = hearing.rig.sender.counts(:sound).resent_packets
  hearing.run_until(37s)
  expect hearing.rig.sender.counts(:sound).resent_packets == copies_before + 100
  (missing, shown) = hearing.outcome(35s, 37s)
  expect missing.all(gap => gap.end <= 7s) and shown.at_full_size == 50
}

test "copies cost no word on a narrowed link whose reports are lost" {
  back = Weather { outages: [(each(3s, 12s), 20s)] }
  var hearing = fitted(narrowing(5s, 15_000, 1s), back, each(:cut, :full), copy_delay: 40ms)
  hearing.witness.budget = each(300ms, 900ms)
  (missing, _) = hearing.outcome(0s, 25s)
  expect missing.all(gap => gap.end <= 10s)
}

test "copies don't keep the pictures small, under random loss and jitter" {
  back = Weather { loss_percent: 5, jitter: 30ms }
  there = Weather { ..back, widths: [(0s, wide)] }
  (_, shown) = fitted(there, back, seed: each(1, 3), copy_delay: 40ms).outcome(5s, 20s)
  expect shown.bytes >= 15 * 65_000
}
