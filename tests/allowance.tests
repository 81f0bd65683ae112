import mediarepair { FrameId, Limits, Options, Sender }
import random
import ../demo/network { Weather }
import ./frames { picture, sender_clock }
import ./hearing { Hearing }
import ./rig { Rig }
import ./witness { Witness, with_camera }

fn allowed(sender: Sender, budget: Duration, now: Duration = 0s) -> Size {
  sender.picture_allowance(sender_clock(now), sender_clock(now + budget))
}

test "the allowance is what can arrive in time, after all that's waiting" {
  var sender = Sender.new(1, 100_000, sender_clock(0s))
  first = allowed(sender, 300ms)
  expect 0 < first <= 25_000 and allowed(sender, 300ms) == first
  expect allowed(sender, 50ms) == 0 and allowed(sender, -1s) == 0
  _ = sender.send(picture(30_000, 10s))
  expect allowed(sender, 300ms) == 0
}

test "the allowance fits the store, and is zero once the sender is closed" {
  options = Options { limits: Limits { max_picture_bytes: 5000 } }
  var sender = Sender.new(1, 100_000, sender_clock(0s), options)
  expect 0 < allowed(sender, 10s) < 5000
  expect sender.picture_allowance(sender_clock(0s), sender_clock(10s), max_needs: 1) == 4987
  sender.close()
  expect allowed(sender, 10s) == 0
}

test "with no limit on the rate or the time, the allowance is nearly the whole store" {
  sender = Sender.new(1, Int.max_value(), sender_clock(0s))
  expect 8_300_000 < allowed(sender, Duration.from_seconds(Int.max_value())) < 8 << 20
}

test "pictures that are cut to the allowance fill a thin link, and cost no speech" {
  rig = Rig.new(Weather { widths: [(0s, 500_000)] }, Weather {}, 70_000)
  var hearing = Hearing.new(rig, with_camera())
  hearing.stop_at(40s)
  expect hearing.shown().count >= 950 and hearing.shown().bytes >= 40 * 45_000
  expect hearing.finish().is_empty()
}

test "pictures that are cut to the allowance leave time for their repairs" {
  back = Weather { loss_percent: 3 }
  rig = Rig.new(Weather { ..back, widths: [(0s, 500_000)] }, back, 70_000, each(1, 3, 5))
  var hearing = Hearing.new(rig, with_camera())
  hearing.stop_at(40s)
  expect hearing.shown().count >= 900
  _ = hearing.finish()
}

test "a picture that takes its whole allowance is played, whichever packet of it is lost" {
  lost_at = 1s + each(0..20) * 10ms
  rig = Rig.new(Weather { outages: [(lost_at, lost_at + 10ms)] }, Weather {}, 70_000)
  var hearing = Hearing.new(rig, Witness { sound: each(:off, :separate) })
  hearing.run_until(1s)
  size = allowed(hearing.rig.sender, 300ms, 1s)
  id = hearing.rig.send(picture(size, 1.3s))
  hearing.run_until(2s)
  expect size > 7000 and hearing.rig.played.has(id)
}

test "the allowance leaves room for sound that takes most of the link" {
  var hearing = Hearing.new(Rig.new(Weather {}, Weather {}, 8000), Witness { sound: :separate })
  hearing.run_until(1s)
  size = hearing.rig.sender.picture_allowance(sender_clock(1s), sender_clock(6s), max_needs: 0)
  id = hearing.rig.send(picture(size, 6s))
  hearing.run_until(7s)
  expect size > 5000 and hearing.rig.played.has(id)
}

fn expect_all_played(seed: u16) {
  var rng = random.new(seed)
  limits = Limits {
    max_packet_size: [256, 1200, 9000][rng.below(3)],
    max_frames: [1, 3, 1024][rng.below(3)],
    max_picture_bytes: [15_000, 100_000][rng.below(2)],
  }

  weather = Weather { delay: rng.below(50) * 1ms }
  var rig = Rig.new(weather, weather, [20_000, 300_000][rng.below(2)], seed, limits)
  most_needs = min((limits.max_packet_size / 2 - 88) / 3, 1024)
  for _ in 0..30 {
    rig.run_until(rig.now + rng.below(4) * 30ms)
    budget = rng.below(1000) * 1ms
    size = allowed(rig.sender, budget, rig.now)
    if size == 0 { continue }
    var needs = List<FrameId>()
    if rig.sent.keys().last() is some(last) {
      needs.grow_to([0, 1, most_needs][rng.below(3)], last)
    }

    _ = rig.send(picture([size, rng.below(size)][rng.below(2)], rig.now + budget, needs))
  }

  rig.run_until(rig.now + 2s)
  expect rig.played.size == rig.sent.size > 0
  expect rig.sender.counts(:picture).abandoned_frames == 0
}

test "on a clear link, every picture within its allowance is played, whatever it needs" (
  seed: u16,
) {
  expect_all_played(seed)
}

test "the allowance leaves room for a status that's due before the picture" {
  expect_all_played(4556)
}
