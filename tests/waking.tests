// Programs that call the sender only when they wake, and not at `wake_at`.
import mediarepair { Options, Sender }
import ../demo/network { Weather }
import ./frames { picture, sender_clock, word }
import ./hearing { Hearing }
import ./rig { Rig }
import ./witness { Witness, with_camera }

test "a program that wakes once a frame loses no speech" {
  rig = Rig.new(Weather {}, Weather {}, each(50_000, 20_000, 10_000))
  var hearing = Hearing.new(rig, Witness { sound: :separate })
  hearing.rig.wake_after([each(40ms, 50ms)])
  hearing.run_until(30s)
  expect hearing.finish().is_empty()
}

test "a program that wakes on a timer has its pictures played" {
  (fitting, least) = each((false, 740), (true, 700))
  rig = Rig.new(Weather {}, Weather {}, 250_000, fitting: fitting)
  var hearing = Hearing.new(rig, with_camera())
  hearing.rig.wake_after([each(15_625us, 20ms, 40ms)])
  hearing.stop_at(30s)
  expect hearing.shown().count >= least
  expect hearing.finish().is_empty()
}

test "a program that wakes on a timer has its pictures fitted to a link that narrows" {
  there = Weather { widths: [(0s, 500_000), (10s, 60_000)], queue: each(200ms, 1s) }
  var hearing = Hearing.new(Rig.new(there, Weather {}, 250_000, fitting: true), with_camera())
  hearing.rig.wake_after([20ms])
  hearing.stop_at(40s)
  expect hearing.shown(15s).count >= 300
  expect hearing.finish().all(gap => gap.end <= 15s)
}

// There's only just time for a repair here, so the allowance leaves a picture little more than 40
// ms.
test "the allowance counts the time that a late call is about to make up" {
  weather = Weather { delay: 70ms }
  var hearing = Hearing.new(Rig.new(weather, weather, 40_000), with_camera())
  hearing.rig.wake_after([40ms])
  hearing.stop_at(10s)
  expect hearing.unplayed().is_empty() and hearing.shown().bytes >= 10 * 31_000
}

test "a sender that's called on a timer finds what the link carries, with no pictures to time" {
  (width, least) = each((500_000, 250_000), (60_000, 40_000), (15_000, 8000))
  rig = Rig.new(Weather { widths: [(0s, width)] }, Weather {}, 250_000, fitting: true)
  var hearing = Hearing.new(rig)
  hearing.rig.wake_after([each(15_625us, 20ms, 40ms, 50ms)])
  hearing.run_until(5s)
  expect least <= hearing.rig.sender.estimated_rate() <= width
}

fn bytes_sent(edit sender: Sender, now: Duration) -> Int {
  var bytes = 0
  while sender.next_packet(sender_clock(now)) is some(packet) { bytes += packet.size }
  bytes
}

test "a program on a timer gets its whole rate, but makes up for only 50 ms of a long sleep" {
  var sender = Sender.new(1, 100_000, sender_clock(0s)), bytes = 0
  _ = sender.send(picture(4_000_000, 60s))
  for tick in 0..250 { bytes += bytes_sent(edit sender, tick * 40ms) }
  expect 950_000 <= bytes <= 1_006_200
  expect bytes_sent(edit sender, 12s) <= 6200
}

type Millis = Int where 0 <= it <= 120
type Step = sleep(Millis) | keep_time | send(u16)

// No report comes, and the round trip is too long for anything to be called lost.
test "each waking is owed the time since `wake_at`, from 2 ms up to 50 ms" (steps: List<Step>) {
  rate = each(5000, 100_000, 1_000_000)
  options = Options { assumed_round_trip: 1h, fitting: each(false, true) }
  var sender = Sender.new(1, rate, sender_clock(0s), options), now = 0s
  var free_at = bytes_sent(edit sender, now) * 1s / rate
  for step in steps {
    asked_for = (try sender.wake_at()) - sender_clock(0s)
    match step {
      :sleep(time) => now += time * 1ms
      :keep_time => now = asked_for
      :send(size) => _ = sender.send(picture(size, 10h))
    }

    owed = (now - asked_for).clamp(2ms, 50ms)
    while sender.next_packet(sender_clock(now)) is some(packet) {
      expect now >= free_at
      free_at = max(free_at, now - owed) + packet.size * 1s / rate
    }
  }

  _ = sender.send(picture(1, 10h))
  expect sender.wake_at() == sender_clock(free_at)
}

// Returns the bytes of the pictures that were played, of 3 s of them.
fn bytes_shown(take rig: Rig, camera_from: Duration) -> Int {
  var hearing = Hearing.new(rig, Witness { ..with_camera(), sound: :chained, pictures: :off })
  hearing.run_until(camera_from)
  hearing.witness.pictures = :chained
  hearing.stop_at(camera_from + 3s)
  expect hearing.rig.share_played(:sound) == 1.0
  hearing.shown().bytes
}

type Sleep = Int where 1 <= it <= 50
type Sleeps = List<Sleep> where 1 <= it.size <= 3
type Kilobytes = Int where 30 <= it <= 300

fn expect_as_much_played(sleeps: Sleeps, rate: Kilobytes, fitting: Bool) {
  camera_from = each(0s, 2s)
  punctual = Rig.new(Weather {}, Weather {}, rate * 1000, fitting: fitting)
  var sleepy = Rig.new(Weather {}, Weather {}, rate * 1000, fitting: fitting)
  sleepy.wake_after(sleeps.map(sleep => sleep * 1ms))
  expect bytes_shown(sleepy, camera_from) >= bytes_shown(punctual, camera_from) * 85 / 100
}

test "a program that sleeps up to 50 ms has about as much played as if it kept to `wake_at`" (
  sleeps: Sleeps,
  rate: Kilobytes,
  fitting: Bool,
) {
  expect_as_much_played(sleeps, rate, fitting)
}

test "a long sleep may follow a short one in the middle of timing the link" {
  expect_as_much_played([40, 1, 3], 37, true)
  expect_as_much_played([10, 50], 33, true)
}

// The word is called lost at the waking at 360 ms. It's allowed 672 us to leave, and 37.5 ms for
// its trip. A repair at `wake_at` would have met both of these deadlines.
test "a late call doesn't resend what could only have been in time if it had gone sooner" {
  (deadline, sendings) = each((398_171us, 1), (398_172us, 2))
  var rig = Rig.new(Weather { outages: [(200ms, 201ms)] }, Weather {}, 250_000)
  rig.wake_after([40ms])
  rig.run_until(200ms)
  id = rig.send(word(0s, 1s, deadline: deadline))
  rig.run_until(1s)
  expect rig.sendings[(id, 0)].size == sendings
}
