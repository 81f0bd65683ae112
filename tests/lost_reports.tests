// A link that delivers the sender's packets loses no speech, whatever becomes of the reports.
import mediarepair { Frame, FrameId, Limits, Receiver, Sender, Stretch }
import random
import ../demo/network { Weather }
import ./frames { sender_clock, word }
import ./hearing { Hearing }
import ./rig { Rig }
import ./witness { Coding, Witness }

fn expect_all_played(take witness: Witness, rate: Int, silent_until: Duration) {
  back = Weather { outages: [(5s, silent_until)] }
  var hearing = Hearing.new(Rig.new(Weather {}, back, rate), witness)
  hearing.stop_at(silent_until + 10s)
  expect hearing.unplayed().size == 0
  expect hearing.finish().is_empty()
}

test "chained sound is all played through 20 s without reports" {
  expect_all_played(Witness {}, each(100_000, 20_000, 250_000), 25s)
}

test "chained sound is all played when reports are lost for longer than the store holds" {
  expect_all_played(Witness {}, 100_000, 65s)
}

test "chained pictures are all played through 20 s without reports" {
  expect_all_played(Witness { pictures: :chained }, 250_000, 25s)
}

type Percent = Int where 0 <= it <= 95
type Millis = Int where 0 <= it <= 3000

// The words have any sizes, deadlines and needs, and may take a while to encode. The rate is at
// least three times what they need.
test "whichever reports are lost, no word is" (
  from: Millis,
  length: Millis,
  loss: Percent,
  seed: u16,
) {
  var rng = random.new(seed)
  max_size = [80, 600][rng.below(2)]
  limits = Limits {
    max_packet_size: 256,
    max_frames: [4, 8, 1024][rng.below(3)],
    max_sound_bytes: max_size * [6, 1000][rng.below(2)],
  }

  there = Weather { delay: rng.below(50) * 1ms, jitter: rng.below(8) * 1ms }
  back = Weather { ..there, loss_percent: loss, outages: [(from * 1ms, (from + length) * 1ms)] }
  var rig = Rig.new(
    there,
    back,
    75 * max_size * [3, 10, 1000][rng.below(3)],
    seed,
    limits,
    fitting: each(false, true),
    sound_copy_delay: each(none, (seed % 4) * 20ms),
  )
  budgets = [100ms, [100ms, 300ms, 5s][rng.below(3)]]
  var chain = List<FrameId>()
  for tick in 0..200 {
    start = tick * 20ms
    rig.run_until(start)
    if rig.sender.wants_fresh(:sound) { chain = [] }
    rig.run_until(start + rng.below(3) * 10ms)

    bytes = rng.bytes(rng.below(max_size + 1))
    deadline = rig.now + budgets[rng.below(2)]
    needs = copy chain.last_items(1 + rng.below(3))
    chain.push(rig.send(Frame { ..word(start, deadline: deadline), bytes, needs }))
  }

  expect rig.finish().is_empty()
}

// The receiver's clock gains 360 ms in this hour. Each word lasts a second, and arrives at once.
test "clocks that drift apart while reports stay away cost no word" {
  var sender = Sender.new(1, 1 << 30, sender_clock(0s))
  var receiver = Receiver.new(1, sender_clock(0s))
  for second in 0..3600 {
    start = second * 1s
    now = sender_clock(start)
    now_there = now + second * 100us
    _ = sender.send(word(start, 1s, size: 0))
    while sender.next_packet(now + 1ms) is some(packet) {
      _ = receiver.receive(packet, now_there + 1ms)
    }

    if second < 5 {
      sender.receive(try receiver.next_packet(now_there + 6ms), now + 6ms)
    }
  }

  expect receiver.missing_sound().is_empty() and receiver.sound_settled_until() == 1h
}

fn after_outage(until: Duration) -> Hearing {
  outage = Weather { outages: [(5s, until)] }
  var hearing = Hearing.new(Rig.new(outage, outage, 100_000))
  hearing.run_until(35s)
  hearing
}

test "chained sound that's lost in a short outage is repaired" {
  expect after_outage(5.1s).finish().is_empty()
}

test "chained sound that's lost in a long outage is listed, and is heard again after it" {
  expect after_outage(25s).finish() is [gap] and gap.start == 5s and 24.7s <= gap.end <= 25.5s
}

test "a word that's really lost while the reports are is still repaired" {
  lost_at = 1s + each(0..20) * 20ms
  there = Weather { outages: [(lost_at, lost_at + 30ms)] }
  var hearing = Hearing.new(Rig.new(there, Weather { outages: [(1s, 3s)] }, 20_000))
  hearing.run_until(2s)
  expect hearing.finish().is_empty()
}

// There's nearly always a new word waiting here, so a repair that gave way to them all would
// starve.
test "on a link with little to spare, a short outage is repaired once a report shows it" {
  (until, budget) = each((1.06s, 300ms), (1.4s, 1s))
  rig = Rig.new(Weather { outages: [(1s, until)] }, Weather {}, 6000)
  var hearing = Hearing.new(rig, Witness { budget })
  hearing.run_until(4s)
  expect hearing.finish().is_empty()
}

fn expect_slow_words_played(rate: Int, word_length: Duration, extra: Duration, end: Duration) {
  back = Weather { outages: [(5s, end - 5s)] }
  rig = Rig.new(Weather { slow_every: (7, extra) }, back, rate, fitting: true)
  var hearing = Hearing.new(rig, Witness { sound: :separate, word_length })
  hearing.run_until(end)
  expect hearing.finish().is_empty()
}

test "a word that's overtaken while reports are lost is played, if it's in time" {
  expect_slow_words_played(20_000, 100ms, 200ms, 20s)
}

test "at a high rate, a word of any length that's overtaken while reports are lost is played" {
  expect_slow_words_played(250_000, each(40ms, 60ms, 100ms), 240ms, 30s)
}

type Interval = Int where 2 <= it <= 12
type WordLength = Int where 10 <= it <= 300

// The slow packets have from 5 ms to spare, and the hearing may close while reports are still lost.
fn expect_overtaken_words_played(
  interval: Interval,
  word_length: WordLength,
  outage: (Millis, Millis),
  seed: u16,
) {
  var rng = random.new(seed)
  delay = rng.below(150) * 1ms
  extra = (50 + rng.below(500)) * 1ms
  back = Weather {
    delay,
    loss_percent: [0, 50][rng.below(2)],
    outages: [(outage.0 * 1ms, (outage.0 + outage.1) * 1ms)],
  }

  rig = Rig.new(
    Weather { delay, slow_every: (interval, extra) },
    back,
    [100_000, 1_000_000][rng.below(2)],
    seed,
    fitting: each(false, true),
    sound_copy_delay: each(none, 40ms),
  )
  sound = Coding.all[1 + rng.below(3)]
  budget = delay + extra + (5 + rng.below(80)) * 1ms
  var hearing = Hearing.new(rig, Witness { sound, word_length: word_length * 1ms, budget })
  hearing.rig.clock_error += extra  // The first packet to be timed may be a slow one.

  // Until the first report, neither end can tell that a trip took under 50 ms. That costs a word
  // the difference, if it then has to wait for its needs.
  if sound is not :separate { hearing.witness.budget += max(50ms - delay, 0s) }
  while hearing.rig.now < 4s and hearing.rig.sender.transit() == 50ms { hearing.run_for(10ms) }

  hearing.witness.budget = budget
  hearing.run_until(4s)
  expect hearing.finish().is_empty()
}

test "words that a full store has written off don't hold up the end, however far their deadlines" {
  there = Weather { outages: [(1s, 2s)] }
  rig = Rig.new(there, Weather {}, 250_000, limits: Limits { max_frames: 4 })
  var hearing = Hearing.new(rig, Witness { budget: 1h })
  hearing.run_until(1.1s)
  expect hearing.finish() == [Stretch { start: 1s, end: 1.1s }]
}

test "no word is lost that arrives by its deadline, whatever overtakes it" (
  interval: Interval,
  word_length: WordLength,
  outage: (Millis, Millis),
  seed: u16,
) {
  expect_overtaken_words_played(interval, word_length, outage, seed)
}

test "a word that waits for a slow need before the first report isn't lost" {
  expect_overtaken_words_played(2, 10, (0, 341), 2)
}
