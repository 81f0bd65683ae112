// Programs that call the sender only when they wake, and not at `wake_at`.
import mediarepair { Frame, Sender }
import ../demo/network { Weather }
import ./rig { Rig, sender_clock }
import ./witness { Witness }

fn with_camera() -> Witness {
  Witness { sound: :separate, pictures: :chained, sizing: :cut }
}

test "a program that wakes once a frame loses no speech" {
  var rig = Rig.new(Weather {}, Weather {}, each(50_000, 20_000, 10_000))
  var witness = Witness { sound: :separate }
  rig.wake_after([each(40ms, 50ms)])
  witness.testify_until(edit rig, 30s)
  expect rig.finish().is_empty()
}

test "its pictures are played too" {
  (fitting, least) = each((false, 740), (true, 700))
  var rig = Rig.new(Weather {}, Weather {}, 250_000, fitting: fitting), witness = with_camera()
  rig.wake_after([each(15_625us, 20ms, 40ms)])
  witness.testify_until(edit rig, 30s)
  rig.run_until(31s)
  expect witness.shown(rig).count >= least
  expect rig.finish().is_empty()
}

test "and they fit a link that narrows" {
  there = Weather { widths: [(0s, 500_000), (10s, 60_000)], queue: each(200ms, 1s) }
  var rig = Rig.new(there, Weather {}, 250_000, fitting: true), witness = with_camera()
  rig.wake_after([20ms])
  witness.testify_until(edit rig, 40s)
  rig.run_until(41s)
  expect witness.shown(rig, 15s).count >= 300
  expect rig.finish().all(gap => gap.end <= 15s)
}

fn large_picture() -> Frame {
  Frame { content: :picture, bytes: List.filled(4_000_000, u8(0)), deadline: sender_clock(60s) }
}

fn bytes_sent(edit sender: Sender, now: Duration) -> Int {
  var bytes = 0
  while sender.next_packet(sender_clock(now)) is some(packet) { bytes += packet.size }
  bytes
}

test "it gets its whole rate, but makes up for only 50 ms of a long sleep" {
  var sender = Sender.new(1, 100_000, sender_clock(0s)), bytes = 0
  _ = sender.send(large_picture())
  for tick in 0..250 { bytes += bytes_sent(edit sender, tick * 40ms) }
  expect 950_000 <= bytes <= 1_006_200
  expect bytes_sent(edit sender, 12s) <= 6200
}
