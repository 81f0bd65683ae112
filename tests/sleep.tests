// A monotonic clock stops while its machine sleeps, so the gap between the two clocks can jump.
import mediarepair { Frame, Options, Receiver, Sender, Stretch }
import ../demo/network { Channel, Weather }
import ./frames { word }

const start = MonotonicTime.distant_past()

// A witness's laptop sleeps from 2 s to 12 s, and wakes on a slower network.
test "words are heard again as soon as the sender wakes" {
  var sender = Sender.new(1, 100_000, start, Options { fitting: each(false, true) })
  var receiver = Receiver.new(1, start)
  var there = Channel.new(Weather {}, 1), back = Channel.new(Weather {}, 2)
  for tick in 0..3200 {
    time = tick * 5ms
    if time == 12s {
      there = Channel.new(Weather { delay: 40ms }, 1)
      back = Channel.new(Weather { delay: 40ms }, 2)
    }

    if time < 2s or time >= 12s {
      now = start + if time < 2s { time } else { time - 10s }
      if time % 20ms == 0s {
        _ = sender.send(Frame { ..word(time, size: 0), deadline: now + 300ms })
      }

      while back.arrived(time) is some(packet) { sender.receive(packet, now) }
      while sender.next_packet(now) is some(packet) { there.put(packet, time) }
    }

    while there.arrived(time) is some(packet) { _ = receiver.receive(packet, start + time) }
    if receiver.next_packet(start + time) is some(packet) { back.put(packet, time) }
  }

  // It takes one round trip to learn of the jump.
  expect receiver.missing_sound() == [Stretch { start: 2s, end: 12.1s }]
  expect receiver.sound_settled_until() > 15.9s
}
