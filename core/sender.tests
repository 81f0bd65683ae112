import sim
import tasks
import ./media { Serial, Stretch }
import ./wire { Echo, ReceiverId, Report, Run }

fn time(ms: Int) -> MonotonicTime { MonotonicTime.distant_past() + ms * 1ms }

fn new_sender(rate: Rate = 1 << 40) -> Sender { Sender.new(1, rate, time(0)) }

fn word(n: Int, deadline: Int = 1000) -> Frame {
  stretch = Stretch { start: n * 20ms, end: (n + 1) * 20ms }
  Frame { content: :sound(stretch), bytes: [1, 2], deadline: time(deadline) }
}

fn picture(pieces: Int, take needs: List<FrameId> = [], deadline: Int = 1000) -> Frame {
  bytes = List.filled(pieces * 1100, u8(0))
  Frame { content: :picture, bytes, deadline: time(deadline), needs }
}

// Names the packets that go out at one moment.
fn Sender.packets(edit self, at: Int) -> List<Text> {
  var names = List<Text>()
  while @next_packet(time(at)) is some(packet) {
    names.push(match wire.decode(packet, 1) {
      :piece(header, label, _) => "{label.content.track()} {label.number}.{header.index}"
      :status(status) => if status.has_ended { "end" } else { "status" }
      :report(_) => "report"
    })
  }

  names
}

const author = ReceiverId { joined_at: 0s, clock_reading: 0s }

// Reports on packets that were sent at 10 ms and took 20 ms each way.
fn report(first: Serial, last: Serial, has_ended: Bool = false) -> List<u8> {
  echo = Echo { sent_at: 10ms, arrived_at: 30ms, held_for: 0s }
  var out = List<u8>()
  wire.put_report(
    edit out,
    1,
    Report { author, echo, runs: [Run { first, last }], has_ended },
    1200,
  )
  out
}

test "sound repairs go first, then new sound, picture repairs and new pictures" {
  var sender = new_sender()
  key = sender.send(picture(2))
  _ = sender.send(word(0))
  expect sender.packets(10) == ["status", "sound 0.0", "picture 0.0", "picture 0.1"]
  sender.receive(report(2, 2), time(50))
  expect sender.packets(50).is_empty() and sender.wake_at() == time(75)

  _ = sender.send(picture(1, [key]))
  _ = sender.send(word(1))
  expect sender.packets(75) == ["sound 0.0", "sound 1.0", "picture 0.0", "picture 1.0"]
  expect sender.counts(:picture) == Counts { packets: 4, resent_packets: 1 }
}

test "a copy that's due goes after repairs and new sound, and before any picture" {
  var sender = Sender.new(1, 1 << 40, time(0), Options { sound_copy_delay: 70ms })
  _ = sender.send(word(0))
  _ = sender.send(picture(2))
  expect sender.packets(10) == ["status", "sound 0.0", "picture 0.0", "picture 0.1"]

  // This picture doesn't wait for the copies that aren't due.
  _ = sender.send(word(1))
  _ = sender.send(picture(1))
  expect sender.packets(20) == ["sound 1.0", "picture 1.0"]
  sender.receive(report(2, 2), time(50))
  _ = sender.send(word(2))
  _ = sender.send(picture(1))
  expect sender.packets(90) == ["sound 0.0", "sound 2.0", "sound 1.0", "picture 0.0", "picture 2.0"]
}

test "while no report says that a word is lost, its repair goes after new sound" {
  var sender = new_sender()
  _ = sender.send(word(0))
  _ = sender.send(picture(1))
  _ = sender.packets(10)
  _ = sender.send(word(1))
  expect sender.packets(350) == ["status", "sound 1.0", "sound 0.0", "picture 0.0"]
  expect sender.wants_fresh(:sound) and not sender.wants_fresh(:picture)
  sender.receive(report(0, 0), time(360))
  expect not sender.wants_fresh(:sound)
}

test "a word isn't resent when it couldn't arrive in time" {
  var sender = new_sender()
  for n, deadline in [95, 96, 1000] { _ = sender.send(word(n, deadline)) }
  _ = sender.packets(10)
  sender.receive(report(2, 2), time(50))
  expect sender.transit() == 20ms and sender.packets(75) == ["sound 1.0"]
  expect sender.counts(:sound).abandoned_frames == 1
}

test "packets keep to the rate, and sound overtakes a picture that's partly sent" {
  var sender = new_sender(100_000)
  _ = sender.send(picture(3))
  expect sender.packets(10) == ["status", "picture 0.0"] and sender.packets(19).is_empty()
  _ = sender.send(word(0))
  expect sender.packets(21) == ["sound 0.0", "picture 0.1"]
  sender.set_rate(1 << 40)
  expect sender.packets(32) == ["picture 0.2"]
}

test "the end is announced once every frame is settled, and until it's confirmed" {
  var sender = new_sender()
  _ = sender.send(word(0))
  sender.close()
  expect sender.packets(10) == ["status", "sound 0.0"]
  sender.receive(report(0, 0), time(50))
  expect sender.packets(50) == ["end"] and sender.packets(150) == ["end"]
  expect not sender.is_finished()
  sender.receive(report(0, 0, true), time(160))
  expect sender.is_finished() and sender.wake_at() is none and sender.packets(900).is_empty()
}

test "a caller's mistakes are refused" {
  var sender = new_sender()
  first = sender.send(word(1))
  _ = sender.send(picture(1))
  expect sender.send(word(1)) fails :sound_overlaps
  expect sender.send(picture(1, [first])) fails :unknown_need
  sender.close()
  expect sender.send(word(2)) fails :closed
}

fn copying_sender(delay: Duration) -> Sender {
  Sender.new(1, 1 << 40, time(0), Options { sound_copy_delay: delay })
}

test "a copy's delay can't be negative" {
  sim.allow_panics(1)
  expect tasks.isolated(() => copying_sender(-1us).is_finished()) fails tasks.StopReport { .. }
}

test "a report on what hasn't been sent is refused" {
  var sender = new_sender()
  _ = sender.send(word(0))
  _ = sender.packets(5)
  expect sender.receive(report(0, 0), time(9)) fails :inconsistent
  expect sender.receive(report(0, 1), time(50)) fails :inconsistent
  expect sender.receive("noise", time(50)) fails :damaged
}
