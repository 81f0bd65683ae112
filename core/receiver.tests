import ./media { Serial }
import ./wire { Due, Run }

fn time(ms: Int) -> MonotonicTime { MonotonicTime.distant_past() + ms * 1ms }

fn ms(start: Int, end: Int) -> Stretch { Stretch { start: start * 1ms, end: end * 1ms } }

// The only piece of a 20 ms frame of sound, in the packet with the same number.
fn word(number: Serial, due: Due = :at(1s)) -> List<u8> {
  header = Header {
    packet_number: number,
    oldest_awaited: 0,
    sent_at: 3ms,
    floor: 0,
    due,
    index: 0,
  }

  content: media.Content = :sound(ms(20 * number, 20 * number + 20))
  var out = List<u8>()
  wire.put_piece(
    edit out,
    1,
    header,
    Label { number, content, size: 2, piece_count: 1, needs: [] },
    "hi",
  )
  out
}

fn status(floor: Serial, sent: Int, has_ended: Bool) -> List<u8> {
  var out = List<u8>()
  wire.put_status(edit out, 1, Status {
    sent_at: 0s,
    sound_floor: floor,
    picture_floor: 0,
    sound_settled_until: floor * 20ms,
    sound_sent_until: sent * 20ms,
    has_ended,
  })

  out
}

test "one report answers the packets of the last few milliseconds" {
  var receiver = Receiver.new(1, time(100))
  expect receiver.wake_at() is none
  _ = receiver.receive(word(0), time(110))
  _ = receiver.receive(word(2), time(112))
  expect receiver.wake_at() == time(115) and receiver.next_packet(time(114)) is none
  expect wire.decode(try receiver.next_packet(time(115)), 1) == :report(Report {
    author: ReceiverId { joined_at: 3ms, clock_reading: 110ms },
    echo: Echo { sent_at: 3ms, arrived_at: 5ms, held_for: 3ms },
    runs: [Run { first: 2, last: 2 }, Run { first: 0, last: 0 }],
    has_ended: false,
  })

  expect receiver.next_packet(time(200)) is none
}

test "a deadline is put on the receiver's clock, which its first packet sets" {
  var receiver = Receiver.new(1, time(20))
  _ = receiver.receive(status(0, 0, false), time(100))
  expect receiver.receive(word(0, :at(50ms)), time(150)) is [:play(_, frame)]
    and frame.deadline == time(150)
  expect receiver.receive(word(1, :at(50ms)), time(151)) is [:decode_only(_, _)]
  expect receiver.receive(word(2, :within(9ms)), time(160)) is [:play(_, frame)]
    and frame.deadline == time(169)
}

test "the last words are listed even though none of their packets arrived" {
  var receiver = Receiver.new(1, time(0))
  _ = receiver.receive(word(1), time(1))
  _ = receiver.receive(status(4, 4, true), time(2))
  _ = receiver.receive(status(1, 2, false), time(3))
  expect receiver.receive(word(3), time(4)).is_empty()
  expect receiver.close() == :complete([ms(0, 20), ms(40, 80)])
}

test "a hearing that's cut off is listed as far as it's known" {
  var receiver = Receiver.new(1, time(0))
  _ = receiver.receive(word(1), time(1))
  _ = receiver.receive(status(0, 3, false), time(2))
  expect receiver.missing_sound().is_empty() and receiver.sound_settled_until() == 0s
  expect receiver.close() == :cut_off([ms(0, 20), ms(40, 60)], 60ms)
}

test "a packet that's refused isn't reported as having arrived" {
  var receiver = Receiver.new(1, time(0), Limits { max_frames: 2 })
  expect receiver.receive(word(2), time(1)) fails :over_limit
  expect receiver.receive("GET / HTTP/1.1", time(1)) fails :damaged
  expect receiver.wake_at() is none
}
