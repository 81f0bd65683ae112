const start = MonotonicTime.distant_past()

fn sound(from: Duration, end: Duration, take bytes: List<u8>) -> Frame {
  Frame { content: :sound(Stretch { start: from, end }), bytes, deadline: start + 1s }
}

test "a pause that's covered by an empty frame isn't listed, and time that's skipped is" {
  var speaker = Sender.new(1, 100_000, start), court = Receiver.new(1, start)
  for frame in [sound(0s, 1s, [1]), sound(1s, 9s, []), sound(10s, 11s, [2])] {
    _ = speaker.send(frame)
  }

  speaker.close()
  for tick in 0..50 {
    now = start + tick * 1ms
    while speaker.next_packet(now) is some(packet) { _ = court.receive(packet, now) }
    if court.next_packet(now) is some(packet) { speaker.receive(packet, now) }
  }

  expect speaker.is_finished() and speaker.round_trip() == 0s
  expect court.close() == :complete([Stretch { start: 9s, end: 10s }])
}

test "a frame can be built on only if it exists and the next frame can reach it" {
  limits = Limits { max_frames: 2, max_sound_bytes: 100 }
  var speaker = Sender.new(1, 100_000, start, Options { limits })
  expect speaker.send(sound(0s, 1s, List.filled(101, u8(0)))) fails :too_large
  for n in 0..3 { _ = speaker.send(sound(n * 1s, (n + 1) * 1s, [])) }
  usable = [0, 1, 2, 3].map(number => speaker.can_build_on(FrameId { track: :sound, number }))
  expect usable == [false, true, true, false]
}

test "a packet that's looped back to its own sender is refused" {
  var speaker = Sender.new(1, 100_000, start)
  packet = copy (try speaker.next_packet(start))
  expect speaker.receive(packet, start) fails :inconsistent
}

test "a receiver refuses a report, and another session's packet, and answers neither" {
  var speaker = Sender.new(1, 250_000, start), court = Receiver.new(1, start)
  _ = court.receive(try speaker.next_packet(start), start)
  report = copy (try court.next_packet(try court.wake_at()))

  var stranger = Sender.new(2, 250_000, start), new_court = Receiver.new(1, start)
  foreign = copy (try stranger.next_packet(start))
  expect new_court.receive(report, start) fails :inconsistent
  expect new_court.receive(foreign, start) fails :damaged
  expect new_court.wake_at() is none
  expect "{BadPacket.inconsistent}"
    == "the packet doesn't fit with what has been sent and received so far"
  expect "{BadPacket.damaged}" == "the packet is damaged, or is from another session"
}

test "a receiver that never got a packet has an empty list, which is cut off at the start" {
  expect Receiver.new(1, start).close() == :cut_off([], 0s)
}
