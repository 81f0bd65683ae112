import ./media { Stretch }

fn time(ms: Int) -> MonotonicTime { MonotonicTime.distant_past() + ms * 1ms }

fn picture(number: Serial, take needs: List<Serial>, piece_count: ByteCount = 1) -> Label {
  Label { number, content: :picture, size: piece_count, piece_count, needs }
}

fn word(number: Serial) -> Label {
  stretch = Stretch { start: number * 20ms, end: (number + 1) * 20ms }
  Label { ..picture(number, []), content: :sound(stretch) }
}

// Each piece is one byte, its index, and is due at 100 ms.
fn Inbox.arrive(edit self, label: Label, index: u8 = 0, at: Int = 0) -> List<Delivery> {
  @add_piece(label, index, [index], time(100))
  @deliver_from(label.number, time(at))
}

fn names(deliveries: [Delivery]) -> List<Text> {
  deliveries.map(delivery => match delivery {
    :play(id, _) => "play {id.number}"
    :decode_only(id, _) => "decode {id.number}"
  })
}

test "pieces in any order, with repeats, make one frame" {
  var inbox = Inbox.new(:picture, Limits {})
  for index in [u8(2), 0, 2] { expect inbox.arrive(picture(0, [], 3), index).is_empty() }
  expect inbox.arrive(picture(0, [], 3), 1) is [:play(_, frame)] and frame.bytes == [0, 1, 2]
  expect inbox.arrive(picture(0, [], 3), 1).is_empty() and inbox.held_bytes == 0
}

test "a frame waits for all that it needs, and for nothing else" {
  var inbox = Inbox.new(:picture, Limits {})
  expect inbox.arrive(picture(3, [2, 1])).is_empty()
  expect inbox.arrive(picture(2, [0])).is_empty()
  expect names(inbox.arrive(picture(4, []))) == ["play 4"]
  expect names(inbox.arrive(picture(0, []))) == ["play 0", "play 2"]
  expect names(inbox.arrive(picture(1, [0]))) == ["play 1", "play 3"]
}

test "a frame whose need was given up is never delivered" {
  var inbox = Inbox.new(:picture, Limits {}), ledger = Ledger.new()
  inbox.settle(1, edit ledger)
  expect inbox.arrive(picture(1, [0])).is_empty() and inbox.arrive(picture(0, [])).is_empty()
  inbox.settle(2, edit ledger)
  expect inbox.held_bytes == 0
}

test "a need at the limit of reach is remembered while a whole window of frames passes" {
  var inbox = Inbox.new(:picture, Limits { max_frames: 4 }), ledger = Ledger.new()
  for number in [0, 1, 2, 3, 5, 6, 7] {
    expect inbox.arrive(picture(number, [])).size == 1
    inbox.settle(0, edit ledger)
  }

  expect names(inbox.arrive(picture(4, [0]))) == ["play 4"]
}

test "sound that's late or lost is listed, and sound that's on time but out of order isn't" {
  var inbox = Inbox.new(:sound, Limits {}), ledger = Ledger.new()
  expect names(inbox.arrive(word(3), at: 90)) == ["play 3"]
  expect names(inbox.arrive(word(0), at: 100)) == ["play 0"]
  expect names(inbox.arrive(word(1), at: 101)) == ["decode 1"]
  inbox.settle(0, edit ledger)
  expect ledger.missing == [Stretch { start: 20ms, end: 40ms }]
  inbox.settle(3, edit ledger)
  expect ledger.missing == [Stretch { start: 20ms, end: 60ms }] and ledger.settled_until == 80ms
}

test "a piece that's over a limit, or contradicts its frame, is refused" {
  var inbox = Inbox.new(:picture, Limits { max_frames: 4, max_picture_bytes: 10 })
  expect inbox.arrive(picture(4, [])) fails :over_limit
  expect inbox.arrive(picture(3, [], 5)).is_empty()
  expect inbox.arrive(picture(2, [])) fails :over_limit
  expect inbox.arrive(picture(3, [], 6), 5) fails :inconsistent
}
