import ./media { Content, Limits, Serial, Stretch }

// A packet takes 50 ms to arrive, and next to no time to send.
fn fast_link() -> Link { Link { rate: 1 << 40, transit: 50ms } }

// Adds a frame and sends it all. Its first `lost` pieces are lost.
fn Outbox.sent(
  edit self,
  deadline: Duration,
  take needs: List<Serial> = [],
  pieces: Size = 1,
  lost: Size = 0,
  content: Content = :picture,
) {
  number = @add(content, List.filled(pieces * 1100, u8(0)), deadline, needs)
  while @first_unsent() is some(at) { _ = @take_unsent(at) }
  for index in 0..lost { @record(number, index, :lost) }
}

// The frames whose pieces are resent, in order.
fn Outbox.repairs(edit self, link: Link = fast_link()) -> List<Int> {
  var planner = Planner.new(4), order = List<Int>()
  while planner.next_repair(edit self, link, 0s) is some(at) {
    order.push(@floor + at)
    _ = @take_lost(at)
  }

  order
}

fn pictures() -> Outbox { Outbox.new(:picture, Limits {}) }

fn speech(start: Int, end: Int) -> Content {
  :sound(Stretch { start: start * 1ms, end: end * 1ms })
}

test "a repair is made if it would arrive on its deadline, and not a microsecond after" {
  var outbox = pictures()
  outbox.sent(50_001us, lost: 1)
  outbox.sent(50ms, lost: 1)
  expect outbox.repairs() == [0] and not outbox.can_build_on(1)
}

test "a frame that's late itself is repaired for a dependent that isn't" {
  var outbox = pictures()
  outbox.sent(10ms, lost: 1)
  outbox.sent(20ms, [0])
  outbox.sent(1s)
  outbox.sent(60ms, [1])
  expect outbox.repairs() == [0]
}

test "a hopeless chain is abandoned whole, and an unrelated deadline doesn't save it" {
  var outbox = pictures()
  outbox.sent(10ms, lost: 1)
  outbox.sent(1s)
  outbox.sent(20ms, [0, 1], lost: 1)
  expect outbox.repairs().is_empty()
  expect [0, 1, 2].map(number => outbox.can_build_on(number)) == [false, true, false]
}

test "a repair isn't begun if its last packet would be late" {
  var outbox = pictures()
  outbox.sent(70ms, pieces: 3, lost: 3)
  outbox.sent(70ms, pieces: 3, lost: 1)
  expect outbox.repairs(Link { rate: 120_000, transit: 50ms }) == [1]
}

test "a deadline doesn't count if its frame is doomed by another loss" {
  var outbox = pictures()
  outbox.sent(10ms, lost: 1)
  outbox.sent(10ms, pieces: 9, lost: 9)
  outbox.sent(1s, [0, 1])
  outbox.sent(1s)
  expect outbox.repairs().is_empty()
}

test "repairs go by what they rescue for each packet, then by urgency, and needs go first" {
  var outbox = pictures()
  outbox.sent(1s, pieces: 2, lost: 2)
  outbox.sent(1s, lost: 1)
  outbox.sent(900ms, lost: 1)
  outbox.sent(1s, pieces: 2, lost: 2)
  outbox.sent(1s, [3], lost: 1)
  for _ in 0..2 { outbox.sent(1s, [4]) }
  expect outbox.repairs() == [3, 3, 4, 2, 1, 0, 0]
}

test "a frame that's reached by two routes counts once" {
  var outbox = pictures()
  outbox.sent(1s)
  for _ in 0..2 { outbox.sent(1s, [0]) }
  outbox.sent(1s, [1, 2, 2])
  var planner = Planner.new(4)
  expect planner.rescue(outbox, 0, 0s).worth == 4
}

test "a picture has to be worth its repair, unless the newest depends on it" {
  var outbox = pictures()
  outbox.sent(1s, pieces: 9, lost: 5)
  outbox.sent(1s, pieces: 9, lost: 8)
  outbox.sent(1s, [1])
  outbox.sent(1s, pieces: 9, lost: 9)
  order = outbox.repairs()
  expect [0, 1, 3].map(number => order.count(resent => resent == number)) == [0, 8, 9]
}

test "sound is repaired whatever it costs, and the longer stretch goes first" {
  var outbox = Outbox.new(:sound, Limits {})
  outbox.sent(1s, pieces: 30, lost: 30, content: speech(0, 1))
  outbox.sent(1s, lost: 1, content: speech(1, 21))
  outbox.sent(2s, lost: 1, content: speech(21, 81))
  order = outbox.repairs()
  expect order[..3] == [2, 1, 0] and order.size == 32
}

test "an unsent frame is dropped once its deadline and its dependents' have passed" {
  var outbox = pictures(), planner = Planner.new(4)
  _ = outbox.add(:picture, [], 10ms, [])
  _ = outbox.add(:picture, [], 10ms, [])
  _ = outbox.add(:picture, [], 20ms, [1])
  expect planner.next_unsent(edit outbox, fast_link(), 10ms) == 0
  expect planner.next_unsent(edit outbox, fast_link(), 20ms) == 1
  expect planner.next_unsent(edit outbox, fast_link(), 21ms) is none
}

// Queues one-packet pictures with these deadlines in milliseconds, and these needs. Returns the
// position of the first to be sent, on a link where each takes 10 ms to send and 50 ms to arrive.
fn first_sent(frames: [(Int, List<Serial>)]) -> Size? {
  var outbox = pictures(), planner = Planner.new(4)
  for (deadline, needs) in frames {
    _ = outbox.add(:picture, List.filled(912 - 3 * needs.size, u8(0)), deadline * 1ms, needs)
  }

  planner.next_unsent(edit outbox, Link { rate: 100_000, transit: 50ms }, 0s)
}

test "an unsent frame that's predicted to be late gives way only if that saves another" {
  expect first_sent([(59, []), (60, [])]) == 1
  expect first_sent([(59, []), (69, [])]) == 1
  expect first_sent([(59, []), (59, []), (79, [])]) == 1

  // It's in time itself, the other is late anyway, or the other can wait.
  expect first_sent([(60, []), (60, [])]) == 0
  expect first_sent([(59, []), (59, [])]) == 0
  expect first_sent([(59, []), (70, [])]) == 0
}

test "a late frame keeps its turn for a dependent that's in time, after all that that needs" {
  expect first_sent([(59, []), (69, [0]), (80, [1]), (60, [])]) == 0
  expect first_sent([(59, []), (69, [0]), (79, [1]), (60, [])]) == 3

  // The last frame of this chain doesn't have to wait for the second.
  expect first_sent([(59, []), (69, [0]), (70, [0]), (60, [])]) == 0
}

// A fresh picture of 4 packets, and a chain of two more that have lost 2 and `lost`.
fn damaged_chain(lost: Size) -> Outbox {
  var outbox = pictures()
  outbox.sent(1s, pieces: 4)
  outbox.sent(1s, [0], pieces: 3, lost: 2)
  outbox.sent(1s, [0], pieces: 3, lost: 3)
  outbox.sent(1s, [1], pieces: 3, lost: lost)
  outbox
}

test "a chain is repaired when a fresh picture would cost as much" {
  var outbox = damaged_chain(2), planner = Planner.new(4)
  expect planner.take_piece(edit outbox, fast_link(), 0s) == (1, 0) and not outbox.wants_fresh()
}

test "a fresh picture is requested when it's cheaper, until one is sent" {
  var outbox = damaged_chain(3), planner = Planner.new(4)

  // Frame 2 isn't part of the newest one's chain, so it's judged on its own.
  expect planner.take_piece(edit outbox, fast_link(), 0s) == (2, 0) and outbox.wants_fresh()
  expect [0, 1, 2, 3].map(number => outbox.can_build_on(number)) == [true, false, true, false]
  outbox.sent(1s, [3])
  expect outbox.wants_fresh()
  outbox.sent(1s)
  expect not outbox.wants_fresh()
}

test "a fresh picture isn't taken to be smaller than the pictures since the last" {
  var outbox = pictures(), planner = Planner.new(4)
  outbox.sent(1s)
  outbox.sent(1s, [0], pieces: 9, lost: 5)
  expect planner.take_piece(edit outbox, fast_link(), 0s) == (1, 0)
}

test "a chain that has fallen behind by more than a fresh picture is dropped" {
  var outbox = pictures(), planner = Planner.new(4)
  for n in 0..4 {
    _ = outbox.add(:picture, [], n * 30ms, if n == 0 { [] } else { [n - 1] })
  }

  expect planner.take_piece(edit outbox, fast_link(), 30ms) == (0, 0)
  expect planner.take_piece(edit outbox, fast_link(), 61ms) is none and outbox.wants_fresh()
}
