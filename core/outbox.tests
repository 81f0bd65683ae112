import ./media { Stretch }

fn Outbox.picture(edit self, size: Size, take needs: List<Serial> = []) -> Serial {
  @add(:picture, List.filled(size, u8(0)), 1s, needs)
}

fn Outbox.usable(self) -> List<Int> {
  List.filled_by(@next_number(), i => i).filter(number => @can_build_on(number))
}

test "a frame's pieces are sent in order, and it leaves once they've all arrived" {
  var outbox = Outbox.new(:picture, Limits {})
  _ = outbox.picture(3000)
  for index in 0..3 {
    expect outbox.take_unsent(try outbox.first_unsent()) == index
  }

  expect outbox.first_unsent() is none
  for index in [2, 0] { outbox.record(0, index, :lost) }
  expect outbox.lost == 2 and outbox.take_lost(0) == 0

  // The first copies turn up after all, so the loss of the second doesn't matter.
  for index in 0..3 { outbox.record(0, index, :arrived) }
  outbox.record(0, 0, :lost)
  outbox.release()
  expect outbox.lost == 0 and outbox.used_bytes == 0 and outbox.usable() == [0]
}

test "abandoning a frame abandons all that depend on it, now or later, and no others" {
  var outbox = Outbox.new(:picture, Limits {})
  needs: List<List<Serial>> = [[], [0], [0], [1], [2], [3, 4]]
  for each_needs in needs { _ = outbox.picture(10, each_needs) }
  outbox.abandon(1)
  _ = outbox.picture(10, [5])
  _ = outbox.picture(10, [4])
  expect outbox.usable() == [0, 2, 4, 7]
}

test "a full store gives up its oldest frames, with what depends on them" {
  var outbox = Outbox.new(:picture, Limits { max_picture_bytes: 350 })
  for _ in 0..2 { _ = outbox.picture(100) }
  _ = outbox.picture(100, [0])
  _ = outbox.picture(100, [1])
  expect outbox.usable() == [1, 3]
  _ = outbox.picture(100, [3])
  expect outbox.usable() == [] and outbox.used_bytes == 0
}

test "a frame that could never be sent is refused" {
  var outbox = Outbox.new(:picture, Limits { max_frames: 2, max_picture_bytes: 5000 })
  for _ in 0..3 { _ = outbox.picture(1) }
  expect outbox.picture(1, [3]) fails :unknown_need
  expect outbox.picture(1, [0]) fails :need_too_old
  expect outbox.picture(1, List.filled(171, 2)) fails :too_many_needs
  expect outbox.picture(4996) fails :too_large
  expect outbox.picture(4995) == 3
}

fn Outbox.word(edit self, take needs: List<Serial> = []) {
  start = @next_number() * 20ms
  _ = @add(:sound(Stretch { start, end: start + 20ms }), [], 1s, needs)
}

// Sends all that's unsent, and returns each piece's frame.
fn Outbox.send_all(edit self) -> List<Int> {
  var numbers = List<Int>()
  while @first_unsent() is some(at) {
    _ = @take_unsent(at)
    numbers.push(@floor + at)
  }

  numbers
}

test "the words that need one that's written off are sent once, and aren't repaired or offered" {
  var outbox = Outbox.new(:sound, Limits {})
  outbox.word()
  _ = outbox.send_all()
  outbox.record(0, 0, :lost)
  outbox.word([0])
  outbox.give_up(0, :losses)
  outbox.release()
  outbox.word([0])
  expect outbox.send_all() == [1, 2] and outbox.usable() == []

  outbox.record(1, 0, :lost)
  outbox.expire_words(1s)
  expect outbox.floor == 0
  outbox.expire_words(1s + 1us)
  expect outbox.floor == 2 and not outbox.has_work() and outbox.counts.abandoned_frames == 3
}

test "a word that's written off leaves the store as soon as it's confirmed" {
  var outbox = Outbox.new(:sound, Limits {})
  outbox.word()
  _ = outbox.send_all()
  outbox.record(0, 0, :lost)
  outbox.give_up(0, :losses)
  outbox.record(0, 0, :arrived)
  outbox.release()
  expect outbox.floor == 1
}

test "a word whose need is pushed out of the store is sent just if that need was" {
  var outbox = Outbox.new(:sound, Limits { max_frames: 1 })
  outbox.word()
  was_sent = each(false, true)
  if was_sent { _ = outbox.send_all() }
  outbox.word([0])
  expect outbox.has_work() == was_sent and outbox.wants_fresh()
}

test "the pictures that need one that's given up still go, until a report shows that it's lost" {
  var outbox = Outbox.new(:picture, Limits {})
  _ = outbox.picture(10)
  _ = outbox.send_all()
  _ = outbox.picture(10, [0])
  outbox.record(0, 0, :lost)
  is_reported = each(false, true)
  if is_reported { outbox.record_gap(0) }
  outbox.give_up(0, :losses)
  outbox.release()
  expect outbox.has_work() != is_reported and outbox.wants_fresh()
  outbox.record_gap(0)
  expect not outbox.has_work() and outbox.counts.abandoned_frames == 2
}

test "a new receiver is sent what the old one confirmed, if that and its needs are still stored" {
  var outbox = Outbox.new(:picture, Limits {})
  _ = outbox.picture(10)
  _ = outbox.picture(3000)
  for need in [0, 1, 2] { _ = outbox.picture(10, [need]) }
  _ = outbox.send_all()
  for number in 0..5 { outbox.record(number, 0, :arrived) }
  outbox.release()
  outbox.forget_receiver()
  expect outbox.usable() == [1, 3] and outbox.lost == 2 and outbox.wants_fresh()
}
