fn Outbox.picture(edit self, size: Size, take needs: List<Serial> = []) -> Serial {
  @add(:picture, List.filled(size, u8(0)), 1s, needs)
}

fn Outbox.usable(self) -> List<Int> {
  List.filled_by(@next_number(), i => i).filter(number => @can_build_on(number))
}

test "a frame's pieces are sent in order, and it leaves once they've all arrived" {
  var outbox = Outbox.new(:picture, Limits {})
  _ = outbox.picture(3000)
  for index in 0..3 {
    expect outbox.take_unsent(try outbox.first_unsent()) == index
  }

  expect outbox.first_unsent() is none
  for index in [2, 0] { outbox.record(0, index, false) }
  expect outbox.lost == 2 and outbox.take_lost(0) == 0

  // The first copies turn up after all, so the loss of the second doesn't matter.
  for index in 0..3 { outbox.record(0, index, true) }
  outbox.record(0, 0, false)
  outbox.release()
  expect outbox.lost == 0 and outbox.used_bytes == 0 and outbox.usable() == [0]
}

test "abandoning a frame abandons all that depend on it, now or later, and no others" {
  var outbox = Outbox.new(:picture, Limits {})
  needs: List<List<Serial>> = [[], [0], [0], [1], [2], [3, 4]]
  for each_needs in needs { _ = outbox.picture(10, each_needs) }
  outbox.abandon(1)
  _ = outbox.picture(10, [5])
  _ = outbox.picture(10, [4])
  expect outbox.usable() == [0, 2, 4, 7]
}

test "a full store gives up its oldest frames, with what depends on them" {
  var outbox = Outbox.new(:picture, Limits { max_picture_bytes: 350 })
  for _ in 0..2 { _ = outbox.picture(100) }
  _ = outbox.picture(100, [0])
  _ = outbox.picture(100, [1])
  expect outbox.usable() == [1, 3]
  _ = outbox.picture(100, [3])
  expect outbox.usable() == [] and outbox.used_bytes == 0
}

test "a frame that could never be sent is refused" {
  var outbox = Outbox.new(:picture, Limits { max_frames: 2, max_picture_bytes: 5000 })
  for _ in 0..3 { _ = outbox.picture(1) }
  expect outbox.picture(1, [3]) fails :unknown_need
  expect outbox.picture(1, [0]) fails :need_too_old
  expect outbox.picture(1, List.filled(171, 2)) fails :too_many_needs
  expect outbox.picture(4996) fails :too_large
  expect outbox.picture(4995) == 3
}
