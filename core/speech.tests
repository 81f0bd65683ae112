fn Speech.hear(edit self, count: Size, size: ByteCount, length: Duration = 20ms) {
  for _ in 0..count { @note(Stretch { start: 0s, end: length }, size, 1200) }
}

test "the need is known from the first word, and counts each packet's header" {
  var speech = Speech.new()
  speech.hear(1, 80)
  expect speech.need() == 6300
  speech.hear(1, 4000, 1s)
  expect speech.need() == 4460
}

test "a pause doesn't lower the need, and quieter speech does" {
  var speech = Speech.new()
  speech.hear(50, 80)
  speech.hear(500, 0, each(20ms, 8s))
  expect speech.need() == 6300
  speech.hear(200, 20)
  expect speech.need() == 3300
}

test "one large word counts only for its share of the time" {
  var speech = Speech.new()
  speech.hear(50, 80)
  speech.hear(1, 580)
  expect speech.need() == 7300
}
