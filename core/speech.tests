fn Speech.hear(edit self, count: Size, size: ByteCount, length: Duration = 20ms) {
  for _ in 0..count {
    @note(Stretch { start: @end, end: @end + length }, size, 1200)
  }
}

test "the need is known from the first word, and counts each packet's header" {
  var speech = Speech.new()
  speech.hear(1, 80)
  expect speech.need() == 6300
  speech.hear(1, 4000, 1s)
  expect speech.need() == 4460
}

test "a long pause lowers the need until the next word, and quieter speech lowers it for good" {
  var speech = Speech.new()
  speech.hear(50, 80)
  speech.hear(25, 0)
  expect speech.need() == 6300
  (length, need) = each((20ms, 2300), (8s, 305))
  speech.hear(500, 0, length)
  expect speech.need() == need
  speech.hear(1, 80)
  expect speech.need() == 6300
  speech.hear(200, 20)
  expect speech.need() == 3300
}

test "one large word counts only for its share of the time" {
  var speech = Speech.new()
  speech.hear(50, 80)
  speech.hear(1, 580)
  expect speech.need() == 7300
}

// From a microsecond to 9 s.
type Digit = Int where 1 <= it <= 9
type Exponent = Int where 0 <= it <= 6
type Cuts = List<(Digit, Exponent)> where 1 <= it.size <= 4

// The pause begins with a flurry of tiny frames, and goes on with the cuts in turn.
test "however a pause is cut, from a second into it the need is about what it takes" (
  word_size: u16?,
  flurry: u8,
  cuts: Cuts,
) {
  lengths = cuts.map(((digit, exponent)) => digit * 10.pow(exponent) * 1us)
  taken = lengths.size * 40_000_000 / lengths.sum(length => length.micros()) + 300
  var speech = Speech.new(), start = 20ms
  if word_size is some(size) { speech.note(Stretch { start: 0s, end: start }, size, 1200) }
  for at in 0..2000 {
    end = start + if at < flurry { 1us } else { lengths[at % lengths.size] }
    speech.note(Stretch { start, end }, 0, 1200)
    if end >= 1.02s {
      expect (speech.need() - taken).abs() <= 500 and speech.frame_size() == 40
    }

    start = end
  }
}
