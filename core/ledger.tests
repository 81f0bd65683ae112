fn ms(start: Int, end: Int) -> Stretch { Stretch { start: start * 1ms, end: end * 1ms } }

test "the ledger lists what's lost at the start, in the middle and at the end" {
  var ledger = Ledger.new()
  for heard in [ms(20, 40), ms(40, 60), ms(100, 120)] { ledger.hear(heard) }
  ledger.miss_until(130ms)
  expect ledger.missing == [ms(0, 20), ms(60, 100), ms(120, 130)]
}

test "losses that touch are one stretch, and old news changes nothing" {
  var ledger = Ledger.new()
  ledger.miss_until(20ms)
  ledger.miss_until(40ms)
  ledger.hear(ms(60, 80))
  ledger.miss_until(70ms)
  expect ledger.missing == [ms(0, 60)] and ledger.settled_until == 80ms
}
