import ./flights { Flight }

// The last reading from packets of 1,000 bytes that are sent every 20 ms. Their reports take 30 ms,
// and the receiver's clock is so far ahead. A packet with no delay is lost.
fn Gauge.watch(
  edit self,
  from: Duration,
  until: Duration,
  delay_at: fn(Duration) -> Duration?,
  ahead: Duration = 7h,
) -> Reading {
  var last: Reading? = none, confirmed = Confirmed {}
  for tick in from / 20ms..until / 20ms {
    sent_at = tick * 20ms
    confirmed.expected += 1
    delay = delay_at(sent_at) else continue
    confirmed.add(Flight { track: :picture, frame: 0, index: 0, size: 1000, sent_at })
    echo = Echo { sent_at, arrived_at: sent_at + delay + ahead, held_for: 0s }
    last = @note_report(confirmed, echo, sent_at + delay + 30ms) else last
    confirmed = Confirmed {}
  }

  last else panic("there was time for a reading")
}

const clear = Reading { delivered: 50_000 }

fn after_clear_second() -> Gauge {
  var gauge = Gauge.new()
  expect gauge.watch(0s, 1s, _ => 30ms) == clear
  gauge
}

test "a growing queue shows what the link carries" {
  var gauge = after_clear_second()
  reading = gauge.watch(1s, 1.3s, time => 30ms + (time - 1s))
  expect reading.delivered == 25_000 and reading.is_overfull and reading.queue >= 150ms
}

test "a queue that some packets escape doesn't count" {
  var gauge = after_clear_second()
  expect gauge.watch(1s, 2s, time => 30ms + time % 60ms / 4).queue == 0s
}

test "a longer route looks like a steady queue, and only for a while" {
  var gauge = after_clear_second()
  expect gauge.watch(1s, 3s, _ => 100ms) == Reading { ..clear, queue: 70ms }
  expect gauge.watch(3s, 7s, _ => 100ms) == clear
}

test "a queue that grows very slowly is noticed, and a clock that drifts isn't" {
  (divisor, expected) = each((500, 4), (10_000, 0))
  var gauge = Gauge.new(), noticed = 0
  for tick in 0..1500 {
    sent_at = tick * 20ms
    echo = Echo { sent_at, arrived_at: sent_at + sent_at / divisor, held_for: 0s }
    if gauge.note_report(Confirmed {}, echo, sent_at + 200ms)?.has_crept == true { noticed += 1 }
  }

  expect noticed == expected
}

test "a clock that jumps isn't a queue" {
  var gauge = after_clear_second()
  expect gauge.watch(1s, 1.5s, _ => 30ms, 7h + 10s) == clear
}

test "heavy loss counts once it has lasted, and light loss or an outage never does" {
  var gauge = after_clear_second()
  expect not gauge.watch(1s, 3s, time => if time % 200ms == 0s { none } else { 30ms }).is_lossy
  expect not gauge.watch(3s, 6s, time => if time < 5.5s { none } else { 30ms }).is_lossy
  expect gauge.watch(6s, 8s, time => if time % 80ms == 0s { none } else { 30ms }).is_lossy
}
