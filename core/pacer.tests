import ./alarm { Alarm }
import ./link { Link }

test "packets are spaced by the rate, and an idle link saves up only a short burst" {
  var pacer = Pacer.new(100_000)
  pacer.occupy(1000, Alarm.new().earliest_start(0s))
  pacer.occupy(1000, Alarm.new().earliest_start(10ms))
  link = Link { rate: pacer.rate, free_at: pacer.free_at, transit: 50ms }
  expect link.free_at == 20ms and link.predicted_arrival(500, 15ms) == 75ms
  pacer.occupy(1000, Alarm.new().earliest_start(1s))
  expect pacer.free_at == 1008ms
}
