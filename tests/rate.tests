import mediarepair { Sender }
import ../demo/network { Weather }
import ./frames { picture, sender_clock }
import ./hearing { Hearing }
import ./rig { Rig }
import ./witness { Witness }

test "speech is heard again as soon as the rate is raised" {
  var hearing = Hearing.new(Rig.new(Weather {}, Weather {}, 250_000), Witness { sound: :separate })
  hearing.run_until(5s)
  hearing.rig.sender.set_rate(1)
  hearing.run_until(6s)
  hearing.rig.sender.set_rate(250_000)
  expect (try hearing.rig.sender.wake_at()) - sender_clock(0s) <= 6.001s
  hearing.run_until(20s)
  expect hearing.finish().all(gap => gap.start >= 5s and gap.end <= 5.8s)
}

// The first 10 s of a large picture's packets, if these rates are set every millisecond.
fn packets_with(rates: [Int]) -> List<(Int, List<u8>)> {
  var sender = Sender.new(1, 100_000, sender_clock(0s)), packets = List<(Int, List<u8>)>()
  _ = sender.send(picture(4_000_000, 60s))
  for tick in 0..10_000 {
    for rate in rates { sender.set_rate(rate) }
    while sender.next_packet(sender_clock(tick * 1ms)) is some(packet) {
      packets.push((tick, copy packet))
    }
  }

  packets
}

test "setting the same rate changes nothing, and lowering and restoring it gains nothing" {
  expect packets_with([100_000]) == packets_with([])
  expect 998_000 <= packets_with([1, 100_000]).sum(((_, packet)) => packet.size) <= 1_002_000
}

type Exponent = Int where 0 <= it <= 6
type Step = set_rate(Exponent) | wait(Exponent) | send(u16)

test "any run of rates holds the link no longer than the latest, and no less than the highest" (
  first: Exponent,
  steps: List<Step>,
) {
  var rate = 10.pow(first), highest = rate, now = 0s
  var sender = Sender.new(1, rate, sender_clock(now)), sent = List<(Duration, Int, Duration)>()
  var asked_for = sender_clock(now)
  for step in steps {
    while sender.next_packet(sender_clock(now)) is some(packet) {
      var bytes = 0
      for (sent_at, size, catch_up) in reverse sent {
        bytes += size
        expect bytes * 1_000_000 <= highest * (now - sent_at + catch_up).micros()
      }

      // A sender that was idle may catch up by 2 ms, and one that's called late by up to 50 ms.
      sent.push((now, packet.size, (sender_clock(now) - asked_for).clamp(2ms, 50ms)))
    }

    asked_for = try sender.wake_at()

    // With no frame to send, the next packet is a status.
    var pause = 100ms
    match step {
      :set_rate(exponent) => {
        before = (rate, sender.wake_at())
        rate = 10.pow(exponent)
        highest = max(highest, rate)
        sender.set_rate(rate)
        if rate <= before.0 { expect sender.wake_at() == before.1 }
      }
      :wait(exponent) => now += 10.pow(exponent) * 10us
      :send(size) => {
        _ = sender.send(picture(size, 60s))
        pause = 0s
      }
    }

    (sent_at, size, _) = try sent.last()
    time_to_send = (size * 1_000_000).ceil_div(rate) * 1us
    expect (try sender.wake_at()) <= sender_clock(sent_at + time_to_send + pause)
  }
}
