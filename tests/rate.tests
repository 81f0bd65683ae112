import mediarepair { Frame, Sender }
import ../demo/network { Weather }
import ./rig { Rig, sender_clock }
import ./witness { Witness }

test "speech is heard again as soon as the rate is raised" {
  var rig = Rig.new(Weather {}, Weather {}, 250_000), witness = Witness { sound: :separate }
  witness.testify_until(edit rig, 5s)
  rig.sender.set_rate(1)
  witness.testify_until(edit rig, 6s)
  rig.sender.set_rate(250_000)
  expect (try rig.sender.wake_at()) - sender_clock(0s) <= 6.001s
  witness.testify_until(edit rig, 20s)
  expect rig.finish().all(gap => gap.start >= 5s and gap.end <= 5.8s)
}

fn picture(size: Size) -> Frame {
  Frame { content: :picture, bytes: List.filled(size, u8(0)), deadline: sender_clock(60s) }
}

// The first 10 s of a large picture's packets, if these rates are set every millisecond.
fn packets_with(rates: [Int]) -> List<(Int, List<u8>)> {
  var sender = Sender.new(1, 100_000, sender_clock(0s)), packets = List<(Int, List<u8>)>()
  _ = sender.send(picture(4_000_000))
  for tick in 0..10_000 {
    for rate in rates { sender.set_rate(rate) }
    while sender.next_packet(sender_clock(tick * 1ms)) is some(packet) {
      packets.push((tick, copy packet))
    }
  }

  packets
}

test "setting the same rate changes nothing, and lowering and restoring it gains nothing" {
  expect packets_with([100_000]) == packets_with([])
  expect 998_000 <= packets_with([1, 100_000]).sum(((_, packet)) => packet.size) <= 1_002_000
}
