// What `resends_per_picture` and `assumed_round_trip` do to a hearing.
import mediarepair { Stretch }
import ../demo/network { Weather }
import ./frames { picture, word }
import ./rig { Rig }

test "a lost picture is resent if it's worth a packet, or if the newest picture needs it" {
  (price, is_needed, is_resent) = each((0, false, false), (1, false, true), (0, true, true))
  var rig = Rig.new(Weather {}, Weather {}, 250_000, resends_per_picture: u16(price))
  rig.run_until(1s)
  first = rig.send(picture(500, 2s))
  second = rig.send(picture(500, 2s, if is_needed { [first] } else { [] }))
  rig.doomed[(first, 0)] = 1
  rig.run_until(3s)
  expect rig.sender.counts(:picture).resent_packets == Int(is_resent)
  expect rig.played.has(first) == is_resent and rig.played.has(second)
}

test "before any report, a word is late unless it has half of the assumed round trip" {
  (deadline, is_played) = each((210ms, true), (209_999us, false))
  var rig = Rig.new(Weather {}, Weather {}, 250_000, assumed_round_trip: 400ms)
  rig.run_until(10ms)
  id = rig.send(word(0s, deadline: deadline))
  rig.run_until(1s)
  expect rig.delivered.has(id) and rig.played.has(id) == is_played
  expect rig.finish() == if is_played { [] } else { [Stretch { start: 0s, end: 20ms }] }
}
