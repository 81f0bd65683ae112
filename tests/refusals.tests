// Sound that `send` refuses wasn't heard, so the clerk has to be told of it.
import mediarepair { Limits, Refused, Stretch }
import ../demo/network { Weather }
import ./frames { word }
import ./hearing { Hearing }
import ./rig { Rig }
import ./witness { Witness }

test "the last words are listed if they're refused" {
  var rig = Rig.new(Weather {}, Weather {}, 250_000), refused = 0
  first = rig.send(word(0s))
  for tick in 1..1500 {
    rig.run_until(tick * 20ms)
    _ = rig.send(word(rig.now, needs: [first])) catch :need_too_old { refused += 1 }
  }

  expect refused == 475 and rig.finish() == [Stretch { start: 20.5s, end: 30s }]
}

fn after_one_second(limits: Limits = Limits {}) -> Rig {
  rig = Rig.new(Weather {}, Weather {}, 250_000, limits: limits)
  var hearing = Hearing.new(rig, Witness { sound: :separate })
  hearing.run_until(1s)
  take hearing.rig
}

// Words run until 1 s, and the next second is refused.
fn after_refusal() -> Rig {
  var rig = after_one_second(Limits { max_sound_bytes: 5000 })
  expect rig.send(word(1s, 1s, size: 6000)) fails :too_large
  rig
}

test "sound that's refused before the close is listed, and sound that's given after it isn't" {
  var rig = after_refusal()
  rig.sender.close()
  if each(false, true) { expect rig.sender.send(word(2s, 1s)) fails :closed }
  expect rig.finish() == [Stretch { start: 1s, end: 2s }]
}

test "a refused stretch may be given again, and what's then played isn't listed" {
  var rig = after_refusal()
  rig.run_until(each(1s, 1.2s))
  _ = rig.send(word(1s, 500ms))
  expect rig.finish() == [Stretch { start: 1.5s, end: 2s }]
}

test "a list that's cut off ends with the sound that was accepted" {
  var rig = after_refusal()
  rig.run_until(3s)
  receiver = take rig.receiver
  expect receiver.close() == :cut_off([], 1s)
}

test "sound that overlaps the last word is listed only as far as it reaches beyond that" {
  end = each(3s, 0.9s)
  var rig = after_one_second()
  expect rig.send(word(0.5s, end - 0.5s)) fails :sound_overlaps
  expect "{Refused.sound_overlaps}" == "a sound frame can't start before the last one ends"
  expect rig.finish() == if end == 3s { [Stretch { start: 1s, end: 3s }] } else { [] }
}
