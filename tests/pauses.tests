// Hearings in which the microphone is muted, and empty frames cover the pause.
import ../demo/network { Weather }
import ./rig { Rig }
import ./witness { Witness, with_camera }

// Gives an empty frame of this length, which those of 20 ms will follow.
fn Witness.begin_muted(edit self, edit rig: Rig, first: Duration) {
  @pause = [first]
  @testify_until(edit rig, first)
  @pause = [20ms]
}

fn expect_pictures_for_a_minute(take rig: Rig, edit witness: Witness) {
  witness.testify_until(edit rig, 60s)
  rig.run_until(61s)
  expect witness.shown(rig).count >= 1475
  expect rig.finish().is_empty()
}

test "a pause that begins with a very short frame doesn't stop the pictures" {
  (rate, first) = each((250_000, 100us), (40_000, 1ms))
  var rig = Rig.new(Weather {}, Weather {}, rate), witness = with_camera()
  witness.begin_muted(edit rig, first)
  expect_pictures_for_a_minute(rig, edit witness)
}

test "nor does one whose frames are short and long by turns" {
  var rig = Rig.new(Weather {}, Weather {}, 40_000), witness = with_camera()
  witness.testify_until(edit rig, 5s)
  witness.pause = [10us, 19_990us]
  expect_pictures_for_a_minute(rig, edit witness)
}

test "a link that narrows during such a pause loses none of the words after it" {
  there = Weather { widths: [(0s, 500_000), (5s, 15_000)], queue: 1s }
  var rig = Rig.new(there, Weather {}, 250_000, fitting: true)
  var witness = Witness { ..with_camera(), sizing: :full }
  witness.begin_muted(edit rig, 1ms)
  witness.testify_until(edit rig, 30.001s)
  witness.pause = []
  witness.testify_until(edit rig, 40s)
  expect rig.finish().all(gap => gap.end <= 10s)
}
