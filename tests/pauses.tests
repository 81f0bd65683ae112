// Hearings in which the microphone is muted, and empty frames cover the pause.
import ../demo/network { Weather }
import ./hearing { Hearing }
import ./rig { Rig }
import ./witness { Witness, with_camera }

// Gives an empty frame of this length, which those of 20 ms will follow.
fn Hearing.begin_muted(edit self, first: Duration) {
  @witness.pause = [first]
  @run_until(first)
  @witness.pause = [20ms]
}

fn expect_pictures_for_a_minute(take hearing: Hearing) {
  hearing.stop_at(60s)
  expect hearing.shown().count >= 1475
  expect hearing.finish().is_empty()
}

test "a pause that begins with a very short frame doesn't stop the pictures" {
  (rate, first) = each((250_000, 100us), (40_000, 1ms))
  var hearing = Hearing.new(Rig.new(Weather {}, Weather {}, rate), with_camera())
  hearing.begin_muted(first)
  expect_pictures_for_a_minute(hearing)
}

test "a pause whose frames are short and long by turns doesn't stop the pictures" {
  var hearing = Hearing.new(Rig.new(Weather {}, Weather {}, 40_000), with_camera())
  hearing.run_until(5s)
  hearing.witness.pause = [10us, 19_990us]
  expect_pictures_for_a_minute(hearing)
}

test "a link that narrows during a pause with a very short first frame loses no word after it" {
  there = Weather { widths: [(0s, 500_000), (5s, 15_000)], queue: 1s }
  rig = Rig.new(there, Weather {}, 250_000, fitting: true)
  var hearing = Hearing.new(rig, Witness { ..with_camera(), sizing: :full })
  hearing.begin_muted(1ms)
  hearing.run_until(30.001s)
  hearing.witness.pause = []
  hearing.run_until(40s)
  expect hearing.finish().all(gap => gap.end <= 10s)
}
