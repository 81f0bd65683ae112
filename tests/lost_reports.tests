// A link that delivers the sender's packets loses no speech, whatever becomes of the reports.
import ../demo/network { Weather }
import ./rig { Rig }
import ./witness { Witness }

fn expect_all_played(take witness: Witness, rate: Int, silent_until: Duration) {
  var rig = Rig.new(Weather {}, Weather { outages: [(5s, silent_until)] }, rate)
  witness.testify_until(edit rig, silent_until + 10s)
  rig.run_until(rig.now + 1s)
  expect witness.unplayed(rig).size == 0
  expect rig.finish().is_empty()
}

test "chained sound is all played through 20 s without reports" {
  expect_all_played(Witness {}, each(100_000, 20_000, 250_000), 25s)
}

test "chained sound is all played when reports are lost for longer than the store holds" {
  expect_all_played(Witness {}, 100_000, 65s)
}

fn after_outage(until: Duration) -> Rig {
  outage = Weather { outages: [(5s, until)] }
  var rig = Rig.new(outage, outage, 100_000), witness = Witness {}
  witness.testify_until(edit rig, 35s)
  rig
}

test "chained sound that's lost in a short outage is repaired" {
  expect after_outage(5.1s).finish().is_empty()
}

test "chained sound that's lost in a long outage is listed, and is heard again after it" {
  expect after_outage(25s).finish() is [gap] and gap.start == 5s and 24.7s <= gap.end <= 25.5s
}
