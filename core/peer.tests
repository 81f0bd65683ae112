import ./wire { Echo }

// A report from the receiver that joined at one time, on a packet that was sent at another.
fn Peer.hear(
  edit self,
  joined_at: Duration,
  sent_at: Duration,
  now: Duration,
  clock_reading: Duration = 0s,
) -> Author {
  author = ReceiverId { joined_at, clock_reading }
  echo = Echo { sent_at, arrived_at: sent_at, held_for: 0s }
  @identify(Report { author, echo, runs: [], has_ended: false }, now)
}

test "a successor is known by its first report, and no earlier receiver comes back" {
  var peer = Peer.new()
  expect peer.hear(0s, 0s, 1s) == :current and peer.hear(0s, 2s, 3s) == :current
  expect peer.hear(5s, 5s, 6s) == :successor

  // The first had a packet that overtook the successor's, and the second was never heard from.
  expect peer.hear(0s, 5.1s, 7s) == :predecessor and peer.hear(4s, 4s, 7s) == :predecessor
  expect peer.hear(5s, 5s, 8s) == :current
}

test "a successor whose first packet was a straggler is known a round trip later" {
  var peer = Peer.new()
  _ = peer.hear(2s, 2s, 3s)
  joined_at = each(1s, 2s)
  expect peer.hear(joined_at, 3s, 4s, clock_reading: 9s) == :predecessor
  expect peer.hear(joined_at, 3.1s, 4.1s, clock_reading: 9s) == :successor
  expect peer.hear(2s, 2.5s, 5s) == :predecessor
}
