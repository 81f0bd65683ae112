import system { FakeLog, FakeStdout }

test "the short outage is repaired, and the long one is listed" {
  var stdout = FakeStdout.new()
  code = with Console = edit stdout, Log = FakeLog.new() { main() }
  expect code == 0
  listed = stdout.out.utf8_lossy().lines().filter_map(line => copy line.strip_prefix("not heard: "))

  // The first two are lost while the sender is finding out that the link has narrowed.
  expect listed == ["20.64s to 20.66s", "20.7s to 20.72s", "41s to 42.28s", "42.3s to 42.34s"]
}

test "the witness is warned while the link is narrow" {
  var stdout = FakeStdout.new()
  _ = with Console = edit stdout, Log = FakeLog.new() { main() }
  lines = stdout.out.utf8_lossy().lines()
  expect lines[0].starts_with("21s: the connection is poor")
  expect lines[1].starts_with("3") and lines[1].contains("the connection is good")
}
