import system { FakeLog, FakeStdout }

test "the short outage is repaired, and the long one is listed" {
  var stdout = FakeStdout.new()
  code = with Console = edit stdout, Log = FakeLog.new() { main() }
  expect code == 0
  listed = stdout.out.utf8_lossy().lines().filter(line => line.starts_with("not heard")).size
  expect listed == 1 and stdout.out.contains("not heard: 41s to 42.")
}
