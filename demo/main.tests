import system { FakeLog, FakeStdout }

test "the baker gets eighteen loaves, three of them done" {
  set_time_limit(120s)
  var stdout = FakeStdout.new()
  code = with Console = edit stdout, Log = FakeLog.new() { main() }
  expect code == 0
  lines = stdout.out.utf8_lossy().lines()
  expect lines.count(line => line.ends_with("done")) == 3
  expect lines.count(line => line.ends_with("new")) == 15
}
