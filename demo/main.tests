import system { FakeLog, FakeStdout }

test "the demo renegotiates the delay, and its players agree" {
  var stdout = FakeStdout.new()
  code = with Console = edit stdout, Log = FakeLog.new() { main() }
  expect code == 0
  printed = stdout.out.utf8_lossy()
  expect printed.contains("proposed: ") and printed.ends_with("Both saw the same game.\n")
}
