import system { FakeLog, FakeStdout }

const expected: [u8] = embed "main.txt"

test "the demo prints what's in main.txt: the delay is renegotiated, and its players agree" {
  var stdout = FakeStdout.new()
  code = with Console = edit stdout, Log = FakeLog.new() { main() }
  expect code == 0
  printed = stdout.out.utf8_lossy()
  expect printed.count("proposed: ") == 4 and printed.ends_with("Both saw the same game.\n")
  expect printed == expected.utf8_lossy()
}
