import system { FakeLog, FakeStdout }

const readme: [u8] = embed "../README.md"
const source: [u8] = embed "game_loop.stet"

test "README.md shows this program, and what it prints" {
  var stdout = FakeStdout.new()
  code = with Console = edit stdout, Log = FakeLog.new() { main() }
  expect code == 0

  // Only the import differs, since a user has added the package under a name.
  program = source.utf8_lossy().replace("import lockstep", "import net/lockstep")
  expect readme.contains("```stet\n{program}```")
  expect readme.contains("```text\n{stdout.out.utf8_lossy()}```")
}
