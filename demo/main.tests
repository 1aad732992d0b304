import system { FakeLog, FakeStdout }

test "the demo shows the swarm and the silent night" {
  var stdout = FakeStdout.new()
  code = with Console = edit stdout, Log = FakeLog.new() { main() }
  expect code == 0

  printed = stdout.out.utf8_lossy()
  expect printed.starts_with("A day within 5% takes 1128 bytes.")
  expect printed.contains("\n  28        0 (0)        0 (0)  14656 (15168)\n")
  expect printed.contains("\n  36      60 (60)  3600 (3600)  16538 (16331)\n")
}
