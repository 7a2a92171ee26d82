import system { FakeLog, FakeStdout }

test "the demo reports the stray pass, and gives both verdicts" {
  var stdout = FakeStdout.new()
  code = with Console = edit stdout, Log = FakeLog.new() { main() }
  expect code == 0

  printed = stdout.out.utf8_lossy()
  expect printed.count("Dropped the pass") == 1
  expect printed.contains("intact: holds, with 8.7 m/s of wind to spare")
  expect printed.contains("port switchboard lost: LOSES POSITION")
}
