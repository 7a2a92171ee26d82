import system { FakeLog, FakeStdout }

fn printed_by_demo() -> Text {
  var stdout = FakeStdout.new()
  code = with Console = edit stdout, Log = FakeLog.new() { main() }
  expect code == 0
  stdout.out.utf8_lossy()
}

test "the demo reports the stray pass, and gives both verdicts" {
  printed = printed_by_demo()
  expect printed.count("Dropped the pass") == 1
  expect printed.contains("intact: holds, with 8.7 m/s of wind to spare")
  expect printed.contains("port switchboard lost: LOSES POSITION")
}

test "the demo shows the worst case, the sector and the advice" {
  expect printed_by_demo().ends_with("""
    worst case: LOSES POSITION (port switchboard lost)

    After turning to 25°

    worst case: holds, with 2.6 m/s of wind to spare (limited by port switchboard lost)
      safe sector: 330° to 30°
      advice: turn -25° to 0°, for 19.7 m/s of wind to spare (limited by port switchboard lost)
      if 5 m/s is enough: turn -10° to 15°, for 7.7 m/s of wind to spare (limited by port switchboard lost)

    """)
}
