import system { FakeLog, FakeStdout }

test "the shower overshoots, and the tap's kinks echo down the pipe" {
  var stdout = FakeStdout.new()
  code = with Console = edit stdout, Log = FakeLog.new() { main() }
  expect code == 0

  // For the first second and a half the bather feels 20 degrees, and adds 9 a second.
  printed = stdout.out.utf8_lossy()
  expect printed.contains("  1 s 39.0 °C") and printed.contains("  2 s 45.5 °C")
  expect printed.contains("Kinks echoed at 3/2, 5/2, 4, 5, 13/2, 15/2, 9, 10, 23/2.")
  expect printed.contains(" 30 s ")
}
