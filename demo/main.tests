import system { FakeLog, FakeStdout }

test "the demo shows the drag ending, the new format and just the two real clicks" {
  var stdout = FakeStdout.new()
  code = with Console = edit stdout, Log = FakeLog.new() { main() }
  expect code == 0
  output = stdout.out.utf8_lossy()
  expect output.contains("RELEASE left  (lost)") and output.contains("(touchpad)  (sure)")
  expect output.count("PRESS") == 2 and output.count("RELEASE") == 2
}
