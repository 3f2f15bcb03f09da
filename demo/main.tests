import system { FakeLog, FakeStdout }

test "the demo only reports a loop while a signal can come back" {
  var stdout = FakeStdout.new()
  code = with Console = edit stdout, Log = FakeLog.new() { main() }
  printed = stdout.out.utf8_lossy()
  expect code == 0
  expect printed.contains("back to echo.in:\n  no loops\n")
  expect printed.contains("to the echo:\n  a loop in synth: ")
  expect printed.contains("undone:\n  no loops\n")
  expect printed.ends_with("through:\n  a loop in synth: echo.later -> echo.in\n")
}
