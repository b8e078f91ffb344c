import system { FakeLog, FakeStdout }

test "the demo's change waits for block 2, and its run can be repeated" {
  var stdout = FakeStdout.new()
  code = with Console = edit stdout, Log = FakeLog.new() { main() }
  expect code == 0

  printed = stdout.out.utf8_lossy()
  expect printed.contains("block 1, prescale 50: 102 of 5104 accepted")
  expect printed.contains("block 2, prescale 20: 252 of 5047 accepted")
  expect printed.contains("The replay is the same run: true")
  expect printed.contains("A rerun keeps the same events: true")
}
