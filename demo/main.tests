import system { FakeLog, FakeStdout }

test "the modest client finishes while the greedy one is paused in mid-row" {
  var stdout = FakeStdout.new()
  code = with Console = edit stdout, Log = FakeLog.new() { main() }
  output = stdout.out.utf8_lossy()
  expect code == 0
  expect output.contains("turn 3: greedy spent 280, and paused in command 0")
  expect output.contains("turn 3: modest spent 26, and finished")
  expect output.contains("| ................ ")
  expect output.contains("command 3 was refused")
}
