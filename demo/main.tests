import system { FakeLog, FakeStdout }

test "the modest client finishes while the greedy one is paused in mid-row" {
  var stdout = FakeStdout.new()
  code = with Console = edit stdout, Log = FakeLog.new() { main() }
  output = stdout.out.utf8_lossy()
  expect code == 0
  expect output.contains("turn 3: greedy spent 280, and paused in command 0")
  expect output.contains("turn 3: modest spent 26, and finished")
  expect output.contains("| ................ ")
  expect output.contains("command 3 was refused")
}

test "the artist shows text and a picture from its data" {
  var stdout = FakeStdout.new()
  _ = with Console = edit stdout, Log = FakeLog.new() { main() }
  rows = stdout.out.utf8_lossy().lines().map(line => Text(line.first_bytes(25)))
  expect rows[rows.size - 7..rows.size - 2] == [
    `|  @@  @@  @@@@@@        `,
    `|  @@  @@    @@     \ | /`,
    `|  @@@@@@    @@     - O -`,
    `|  @@  @@    @@     / | \`,
    `|  @@  @@  @@@@@@        `,
  ]
}
