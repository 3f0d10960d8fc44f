import bytes
import pausedraw { Command, OffScreen, Report, Window, command_cost, min_allowance, row_cost }
import ./helpers { area, expect_model, new_job, new_screen, screen }
import ./pixel_model
import ./shorthand { highest, point, rect, unlimited }

test "a window has to be within the screen" {
  expect Window.new(8, 6, rect(0, 0, 8, 6)).width == 8
  expect Window.new(8, 6, rect(8, 6, 0, 0)).width == 0
  expect Window.new(
    8,
    6,
    each(
      rect(-1, 0, 2, 2),
      rect(0, -1, 2, 2),
      rect(7, 0, 2, 2),
      rect(0, 5, 2, 2),
      rect(4, 4, -1, 1),
      rect(4, 4, 1, -1),
      rect(highest, 0, highest, 1),
    ),
  ) fails OffScreen {}
}

test "an empty list is finished at no cost" {
  var job = new_job(), pixels = new_screen()
  expect job.run([], edit pixels, 0) == Report { status: :finished, spent: 0 }
}

test "too small an allowance starts nothing" {
  var job = new_job(), pixels = new_screen()
  report = job.run([:fill(rect(0, 0, 1, 1), 1)], edit pixels, min_allowance - 1)
  expect report == Report { status: :paused, spent: 0 } and pixels == new_screen()
}

test "commands that draw nothing are still paid for" {
  var job = new_job(), pixels = new_screen()
  commands = List.filled(1000, Command.fill(rect(0, 0, 0, 0), 1))
  expect job.run(commands, edit pixels, 3 * command_cost).status == :paused
  expect job.completed == 3
}

test "a job stops at a refused command, and stays there" {
  var job = new_job(), pixels = new_screen()
  commands: List<Command> = [
    :fill(rect(0, 0, 2, 1), 1),
    :fill(rect(5, 5, -2, 2), 2),
    :fill(rect(0, 1, 2, 1), 3),
  ]

  for _ in 0..2 {
    expect job.run(commands, edit pixels, unlimited).status == :refused(:negative_size)
    expect job.completed == 1 and pixels.filter(c => c < 1000) == [1, 1]
  }

  // Each call pays to check it again.
  expect job.run(commands, edit pixels, unlimited).spent == command_cost
  expect job.run(commands, edit pixels, command_cost - 1) == Report { status: :paused, spent: 0 }
}

test "any commands, data and pauses match the pixel model" (
  commands: List<Command>,
  allowances: List<u8>,
  data: List<u32>,
) {
  expect_model(commands, allowances.map(n => Size(n)), data: data)
}

test "a finished job carries on with commands that are added" {
  var job = new_job(), pixels = new_screen()
  var commands: List<Command> = [:fill(rect(0, 0, 2, 1), 1)]
  expect job.run(commands, edit pixels, unlimited).status == :finished
  commands.push(:fill(rect(1, 0, 2, 1), 2))
  expect job.run(commands, edit pixels, unlimited).status == :finished
  expect job.completed == 2 and pixels.filter(c => c < 1000) == [1, 2, 2]
}

test "a command that has been started isn't read again" {
  var job = new_job(), pixels = new_screen()
  expect job.run([:fill(rect(0, 0, 2, 1), 1)], edit pixels, command_cost).status == :paused
  expect job.run([:fill(rect(0, 0, 9, 9), 2)], edit pixels, unlimited).status == :finished
  expect pixels.filter(c => c < 1000) == [1, 1]
}

test "an empty list finishes a half-done copy and starts nothing, and a move keeps its place" {
  var job = new_job(), pixels = new_screen()
  scroll = Command.copy(rect(0, 0, 10, 9), point(1, 0))
  commands = [scroll, scroll]
  expect job.run(commands, edit pixels, command_cost + row_cost + 3).status == :paused

  while job.run([], edit pixels, 1000).status is :paused {}
  expect job.completed == 1

  expect job.move_to(job.window, edit pixels, 0).has_moved
  expect job.run(commands, edit pixels, unlimited).status == :finished
  expect pixels == pixel_model.draw(new_screen(), screen.width, area, commands).0
}

fn is_plain<T: Plain>(_value: T) -> Bool { true }

test "a job neither owns nor borrows memory" { expect is_plain(new_job()) }

// A plain value has one size whatever it holds. memory_size goes by a development build's layout,
// which is 8 bytes more than an optimized one's. The long list spreads out what it adds for an
// allocation, which would hide a new field.
test "a job takes the 232 bytes that README.md says" {
  jobs = List.filled(10_000, new_job())
  expect bytes.memory_size(jobs).map(size => size / jobs.size) == 232
}

test "the prices are those in README.md" {
  var job = new_job(), pixels = new_screen()
  commands: List<Command> = [
    :line(point(0, 0), point(4, 2), 1),
    :copy(rect(0, 0, 5, 2), point(8, 0)),
  ]

  expect job.run(commands, edit pixels, unlimited).spent == (64 + 5 * 8) + (64 + 2 * (16 + 3))
  expect min_allowance == 64
}
