import pausedraw { Command, command_cost, line_pixel_cost }
import ./helpers {
  expect_model, expect_model_at_every_pause, far_points, new_job, new_screen, picture,
}
import ./shorthand { highest, lowest, point, rect, unlimited }

test "a line has both of its ends, and one pixel for each step between" {
  commands: List<Command> = [
    :line(point(0, 0), point(6, 2), 1),
    :line(point(1, 4), point(0, 1), 2),
    :line(point(5, 4), point(5, 4), 3),
  ]

  expect picture(7, 5, commands) == [
    "11.....",
    "2.111..",
    "2....11",
    ".2.....",
    ".2...3.",
  ]
}

test "a tie goes down or right, whichever end comes first" {
  expect picture(3, 2, [:line(point(0, 1), point(2, 0), 1)]) == ["..1", "11."]
  expect picture(3, 2, [:line(point(2, 0), point(0, 1), 1)]) == ["..1", "11."]
  expect picture(2, 3, [:line(point(1, 0), point(0, 2), 1)]) == [".1", ".1", "1."]
}

test "every short line in and around a small window" {
  for from in 0..8 * 7 {
    for to in 0..8 * 7 {
      line = Command.line(point(from % 8 - 2, from / 8 - 2), point(to % 8 - 2, to / 8 - 2), 1)
      expect_model([line], window: rect(5, 5, 4, 3))
    }
  }
}

test "lines between the ends of the range" {
  for from in far_points() {
    for to in far_points() { expect_model([:line(from, to, 1)]) }
  }
}

test "a line can pause anywhere" {
  expect_model_at_every_pause([
    :line(point(-7, -3), point(30, 12), 1),
    :line(point(8, -20), point(2, 25), 2),
  ])
}

test "a line of four billion pixels costs only what's visible" {
  var job = new_job(), pixels = new_screen()
  report =
    job.run([:line(point(lowest, lowest), point(highest, highest), 1)], edit pixels, unlimited)
  expect report.spent == command_cost + 9 * line_pixel_cost and pixels.count(c => c == 1) == 9
}
