import pausedraw { Command, Point }
import ./helpers { expect_model, expect_model_at_every_pause, new_job, new_screen, picture }
import ./shorthand { highest, lowest, point, rect, unlimited }

test "an overlapping copy moves the pixels as they were" {
  corner: List<Command> = [:fill(rect(0, 0, 3, 2), 1), :fill(rect(0, 0, 1, 1), 2)]
  expect picture(5, 3, corner + [:copy(rect(0, 0, 3, 2), point(1, 1))]) == [
    "211..",
    "1211.",
    ".111.",
  ]
}

test "a copy in any direction can pause anywhere" {
  expect_model_at_every_pause([:copy(rect(2, 2, 7, 4), point(each(0..5), each(1..4)))])
}

test "a copy's destination is clipped" {
  ends: List<i32> = [lowest, -11, -4, 0, 6, 11, highest]
  for x in ends {
    for y in ends { expect_model([:copy(rect(0, 0, 11, 9), Point { x, y })]) }
  }
}

test "a copy from outside the window is refused" {
  source = each(
    rect(-1, 0, 2, 2),
    rect(0, -1, 2, 2),
    rect(10, 0, 2, 2),
    rect(0, 8, 2, 2),
    rect(highest, highest, highest, highest),
    rect(lowest, lowest, highest, highest),
  )

  var job = new_job(), pixels = new_screen()
  report = job.run([:copy(source, point(4, 4))], edit pixels, unlimited)
  expect report.status == :refused(:source_outside) and pixels == new_screen()
}

test "an empty source is accepted anywhere, but a negative one isn't" {
  var job = new_job(), pixels = new_screen()
  commands: List<Command> = [
    :copy(rect(-50, 0, 0, 5), point(1, 1)),
    :copy(rect(0, 50, 5, 0), point(1, 1)),
    :copy(rect(5, 5, 2, -1), point(1, 1)),
  ]

  expect job.run(commands, edit pixels, unlimited).status == :refused(:negative_size)
  expect job.completed == 2 and pixels == new_screen()
}
