import pausedraw { Rect, command_cost, row_cost }
import ./helpers {
  checked_run, expect_model, expect_model_at_every_pause, new_job, new_screen, picture,
}
import ./shorthand { highest, lowest, rect, unlimited }

test "fills are clipped, and drawn in order" {
  expect picture(5, 3, [:fill(rect(-2, -2, 5, 4), 1), :fill(rect(2, 1, 9, 1), 2)]) == [
    "111..",
    "11222",
    ".....",
  ]
}

test "a fill pauses in mid-row" {
  var job = new_job(), pixels = new_screen()
  report =
    checked_run(edit job, [:fill(rect(0, 0, 9, 9), 7)], edit pixels, command_cost + row_cost + 4)
  expect report.status == :paused and pixels.count(c => c == 7) == 4
}

test "a fill can pause anywhere" {
  expect_model_at_every_pause([:fill(rect(-1, 2, 7, 4), 1), :fill(rect(4, 4, 20, 20), 2)])
}

test "a fill costs only what's visible" {
  var job = new_job(), pixels = new_screen()
  report = job.run([:fill(rect(-1000, -1000, highest, highest), 1)], edit pixels, unlimited)
  expect report.spent == command_cost + 9 * (row_cost + 11)
}

test "fills at the ends of the range" {
  ends: List<i32> = [lowest, -1, 0, 5, highest]
  for start in ends {
    for size in ends {
      expect_model([:fill(Rect { x: start, y: 1, width: size, height: 2 }, 1)])
      expect_model([:fill(Rect { x: 1, y: start, width: 2, height: size }, 1)])
    }
  }
}

test "a run of any length is filled exactly" {
  for size in 0..=40 {
    expect picture(42, 1, [:fill(rect(1, 0, size, 1), 1)])
      == [".{"1".repeat(size)}".pad_end(42, '.')]
  }
}
