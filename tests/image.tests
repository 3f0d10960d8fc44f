import pausedraw { Color, Command, Extent, Job, Report, Status }
import ./helpers {
  Screen, expect_model, expect_model_at_every_pause, finished, new_job, new_screen, outcome, paused,
  small, small_rows, untouched,
}
import ./shorthand { highest, lowest, rect, source, unlimited }

const words: [u32] = [10, 11, 12, 13, 14, 15, 16, 17]

test "clipping doesn't shift an image" {
  expect outcome(:image(source(1, 4, 3, 2), rect(-1, 1, 3, 2)), words)
    == (". . . . / 12 13 . . / 16 17 . .", :finished, 100)
}

test "a stride may be negative or zero" {
  expect outcome(:image(source(4, -4, 4, 2), rect(0, 0, 4, 2)), words)
    == ("14 15 16 17 / 10 11 12 13 / . . . .", :finished, 104)
  expect outcome(:image(source(4, 0, 4, 3), rect(0, 0, 4, 3)), words)
    == ("14 15 16 17 / 14 15 16 17 / 14 15 16 17", :finished, 124)
}

test "an image is stretched or shrunk to its destination" {
  expect outcome(:image(source(0, 4, 2, 2), rect(0, 0, 3, 3)), words)
    == ("10 11 11 . / 14 15 15 . / 14 15 15 .", :finished, 148)
  expect outcome(:image(source(0, 8, 8, 1), rect(0, 0, 4, 1)), words)
    == ("11 13 15 17 / . . . . / . . . .", :finished, 96)
}

// A job whose window is a whole screen of one row, and that screen's blank pixels.
fn one_row(width: Extent) -> (Job, List<Color>) {
  job = new_job(rect(0, 0, width, 1), on: Screen { width, height: 1 })
  (job, List.filled(width, Color(0)))
}

test "a stretched row goes on from where it paused" {
  var (job, pixels) = one_row(5)
  commands = [Command.image(source(0, 2, 2, 1), rect(0, 0, 5, 1))]
  expect job.run(commands, edit pixels, 90, [10, 20]) == paused(88)
  expect pixels == [10, 10, 0, 0, 0]
  expect job.run(commands, edit pixels, 64, [10, 20]) == finished(12)
  expect pixels == [10, 10, 20, 20, 20]
}

test "a shrunk row takes the words under its pixels' centers" {
  var (job, pixels) = one_row(3)
  commands = [Command.image(source(0, 7, 7, 1), rect(0, 0, 3, 1))]
  expect job.run(commands, edit pixels, 500, [1, 2, 3, 4, 5, 6, 7]) == finished(92)
  expect pixels == [2, 4, 6]
}

test "the middle of the widest stretch is exact" {
  var (job, pixels) = one_row(4)
  commands = [Command.image(source(0, 2, 2, 1), rect(-1073741821, 0, highest, 1))]
  expect job.run(commands, edit pixels, 500, [10, 20]) == finished(96)
  expect pixels == [10, 10, 20, 20]
}

test "an image that's only stretched downward costs one unit a pixel" {
  expect outcome(:image(source(0, 4, 2, 2), rect(0, 0, 2, 3)), words)
    == ("10 11 . . / 14 15 . . / 14 15 . .", :finished, 64 + 3 * (16 + 2))
}

test "an absurdly large image only costs what's visible" {
  huge = rect(-1073741822, -1073741821, highest, highest)
  expect outcome(:image(source(0, 4, 2, 2), huge), words)
    == ("10 11 11 11 / 10 11 11 11 / 14 15 15 15", :finished, 160)
}

test "an image with any element outside the data is refused, even if it wouldn't be shown" {
  command = each(
    Command.image(source(2, 4, 3, 2), rect(100, 100, 3, 2)),
    Command.image(source(3, -4, 1, 2), rect(0, 0, 1, 2)),
    Command.image(source(highest, highest, highest, highest), rect(0, 0, 1, 1)),
    Command.image(source(lowest, lowest, highest, highest), rect(0, 0, 1, 1)),
    Command.image(source(-1, 4, 1, 2), rect(0, 0, 1, 1)),
  )

  expect outcome(command, words) == (untouched, :refused(:outside_data), 64)
}

test "a call that's given no data has empty data" {
  var job = new_job(), pixels = new_screen()
  report = job.run([:image(source(0, 0, 1, 1), rect(0, 0, 1, 1))], edit pixels, unlimited)
  expect report == Report { status: :refused(:outside_data), spent: 64 }
}

test "negative sizes are checked first, then empty ones, and then the data" {
  (a, b, c, d) = (each(-1..=1), each(-1..=1), each(-1..=1), each(-1..=1))
  status = match min(min(a, b), min(c, d)) {
    -1 => Status.refused(:negative_size)
    0 => :finished
    else => :refused(:outside_data)
  }

  expect outcome(:image(source(-5, 0, a, b), rect(0, 0, c, d)), words) == (untouched, status, 64)
}

test "an image can pause anywhere" {
  expect_model_at_every_pause([:image(source(4, -4, 4, 2), rect(-1, 7, each(3, 4, 9), 5))], words)
}

test "the far end of a huge image is exact" {
  far = rect(each(5, 11) - highest, each(4, 9) - highest, highest, highest)
  expect_model([:image(source(1, 0, 7, highest), far)], data: words)
}

test "each pixel comes from the data of the call that draws it, and short data only stalls it" {
  var job = new_job(small), pixels = new_screen()
  commands = [Command.image(source(0, 4, 4, 2), rect(0, 0, 4, 2))]
  expect job.run(commands, edit pixels, 82, words).status == :paused
  expect small_rows(pixels) == "10 11 . . / . . . . / . . . ."

  report = job.run(commands, edit pixels, each(0, 1, 64, unlimited), words[..7])
  expect report == Report { status: :refused(:outside_data), spent: 0 } and job.completed == 0
  expect small_rows(pixels) == "10 11 . . / . . . . / . . . ."

  expect job.run(commands, edit pixels, unlimited, words.map(word => word + 10))
    == Report { status: :finished, spent: 22 }
  expect small_rows(pixels) == "10 11 22 23 / 24 25 26 27 / . . . ."
}
