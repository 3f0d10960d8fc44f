import pausedraw { Color, Command, Report, Status }
import ./helpers {
  expect_model, expect_model_at_every_pause, new_job, new_screen, outcome, small, small_rows,
  untouched,
}
import ./shorthand { highest, lowest, rect, source, unlimited }

const words: [u32] = [0x40000000, 5]

fn across_words(background: Color?) -> Command {
  :stencil(source(30, 3, 3, 2), rect(1, 0, 3, 2), 7, background)
}

test "a stencil's 0 draws its background or nothing, at the same price" {
  expect outcome(across_words(none), words) == (". 7 . 7 / . . 7 . / . . . .", :finished, 120)
  expect outcome(across_words(9), words) == (". 7 9 7 / . 9 7 9 / . . . .", :finished, 120)
}

test "a background of 0 is still a background" {
  expect outcome(across_words(0), words) == (". 7 0 7 / . 0 7 0 / . . . .", :finished, 120)
}

test "a stencil pauses at a pixel that it can't pay for in full" {
  var job = new_job(small), pixels = new_screen()
  expect job.run([across_words(9)], edit pixels, 87, words) == Report { status: :paused, spent: 84 }
  expect small_rows(pixels) == ". 7 . . / . . . . / . . . ."
}

test "a stencil may use the data's last bit, and no more" {
  expect outcome(:stencil(source(62, 0, 3, 1), rect(0, 0, 3, 1), 7, none), words)
    == (untouched, :refused(:outside_data), 64)
  expect outcome(:stencil(source(61, 0, 3, 1), rect(0, 0, 3, 1), 7, none), words)
    == (untouched, :finished, 92)
}

test "a stencil that reaches before the data's first bit is refused" {
  bits = each(source(-1, 0, 1, 1), source(2, -3, 1, 2), source(lowest, lowest, highest, highest))
  expect outcome(:stencil(bits, rect(0, 0, 1, 1), 7, 9), words)
    == (untouched, :refused(:outside_data), 64)
}

test "negative sizes are checked first, then empty ones, and then the data" {
  (a, b, c, d) = (each(-1..=1), each(-1..=1), each(-1..=1), each(-1..=1))
  status = match min(min(a, b), min(c, d)) {
    -1 => Status.refused(:negative_size)
    0 => :finished
    else => :refused(:outside_data)
  }

  expect outcome(:stencil(source(-5, 0, a, b), rect(0, 0, c, d), 7, 9), words)
    == (untouched, status, 64)
}

test "a stencil can pause anywhere" {
  background: Color? = each(none, 9)
  area = rect(-1, 7, each(2, 3, 9), 4)
  expect_model_at_every_pause([:stencil(source(33, -3, 3, 2), area, 7, background)], words)
}

test "the far end of a huge stencil is exact" {
  far = rect(each(5, 11) - highest, each(4, 9) - highest, highest, highest)
  expect_model([:stencil(source(0, 0, each(31..=36), highest), far, 7, 9)], data: words)
}

test "a half-drawn stencil needs the word with its last bit, and then takes the new bits" {
  var job = new_job(small), pixels = new_screen()
  commands = [across_words(9)]
  expect job.run(commands, edit pixels, 84, words).status == :paused
  expect job.run(commands, edit pixels, unlimited, words[..1])
    == Report { status: :refused(:outside_data), spent: 0 }
  expect job.run(commands, edit pixels, unlimited, [0x80000000, 2, 0])
    == Report { status: :finished, spent: 36 }
  expect small_rows(pixels) == ". 7 7 9 / . 7 9 9 / . . . ."
}
