// Data that the client rewrites, grows or shrinks between calls.
import pausedraw { Color, Command, Report, command_cost }
import ./helpers { new_job, new_screen, small, small_rows, untouched }
import ./shorthand { rect, source, unlimited }
import ./turns { SideBySide, Turn }

type Side = Int where 1 <= it <= 4
type Offset = Int where -2 <= it <= 2

// A picture whose source is in the first 19 words, so only some turns' data is too short for it.
data Sample {
  is_stencil: Bool,
  background: Color?,
  start: Side,
  stride: Offset,
  size: (Side, Side),
  at: (Offset, Offset),
  to: (Side, Side),
}

fn Sample.command(self) -> Command {
  (start, scale) = (@start + 5, if @is_stencil { 31 } else { 1 })
  from = source(start * scale, @stride * scale, @size.0, @size.1)
  area = rect(@at.0, @at.1, @to.0, @to.1)
  if @is_stencil { :stencil(from, area, 7, @background) } else { :image(from, area) }
}

test "however the data changes, each call matches the step model" (
  samples: List<Sample>,
  turns: List<Turn<255, 30>>,
) {
  var jobs = SideBySide.new(samples.map(sample => sample.command()), small)
  for turn in turns { jobs.run(turn) }
}

const words: [u32] = [10, 11, 12, 13, 14, 15, 16, 17]
const stalled = Report { status: :refused(:outside_data), spent: 0 }

test "a half-drawn image still needs the rows that it has drawn, and those that are hidden" {
  var job = new_job(small), pixels = new_screen()
  commands = [Command.image(source(4, -4, 4, 2), rect(0, each(0, -1), 4, 2))]
  expect job.run(commands, edit pixels, each(64, 83), words).status == :paused
  expect job.run(commands, edit pixels, unlimited, words[..7]) == stalled
}

test "an image that has been drawn, or has nothing to show, needs no more data" {
  var job = new_job(small), pixels = new_screen()
  commands: List<Command> = [
    :image(source(0, 0, 1, 1), rect(0, 0, 1, 1)),
    :image(source(0, 4, 4, 2), rect(9, 9, 4, 2)),
    :fill(rect(1, 0, 1, 1), 1),
  ]

  expect job.run(commands, edit pixels, 81 + 64 + each(0, 64), words).status == :paused
  expect job.run(commands, edit pixels, unlimited).status == :finished
  expect small_rows(pixels) == "10 1 . . / . . . . / . . . ."
}

test "an image that was refused before it started is drawn once the data has grown" {
  var job = new_job(small), pixels = new_screen()
  commands = [Command.image(source(4, 0, 4, 1), rect(0, 0, 4, 1))]
  expect job.run(commands, edit pixels, unlimited, words[..7]) == Report { ..stalled, spent: 64 }
  expect job.run(commands, edit pixels, unlimited, words) == Report { status: :finished, spent: 84 }
  expect small_rows(pixels) == "14 15 16 17 / . . . . / . . . ."
}

test "an empty list finishes a half-drawn image, but only with its data" {
  var job = new_job(small), pixels = new_screen()
  commands = [Command.image(source(4, 0, 4, 1), rect(0, 0, 4, 1))]
  expect job.run(commands, edit pixels, command_cost, words).status == :paused
  expect job.run([], edit pixels, unlimited) == stalled and small_rows(pixels) == untouched
  expect job.run([], edit pixels, unlimited, words).status == :finished
  expect small_rows(pixels) == "14 15 16 17 / . . . . / . . . ."
}
