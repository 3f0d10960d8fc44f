// Moving and resizing a window while its client is drawing.
import pausedraw { Color, Command, Job, MoveReport, Rect, Report, Window, allowance_for_whole_rows }
import ./generated { UpTo }
import ./helpers { finished, paused }
import ./shorthand { point, rect, source }
import ./turns { SideBySide, Turn }

fn moved(spent: Size) -> MoveReport { MoveReport { has_moved: true, spent } }

fn not_moved(spent: Size) -> MoveReport { MoveReport { has_moved: false, spent } }

test "a window moves although the client has cut its list short" {
  var job = Job.new(Window.new(4, 2, rect(0, 0, 2, 2)))
  var pixels = List.filled(8, Color(0))
  commands: List<Command> = [:fill(rect(0, 0, 2, 2), 1), :fill(rect(0, 0, 2, 2), 2)]
  expect job.run(commands, edit pixels, 500).status == :finished

  expect job.move_to(Window.new(4, 2, rect(2, 0, 2, 2)), edit pixels, 500) == moved(0)
  report = job.run(commands[..each(1, 0)], edit pixels, 500)
  expect report == finished(0) and pixels == [2, 2, 0, 0, 2, 2, 0, 0]
}

test "a half-done copy ends in the old window, and the rest of the list goes in the new one" {
  var job = Job.new(Window.new(2, 4, rect(0, 0, 1, 4)))
  var pixels: List<Color> = [1, 5, 2, 6, 3, 7, 4, 8]
  commands: List<Command> = [:copy(rect(0, 0, 1, 3), point(0, 1)), :fill(rect(0, 0, 1, 1), 9)]
  expect job.run(commands, edit pixels, 98) == paused(98)

  expect job.move_to(Window.new(2, 4, rect(1, 0, 1, 4)), edit pixels, 500) == moved(17)
  expect job.run(commands, edit pixels, 500) == finished(196 - 98 - 17)
  expect pixels == [1, 9, 1, 6, 2, 7, 3, 8]
}

test "a picture whose data has gone doesn't hold up a move, and starts again in the new window" {
  var job = Job.new(Window.new(4, 1, rect(0, 0, 2, 1))), pixels = List.filled(4, Color(0))
  commands = [Command.image(source(0, 2, 2, 1), rect(0, 0, 2, 1))]
  expect job.run(commands, edit pixels, 81, [1, 2]).status == :paused

  window = Window.new(4, 1, rect(2, 0, 2, 1))
  expect job.move_to(window, edit pixels, 0, [1, 2]) == not_moved(0)
  expect job.move_to(window, edit pixels, 0, [1]) == moved(0)
  expect job.run(commands, edit pixels, 500, [1]).status == :refused(:outside_data)
  expect job.run(commands, edit pixels, 500, [3, 4]) == finished(82)
  expect pixels == [1, 0, 3, 4]
}

test "a window that shrinks refuses a copy, until it grows back" {
  whole = Window.new(4, 2, rect(0, 0, 4, 2))
  var job = Job.new(whole), pixels = List.filled(8, Color(0))
  commands: List<Command> = [
    :fill(rect(0, 0, 4, 1), 1),
    :copy(rect(0, 0, 4, 1), point(0, 1)),
    :fill(rect(0, 1, 1, 1), 2),
  ]

  expect job.run(commands, edit pixels, 82).status == :paused
  expect job.move_to(Window.new(4, 2, rect(0, 0, 3, 2)), edit pixels, 500) == moved(2)
  expect job.run(commands, edit pixels, 500)
    == Report { status: :refused(:source_outside), spent: 64 }
  expect job.completed == 1

  expect job.move_to(whole, edit pixels, 0) == moved(0)
  expect job.run(commands, edit pixels, 500) == finished(165)
  expect pixels == [1, 1, 1, 1, 2, 1, 1, 1]
}

test "a stencil that starts again keeps what its first try drew" {
  window = Window.new(4, 2, rect(0, 0, 4, 2))
  var job = Job.new(window, whole_rows: true), pixels = List.filled(8, Color(0))
  commands = [Command.stencil(source(0, 4, 4, 2), rect(0, 0, 4, 2), 7, none)]
  expect job.run(commands, edit pixels, 100, [0x33]) == paused(96)
  expect pixels == [7, 7, 0, 0, 0, 0, 0, 0]

  expect job.move_to(window, edit pixels, each(0, 500)) == moved(0)
  expect job.run(commands, edit pixels, 500, [0xcc]) == finished(128)
  expect pixels == [7, 7, 7, 7, 0, 0, 7, 7]
}

test "a job keeps whole rows in a wider window, where they need a larger allowance" {
  var job = Job.new(Window.new(100, 2, rect(0, 0, 10, 2)), whole_rows: true)
  var pixels = List.filled(200, Color(0))
  expect allowance_for_whole_rows(job.window) == 64
  expect job.move_to(Window.new(100, 2, rect(0, 0, 100, 2)), edit pixels, 0) == moved(0)
  expect allowance_for_whole_rows(job.window) == 416

  commands = [Command.fill(rect(0, 0, 100, 2), 1)]
  expect job.run(commands, edit pixels, 64) == paused(64)
  expect job.run(commands, edit pixels, 64) == paused(64)
  expect job.run(commands, edit pixels, 116) == paused(52)
  expect job.run(commands, edit pixels, 116) == finished(116)
}

test "a move in mid-line waits for the line to end in the old window" {
  var job = Job.new(Window.new(8, 2, rect(0, 0, 8, 1))), pixels = List.filled(16, Color(0))
  commands = [Command.line(point(0, 0), point(7, 0), 5)]
  expect job.run(commands, edit pixels, 80).status == :paused

  bottom_row = Window.new(8, 2, rect(0, 1, 8, 1))
  expect job.move_to(bottom_row, edit pixels, 7) == not_moved(0)
  expect job.move_to(bottom_row, edit pixels, 20) == not_moved(16)
  expect job.move_to(bottom_row, edit pixels, 64) == moved(32)
  expect job.run(commands, edit pixels, 500) == finished(0)
  expect pixels == List.filled(8, Color(5)) + List.filled(8, Color(0))
}

test "a hidden window gets through its list, and nothing is drawn again when it's back" {
  shown = Window.new(2, 1, rect(0, 0, 2, 1))
  var job = Job.new(shown), pixels = List.filled(2, Color(0))
  commands: List<Command> = [
    :fill(rect(0, 0, 2, 1), 1),
    :line(point(0, 0), point(1, 0), 2),
    :triangle(point(0, 0), point(4, 0), point(0, 4), 3),
  ]

  expect job.move_to(Window.new(2, 1, rect(0, 0, 0, 0)), edit pixels, 0) == moved(0)
  expect job.run(commands, edit pixels, 500) == finished(192)
  expect job.move_to(shown, edit pixels, 0) == moved(0)
  expect job.run(commands, edit pixels, 500) == finished(0)
  expect pixels == [0, 0]
}

const two_fills: List<Command> = [:fill(rect(0, 0, 2, 1), 1), :fill(rect(0, 0, 1, 1), 2)]

// A job on a 6 by 1 screen, whose move is waiting for the last pixel of the first fill.
fn job_in_mid_move(edit pixels: [Color]) -> Job {
  var job = Job.new(Window.new(6, 1, rect(0, 0, 2, 1)))
  expect job.run(two_fills, edit pixels, 64).status == :paused
  expect job.move_to(Window.new(6, 1, rect(2, 0, 2, 1)), edit pixels, 17) == not_moved(17)
  job
}

test "a move can take a new destination partway through" {
  var pixels = List.filled(6, Color(0))
  var job = job_in_mid_move(edit pixels)
  expect job.move_to(Window.new(6, 1, rect(4, 0, 2, 1)), edit pixels, 17) == moved(1)
  expect job.run(two_fills, edit pixels, 500) == finished(81) and pixels == [1, 1, 0, 0, 2, 0]
}

test "a move that's given up leaves the job in its old window" {
  var pixels = List.filled(6, Color(0))
  var job = job_in_mid_move(edit pixels)
  expect job.run(two_fills, edit pixels, 500) == finished(82) and pixels == [2, 1, 0, 0, 0, 0]
}

type Side = Int where 3 <= it <= 8

// A window in which all of the commands below are valid.
data Frame { x: UpTo<6>, y: UpTo<6>, width: Side, height: Side }

fn Frame.area(self) -> Rect { rect(@x, @y, @width, @height) }

const every_kind: List<Command> = [
  :image(source(0, 2, 2, 2), rect(0, 0, 5, 4)),
  :copy(rect(0, 0, 3, 3), point(1, 1)),
  :stencil(source(0, 3, 3, 3), rect(1, 0, 6, 2), 1, none),
  :line(point(0, 7), point(7, 0), 2),
  :fill(rect(2, 1, 9, 2), 3),
  :triangle(point(0, 0), point(4, 1), point(1, 9), 4),
]

// The client has cut or restored its list and its data, and the server may try to move its window.
data Event { turn: Turn<255, 6>, list_size: UpTo<6>, move: Frame? }

test "each move and each turn matches the step model, however the list and the data change" (
  start: Frame,
  events: List<Event>,
  whole_rows: Bool,
) {
  var jobs = SideBySide.new(every_kind, start.area(), whole_rows)
  for event in events {
    if event.move is some(frame) {
      jobs.move_to(frame.area(), event.turn)
    } else {
      jobs.run(event.turn, event.list_size)
    }
  }
}
