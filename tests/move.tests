// Moving and resizing a window while its client is drawing.
import pausedraw { Color, Command, Job, Report, Window }
import ./helpers { point, rect }

// A server's side of one client, as NOTES.md describes it. The job draws the list from first on.
type Server { job: Job, first: Size = 0 }

fn Server.run(
  edit self,
  commands: [Command],
  edit pixels: [Color],
  allowance: Size,
  data: [u32] = [],
) -> Report {
  @job.run(commands[@first..], edit pixels, allowance, data)
}

data MoveReport { has_moved: Bool, spent: Size }

fn Server.move_to(
  edit self,
  window: Window,
  edit pixels: [Color],
  allowance: Size,
  data: [u32] = [],
) -> MoveReport {
  report = @job.run([], edit pixels, allowance, data)
  has_moved = report.status is not :paused
  if has_moved {
    self = Server { job: Job.new(window, @job.whole_rows), first: @first + @job.completed }
  }

  MoveReport { has_moved, spent: report.spent }
}

fn moved(spent: Size) -> MoveReport { MoveReport { has_moved: true, spent } }

test "a window moves although the client has cut its list short" {
  var job = Server { job: Job.new(Window.new(4, 2, rect(0, 0, 2, 2))) }
  var pixels = List.filled(8, Color(0))
  commands: List<Command> = [:fill(rect(0, 0, 2, 2), 1), :fill(rect(0, 0, 2, 2), 2)]
  expect job.run(commands, edit pixels, 500).status == :finished

  expect job.move_to(Window.new(4, 2, rect(2, 0, 2, 2)), edit pixels, 500) == moved(0)
  report = job.run(commands[..each(1, 0)], edit pixels, 500)
  expect report == Report { status: :finished, spent: 0 } and pixels == [2, 2, 0, 0, 2, 2, 0, 0]
}

test "a half-done copy ends in the old window, and the rest of the list goes in the new one" {
  var job = Server { job: Job.new(Window.new(2, 4, rect(0, 0, 1, 4))) }
  var pixels: List<Color> = [1, 5, 2, 6, 3, 7, 4, 8]
  commands: List<Command> = [:copy(rect(0, 0, 1, 3), point(0, 1)), :fill(rect(0, 0, 1, 1), 9)]
  expect job.run(commands, edit pixels, 98) == Report { status: :paused, spent: 98 }

  expect job.move_to(Window.new(2, 4, rect(1, 0, 1, 4)), edit pixels, 500) == moved(17)
  expect job.run(commands, edit pixels, 500) == Report { status: :finished, spent: 196 - 98 - 17 }
  expect pixels == [1, 9, 1, 6, 2, 7, 3, 8]
}
