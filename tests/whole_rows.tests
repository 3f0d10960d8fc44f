// Where calls pause with whole rows. Most of these use a window whose rows can cost more than the
// minimum allowance.
import pausedraw {
  Color, Command, Job, Rect, Report, Window, allowance_for_whole_rows, min_allowance,
}
import ./generated { UpTo, commands_for, words }
import ./helpers { Screen, checked_run, finished, new_job, new_screen, paused }
import ./pixel_model
import ./shorthand { point, rect, source }
import ./turns { SideBySide }

const screen = Screen { width: 106, height: 7 }
const wide = Rect { x: 3, y: 2, width: 100, height: 3 }

type Step = generated.Step<100, 3, 20, 2>

// The dearest row costs 416. Many turns have all the data that any step needs, and many too little.
type Allowance = UpTo<500>
type Turn = turns.Turn<500, 600>

test "each call of any scene matches the step model" (steps: List<Step>, calls: List<Turn>) {
  var jobs =
    SideBySide.new(commands_for(steps), wide, whole_rows: each(false, true), screen: screen)
  for turn in calls { jobs.run(turn) }
}

// Generated allowances seldom land on a row's exact price.
test "each kind of row matches the step model at every allowance" {
  command: Command = each(
    :fill(rect(30, 0, 100, 3), 0),
    :triangle(point(30, 0), point(120, 1), point(-20, 4), 0),
    :copy(rect(40, 1, 60, 2), point(50, 0)),
    :image(source(0, 9, 60, 3), rect(30, 0, 60, 3)),
    :image(source(0, 7, 7, 2), rect(30, 0, 15, 3)),
    :stencil(source(0, 50, 50, 3), rect(30, 0, 15, 3), 0, none),
  )

  whole_rows = each(false, true)
  for allowance in 0..=250 {
    var jobs = SideBySide.new([command], wide, whole_rows, screen)
    for units in [64, allowance, allowance] {
      jobs.run(Turn { allowance: units, data_size: words.size, seed: 1 })
    }
  }
}

test "whole rows end with the pixel model's pixels and price, however small the allowance" (
  steps: List<Step>,
  allowance: Allowance,
) {
  commands = commands_for(steps)
  var job = new_job(wide, whole_rows: true, on: screen), pixels = new_screen(screen), spent = 0
  loop {
    report = checked_run(edit job, commands, edit pixels, max(allowance, min_allowance), words)
    spent += report.spent
    if report.status is not :paused { break }
  }

  expect (pixels, job.completed)
    == pixel_model.draw(new_screen(screen), screen.width, wide, commands, words)
  expect spent == pixel_model.price(wide, commands, words)
}

// A job with a screen and a list of its own.
type Client {
  commands: List<Command>,
  job: Job = new_job(wide, whole_rows: true, on: screen),
  pixels: List<Color> = new_screen(screen),
}

fn Client.run(edit self, allowance: Size, data: [u32] = []) -> Report {
  checked_run(edit @job, @commands, edit @pixels, allowance, data)
}

// How many pixels have changed in each of the window's rows.
fn Client.changed(self) -> List<Int> {
  [0, 1, 2].map(y => row(@pixels, y).count(color => color < 1000))
}

fn row(pixels: [Color], y: Int) -> [Color] {
  start = (wide.y + y) * screen.width + wide.x
  pixels[start..start + wide.width]
}

fn whole_fill() -> List<Command> { [:fill(rect(0, 0, 100, 3), 1)] }

test "a fill pauses between rows" {
  var client = Client { commands: whole_fill() }
  expect client.run(250) == paused(180) and client.changed() == [100, 0, 0]
  expect client.run(250) == finished(232) and client.changed() == [100, 100, 100]
}

test "a job that doesn't ask for whole rows pauses partway through one" {
  job = Job.new(Window.new(screen.width, screen.height, wide))
  var client = Client { commands: whole_fill(), job }
  expect client.run(250) == paused(250) and client.changed() == [100, 54, 0]
  expect client.run(250) == finished(162)
}

test "a row is drawn when there's exactly enough for it" {
  var client = Client { commands: whole_fill() }
  expect client.run(296) == paused(296) and client.changed() == [100, 100, 0]

  client = Client { commands: whole_fill() }
  expect client.run(295) == paused(180) and client.changed() == [100, 0, 0]

  client = Client { commands: whole_fill() }
  expect client.run(179) == paused(64) and client.changed() == [0, 0, 0]
  expect client.run(179) == paused(116) and client.changed() == [100, 0, 0]
}

test "a row's price leaves out its clipped pixels" {
  var client = Client { commands: [:fill(rect(90, 0, 1000, 3), 1)] }
  expect client.run(140) == paused(116) and client.changed() == [10, 10, 0]
  expect client.run(140) == finished(26)
}

test "each row of a triangle has its own price" {
  commands: List<Command> = [:triangle(point(0, 0), point(60, 0), point(0, 3), 1)]
  var client = Client { commands }
  expect client.run(175) == paused(130) and client.changed() == [50, 0, 0]
  expect client.run(175) == finished(72) and client.changed() == [50, 30, 10]

  client = Client { commands }
  expect client.run(176) == paused(176) and client.changed() == [50, 30, 0]
}

test "an overlapping copy pauses between rows, from the bottom up" {
  var client = Client { commands: [:copy(rect(0, 0, 100, 2), point(0, 1))] }
  before = new_screen(screen)
  expect client.run(250) == paused(180)
  for y, from in [0, 1, 1] { expect row(client.pixels, y) == row(before, from) }
  expect client.run(250) == finished(116)
  for y, from in [0, 0, 1] { expect row(client.pixels, y) == row(before, from) }
}

fn ten_of(color: Color) -> List<Color> { List.filled(10, color) }

test "each row of an image comes from one call's data" {
  var client = Client { commands: [:image(source(0, 2, 2, 2), rect(0, 0, 20, 2))] }
  expect client.run(200, [1, 2, 3, 4]) == paused(160) and client.changed() == [20, 0, 0]
  expect client.run(200, [5, 6, 7, 8]) == finished(96)
  expect row(client.pixels, 0)[..20] == ten_of(1) + ten_of(2)
  expect row(client.pixels, 1)[..20] == ten_of(7) + ten_of(8)
}

test "a stencil's row costs as much when it's left alone" {
  var client = Client { commands: [:stencil(source(0, 1, 1, 2), rect(0, 0, 20, 2), 7, none)] }
  expect client.run(200, [1]) == paused(160) and client.changed() == [20, 0, 0]
  expect row(client.pixels, 0)[..20] == ten_of(7) + ten_of(7)
  before = copy client.pixels
  expect client.run(200, [1]) == finished(96) and client.pixels == before
}

test "a line still pauses between any two pixels" {
  var client = Client {
    commands: [:fill(rect(0, 0, 10, 1), 1), :line(point(0, 1), point(99, 1), 2)],
  }

  expect client.run(250) == paused(250) and client.changed() == [10, 12, 0]
  expect client.job.completed == 1
}

test "a row that costs more than the allowance is split, but only at the start of a call" {
  var client = Client { commands: whole_fill() }
  expect client.run(100) == paused(64) and client.changed() == [0, 0, 0]
  expect client.run(100) == paused(100) and client.changed() == [84, 0, 0]
  expect client.run(100) == paused(16) and client.changed() == [100, 0, 0]
  expect client.run(115) == paused(115) and client.changed() == [100, 99, 0]
  expect client.run(117) == finished(117)
}

test "less than the minimum allowance splits no row, but goes on with one that's split" {
  var client = Client { commands: whole_fill() }
  expect client.run(64) == paused(64)
  expect client.run(63) == paused(0) and client.changed() == [0, 0, 0]
  expect client.run(64) == paused(64) and client.changed() == [48, 0, 0]
  expect client.run(10) == paused(10) and client.changed() == [58, 0, 0]
}

test "with enough for the dearest row, a pause leaves each row as it was or as it will be" (
  steps: List<Step>,
) {
  for command in commands_for(steps) {
    allowance: Size = match command {
      :line(_, _, _) => continue
      :image(from, to) if from.width != to.width => 16 + 400
      :stencil(_, _, _, _) => 16 + 400
      else => 16 + 100
    }

    var client = Client { commands: [command] }
    before = new_screen(screen)
    after = pixel_model.draw(before, screen.width, wide, [command], words).0
    while client.run(allowance, words).status is :paused {
      for y in 0..3 {
        expect row(client.pixels, y) == row(before, y) or row(client.pixels, y) == row(after, y)
      }
    }
  }
}

fn whole_screen(width: Int, height: Int) -> Window {
  Window.new(width, height, rect(0, 0, width, height))
}

// What each call spends, until the list has finished.
fn spending(window: Window, command: Command, allowance: Size, data: [u32] = []) -> List<Size> {
  var job = Job.new(window, whole_rows: true), spent = List<Size>()
  var pixels = List.filled(window.screen_size(), Color(0))
  loop {
    report = job.run([command], edit pixels, allowance, data)
    spent.push(report.spent)
    if report.status is :finished { return spent }
    expect report.status is :paused and report.spent > 0
  }
}

// In these narrow windows a row costs less than a command, so the allowance is the minimum.
test "a cursor is filled a row at a time" {
  window = whole_screen(32, 32)
  allowance = allowance_for_whole_rows(window, has_sampled_pixels: false)
  expect spending(window, :fill(rect(0, 0, 32, 32), 1), allowance) == [64] + List.filled(32, 48)
  expect allowance == 64
}

test "a narrow stencil is drawn a row at a time" {
  window = whole_screen(8, 2)
  allowance = allowance_for_whole_rows(window)
  stencil = Command.stencil(source(0, 0, 1, 1), rect(0, 0, 8, 2), 1, none)
  expect spending(window, stencil, allowance, [1]) == [64, 48, 48]
  expect allowance == 64
}

test "the allowance is the dearest row's price, once that's over the minimum" {
  widths: List<Int> = [0, 12, 13, 48, 49, 1920]
  windows = widths.map(width => whole_screen(width, 1))
  expect windows.map(window => allowance_for_whole_rows(window)) == [64, 64, 68, 208, 212, 7696]
  expect windows.map(window => allowance_for_whole_rows(window, has_sampled_pixels: false))
    == [64, 64, 64, 64, 65, 1936]
}
