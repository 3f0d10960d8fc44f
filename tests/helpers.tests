import pausedraw {
  Color, Command, Extent, Job, Point, Rect, Report, Source, Status, Window, min_allowance,
}
import ./pixel_model
import ./shorthand { highest, lowest, point, rect, unlimited }

pub data Screen { width: Extent, height: Extent }

// Most tests draw in this window, which has other clients' pixels on every side.
pub const screen = Screen { width: 16, height: 14 }
pub const area = Rect { x: 3, y: 2, width: 11, height: 9 }

// The corners and sides of the whole coordinate range, and a point in the window.
pub fn far_points() -> List<Point> {
  xs: List<Int> = [lowest, lowest + 7, 4, highest]
  ys: List<Int> = [lowest, 3, highest - 5, highest]
  xs.flat_map(x => ys.map(y => point(x, y)))
}

pub fn new_job(window: Rect = area, whole_rows: Bool = false, on: Screen = screen) -> Job {
  Job.new(Window.new(on.width, on.height, window), whole_rows)
}

// Every pixel is different, so any that's moved or changed shows.
pub fn new_screen(size: Screen = screen) -> List<Color> {
  List.filled_by(size.width * size.height, i => u32(1000 + i))
}

pub fn paused(spent: Size) -> Report { Report { status: :paused, spent } }

pub fn finished(spent: Size) -> Report { Report { status: :finished, spent } }

// Runs the commands straight through in a blank window, and returns its rows.
pub fn picture(width: Int, height: Int, commands: [Command]) -> List<Text> {
  var job = Job.new(Window.new(width, height, rect(0, 0, width, height)))
  var pixels = List.filled(width * height, u32(0))
  expect job.run(commands, edit pixels, unlimited).status == :finished
  pixels.chunks(width).map(row => row.map(c => if c == 0 { "." } else { "{c}" }).join(""))
}

// A window that's small enough to write out.
pub const small = Rect { x: 6, y: 5, width: 4, height: 3 }

// The small window's rows, with a dot for a pixel that's unchanged. No other pixel may have
// changed.
pub fn small_rows(pixels: [Color]) -> Text {
  var before = new_screen(), rows = List<Text>()
  for y in 0..Int(small.height) {
    var cells = List<Text>()
    for x in 0..Int(small.width) {
      at = (small.y + y) * screen.width + small.x + x
      cells.push(if pixels[at] == before[at] { "." } else { "{pixels[at]}" })
      before[at] = pixels[at]
    }

    rows.push(cells.join(" "))
  }

  expect pixels == before
  rows.join(" / ")
}

pub const untouched = ". . . . / . . . . / . . . ."

// Runs one command straight through in the small window, and returns its rows, status and price.
pub fn outcome(command: Command, data: [u32]) -> (Text, Status, Size) {
  var job = new_job(small), pixels = new_screen()
  report = job.run([command], edit pixels, unlimited, data)
  (small_rows(pixels), report.status, report.spent)
}

// Makes one call, and checks the rules that hold for each.
pub fn checked_run(
  edit job: Job,
  commands: [Command],
  edit pixels: List<Color>,
  allowance: Size,
  data: [u32] = [],
) -> Report {
  before = copy pixels
  report = job.run(commands, edit pixels, allowance, data)
  changed = List.filled_by(pixels.size, i => Int(pixels[i] != before[i])).sum()
  expect changed <= report.spent <= allowance
  if report.status is :paused and allowance >= min_allowance { expect report.spent > 0 }
  report
}

// Runs the commands straight through, and again with each of the allowances in turn and then the
// minimum, with and without whole rows. Each run has to match the pixel model's pixels and its
// price.
pub fn expect_model(
  commands: [Command],
  allowances: [Size] = [],
  window: Rect = area,
  data: [u32] = [],
) {
  (expected, completed) = pixel_model.draw(new_screen(), screen.width, window, commands, data)

  var job = new_job(window), pixels = new_screen()
  straight = job.run(commands, edit pixels, unlimited, data)
  expect pixels == expected and job.completed == completed
  expect straight.spent == pixel_model.price(window, commands, data)
  expect straight.status != :paused
    and (straight.status == :finished) == (completed == commands.size)

  for whole_rows in [false, true] {
    job = new_job(window, whole_rows)
    pixels = new_screen()
    var report = Report { status: :paused, spent: 0 }, spent = 0, calls = 0
    while report.status is :paused {
      allowance = if calls < allowances.size { allowances[calls] } else { min_allowance }
      report = checked_run(edit job, commands, edit pixels, allowance, data)
      spent += report.spent
      calls += 1
    }

    expect pixels == expected and job.completed == completed
    expect report.status == straight.status and spent == straight.spent
  }
}

// Tries a first pause after every possible amount of work.
pub fn expect_model_at_every_pause(commands: [Command], data: [u32] = []) {
  var job = new_job(), pixels = new_screen()
  total = job.run(commands, edit pixels, unlimited, data).spent
  for first in 0..=total { expect_model(commands, [first, unlimited], data: data) }
}
