// Draws lists in calls of 10,000 units, for test/speed.py to count their instructions. It prints
// each list's name, first without whole rows and then with them.
import pausedraw { Color, Command, Job, Window }
import /tests/shorthand { rect, source }

// The script finds this function by its name. `simd` keeps it from being inlined. It returns how
// many calls it made, and the units that they spent.
simd fn counted_list(
  edit job: Job,
  commands: [Command],
  edit pixels: [Color],
  data: [u32],
) -> (Int, Int) {
  var calls = 0, spent = 0
  loop {
    report = job.run(commands, edit pixels, 10_000, data)
    calls += 1
    spent += report.spent
    if report.status is :finished { return (calls, spent) }
  }
}

fn draw_photos(whole_rows: Bool) {
  whole = rect(0, 0, 1920, 1080)
  window = Window.new(1920, 1080, whole)
  words = List.filled_by(3840 * 2160, i => u32(i))
  var job = Job.new(window, whole_rows), pixels = List.filled(window.screen_size(), Color(1))

  enlarged = List.filled(20, Command.image(source(0, 640, 640, 480), whole))
  (_, enlarged_units) = counted_list(edit job, enlarged, edit pixels, words[..640 * 480])
  if enlarged_units != 166_234_880 or pixels[52 * 1920 + 159] != 14_773 {
    panic("the enlarged photo is wrong")
  }

  Console.print("an enlarged photo")

  job = Job.new(window, whole_rows)
  shrunk = [Command.image(source(0, 3840, 3840, 2160), whole)]
  (calls, shrunk_units) = counted_list(edit job, shrunk, edit pixels, words)
  if (calls, shrunk_units, pixels[0]) != (if whole_rows { 1080 } else { 832 }, 8_311_744, 3841) {
    panic("the shrunk photo is wrong")
  }

  Console.print("a shrunk photo")
}

fn main() {
  for whole_rows in [false, true] { draw_photos(whole_rows) }
}
