// Draws lists in calls of 10,000 units, for test/speed.py to count their instructions. It prints
// each list's name, first without whole rows and then with them.
import pausedraw { Color, Command, Extent, Job, Report, Window }
import ./hostile { data_size, hostile_commands }
import /tests/shorthand { rect, source }

// No list ends within its calls, even if each command is hidden.
const list_size = 4000
const calls_per_list = 20

// `simd` keeps this and the next function from being inlined.
simd fn turn(edit job: Job, commands: [Command], edit pixels: [Color], data: [u32]) -> Report {
  job.run(commands, edit pixels, 10_000, data)
}

// The script finds this by its name. It returns how many calls it made, and what they spent.
simd fn counted_list(
  edit job: Job,
  commands: [Command],
  edit pixels: [Color],
  data: [u32],
  max_calls: Int = Int.max_value(),
) -> (Int, Int) {
  var calls = 0, spent = 0
  loop {
    report = turn(edit job, commands, edit pixels, data)
    calls += 1
    spent += report.spent
    if report.status is :finished or calls == max_calls { return (calls, spent) }
  }
}

fn draw_photos(whole_rows: Bool) {
  whole = rect(0, 0, 1920, 1080)
  window = Window.new(1920, 1080, whole)
  words = List.filled_by(3840 * 2160, i => u32(i))
  var job = Job.new(window, whole_rows), pixels = List.filled(window.screen_size(), Color(1))

  enlarged = List.filled(20, Command.image(source(0, 640, 640, 480), whole))
  (_, enlarged_units) = counted_list(edit job, enlarged, edit pixels, words[..640 * 480])
  if enlarged_units != 166_234_880 or pixels[52 * 1920 + 159] != 14_773 {
    panic("the enlarged photo is wrong")
  }

  Console.print("an enlarged photo")

  job = Job.new(window, whole_rows)
  shrunk = [Command.image(source(0, 3840, 3840, 2160), whole)]
  (calls, shrunk_units) = counted_list(edit job, shrunk, edit pixels, words)
  if (calls, shrunk_units, pixels[0]) != (if whole_rows { 1080 } else { 832 }, 8_311_744, 3841) {
    panic("the shrunk photo is wrong")
  }

  Console.print("a shrunk photo")
}

fn draw_each_kind(width: Extent, height: Extent, whole_rows: Bool) {
  window = Window.new(width, height, rect(0, 0, width, height))
  noise = List.filled_by(data_size, i => u32.wrap(i * 0x9e3779b1))
  for (name, command) in hostile_commands(width, height) {
    var job = Job.new(window, whole_rows), pixels = List.filled(window.screen_size(), Color(0))
    _ = counted_list(edit job, List.filled(list_size, command), edit pixels, noise, calls_per_list)
    Console.print("{name}, {width} x {height}")

    // This isn't counted, but a server that can move a window gets different code for its turns.
    _ = job.move_to(window, edit pixels, 10_000, noise)
  }
}

fn main() {
  for whole_rows in [false, true] {
    draw_photos(whole_rows)

    // A large window shows what each pixel takes, and a small one what each command does.
    draw_each_kind(640, 480, whole_rows)
    draw_each_kind(4, 4, whole_rows)
  }
}
