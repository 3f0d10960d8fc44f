// Makes calls on hostile lists, for test/instructions.py to count their instructions. It prints a
// line for each call, with the units that it spent and the list's name.
import pausedraw { Color, Command, Extent, Job, MoveReport, Point, Rect, Report, Source, Window }
import random
import ./hostile { data_size, hostile_commands }
import /tests/shorthand { highest, rect, source }

const list_size = 20_000

// The small ones leave no room to hide work in, and the large one moves well along the list.
const allowances: [Size] = [0, 1, 8, 16, 63, 64, 65, 80, 81, 200, 1000, 10_000, 300_000]
const rounds = 5
const scenes = 2000

// The script finds these functions by their names. `simd` keeps them from being inlined.
simd fn counted_call(
  edit job: Job,
  commands: [Command],
  edit pixels: [Color],
  allowance: Size,
  data: [u32],
) -> Report {
  job.run(commands, edit pixels, allowance, data)
}

simd fn counted_call_to_move(
  edit job: Job,
  window: Window,
  edit pixels: [Color],
  allowance: Size,
  data: [u32],
) -> MoveReport {
  job.move_to(window, edit pixels, allowance, data)
}

// A server keeps the whole report, which takes a few more instructions than keeping its units.
fn print_call(report: Report, name: Str) { Console.print("{report.spent} {name}, {report.status}") }

fn call_on_screen(width: Extent, height: Extent, whole_rows: Bool) {
  window = Window.new(width, height, rect(0, 0, width, height))
  noise = List.filled_by(data_size, i => u32.wrap(i * 0x9e3779b1))
  for (name, command) in hostile_commands(width, height) {
    commands = List.filled(list_size, command)
    var job = Job.new(window, whole_rows), pixels = List.filled(window.screen_size(), Color(0))
    for round in 0..rounds {
      // In one round the data has shrunk, which stalls any picture that's half-drawn.
      data = if round == 2 { noise[..0] } else { noise[..] }
      for allowance in allowances {
        report = counted_call(edit job, commands, edit pixels, allowance, data)
        print_call(report, "{name}, {width} x {height}, whole rows: {whole_rows}")
      }
    }
  }
}

// Each stencil has 13 visible pixels, so every third call sets up a row just to draw its last one.
fn call_on_last_pixels() {
  edge = rect(13 - highest, 1 - highest, highest, highest)
  stencils: List<(Text, Command)> = [
    ("a huge stencil's last pixel", :stencil(source(0, 0, 1000, highest), edge, 1, 2)),
    ("a small stencil's last pixel", :stencil(source(0, 0, 1, 1), rect(0, 0, 13, 1), 1, 2)),
  ]

  var pixels = List.filled(640 * 480, Color(0))
  data = List.filled(32, u32(0x9e3779b1))
  for (name, stencil) in stencils {
    commands = List.filled(list_size, stencil)
    var job = Job.new(Window.new(640, 480, rect(0, 0, 640, 480)))
    for call in 0..3 * rounds {
      report = counted_call(edit job, commands, edit pixels, 64, data)
      if report.spent != if call % 3 == 2 { 4 } else { 64 } { panic("{name} has a new price") }
      print_call(report, name)
    }
  }
}

fn small_window(edit rng: random.Rng) -> Window {
  Window.new(40, 3, rect(0, 0, 1 + rng.below(40), 1 + rng.below(3)))
}

// A call comes closest to its limit when it does little. So this mixes the commands in small
// windows, with small allowances, to begin and end calls at every kind of step.
fn call_at_random() {
  var rng = random.new(1), pixels = List.filled(40 * 3, Color(0))
  noise = List.filled_by(data_size, i => u32.wrap(i * 0x9e3779b1))
  for _ in 0..scenes {
    var job = Job.new(small_window(edit rng), whole_rows: rng.below(2) == 0)
    kinds = hostile_commands(job.window.width, job.window.height)
    picks = List.filled_by(3, _ => kinds[rng.below(kinds.size)])
    (name, commands) = (picks.map(pick => pick.0).join(" and "), picks.map(pick => pick.1))
    for _ in 0..20 {
      allowance = if rng.below(3) == 0 { 64 } else { rng.below(2 << rng.below(8)) }
      data = if rng.below(20) == 0 { noise[..0] } else { noise[..] }
      if rng.below(10) == 0 {
        move = counted_call_to_move(edit job, small_window(edit rng), edit pixels, allowance, data)
        Console.print("{move.spent} {name}, moved: {move.has_moved}")
      } else {
        print_call(counted_call(edit job, commands, edit pixels, allowance, data), name)
      }
    }
  }
}

fn main() {
  call_at_random()
  call_on_last_pixels()
  for whole_rows in [false, true] {
    call_on_screen(640, 480, whole_rows)
    call_on_screen(300_000, 3, whole_rows)
    call_on_screen(3, 300_000, whole_rows)
  }
}
