// Times each kind of command on a small screen and a large one, straight through and in short
// calls.
import pausedraw { Color, Command, Extent, Job, Point, Rect, Source, Window, min_allowance }
import random
import /tests/shorthand { highest, lowest, point, rect, source, unlimited }

const rounds = 7

fn workloads(width: Extent, height: Extent) -> List<(Text, List<Command>)> {
  var rng = random.new(1)
  spots = List.filled_by(20_000, _ => point(rng.below(width - 32), rng.below(height - 32)))
  few = spots[..500]
  (whole, photo) = (rect(0, 0, width, height), source(0, width, width, height))
  [
    ("full fills", List.filled(4, Command.fill(rect(0, 0, highest, highest), 1))),
    ("small fills", spots.map(p => Command.fill(rect(p.x, p.y, 1 + p.y % 32, 16), 2))),
    ("thin fills", few.map(p => Command.fill(rect(p.x, 0, 1, height), 3))),
    ("full copies", List.filled(4, Command.copy(rect(0, 0, width, height), point(5, 16)))),
    ("thin copies", few.map(p => Command.copy(rect(p.x, 0, 1, height), point(p.y, 0)))),
    ("flat lines", few.map(p => Command.line(point(lowest, p.y - 9), point(highest, p.y), 4))),
    ("steep lines", few.map(p => Command.line(point(p.x, 0), point(p.y, height * 2), 5))),
    (
      "huge triangles",
      List.filled(
        4,
        Command.triangle(point(lowest, lowest), point(highest, highest), point(highest, lowest), 6),
      ),
    ),
    (
      "small triangles",
      spots.map(p => Command.triangle(p, point(p.x + 30, p.y + 9), point(p.x + 8, p.y + 25), 7)),
    ),
    (
      "setup only",
      spots.map(p => Command.triangle(point(lowest, lowest), point(1, 1), point(-1 - p.x, 2), 8)),
    ),
    ("full images", List.filled(4, Command.image(photo, whole))),
    (
      "thin images",
      few.map(p => Command.image(source(p.y, width, 1, height), rect(p.x, 0, 1, height))),
    ),
    ("enlarged images", [Command.image(source(0, width, width / 3, height / 3), whole)]),
    ("shrunk images", few.map(p => Command.image(photo, rect(p.x, p.y, 32, 32)))),
    ("full stencils", [Command.stencil(photo, whole, 9, none)]),
    (
      "letters",
      spots.map(p => Command.stencil(source(p.x * 128, 8, 8, 16), rect(p.x, p.y, 8, 16), 9, 1)),
    ),
  ]
}

// Returns the nanoseconds that a work unit took, in the best of several rounds.
fn time_per_unit(
  window: Window,
  commands: [Command],
  edit pixels: [Color],
  allowance: Size,
  data: [u32],
) -> F64 {
  var best = F64.infinity()
  for _ in 0..rounds {
    var job = Job.new(window), spent = 0
    start = Clock.monotonic()
    loop {
      report = job.run(commands, edit pixels, allowance, data)
      spent += report.spent
      if report.status is not :paused { break }
    }

    best = min(best, (Clock.monotonic() - start).float_seconds() * 1e9 / F64(spent))
  }

  best
}

fn time_screen(width: Extent, height: Extent) {
  window = Window.new(width, height, rect(0, 0, width, height))
  var pixels = List.filled(window.screen_size(), u32(0)), rng = random.new(2)
  noise = List.filled_by(window.screen_size(), _ => u32(rng.below(1 << 32)))
  Console.print("{"{width} x {height}".pad_end(16)}unlimited    10000  minimum")
  for (name, commands) in workloads(width, height) {
    allowances: List<Size> = [unlimited, 10_000, min_allowance]
    times = allowances.map(
      n => time_per_unit(window, commands, edit pixels, n, noise).to_fixed(3).pad_start(9)
    )
    Console.print("{name.pad_end(16)}{times.join("")}")
  }
}

fn main() {
  Console.print("Nanoseconds per work unit, at three allowances")
  time_screen(500, 300)
  time_screen(3840, 2160)
}
