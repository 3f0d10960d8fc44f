// Runs long lists on large screens, straight through and in short calls, and compares the pixels.
import pausedraw { Color, Command, Extent, Job, Point, Rect, Window, min_allowance }
import random

const unlimited = 1 << 56

fn anywhere(edit rng: random.Rng) -> Point {
  Point { x: i32.wrap(rng.below(1 << 32)), y: i32.wrap(rng.below(1 << 32)) }
}

fn inside(edit rng: random.Rng, window: Window) -> Point {
  Point { x: i32(rng.below(window.width)), y: i32(rng.below(window.height)) }
}

// A few commands cover much of the window, and the rest are small or miss it.
fn random_command(edit rng: random.Rng, window: Window, count: Size) -> Command {
  color = Color(1 + rng.below(1 << 24))
  (a, b) = (inside(edit rng, window), inside(edit rng, window))
  to_corner = Rect {
    x: a.x,
    y: a.y,
    width: i32(window.width - a.x),
    height: i32(window.height - a.y),
  }

  match rng.below(count / 10) {
    0 => :fill(to_corner, color)
    1 => :copy(to_corner, b)
    2 => :triangle(a, anywhere(edit rng), anywhere(edit rng), color)
    3 => :line(anywhere(edit rng), a, color)
    else => match rng.below(4) {
      0 => :fill(Rect { ..to_corner, width: 9, height: 3 }, color)
      1 => :copy(Rect { ..to_corner, width: min(to_corner.width, 9), height: 1 }, b)
      2 => :triangle(a, Point { x: a.x + 9, y: a.y }, Point { x: a.x, y: a.y + 4 }, color)
      else => :line(Point { x: -1, y: a.y }, Point { ..anywhere(edit rng), x: 3 }, color)
    }
  }
}

fn draw(window: Window, commands: [Command], allowance: Size) -> List<Color> {
  var job = Job.new(window), pixels = List.filled(window.screen_size(), Color(0))
  while job.run(commands, edit pixels, allowance).status is :paused {}
  if job.completed != commands.size { panic("command {job.completed} was refused") }
  pixels
}

// The window leaves a border of one pixel, which has to stay blank.
fn check_screen(width: Extent, height: Extent, count: Size) {
  area = Rect { x: 1, y: 1, width: i32(width - 2), height: i32(height - 2) }
  window = Window.new(width, height, area)
  var rng = random.new(1)
  commands = List.filled_by(count, _ => random_command(edit rng, window, count))
  straight = draw(window, commands, unlimited)
  if draw(window, commands, min_allowance) != straight { panic("pausing changed the pixels") }
  if straight.count(color => color != 0) < straight.size / 10 { panic("too little was drawn") }
  for at, color in straight {
    is_inside = 0 < at % width < width - 1 and 0 < at / width < height - 1
    if color != 0 and not is_inside { panic("pixel {at} is outside the window") }
  }
}

fn main() {
  check_screen(7680, 4320, 1_000_000)
  check_screen(4_000_000, 5, 1000)
  check_screen(5, 4_000_000, 1000)
}
