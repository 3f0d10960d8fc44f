// Runs long lists on large screens, straight through and in short calls, and compares the pixels.
import pausedraw { Color, Command, Extent, Job, Point, Rect, Source, Window, min_allowance }
import random

const unlimited = 1 << 56

fn anywhere(edit rng: random.Rng) -> Point {
  Point { x: i32.wrap(rng.below(1 << 32)), y: i32.wrap(rng.below(1 << 32)) }
}

fn inside(edit rng: random.Rng, window: Window) -> Point {
  Point { x: i32(rng.below(window.width)), y: i32(rng.below(window.height)) }
}

// A few commands cover much of the window, and the rest are small or miss it.
fn random_command(edit rng: random.Rng, window: Window, count: Size) -> Command {
  color = Color(1 + rng.below(1 << 24))
  (a, b) = (inside(edit rng, window), inside(edit rng, window))
  to_corner = Rect {
    x: a.x,
    y: a.y,
    width: i32(window.width - a.x),
    height: i32(window.height - a.y),
  }

  match rng.below(count / 10) {
    0 => :fill(to_corner, color)
    1 => :copy(to_corner, b)
    2 => :triangle(a, anywhere(edit rng), anywhere(edit rng), color)
    3 => :line(anywhere(edit rng), a, color)
    else => match rng.below(4) {
      0 => :fill(Rect { ..to_corner, width: 9, height: 3 }, color)
      1 => :copy(Rect { ..to_corner, width: min(to_corner.width, 9), height: 1 }, b)
      2 => :triangle(a, Point { x: a.x + 9, y: a.y }, Point { x: a.x, y: a.y + 4 }, color)
      else => :line(Point { x: -1, y: a.y }, Point { ..anywhere(edit rng), x: 3 }, color)
    }
  }
}

fn draw(
  window: Window,
  commands: [Command],
  allowance: Size,
  data: [u32] = [],
  whole_rows: Bool = false,
) -> List<Color> {
  var job = Job.new(window, whole_rows), pixels = List.filled(window.screen_size(), Color(0))
  while job.run(commands, edit pixels, allowance, data).status is :paused {}
  if job.completed != commands.size { panic("command {job.completed} was refused") }
  pixels
}

// The window leaves a border of one pixel, which has to stay blank.
fn check_screen(width: Extent, height: Extent, count: Size) {
  area = Rect { x: 1, y: 1, width: i32(width - 2), height: i32(height - 2) }
  window = Window.new(width, height, area)
  var rng = random.new(1)
  commands = List.filled_by(count, _ => random_command(edit rng, window, count))
  straight = draw(window, commands, unlimited)
  if draw(window, commands, min_allowance) != straight { panic("pausing changed the pixels") }
  if draw(window, commands, 10_000, whole_rows: true) != straight {
    panic("whole rows changed the pixels")
  }

  if straight.count(color => color != 0) < straight.size / 10 { panic("too little was drawn") }
  for at, color in straight {
    is_inside = 0 < at % width < width - 1 and 0 < at / width < height - 1
    if color != 0 and not is_inside { panic("pixel {at} is outside the window") }
  }
}

// Draws the source over a whole screen, as an image and as a stencil, and checks every pixel.
fn check_picture(width: Extent, height: Extent, source: Source, data: [u32]) {
  area = Rect { x: 0, y: 0, width: i32(width), height: i32(height) }
  window = Window.new(width, height, area)
  runs: [(Size, Bool); 3] = [(unlimited, false), (min_allowance, false), (10_000, true)]
  for (allowance, whole_rows) in runs {
    image = draw(window, [:image(source, area)], allowance, data, whole_rows)
    stencil = draw(window, [:stencil(source, area, 2, 1)], allowance, data, whole_rows)
    for y in 0..height {
      row = (2 * y + 1) * source.height / (2 * height)
      for x in 0..width {
        n = source.start + row * source.stride + (2 * x + 1) * source.width / (2 * width)
        if image[y * width + x] != data[n] { panic("the image is wrong at {x}, {y}") }
        if stencil[y * width + x] != 1 + ((data[n / 32] >> (n % 32)) & 1) {
          panic("the stencil is wrong at {x}, {y}")
        }
      }
    }
  }
}

// This stencil is as wide as one can be, and its last row is past the data's first 2^32 bits.
fn check_widest_stencil() {
  far = i32.max_value()
  source = Source { start: far, stride: far, width: far, height: 2 }
  area = Rect { x: 2 - far, y: 0, width: far, height: 2 }
  last_bit = 3 * Int(far) - 1
  var data = List.filled(last_bit / 32 + 1, u32(0))
  data[last_bit / 32] = 1 << (last_bit % 32)
  window = Window.new(2, 2, Rect { x: 0, y: 0, width: 2, height: 2 })
  if draw(window, [:stencil(source, area, 2, 1)], min_allowance, data) != [1, 1, 1, 2] {
    panic("the widest stencil is wrong")
  }
}

// Fills a 1920 by 1080 screen in calls of 10,000 units. Returns how many of them pause, and how
// many of those leave a row with its first pixel drawn and its last one blank.
fn count_pauses(whole_rows: Bool) -> (Int, Int) {
  area = Rect { x: 0, y: 0, width: 1920, height: 1080 }
  var job = Job.new(Window.new(1920, 1080, area), whole_rows)
  var pixels = List.filled(1920 * 1080, Color(0)), pauses = 0, notches = 0
  while job.run([:fill(area, 1)], edit pixels, 10_000).status is :paused {
    pauses += 1
    if pixels.chunks(1920).any(row => row.first() != row.last()) { notches += 1 }
  }

  (pauses, notches)
}

// Shrinks an 8K window to one pixel, just after its client has begun to scroll it down by a row.
fn check_move() {
  area = Rect { x: 0, y: 0, width: 7680, height: 4320 }
  commands: List<Command> = [:copy(area, Point { x: 0, y: 1 }), :fill(area, 7)]
  var job = Job.new(Window.new(7680, 4320, area))
  var pixels = List.filled_by(7680 * 4320, i => Color(i))
  _ = job.run(commands, edit pixels, 1000)

  corner = Window.new(7680, 4320, Rect { ..area, width: 1, height: 1 })
  while not job.move_to(corner, edit pixels, min_allowance).has_moved {}
  _ = job.run(commands, edit pixels, unlimited)
  for at, color in pixels {
    expected = if at == 0 { 7 } else if at < 7680 { at } else { at - 7680 }
    if color != expected { panic("pixel {at} is wrong after a move") }
  }
}

fn main() {
  if count_pauses(whole_rows: false) != (209, 207) { panic("a fill's pauses have moved") }
  if count_pauses(whole_rows: true) != (215, 0) { panic("a fill didn't pause every five rows") }

  check_screen(7680, 4320, 1_000_000)
  check_screen(4_000_000, 5, 1000)
  check_screen(5, 4_000_000, 1000)

  noise = List.filled_by(7680 * 4320, i => u32.wrap(i * 0x9e3779b1))
  photo = Source { start: 0, stride: 7680, width: 7680, height: 4320 }
  check_picture(7680, 4320, photo, noise)
  check_picture(7679, 1080, Source { ..photo, start: 7680 * 4319, stride: -7680 }, noise)
  check_picture(4_000_000, 5, photo, noise)
  check_picture(5, 4_000_000, photo, noise)
  check_widest_stencil()
  check_move()
}
