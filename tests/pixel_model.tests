// The pixel model says what a whole list draws and costs. It follows README.md's words, asks of
// each pixel in turn what a command does to it, and shares no code with the package.
import pausedraw { Color, Command, Point, Rect, Source }

// Returns the screen after the commands, and how many of them come before the first refused one.
pub fn draw(
  screen: [Color],
  screen_width: Int,
  window: Rect,
  commands: [Command],
  data: [u32] = [],
) -> (List<Color>, Int) {
  var pixels = copy screen
  for index, command in commands {
    if is_refused(command, window, data) { return (pixels, index) }
    before = copy pixels
    for y in 0..Int(window.height) {
      for x in 0..Int(window.width) {
        at = (window.y + y) * screen_width + window.x + x
        match command {
          :fill(area, color) => if rect_covers(area, x, y) { pixels[at] = color }
          :line(from, to, color) => if line_covers(from, to, x, y) { pixels[at] = color }
          :triangle(a, b, c, color) => if triangle_covers(a, b, c, x, y) { pixels[at] = color }
          :copy(source, to) => {
            (from_x, from_y) = (x - to.x + source.x, y - to.y + source.y)
            if rect_covers(source, from_x, from_y) {
              pixels[at] = before[(window.y + from_y) * screen_width + window.x + from_x]
            }
          }
          :image(source, area) => if element_under(source, area, x, y) is some(n) {
            pixels[at] = data[n]
          }
          :stencil(source, area, color, background) => if element_under(source, area, x, y)
              is some(n) {
            is_set = Int(data[n / 32]) / 2.pow(n % 32) % 2 == 1
            pixels[at] = if is_set { color } else { background else before[at] }
          }
        }
      }
    }
  }

  (pixels, commands.size)
}

// The units that the commands cost, up to and including the first refused one.
pub fn price(window: Rect, commands: [Command], data: [u32] = []) -> Int {
  var units = 0
  for command in commands {
    units += 64
    if is_refused(command, window, data) { break }
    for y in 0..Int(window.height) { units += row_price(command, window.width, y) }
  }

  units
}

pub fn row_price(command: Command, width: Int, y: Int) -> Int {
  var pixels = 0
  for x in 0..width { pixels += Int(covers(command, x, y)) }
  match command {
    :fill(_, _) | :copy(_, _) => if pixels > 0 { 16 + pixels } else { 0 }
    :image(source, area) => {
      per_pixel = if source.width == area.width { 1 } else { 4 }
      if pixels > 0 { 16 + per_pixel * pixels } else { 0 }
    }
    :stencil(_, _, _, _) => if pixels > 0 { 16 + 4 * pixels } else { 0 }
    :line(_, _, _) => 8 * pixels
    :triangle(a, b, c, _) => {
      corners = [a, b, c]
      is_level = corners.any(p => p.y <= y) and corners.any(p => p.y > y)
      is_to_one_side = corners.all(p => p.x <= 0) or corners.all(p => p.x >= width)
      if is_level and not is_to_one_side { 16 + pixels } else { 0 }
    }
  }
}

pub fn covers(command: Command, x: Int, y: Int) -> Bool {
  match command {
    :fill(area, _) => rect_covers(area, x, y)
    :line(from, to, _) => line_covers(from, to, x, y)
    :triangle(a, b, c, _) => triangle_covers(a, b, c, x, y)
    :copy(source, to) => rect_covers(source, x - to.x + source.x, y - to.y + source.y)
    :image(source, area) | :stencil(source, area, _, _) =>
      element_under(source, area, x, y) is not none
  }
}

pub fn is_refused(command: Command, window: Rect, data: [u32]) -> Bool {
  match command {
    :fill(area, _) => area.width < 0 or area.height < 0
    :line(_, _, _) | :triangle(_, _, _, _) => false
    :copy(source, _) => {
      if source.width <= 0 or source.height <= 0 { return source.width < 0 or source.height < 0 }
      inside = Rect { ..window, x: 0, y: 0 }
      (last_x, last_y) = (Int(source.x) + source.width - 1, Int(source.y) + source.height - 1)
      not rect_covers(inside, source.x, source.y) or not rect_covers(inside, last_x, last_y)
    }
    :image(source, area) => is_picture_refused(source, area, data.size)
    :stencil(source, area, _, _) => is_picture_refused(source, area, 32 * data.size)
  }
}

fn is_picture_refused(source: Source, area: Rect, elements: Int) -> Bool {
  sizes = [source.width, source.height, area.width, area.height]
  if sizes.any(size => size < 0) { return true }
  if sizes.has(0) { return false }

  // A source may be too large to visit, but its first and last elements are at its corners.
  [0, source.height - 1].any(row => {
    [0, source.width - 1].any(column => not (0 <= element(source, column, row) < elements))
  })
}

fn element(source: Source, column: i128, row: i128) -> i128 {
  source.start + row * source.stride + column
}

fn element_under(source: Source, area: Rect, x: Int, y: Int) -> Int? {
  if source.width == 0 or source.height == 0 or not rect_covers(area, x, y) { return none }
  column = (2 * i128(x - area.x) + 1) * source.width / (2 * i128(area.width))
  row = (2 * i128(y - area.y) + 1) * source.height / (2 * i128(area.height))
  Int(element(source, column, row))
}

fn rect_covers(area: Rect, x: Int, y: Int) -> Bool {
  0 <= x - area.x < area.width and 0 <= y - area.y < area.height
}

// Whether the pixel is between the ends, and within half a pixel of the true line, measured across
// its longer axis. A pixel that's exactly half a pixel away counts if it's below or to the right.
fn line_covers(from: Point, to: Point, x: Int, y: Int) -> Bool {
  if not (min(from.x, to.x) <= x <= max(from.x, to.x)) { return false }
  if not (min(from.y, to.y) <= y <= max(from.y, to.y)) { return false }
  if from == to { return true }
  (dx, dy) = (i128(to.x) - from.x, i128(to.y) - from.y)
  length = max(dx.abs(), dy.abs())
  cross = (y - from.y) * dx - (x - from.x) * dy
  miss_times_length = if dx.abs() >= dy.abs() { cross * dx.sign() } else { -cross * dy.sign() }
  -length < 2 * miss_times_length <= length
}

// Whether the pixel's center is on the same side of all three edges.
fn triangle_covers(a: Point, b: Point, c: Point, x: Int, y: Int) -> Bool {
  turn = side(a, b, x, y)
  turn != 0 and side(b, c, x, y) == turn and side(c, a, x, y) == turn
}

// A center that's exactly on the edge counts as being a hair to its right.
fn side(from: Point, to: Point, x: Int, y: Int) -> i128 {
  (dx, dy) = (i128(to.x) - from.x, i128(to.y) - from.y)
  cross = (2 * (x - from.x) + 1) * dy - (2 * (y - from.y) + 1) * dx
  if cross != 0 { cross.sign() } else { dy.sign() }
}
