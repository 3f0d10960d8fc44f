// What each command means, from README.md's words. The claims judge the code by this, so it mustn't
// call any of the code, not even a helper such as Rect.right.
import ./commands { Color, Command, Point, Problem, Rect, Source }
import ./window { Window, pixels_ignore_outside }

// The screen after the commands from first on, up to any that's refused.
pub spec fn screen_after(
  commands: [Command],
  first: Int,
  window: Window,
  pixels: [Color],
  data: [u32],
) -> [Color] {
  decreases commands.size - first

  if not is_accepted(commands, first, window, data.size) { return pixels }
  screen_after(commands, first + 1, window, drawn(commands[first], window, pixels, data), data)
}

// The screen after one command.
pub spec fn drawn(command: Command, window: Window, pixels: [Color], data: [u32]) -> [Color] {
  range_list(0, pixels.size).map(i => {
    (x, y) = window.position(i)
    if window.owns(i) { color_after(command, window, pixels, data, x, y) } else { pixels[i] }
  })
}

// The color of one of the window's pixels after a command. A copy reads the screen as it was
// before.
pub spec fn color_after(
  command: Command,
  window: Window,
  pixels: [Color],
  data: [u32],
  x: Int,
  y: Int,
) -> Color {
  before = window.pixel(pixels, x, y)
  match command {
    :fill(area, color) => if rect_covers(area, x, y) { color } else { before }
    :line(from, to, color) => if line_covers(from, to, x, y) { color } else { before }
    :triangle(a, b, c, color) => if triangle_covers(a, b, c, x, y) { color } else { before }
    :copy(source, to) => {
      (from_x, from_y) = copied_from(source, to, x, y) else return before
      window.pixel(pixels, from_x, from_y)
    }
    :image(source, area) => image_color(source, area, data, x, y) else before
    :stencil(source, area, color, background) => {
      stencil_color(source, area, color, background, data, x, y) else before
    }
  }
}

// Why a command has to be refused in a window of this size, with data of this many words. Any
// other has to be accepted.
pub spec fn refusal(command: Command, width: Int, height: Int, data_size: Int) -> Problem? {
  match command {
    :fill(area, _) => if area.width < 0 or area.height < 0 { :negative_size } else { none }
    :line(_, _, _) | :triangle(_, _, _, _) => none
    :copy(source, _) => {
      if source.width < 0 or source.height < 0 { return :negative_size }
      reads_inside = every y in source.y..source.y + source.height {
        every x in source.x..source.x + source.width { 0 <= x < width and 0 <= y < height }
      }

      if reads_inside { none } else { :source_outside }
    }
    :image(source, area) => picture_refusal(source, area, data_size)
    :stencil(source, area, _, _) => picture_refusal(source, area, 32 * data_size)
  }
}

pub spec fn picture_refusal(source: Source, area: Rect, elements: Int) -> Problem? {
  smallest = min(min(source.width, source.height), min(area.width, area.height))
  if smallest < 0 { return :negative_size }
  if smallest == 0 or source_is_within(source, elements) { none } else { :outside_data }
}

// Whether data with this many elements has all of the source's.
pub spec fn source_is_within(source: Source, elements: Int) -> Bool {
  every row in 0..source.height {
    every column in 0..source.width { 0 <= element(source, column, row) < elements }
  }
}

pub spec fn element(source: Source, column: Int, row: Int) -> Int {
  source.start + row * source.stride + column
}

// Whether the list has a command at this index, and it isn't one to refuse.
pub spec fn is_accepted(commands: [Command], index: Int, window: Window, data_size: Int) -> Bool {
  commands.get(index) is some(command)
    and refusal(command, window.width, window.height, data_size) is none
}

pub spec fn rect_covers(area: Rect, x: Int, y: Int) -> Bool {
  0 <= x - area.x < area.width and 0 <= y - area.y < area.height
}

// The position that a copy takes this pixel from, or none if it leaves the pixel alone.
pub spec fn copied_from(source: Rect, to: Point, x: Int, y: Int) -> (Int, Int)? {
  (from_x, from_y) = (source.x + (x - to.x), source.y + (y - to.y))
  if rect_covers(source, from_x, from_y) { (from_x, from_y) } else { none }
}

// The element under this pixel's center, or none if the picture doesn't cover the pixel.
pub spec fn element_under(source: Source, area: Rect, x: Int, y: Int) -> Int? {
  if source.width <= 0 or source.height <= 0 or not rect_covers(area, x, y) { return none }
  column = stretched(x - area.x, source.width, area.width)
  row = stretched(y - area.y, source.height, area.height)
  element(source, column, row)
}

// The source's column that the area's column takes, and likewise for rows.
pub spec fn stretched(index: Int, source_size: Int, area_size: Int) -> Int {
  require area_size > 0
  claim if 0 <= index < area_size and source_size > 0 { 0 <= result < source_size }

  ((2 * index + 1) * source_size).floor_div(2 * area_size)
}

// The color that an image gives this pixel, or none if it leaves the pixel alone.
pub spec fn image_color(source: Source, area: Rect, data: [u32], x: Int, y: Int) -> Color? {
  data.get(try element_under(source, area, x, y))
}

// The same for a stencil.
pub spec fn stencil_color(
  source: Source,
  area: Rect,
  color: Color,
  background: Color?,
  data: [u32],
  x: Int,
  y: Int,
) -> Color? {
  n = try element_under(source, area, x, y)
  if try bit_of(data, n) { color } else { background }
}

// Whether the data's bit n is a 1, or none if it has no such bit.
pub spec fn bit_of(data: [u32], n: Int) -> Bool? {
  word = try data.get(n.floor_div(32))
  ((word >> n.floor_mod(32)) & 1) == 1
}

// Whether two lists of data are the same in each word that holds any of the command's source.
pub spec fn same_source(command: Command, a: [u32], b: [u32]) -> Bool {
  match command {
    :fill(_, _) | :line(_, _, _) | :triangle(_, _, _, _) | :copy(_, _) => true
    :image(source, _) => same_words(source, a, b)
    :stencil(source, _, _, _) => same_words_of_bits(source, a, b)
  }
}

pub spec fn same_words(source: Source, a: [u32], b: [u32]) -> Bool {
  every row in 0..source.height {
    every column in 0..source.width {
      a.get(element(source, column, row)) == b.get(element(source, column, row))
    }
  }
}

pub spec fn same_words_of_bits(source: Source, a: [u32], b: [u32]) -> Bool {
  every row in 0..source.height {
    every column in 0..source.width {
      a.get(element(source, column, row).floor_div(32))
        == b.get(element(source, column, row).floor_div(32))
    }
  }
}

pub spec fn line_covers(from: Point, to: Point, x: Int, y: Int) -> Bool {
  (dx, dy) = (Int(to.x) - from.x, Int(to.y) - from.y)
  if dx.abs() >= dy.abs() {
    is_nearest(dx, dy, x - from.x, y - from.y)
  } else {
    is_nearest(dy, dx, y - from.y, x - from.x)
  }
}

// Whether a pixel is between the ends of the line from (0, 0) to (run, rise), and is the nearest to
// it across its longer axis. Of two that are as near, it's the one that's further down or right.
pub spec fn is_nearest(run: Int, rise: Int, along: Int, across: Int) -> Bool {
  if run == 0 { return along == 0 and across == 0 }

  // How far the pixel is past the true line, times the line's length.
  miss = across * run.abs() - along.abs() * rise
  min(run, 0) <= along <= max(run, 0) and -run.abs() < 2 * miss <= run.abs()
}

// A pixel's center is inside a triangle if an odd number of the sides pass to its left.
pub spec fn triangle_covers(a: Point, b: Point, c: Point, x: Int, y: Int) -> Bool {
  sides = Int(passes_left(a, b, x, y)) + Int(passes_left(b, c, x, y)) + Int(passes_left(c, a, x, y))
  sides % 2 == 1
}

// Whether a side crosses the pixel's row at its center, or to the left of that.
pub spec fn passes_left(one: Point, other: Point, x: Int, y: Int) -> Bool {
  (top, bottom) = if one.y <= other.y { (one, other) } else { (other, one) }

  // The center, in half pixels from the top end.
  (right, down) = (2 * (x - top.x) + 1, 2 * (y - top.y) + 1)
  top.y <= y < bottom.y and down * (Int(bottom.x) - top.x) <= right * (Int(bottom.y) - top.y)
}

// What a list leaves in a window doesn't depend on anything outside it.
pub proof fn screen_after_ignores_outside(
  commands: [Command],
  first: Int,
  window: Window,
  a: [Color],
  b: [Color],
  data: [u32],
) {
  require window.same_inside(a, b)
  claim window.same_inside(
    screen_after(commands, first, window, a, data),
    screen_after(commands, first, window, b, data),
  )
  decreases commands.size - first

  if is_accepted(commands, first, window, data.size) {
    command = commands[first]
    pixels_ignore_outside(window, a, b)
    screen_after_ignores_outside(
      commands,
      first + 1,
      window,
      drawn(command, window, a, data),
      drawn(command, window, b, data),
      data,
    )
  }
}
