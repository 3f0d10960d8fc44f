// A client's rectangle of the screen. This is the only module that indexes the screen's pixels.
import ./budget { Budget }
import ./commands { Color, Rect }
import ./picture { Picture }
import ./work { changes_at_most, only_a_run_changes }

// A width, a height or a position on the screen.
pub type Extent = Int where 0 <= it < 1 << 31

pub type Window {
  pub readonly screen_width: Extent,
  pub readonly screen_height: Extent,
  pub readonly left: Extent,
  pub readonly top: Extent,
  pub readonly width: Extent,
  pub readonly height: Extent,
} where left + width <= screen_width, top + height <= screen_height

pub data OffScreen {}

OffScreen is Shown {
  fn text(self) -> Text { "a window has to be a rectangle within the screen" }
}

// The screen's pixels are stored row by row from the top. If its rows are padded, count the padding
// in screen_width.
pub fn Window.new(screen_width: Extent, screen_height: Extent, area: Rect) -> Window
    fails OffScreen {
  claim succeeds
    == (0 <= area.x <= area.x + area.width <= screen_width
      and 0 <= area.y <= area.y + area.height <= screen_height)
  claim if succeeds {
    (result.screen_width, result.screen_height) == (screen_width, screen_height)
      and result.left == area.x
      and result.top == area.y
      and result.width == area.width
      and result.height == area.height
  }

  if area.has_negative_size() or not area.is_within(screen_width, screen_height) {
    fail OffScreen {}
  }

  Window {
    screen_width,
    screen_height,
    left: area.x,
    top: area.y,
    width: area.width,
    height: area.height,
  }
}

// How many pixels the whole screen has.
pub fn Window.screen_size(self) -> Int { @screen_width * @screen_height }

// Whether there are enough pixels for the whole screen. It's for a `proved require`, so it mustn't
// call screen_size, or a server couldn't be released with `must not panic`.
pub spec fn Window.has_screen(self, pixels: [Color]) -> Bool {
  pixels.size >= @screen_width * @screen_height
}

internal fn Window.clip_x(self, x: Int) -> Extent { x.clamp(0, @width) }

internal fn Window.clip_y(self, y: Int) -> Extent { y.clamp(0, @height) }

internal inline fn Window.set_pixel(
  self,
  edit pixels: [Color],
  x: Extent,
  y: Extent,
  color: Color,
) {
  proved require @has_run(x, y, 1) and @has_screen(pixels)
  claim @same_outside(old pixels, pixels)
  claim changes_at_most(1, old pixels, pixels)

  claim every row in 0..@height {
    every column in 0..@width {
      @pixel(pixels, column, row)
        == if row == y and column == x { color } else { @pixel(old pixels, column, row) }
    }
  }

  pixels[@offset(x, y)] = color
}

// Pays for count pixels of row y, starting at column x, and sets them.
internal inline fn Window.fill_run(
  self,
  edit pixels: [Color],
  edit budget: Budget,
  x: Extent,
  y: Extent,
  count: Extent,
  color: Color,
) {
  proved require @has_run(x, y, count) and @has_screen(pixels)
  proved require count <= budget.units
  claim budget.units == old budget.units - count
  claim @same_outside(old pixels, pixels)
  claim changes_at_most(count, old pixels, pixels) by {
    only_a_run_changes(@index(x, y), count, old pixels, pixels)
  }

  claim every row in 0..@height {
    every column in 0..@width {
      @pixel(pixels, column, row)
        == if row == y and x <= column < x + count {
          color
        } else {
          @pixel(old pixels, column, row)
        }
    }
  }

  budget.spend(count)
  start = @offset(x, y)
  fill_pixels(edit pixels[start..start + count], color)
}

// Most runs are short, so this ends with a store that overlaps the one before, and not with a loop
// over the last few pixels.
inline fn fill_pixels(edit run: [Color], color: Color) {
  size = run.size
  if size >= 8 {
    for at in 0..size - 8 by 8 {
      for k in 0..8 { run[at + k] = color }
    }

    for k in 0..8 { run[size - 8 + k] = color }
  } else if size >= 4 {
    for k in 0..4 { run[k] = color }
    for k in 0..4 { run[size - 4 + k] = color }
  } else if size >= 1 {
    run[0] = color
    run[size / 2] = color
    run[size - 1] = color
  }
}

// Pays for count pixels, and copies them from one row to another, or within a row.
internal inline fn Window.copy_run(
  self,
  edit pixels: [Color],
  edit budget: Budget,
  from_x: Extent,
  from_y: Extent,
  x: Extent,
  y: Extent,
  count: Extent,
) {
  proved require @has_run(from_x, from_y, count) and @has_run(x, y, count)
  proved require @has_screen(pixels)
  proved require count <= budget.units
  claim budget.units == old budget.units - count
  claim @same_outside(old pixels, pixels)
  claim changes_at_most(count, old pixels, pixels) by {
    only_a_run_changes(@index(x, y), count, old pixels, pixels)
  }

  claim every row in 0..@height {
    every column in 0..@width {
      @pixel(pixels, column, row)
        == if row == y and x <= column < x + count {
          @pixel(old pixels, from_x + column - x, from_y)
        } else {
          @pixel(old pixels, column, row)
        }
    }
  }

  budget.spend(count)
  pixels.copy_items(@offset(from_x, from_y), @offset(x, y), count)
}

// Pays for count pixels of row y, starting at column x, and draws the picture on them.
internal inline fn Window.picture_run(
  self,
  edit pixels: [Color],
  edit budget: Budget,
  x: Extent,
  y: Extent,
  count: Extent,
  picture: Picture,
  data: [u32],
) {
  proved require @has_run(x, y, count) and @has_screen(pixels)
  proved require picture.has_run(x, y, count) and picture.spec_is_within(data.size)
  proved require picture.spec_cost_of(count) <= budget.units
  claim budget.units == old budget.units - picture.cost_of(count)
  claim budget.units <= old budget.units - count
  claim @same_outside(old pixels, pixels)
  claim changes_at_most(count, old pixels, pixels) by {
    only_a_run_changes(@index(x, y), count, old pixels, pixels)
  }

  claim every row in 0..@height {
    every column in 0..@width {
      @pixel(pixels, column, row)
        == if row == y and x <= column < x + count {
          picture.color_at(data, column, row) else @pixel(old pixels, column, row)
        } else {
          @pixel(old pixels, column, row)
        }
    }
  }

  budget.spend(picture.cost_of(count))
  start = @offset(x, y)
  picture.paint(edit pixels[start..start + count], data, x, y)
}

fn Window.offset(self, x: Extent, y: Extent) -> Int {
  proved require @has_run(x, y, 0)
  claim 0 <= result and result + (@width - x) <= @screen_size()
  claim every i in result..result + (@width - x) { @owns(i) }

  (@top + y) * @screen_width + @left + x
}

// Whether count pixels of row y, starting at column x, are all in the window.
internal spec fn Window.has_run(self, x: Int, y: Int, count: Int) -> Bool {
  0 <= x and x + count <= @width and 0 <= y < @height
}

// Whether the screen's pixel at this index is one of the window's.
pub spec fn Window.owns(self, index: Int) -> Bool {
  @screen_width > 0
    and @left <= index % @screen_width < @left + @width
    and @top <= index / @screen_width < @top + @height
}

// Whether two screens are the same everywhere outside the window.
pub spec fn Window.same_outside(self, before: [Color], after: [Color]) -> Bool {
  after.size == before.size and every i in 0..before.size { @owns(i) or after[i] == before[i] }
}

// Whether two screens are the same everywhere in the window.
pub spec fn Window.same_inside(self, a: [Color], b: [Color]) -> Bool {
  a.size == b.size and every i in 0..a.size { not @owns(i) or a[i] == b[i] }
}

spec fn Window.index(self, x: Int, y: Int) -> Int { (@top + y) * @screen_width + @left + x }

// The color at a position in the window. Claims only ask about positions that are on the screen.
internal spec fn Window.pixel(self, pixels: [Color], x: Int, y: Int) -> Color {
  pixels.get(@index(x, y)) else 0
}

// Where the screen's pixel at this index is in the window.
internal spec fn Window.position(self, index: Int) -> (Int, Int) {
  claim if @owns(index) and index >= 0 {
    0 <= result.0 < @width and 0 <= result.1 < @height and @index(result.0, result.1) == index
  }

  if @screen_width == 0 { return (0, 0) }
  (index % @screen_width - @left, index / @screen_width - @top)
}

internal proof fn pixels_ignore_outside(window: Window, a: [Color], b: [Color]) {
  require window.same_inside(a, b)
  claim every y in 0..window.height {
    every x in 0..window.width { window.pixel(a, x, y) == window.pixel(b, x, y) }
  }
}
