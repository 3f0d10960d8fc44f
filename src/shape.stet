// A command that has been checked and clipped, with how far it has been drawn.
import ./blit { Blit }
import ./budget { Budget }
import ./commands { Color, Command, Problem }
import ./fill { Fill }
import ./line { Line }
import ./meaning { drawn, refusal, same_source }
import ./picture { Picture, picture_ignores_other_words }
import ./row_rule { NextRow, RowRule }
import ./stamp { Stamp }
import ./triangle { Triangle }
import ./window { Window, pixels_ignore_outside }
import ./work { changes_at_most, covers_steps, max_shape_cost, row_cost, sampled_pixel_cost }

pub type Shape = fill(Fill) | line(Line) | triangle(Triangle) | blit(Blit) | stamp(Stamp)

// Returns why the command can't be run in this window with data of this many words, if it can't.
pub fn problem_with(command: Command, window: Window, data_size: Size) -> Problem? {
  claim result == refusal(command, window.width, window.height, data_size)

  match command {
    :fill(area, _) => if area.has_negative_size() { :negative_size } else { none }
    :line(_, _, _) | :triangle(_, _, _, _) => none
    :copy(source, _) => {
      if source.has_negative_size() { return :negative_size }
      if source.is_empty() or source.is_within(window.width, window.height) { return none }
      :source_outside
    }
    :image(source, area) => Picture.image(source, area).problem(data_size)
    :stencil(source, area, color, background) =>
      Picture.stencil(source, area, color, background).problem(data_size)
  }
}

// Takes a command that has no problem, given enough data. Returns none if there's nothing to draw.
pub fn Shape.start(command: Command, window: Window) -> Shape? {
  proved require refusal(command, window.width, window.height, 0) is none | some(:outside_data)
  claim if result is some(shape) { shape.fits(window) and shape.prepaid() == 0 }
  claim if result is some(shape) {
    pixel_cost = if shape is :stamp(_) { sampled_pixel_cost } else { 1 }
    shape.work_left(window) <= max_shape_cost(window.width, window.height, pixel_cost)
  }

  claim if result is some(shape) {
    every size: Size {
      shape.is_outside_data(size)
        == (refusal(command, window.width, window.height, size) is not none)
    }
  }

  claim if result is some(shape) {
    every a: [u32] {
      every b: [u32] { shape.same_source(a, b) == same_source(command, a, b) }
    }
  }

  // Drawing it to its end does just what the command means.
  claim every pixels: [Color] {
    every data: [u32] {
      drawn(command, window, pixels, data)
        == if result is some(shape) { shape.final_screen(window, pixels, data) } else { pixels }
    }
  }

  match command {
    :fill(area, color) => :fill(try Fill.start(window, area, color))
    :line(from, to, color) => :line(try Line.start(window, from, to, color))
    :triangle(a, b, c, color) => :triangle(try Triangle.start(window, a, b, c, color))
    :copy(source, to) => :blit(try Blit.start(window, source, to))
    :image(source, area) => :stamp(try Stamp.start(window, Picture.image(source, area)))
    :stencil(source, area, color, background) =>
      :stamp(try Stamp.start(window, Picture.stencil(source, area, color, background)))
  }
}

// Whether it draws from a source that data of this many words doesn't wholly hold.
pub fn Shape.is_outside_data(self, data_size: Size) -> Bool {
  claim result == @spec_is_outside_data(data_size)

  self is :stamp(stamp) and not stamp.picture.is_within(data_size)
}

// Its twin, for a `proved require`. If one of those called an ordinary function, a server couldn't
// be released with `must not panic`.
spec fn Shape.spec_is_outside_data(self, data_size: Int) -> Bool {
  self is :stamp(stamp) and not stamp.picture.spec_is_within(data_size)
}

// Draws as much as the budget pays for, and returns whether it finished.
pub fn Shape.draw(
  edit self,
  window: Window,
  edit pixels: [Color],
  edit budget: Budget,
  rule: RowRule,
  data: [u32],
) -> Bool {
  proved require @fits(window) and window.has_screen(pixels)
  proved require not @spec_is_outside_data(data.size)
  claim @fits(window) and budget.units <= old budget.units
  claim window.same_outside(old pixels, pixels)
  claim every size: Size { @is_outside_data(size) == (old self).is_outside_data(size) }
  claim @work_left(window) + (old budget.units - budget.units) <= (old self).work_left(window)
  claim changes_at_most(old budget.units - budget.units, old pixels, pixels)
  claim covers_steps(old budget.units - budget.units + (old self).prepaid())
  claim result
    or rule.allows_pause(
      (old self).next_row(window),
      old budget.units,
      @next_row(window),
      budget.units,
    )

  claim (self, budget.units, result) == (old self).after(window, old budget.units, rule)
  claim @final_screen(window, pixels, data) == (old self).final_screen(window, old pixels, data)
  claim if result { @final_screen(window, pixels, data) == pixels }
  claim pixels == (old self).screen_at(self, window, old pixels, data)

  match edit self {
    :fill(fill) => fill.draw(window, edit pixels, edit budget, rule)
    :line(line) => line.draw(window, edit pixels, edit budget)
    :triangle(triangle) => triangle.draw(window, edit pixels, edit budget, rule)
    :blit(blit) => blit.draw(window, edit pixels, edit budget, rule)
    :stamp(stamp) => stamp.draw(window, edit pixels, edit budget, rule, data)
  }
}

// Whether all that's left of the shape is within the window.
pub spec fn Shape.fits(self, window: Window) -> Bool {
  match self {
    :fill(fill) => fill.rows.fits(window, :downward)
    :line(line) => line.fits(window)
    :triangle(triangle) => triangle.fits(window)
    :blit(blit) => blit.fits(window)
    :stamp(stamp) => stamp.fits(window)
  }
}

// Whether two lists of data are the same in each word that holds any of its source.
pub spec fn Shape.same_source(self, a: [u32], b: [u32]) -> Bool {
  if self is :stamp(stamp) { stamp.picture.same_source(a, b) }
}

// The most that finishing it can cost.
pub spec fn Shape.work_left(self, window: Window) -> Int {
  claim if @fits(window) { 0 <= result }

  match self {
    :fill(fill) => fill.rows.work_left(window, 1)
    :line(line) => line.work_left()
    :triangle(triangle) => triangle.work_left(window)
    :blit(blit) => blit.rows.work_left(window, 1)
    :stamp(stamp) => stamp.rows.work_left(window, sampled_pixel_cost)
  }
}

// What an earlier call paid to start the row that it paused in.
pub spec fn Shape.prepaid(self) -> Int {
  match self {
    :fill(fill) => fill.rows.prepaid()
    :line(_) => 0
    :triangle(triangle) => triangle.prepaid()
    :blit(blit) => blit.rows.prepaid()
    :stamp(stamp) => stamp.rows.prepaid()
  }
}

// A line has no rows.
pub spec fn Shape.next_row(self, window: Window) -> NextRow {
  claim if @fits(window) {
    pixel_cost = if self is :stamp(_) { sampled_pixel_cost } else { 1 }
    result.price <= row_cost + window.width * pixel_cost
  }

  match self {
    :fill(fill) => fill.rows.next_row(1)
    :line(_) => NextRow {}
    :triangle(triangle) => triangle.next_row(window)
    :blit(blit) => blit.rows.next_row(1)
    :stamp(stamp) => stamp.rows.next_row(stamp.picture.cost_of(1))
  }
}

// Where drawing stops: what's left of the shape and of the budget, and whether it has finished. No
// pixel or word of data comes into it.
pub spec fn Shape.after(self, window: Window, budget: Size, rule: RowRule) -> (Shape, Size, Bool) {
  claim result.1 <= budget

  match self {
    :fill(fill) => {
      (next, rest, is_done) = fill.after(budget, rule)
      (:fill(next), rest, is_done)
    }
    :line(line) => {
      (next, rest, is_done) = line.after(window, budget)
      (:line(next), rest, is_done)
    }
    :triangle(triangle) => {
      (next, rest, is_done) = triangle.after(window, budget, rule)
      (:triangle(next), rest, is_done)
    }
    :blit(blit) => {
      (next, rest, is_done) = blit.after(budget, rule)
      (:blit(next), rest, is_done)
    }
    :stamp(stamp) => {
      (next, rest, is_done) = stamp.after(budget, rule)
      (:stamp(next), rest, is_done)
    }
  }
}

// The whole screen as it will be once the shape has been drawn to its end.
pub spec fn Shape.final_screen(self, window: Window, pixels: [Color], data: [u32]) -> [Color] {
  range_list(0, pixels.size).map(i => {
    (x, y) = window.position(i)
    if window.owns(i) { @outcome(window, pixels, data, x, y) } else { pixels[i] }
  })
}

// The whole screen as it will be once the shape has been drawn as far as a later state of it.
pub spec fn Shape.screen_at(
  self,
  later: Shape,
  window: Window,
  pixels: [Color],
  data: [u32],
) -> [Color] {
  range_list(0, pixels.size).map(i => {
    (x, y) = window.position(i)
    is_settled = window.owns(i) and not later.is_pending(window, x, y)
    if is_settled { @outcome(window, pixels, data, x, y) } else { pixels[i] }
  })
}

spec fn Shape.is_pending(self, window: Window, x: Int, y: Int) -> Bool {
  match self {
    :fill(fill) => fill.rows.has(x, y)
    :line(line) => line.is_pending(window, x, y)
    :triangle(triangle) => triangle.is_pending(x, y)
    :blit(blit) => blit.rows.has(x, y)
    :stamp(stamp) => stamp.rows.has(x, y)
  }
}

spec fn Shape.outcome(self, window: Window, pixels: [Color], data: [u32], x: Int, y: Int) -> Color {
  match self {
    :fill(fill) => fill.outcome(window, pixels, x, y)
    :line(line) => line.outcome(window, pixels, x, y)
    :triangle(triangle) => triangle.outcome(window, pixels, x, y)
    :blit(blit) => blit.outcome(window, pixels, x, y)
    :stamp(stamp) => stamp.outcome(window, pixels, data, x, y)
  }
}

pub proof fn shape_ignores_outside(
  shape: Shape,
  window: Window,
  a: [Color],
  b: [Color],
  data: [u32],
) {
  require shape.fits(window), window.same_inside(a, b)
  claim window.same_inside(shape.final_screen(window, a, data), shape.final_screen(window, b, data))

  pixels_ignore_outside(window, a, b)
}

pub proof fn pause_ignores_outside(
  shape: Shape,
  later: Shape,
  window: Window,
  a: [Color],
  b: [Color],
  data_a: [u32],
  data_b: [u32],
) {
  require shape.fits(window), window.same_inside(a, b), shape.same_source(data_a, data_b)
  claim window.same_inside(
    shape.screen_at(later, window, a, data_a),
    shape.screen_at(later, window, b, data_b),
  )

  pixels_ignore_outside(window, a, b)
  if shape is :stamp(stamp) { picture_ignores_other_words(stamp.picture, data_a, data_b) }
}
