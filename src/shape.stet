// A command that has been checked and clipped, with how far it has been drawn.
import ./blit { Blit }
import ./budget { Budget }
import ./commands { Color, Command, Problem }
import ./fill { Fill }
import ./line { Line }
import ./meaning { drawn, refusal }
import ./triangle { Triangle }
import ./window { Window, pixels_ignore_outside }
import ./work { changes_at_most, command_cost, covers_steps, max_shape_cost }

pub type Shape = fill(Fill) | line(Line) | triangle(Triangle) | blit(Blit)

// Returns why the command can't be run in this window, if it can't.
pub fn problem_with(command: Command, window: Window) -> Problem? {
  claim result == refusal(command, window.width, window.height)

  match command {
    :fill(area, _) => if area.has_negative_size() { :negative_size } else { none }
    :line(_, _, _) | :triangle(_, _, _, _) => none
    :copy(source, _) => {
      if source.has_negative_size() { return :negative_size }
      if source.is_empty() or source.is_within(window.width, window.height) { return none }
      :source_outside
    }
  }
}

// Takes a command that has no problem. Returns none if there's nothing to draw.
pub fn Shape.start(command: Command, window: Window) -> Shape? {
  proved require problem_with(command, window) is none
  claim if result is some(shape) { shape.fits(window) and shape.paint() == command.paint() }
  claim if result is some(shape) {
    shape.work_left(window) <= max_shape_cost(window.width, window.height) and shape.prepaid() == 0
  }

  // Drawing it to its end does just what the command means.
  claim every pixels: [Color] {
    drawn(command, window, pixels)
      == if result is some(shape) { shape.final_screen(window, pixels) } else { pixels }
  }

  match command {
    :fill(area, color) => :fill(try Fill.start(window, area, color))
    :line(from, to, color) => :line(try Line.start(window, from, to, color))
    :triangle(a, b, c, color) => :triangle(try Triangle.start(window, a, b, c, color))
    :copy(source, to) => :blit(try Blit.start(window, source, to))
  }
}

// Draws as much as the budget pays for, and returns whether it finished.
pub fn Shape.draw(edit self, window: Window, edit pixels: [Color], edit budget: Budget) -> Bool {
  proved require @fits(window) and pixels.size >= window.screen_size()
  claim @fits(window) and budget.units <= old budget.units
  claim window.same_outside(old pixels, pixels)
  claim @paint() == (old self).paint() and window.gains_only(@paint(), old pixels, pixels)
  claim @work_left(window) + (old budget.units - budget.units) <= (old self).work_left(window)
  claim changes_at_most(old budget.units - budget.units, old pixels, pixels)
  claim covers_steps(old budget.units - budget.units + (old self).prepaid())
  claim result or budget.units < command_cost
  claim (self, budget.units, result) == (old self).after(window, old budget.units)
  claim @final_screen(window, pixels) == (old self).final_screen(window, old pixels)
  claim if result { @final_screen(window, pixels) == pixels }
  claim pixels == (old self).screen_at(self, window, old pixels)

  match edit self {
    :fill(fill) => fill.draw(window, edit pixels, edit budget)
    :line(line) => line.draw(window, edit pixels, edit budget)
    :triangle(triangle) => triangle.draw(window, edit pixels, edit budget)
    :blit(blit) => blit.draw(window, edit pixels, edit budget)
  }
}

// Whether all that's left of the shape is within the window.
pub spec fn Shape.fits(self, window: Window) -> Bool {
  match self {
    :fill(fill) => fill.fits(window)
    :line(line) => line.fits(window)
    :triangle(triangle) => triangle.fits(window)
    :blit(blit) => blit.fits(window)
  }
}

// The color that it draws with. A copy has none.
pub spec fn Shape.paint(self) -> Color? {
  match self {
    :fill(fill) => fill.color
    :line(line) => line.color
    :triangle(triangle) => triangle.color
    :blit(_) => none
  }
}

// The most that finishing it can cost.
pub spec fn Shape.work_left(self, window: Window) -> Int {
  claim if @fits(window) { 0 <= result }

  match self {
    :fill(fill) => fill.work_left(window)
    :line(line) => line.work_left()
    :triangle(triangle) => triangle.work_left(window)
    :blit(blit) => blit.work_left(window)
  }
}

// What an earlier call paid to start the row that it paused in.
pub spec fn Shape.prepaid(self) -> Int {
  match self {
    :fill(fill) => fill.prepaid()
    :line(_) => 0
    :triangle(triangle) => triangle.prepaid()
    :blit(blit) => blit.prepaid()
  }
}

// Where drawing stops: what's left of the shape and of the budget, and whether it has finished. No
// pixel comes into it.
pub spec fn Shape.after(self, window: Window, budget: Size) -> (Shape, Size, Bool) {
  claim result.1 <= budget

  match self {
    :fill(fill) => {
      (next, rest, is_done) = fill.after(budget)
      (:fill(next), rest, is_done)
    }
    :line(line) => {
      (next, rest, is_done) = line.after(window, budget)
      (:line(next), rest, is_done)
    }
    :triangle(triangle) => {
      (next, rest, is_done) = triangle.after(window, budget)
      (:triangle(next), rest, is_done)
    }
    :blit(blit) => {
      (next, rest, is_done) = blit.after(budget)
      (:blit(next), rest, is_done)
    }
  }
}

// The whole screen as it will be once the shape has been drawn to its end.
pub spec fn Shape.final_screen(self, window: Window, pixels: [Color]) -> [Color] {
  range_list(0, pixels.size).map(i => {
    (x, y) = window.position(i)
    if window.owns(i) { @outcome(window, pixels, x, y) } else { pixels[i] }
  })
}

// The whole screen as it will be once the shape has been drawn as far as a later state of it.
pub spec fn Shape.screen_at(self, later: Shape, window: Window, pixels: [Color]) -> [Color] {
  range_list(0, pixels.size).map(i => {
    (x, y) = window.position(i)
    is_settled = window.owns(i) and not later.is_pending(window, x, y)
    if is_settled { @outcome(window, pixels, x, y) } else { pixels[i] }
  })
}

spec fn Shape.is_pending(self, window: Window, x: Int, y: Int) -> Bool {
  match self {
    :fill(fill) => fill.is_pending(x, y)
    :line(line) => line.is_pending(window, x, y)
    :triangle(triangle) => triangle.is_pending(x, y)
    :blit(blit) => blit.source_of(x, y) is not none
  }
}

spec fn Shape.outcome(self, window: Window, pixels: [Color], x: Int, y: Int) -> Color {
  match self {
    :fill(fill) => fill.outcome(window, pixels, x, y)
    :line(line) => line.outcome(window, pixels, x, y)
    :triangle(triangle) => triangle.outcome(window, pixels, x, y)
    :blit(blit) => blit.outcome(window, pixels, x, y)
  }
}

pub proof fn shape_ignores_outside(shape: Shape, window: Window, a: [Color], b: [Color]) {
  require shape.fits(window), window.same_inside(a, b)
  claim window.same_inside(shape.final_screen(window, a), shape.final_screen(window, b))

  pixels_ignore_outside(window, a, b)
}

pub proof fn pause_ignores_outside(
  shape: Shape,
  later: Shape,
  window: Window,
  a: [Color],
  b: [Color],
) {
  require shape.fits(window), window.same_inside(a, b)
  claim window.same_inside(shape.screen_at(later, window, a), shape.screen_at(later, window, b))

  pixels_ignore_outside(window, a, b)
}
