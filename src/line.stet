// A line that's being drawn. It has one pixel for each position along its longer axis, and an edge
// gives that pixel's position across the axis.
part proofs/line

import ./budget { Budget }
import ./commands { Color, Point }
import ./edge { Edge, Shift, Track, never_turns, stays_exact }
import ./meaning { is_nearest, line_covers }
import ./window { Extent, Window }
import ./work { changes_at_most, covers_steps, line_pixel_cost }

// The positions from along up to end haven't been drawn. A steep line runs along y.
pub type Line { color: Color, is_steep: Bool, along: Extent, end: Extent, across: Edge }

// Returns none if it's plain that nothing of the line is visible.
pub fn Line.start(window: Window, from: Point, to: Point, color: Color) -> Line? {
  claim if result is some(line) { line.fits(window) and line.color == color }
  claim every y in 0..window.height {
    every x in 0..window.width {
      (result is some(line) and line.is_pending(window, x, y)) == line_covers(from, to, x, y)
    }
  }

  is_steep = (Int(to.y) - from.y).abs() > (Int(to.x) - from.x).abs()
  if is_steep {
    Line.clipped(transposed(from), transposed(to), window.height, window.width, is_steep, color)
  } else {
    Line.clipped(from, to, window.width, window.height, is_steep, color)
  }
}

// Here x is the longer axis. The line runs toward greater x, whichever end came first.
inline fn Line.clipped(
  a: Point,
  b: Point,
  width: Extent,
  height: Extent,
  is_steep: Bool,
  color: Color,
) -> Line? {
  proved require (Int(b.y) - a.y).abs() <= (Int(b.x) - a.x).abs()
  claim if result is some(line) {
    line.along <= line.end <= width and line.is_steep == is_steep and line.color == color
  }

  claim every y in 0..height {
    every x in 0..width {
      (result is some(line) and line.reaches(x, y, height))
        == is_nearest(Int(b.x) - a.x, Int(b.y) - a.y, x - a.x, y - a.y)
    }
  }

  (first, last) = if a.x <= b.x { (a, b) } else { (b, a) }
  prove every y in 0..height {
    every x in 0..width {
      is_nearest(Int(b.x) - a.x, Int(b.y) - a.y, x - a.x, y - a.y) == steps_to(first, last, x, y)
        and if steps_to(first, last, x, y) { min(first.y, last.y) <= y <= max(first.y, last.y) }
    }
  } by {
    rounds_to_nearest(a, b, first, last, x, y)
  }

  if max(first.y, last.y) < 0 or min(first.y, last.y) >= height { return none }

  // A line of one pixel never takes a step, so any length will do for it.
  length = max(Int(last.x) - first.x, 1)
  shift = Int(last.y) - first.y

  // A bias of half a pixel rounds to the nearest.
  bias = length / 2
  hidden = steps_to_enter(first.y, height, shift, length, bias)
  prove every y in 0..height {
    every x in 0..width {
      if steps_to(first, last, x, y) { x >= first.x + hidden }
    }
  }

  end = min(Int(last.x) + 1, width)
  if end <= 0 or hidden >= end - first.x { return none }
  along = max(first.x + hidden, 0)
  across = Edge.after(along - first.x, first.y, shift, length, bias)
  prove every y in 0..height {
    every x in along..end {
      across.track().reaches(y, x - along, height) == steps_to(first, last, x, y)
    }
  } by {
    ramp = Ramp { origin: first.y, shift, length, bias }
    reaches_the_rest(across.track(), ramp, height, hidden, along - first.x, x - first.x, y)
  }

  Line { color, is_steep, along, end, across }
}

fn transposed(point: Point) -> Point { Point { x: point.y, y: point.x } }

// Returns how many steps an edge takes to reach the range 0..size. If it starts outside that range,
// it has to be heading toward it.
fn steps_to_enter(origin: i32, size: Extent, shift: Shift, length: Shift, bias: Shift) -> Int {
  require length > 0, 0 <= bias < length
  require origin >= 0 or shift > 0, origin < size or shift < 0
  claim Ramp { origin, shift, length, bias }.enters_after(result, size)

  if origin < 0 {
    (-Int(origin) * length - bias).ceil_div(shift)
  } else if origin >= size {
    ((origin - size) * length + bias) / -shift + 1
  } else {
    0
  }
}

// Draws as much as the budget pays for, and returns whether it finished.
pub fn Line.draw(edit self, window: Window, edit pixels: [Color], edit budget: Budget) -> Bool {
  proved require @fits(window) and window.has_screen(pixels)
  claim @fits(window) and budget.units <= old budget.units
  claim window.same_outside(old pixels, pixels)
  claim @work_left() + (old budget.units - budget.units) <= (old self).work_left()
  claim changes_at_most(old budget.units - budget.units, old pixels, pixels)
  claim covers_steps(old budget.units - budget.units)
  claim result or budget.units < line_pixel_cost
  claim (self, budget.units, result) == (old self).after(window, old budget.units)
  claim every y in 0..window.height {
    every x in 0..window.width {
      @outcome(window, pixels, x, y) == (old self).outcome(window, old pixels, x, y)
        and if @is_pending(window, x, y) {
          not result and window.pixel(pixels, x, y) == window.pixel(old pixels, x, y)
        }
    }
  }

  breadth = if @is_steep { window.width } else { window.height }

  start = @along
  stop = min(@end, start + budget.units / line_pixel_cost)

  // A line that has left the window never comes back. A negative position wraps to a huge one, so
  // one comparison for each pixel covers both sides.
  while @along < stop and u64.wrap(@across.position) < u64(breadth) {
    invariant covers_steps((@along - start) * line_pixel_cost)
    invariant start <= @along <= stop
    invariant @after(window, budget.units - (@along - start) * line_pixel_cost)
      == (old self).after(window, budget.units)

    (x, y) = if @is_steep { (@across.position, @along) } else { (@along, @across.position) }
    window.set_pixel(edit pixels, x, y, @color)
    @along += 1
    @across.step()
  }

  budget.spend((@along - start) * line_pixel_cost)
  @along == @end or not (0 <= @across.position < breadth)
}

// The other axis is tested as each pixel is drawn.
pub spec fn Line.fits(self, window: Window) -> Bool {
  @along <= @end <= if @is_steep { window.height } else { window.width }
}

pub spec fn Line.work_left(self) -> Int { (@end - @along) * line_pixel_cost }

// Where drawing stops: what's left of the shape and of the budget, and whether it has finished.
pub spec fn Line.after(self, window: Window, budget: Size) -> (Line, Size, Bool) {
  claim result.1 <= budget
  decreases budget

  breadth = if @is_steep { window.width } else { window.height }
  is_done = @along >= @end or not (0 <= @across.position < breadth)
  if is_done or budget < line_pixel_cost { return (self, budget, is_done) }
  Line { ..self, along: @along + 1, across: @across.stepped() }.after(
    window,
    budget - line_pixel_cost,
  )
}

// Whether this pixel is still to be drawn.
pub spec fn Line.is_pending(self, window: Window, x: Int, y: Int) -> Bool {
  if @is_steep { @reaches(y, x, window.width) } else { @reaches(x, y, window.height) }
}

spec fn Line.reaches(self, along: Int, across: Int, breadth: Int) -> Bool {
  @along <= along < @end and @across.track().reaches(across, along - @along, breadth)
}

// The color that a pixel will have once this has been drawn to its end.
pub spec fn Line.outcome(self, window: Window, pixels: [Color], x: Int, y: Int) -> Color {
  if @is_pending(window, x, y) { @color } else { window.pixel(pixels, x, y) }
}
