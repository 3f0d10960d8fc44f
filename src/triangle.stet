// A triangle that's being filled, from the top down. Each row lies between the long edge, which
// runs from the top corner to the bottom one, and one of the two short edges.
part proofs/triangle

import ./budget { Budget }
import ./commands { Color, Point }
import ./edge { Edge, Track, stays_exact }
import ./meaning { passes_left, triangle_covers }
import ./row_rule { NextRow, RowRule }
import ./span { Span }
import ./window { Extent, Window }
import ./work { changes_at_most, cost_of_rows, covers_steps, row_cost }

// The rows from top up to bottom haven't been started, and long and short are at the first of them.
// lower waits at the middle corner's row, where it takes over from short.
pub type Triangle {
  color: Color,
  top: Extent,
  middle: Extent,
  bottom: Extent,
  long: Edge,
  short: Edge,
  lower: Edge,
  span: Span,
}

// Returns none if it's plain that nothing of the triangle is visible.
pub fn Triangle.start(window: Window, p: Point, q: Point, r: Point, color: Color) -> Triangle? {
  claim if result is some(triangle) { triangle.fits(window) and triangle.color == color }
  claim every y in 0..window.height {
    every x in 0..window.width {
      (result is some(triangle) and triangle.is_pending(x, y)) == triangle_covers(p, q, r, x, y)
    }
  }

  prove every y in 0..window.height {
    every x in 0..window.width {
      if triangle_covers(p, q, r, x, y) { min(p.x, min(q.x, r.x)) <= x < max(p.x, max(q.x, r.x)) }
    }
  } by {
    stays_between_corners(p, q, r, x, y)
  }

  if max(p.x, max(q.x, r.x)) <= 0 or min(p.x, min(q.x, r.x)) >= window.width { return none }
  (a, b, c) = from_top_down(p, q, r)
  (top, middle, bottom) = (window.clip_y(a.y), window.clip_y(b.y), window.clip_y(c.y))
  if top == bottom { return none }

  long = edge_at(a, c, top)
  short = if top < middle { edge_at(a, b, top) } else { edge_at(b, c, top) }
  lower = if top < middle < bottom { edge_at(b, c, middle) } else { short }
  Triangle { color, top, middle, bottom, long, short, lower, span: Span {} }
}

fn from_top_down(p: Point, q: Point, r: Point) -> (Point, Point, Point) {
  claim result.0.y <= result.1.y <= result.2.y
  claim every y: Int {
    every x: Int {
      triangle_covers(p, q, r, x, y) == triangle_covers(result.0, result.1, result.2, x, y)
    }
  }

  (high, low) = if p.y <= q.y { (p, q) } else { (q, p) }
  if r.y < high.y { (r, high, low) } else if r.y < low.y { (high, r, low) } else { (high, low, r) }
}

// Returns the edge at row y. Its position is the first column whose center is on or to the right of
// it, so a center that's exactly on an edge belongs to the triangle on its right.
fn edge_at(from: Point, to: Point, y: Extent) -> Edge {
  require from.y <= y < to.y
  claim every steps in 0..=to.y - y { result.can_take(steps) }
  claim every row in y..to.y {
    every x: Int {
      passes_left(from, to, x, row) == (result.track().position_after(row - y) <= x)
    }
  } by {
    follows_the_side(result.track(), from, to, y, x, row)
  }

  (shift, length) = (Int(to.x) - from.x, Int(to.y) - from.y)

  // The row's centers are half a step down, which adds shift / 2. The rest rounds to the nearest
  // column, with a tie going left.
  Edge.after(y - from.y, from.x, shift, length, bias: (shift + length - 1) >> 1)
}

// Draws as much as the budget pays for, and returns whether it finished.
pub simd fn Triangle.draw(
  edit self,
  window: Window,
  edit pixels: [Color],
  edit budget: Budget,
  rule: RowRule,
) -> Bool {
  proved require @fits(window) and window.has_screen(pixels)
  claim @fits(window) and budget.units <= old budget.units
  claim window.same_outside(old pixels, pixels)
  claim @work_left(window) + (old budget.units - budget.units) <= (old self).work_left(window)
  claim changes_at_most(old budget.units - budget.units, old pixels, pixels)
  claim covers_steps(old budget.units - budget.units + (old self).prepaid())
  claim result
    or rule.allows_pause(
      (old self).next_row(window),
      old budget.units,
      @next_row(window),
      budget.units,
    )

  claim (self, budget.units, result) == (old self).after(window, old budget.units, rule)
  claim every y in 0..window.height {
    every x in 0..window.width {
      @outcome(window, pixels, x, y) == (old self).outcome(window, old pixels, x, y)
        and if @is_pending(x, y) {
          not result and window.pixel(pixels, x, y) == window.pixel(old pixels, x, y)
        }
    }
  }

  loop {
    decreases (@bottom - @top, Int(not @span.is_empty()))
    invariant @fits(window) and budget.units <= old budget.units

    // Each pass but the first begins between rows, with something spent.
    invariant if budget.units == old budget.units { self == old self } else { @span.is_empty() }
    invariant covers_steps(old budget.units - budget.units + (old self).prepaid() - @prepaid())
    invariant @after(window, budget.units, rule) == (old self).after(window, old budget.units, rule)

    // Each pixel is still headed for the same color, and is untouched until it's drawn.
    invariant every y in 0..window.height {
      every x in 0..window.width {
        @outcome(window, pixels, x, y) == (old self).outcome(window, old pixels, x, y)
          and if @is_pending(x, y) { window.pixel(pixels, x, y) == window.pixel(old pixels, x, y) }
      }
    }

    if @span.is_empty() {
      if @top >= @bottom { return true }
      row = @top_row(window)
      if not rule.may_start(row.right - row.left, budget.units) { return false }
      budget.spend(row_cost)
      if @top == @middle { @short = @lower }
      @span = row
      @top += 1
      @long.step()
      @short.step()
    }

    @span.paint(window, edit pixels, @color, edit budget)
    if not @span.is_empty() { return false }
  }
}

// The visible part of the first row that hasn't been started.
inline fn Triangle.top_row(self, window: Window) -> Span {
  short = if @top == @middle { @lower.position } else { @short.position }
  (one, other) = (window.clip_x(@long.position), window.clip_x(short))
  Span { y: @top, left: min(one, other), right: max(one, other) }
}

pub spec fn Triangle.fits(self, window: Window) -> Bool {
  @top <= @bottom <= window.height
    and @middle <= @bottom
    and @span.fits(window)
    and (@span.spec_is_empty() or @span.y < @top)
    and @long.can_take(@bottom - @top)
    and if @top <= @middle {
      @short.can_take(@middle - @top) and @lower.can_take(@bottom - @middle)
    } else {
      @short.can_take(@bottom - @top)
    }
}

pub spec fn Triangle.work_left(self, window: Window) -> Int {
  @span.size() + cost_of_rows(@bottom - @top, window.width)
}

pub spec fn Triangle.prepaid(self) -> Int { @span.prepaid() }

pub spec fn Triangle.next_row(self, window: Window) -> NextRow {
  NextRow.of(@span, @span.size(), @top_row(window).size())
}

// Where drawing stops: what's left of the shape and of the budget, and whether it has finished.
pub spec fn Triangle.after(
  self,
  window: Window,
  budget: Size,
  rule: RowRule,
) -> (Triangle, Size, Bool) {
  claim result.1 <= budget
  decreases @bottom - @top

  (span, rest) = @span.after(budget)
  is_done = span.is_empty() and @top >= @bottom
  short = if @top == @middle { @lower } else { @short }
  (one, other) = (window.clip_x(@long.position), window.clip_x(short.position))
  row = Span { y: @top, left: min(one, other), right: max(one, other) }
  if is_done or not span.is_empty() or not rule.may_start(row.size(), rest) {
    return (Triangle { ..self, span }, rest, is_done)
  }

  next = Triangle {
    ..self,
    top: @top + 1,
    long: @long.stepped(),
    short: short.stepped(),
    span: row,
  }

  next.after(window, rest - row_cost, rule)
}

// Whether this pixel is still to be drawn.
pub spec fn Triangle.is_pending(self, x: Int, y: Int) -> Bool {
  one = @long.track().position_after(y - @top)
  other = if @top <= @middle <= y {
    @lower.track().position_after(y - @middle)
  } else {
    @short.track().position_after(y - @top)
  }

  @span.has(x, y) or (min(one, other) <= x < max(one, other) and @top <= y < @bottom)
}

// The color that a pixel will have once this has been drawn to its end.
pub spec fn Triangle.outcome(self, window: Window, pixels: [Color], x: Int, y: Int) -> Color {
  if @is_pending(x, y) { @color } else { window.pixel(pixels, x, y) }
}
