// A rectangle that's being copied within its window.
//
// The source and the destination may overlap, and there's no buffer to keep the source in. So the
// copy starts at the side that it's moving toward, and each pixel is read before it's overwritten.
import ./budget { Budget }
import ./commands { Color, Point, Rect }
import ./meaning { copied_from, refusal }
import ./row_rule { RowRule }
import ./rows { Order, Rows }
import ./span { Span }
import ./window { Window }
import ./work { changes_at_most, covers_steps, row_cost }

// Each pixel moves by dx and dy, and the rows are the destination's.
pub type Blit { dx: Int, dy: Int, pub readonly rows: Rows }

// Returns none if nothing of the destination is visible.
pub fn Blit.start(window: Window, source: Rect, to: Point) -> Blit? {
  proved require refusal(:copy(source, to), window.width, window.height, 0) is none
  claim if result is some(blit) { blit.fits(window) }
  claim every y in 0..window.height {
    every x in 0..window.width {
      copied_from(source, to, x, y)
        == if result is some(blit) { blit.source_of(x, y) } else { none }
    }
  }

  rows = try Rows.clip(window, Rect { ..source, x: to.x, y: to.y })
  Blit { dx: Int(to.x) - source.x, dy: Int(to.y) - source.y, rows }
}

// Copies as much as the budget pays for, and returns whether it finished.
pub fn Blit.draw(
  edit self,
  window: Window,
  edit pixels: [Color],
  edit budget: Budget,
  rule: RowRule,
) -> Bool {
  proved require @fits(window) and window.has_screen(pixels)
  claim @fits(window) and budget.units <= old budget.units
  claim window.same_outside(old pixels, pixels)
  claim @rows.work_left(window, 1) + (old budget.units - budget.units)
    <= (old @rows).work_left(window, 1)
  claim changes_at_most(old budget.units - budget.units, old pixels, pixels)
  claim covers_steps(old budget.units - budget.units + (old @rows).prepaid())
  claim result
    or rule.allows_pause((old @rows).next_row(1), old budget.units, @rows.next_row(1), budget.units)

  claim (self, budget.units, result) == (old self).after(old budget.units, rule)
  claim every y in 0..window.height {
    every x in 0..window.width {
      @outcome(window, pixels, x, y) == (old self).outcome(window, old pixels, x, y)
        and if @rows.has(x, y) {
          not result and window.pixel(pixels, x, y) == window.pixel(old pixels, x, y)
        }
    }
  }

  loop {
    invariant @fits(window) and budget.units <= old budget.units

    // Each pass but the first begins between rows, with something spent.
    invariant if budget.units == old budget.units {
      self == old self
    } else {
      @rows.span.is_empty()
    }

    invariant covers_steps(
      old budget.units - budget.units + (old @rows).prepaid() - @rows.prepaid()
    )
    invariant @after(budget.units, rule) == (old self).after(old budget.units, rule)
    invariant every y in 0..window.height {
      every x in 0..window.width {
        @outcome(window, pixels, x, y) == (old self).outcome(window, old pixels, x, y)
          and if @rows.has(x, y) { window.pixel(pixels, x, y) == window.pixel(old pixels, x, y) }
      }
    }

    if @rows.is_done() { return true }
    order: Order = if @dy > 0 { :upward } else { :downward }
    if not @rows.enter_row(order, edit budget, rule, @rows.width()) { return false }

    edit span = @rows.span
    count = min(span.right - span.left, budget.units)
    x = if @dx > 0 { span.right - count } else { span.left }
    window.copy_run(edit pixels, edit budget, x - @dx, span.y - @dy, x, span.y, count)
    if @dx > 0 { span.right -= count } else { span.left += count }
    if not span.is_empty() { return false }
  }
}

// Whether the destination and the source are both within the window.
pub spec fn Blit.fits(self, window: Window) -> Bool {
  @rows.fits(window, @order()) and @rows.is_inside(@dx, @dy, window.width, window.height)
}

// draw works this out for itself, since `fits` may only call spec functions.
spec fn Blit.order(self) -> Order {
  if @dy > 0 { :upward } else { :downward }
}

// Where drawing stops: what's left of the shape and of the budget, and whether it has finished.
pub spec fn Blit.after(self, budget: Size, rule: RowRule) -> (Blit, Size, Bool) {
  claim result.1 <= budget
  decreases @rows.bottom - @rows.top

  (from_left, rest) = @rows.span.after(budget)
  span = if @dx > 0 {
    Span { ..@rows.span, right: @rows.span.right - (budget - rest) }
  } else {
    from_left
  }

  is_done = span.is_empty() and @rows.top >= @rows.bottom
  may_start = rule.may_start(@rows.right - @rows.left, rest)
  if is_done or not span.is_empty() or not may_start {
    return (Blit { ..self, rows: Rows { ..@rows, span } }, rest, is_done)
  }

  Blit { ..self, rows: @rows.with_next_row(@order()) }.after(rest - row_cost, rule)
}

// Where this pixel is still to be copied from, if it is.
pub spec fn Blit.source_of(self, x: Int, y: Int) -> (Int, Int)? {
  if @rows.has(x, y) { (x - @dx, y - @dy) } else { none }
}

// The color that a pixel will have once this has been drawn to its end.
pub spec fn Blit.outcome(self, window: Window, pixels: [Color], x: Int, y: Int) -> Color {
  (from_x, from_y) = @source_of(x, y) else (x, y)
  window.pixel(pixels, from_x, from_y)
}
