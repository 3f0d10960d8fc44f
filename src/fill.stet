// A rectangle that's being filled, from the top down.
import ./budget { Budget }
import ./commands { Color, Rect }
import ./meaning { rect_covers }
import ./row_rule { NextRow, RowRule }
import ./span { Span }
import ./window { Extent, Window }
import ./work { changes_at_most, cost_of_rows, covers_steps, row_cost }

// The rows from top up to bottom haven't been started.
pub type Fill { color: Color, left: Extent, right: Extent, top: Extent, bottom: Extent, span: Span }

// Returns none if nothing of it is visible.
pub fn Fill.start(window: Window, area: Rect, color: Color) -> Fill? {
  claim if result is some(fill) { fill.fits(window) and fill.color == color }
  claim every y in 0..window.height {
    every x in 0..window.width {
      (result is some(fill) and fill.is_pending(x, y)) == rect_covers(area, x, y)
    }
  }

  (left, right) = (window.clip_x(area.x), window.clip_x(area.right()))
  (top, bottom) = (window.clip_y(area.y), window.clip_y(area.bottom()))
  if left >= right or top >= bottom { return none }
  Fill { color, left, right, top, bottom, span: Span {} }
}

// Draws as much as the budget pays for, and returns whether it finished.
pub simd fn Fill.draw(
  edit self,
  window: Window,
  edit pixels: [Color],
  edit budget: Budget,
  rule: RowRule,
) -> Bool {
  proved require @fits(window) and window.has_screen(pixels)
  claim @fits(window) and budget.units <= old budget.units
  claim window.same_outside(old pixels, pixels)
  claim @work_left(window) + (old budget.units - budget.units) <= (old self).work_left(window)
  claim changes_at_most(old budget.units - budget.units, old pixels, pixels)
  claim covers_steps(old budget.units - budget.units + (old self).prepaid())
  claim result
    or rule.allows_pause((old self).next_row(), old budget.units, @next_row(), budget.units)

  claim (self, budget.units, result) == (old self).after(old budget.units, rule)
  claim every y in 0..window.height {
    every x in 0..window.width {
      @outcome(window, pixels, x, y) == (old self).outcome(window, old pixels, x, y)
        and if @is_pending(x, y) {
          not result and window.pixel(pixels, x, y) == window.pixel(old pixels, x, y)
        }
    }
  }

  needed = rule.units_to_start(@right - @left)
  loop {
    invariant @fits(window) and budget.units <= old budget.units

    // Each pass but the first begins between rows, with something spent.
    invariant if budget.units == old budget.units { self == old self } else { @span.is_empty() }
    invariant covers_steps(old budget.units - budget.units + (old self).prepaid() - @prepaid())
    invariant @after(budget.units, rule) == (old self).after(old budget.units, rule)
    invariant every y in 0..window.height {
      every x in 0..window.width {
        @outcome(window, pixels, x, y) == (old self).outcome(window, old pixels, x, y)
          and if @is_pending(x, y) { window.pixel(pixels, x, y) == window.pixel(old pixels, x, y) }
      }
    }

    if @span.is_empty() {
      if @top == @bottom { return true }
      if budget.units < needed { return false }
      budget.spend(row_cost)
      @span = Span { y: @top, left: @left, right: @right }
      @top += 1
    }

    @span.paint(window, edit pixels, @color, edit budget)
    if not @span.is_empty() { return false }
  }
}

pub spec fn Fill.fits(self, window: Window) -> Bool {
  @left < @right <= window.width
    and @top <= @bottom <= window.height
    and @span.fits(window)
    and (@span.size() == 0 or @span.y < @top)
}

pub spec fn Fill.work_left(self, window: Window) -> Int {
  @span.size() + cost_of_rows(@bottom - @top, window.width)
}

pub spec fn Fill.prepaid(self) -> Int { @span.prepaid() }

pub spec fn Fill.next_row(self) -> NextRow { NextRow.of(@span, @span.size(), @right - @left) }

// Where drawing stops: what's left of the shape and of the budget, and whether it has finished.
pub spec fn Fill.after(self, budget: Size, rule: RowRule) -> (Fill, Size, Bool) {
  claim result.1 <= budget
  decreases @bottom - @top

  (span, rest) = @span.after(budget)
  is_done = span.is_empty() and @top >= @bottom
  needed = rule.units_to_start(max(@right - @left, 0))
  if is_done or not span.is_empty() or rest < needed {
    return (Fill { ..self, span }, rest, is_done)
  }

  row = Span { y: @top, left: @left, right: @right }
  Fill { ..self, top: @top + 1, span: row }.after(rest - row_cost, rule)
}

// Whether this pixel is still to be drawn.
pub spec fn Fill.is_pending(self, x: Int, y: Int) -> Bool {
  @span.has(x, y) or (@left <= x < @right and @top <= y < @bottom)
}

// The color that a pixel will have once this has been drawn to its end.
pub spec fn Fill.outcome(self, window: Window, pixels: [Color], x: Int, y: Int) -> Color {
  if @is_pending(x, y) { @color } else { window.pixel(pixels, x, y) }
}
