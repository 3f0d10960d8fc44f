// A rectangle that's being filled, from the top down.
import ./budget { Budget }
import ./commands { Color, Rect }
import ./meaning { rect_covers }
import ./row_rule { RowRule }
import ./rows { Rows }
import ./window { Window }
import ./work { changes_at_most, covers_steps, row_cost }

pub type Fill { color: Color, pub readonly rows: Rows }

// Returns none if nothing of it is visible.
pub fn Fill.start(window: Window, area: Rect, color: Color) -> Fill? {
  claim if result is some(fill) { fill.rows.fits(window, :downward) and fill.color == color }
  claim every y in 0..window.height {
    every x in 0..window.width {
      (result is some(fill) and fill.rows.has(x, y)) == rect_covers(area, x, y)
    }
  }

  Fill { color, rows: try Rows.clip(window, area) }
}

// Draws as much as the budget pays for, and returns whether it finished.
pub simd fn Fill.draw(
  edit self,
  window: Window,
  edit pixels: [Color],
  edit budget: Budget,
  rule: RowRule,
) -> Bool {
  proved require @rows.fits(window, :downward) and window.has_screen(pixels)
  claim @rows.fits(window, :downward) and budget.units <= old budget.units
  claim window.same_outside(old pixels, pixels)
  claim @rows.work_left(window, 1) + (old budget.units - budget.units)
    <= (old @rows).work_left(window, 1)
  claim changes_at_most(old budget.units - budget.units, old pixels, pixels)
  claim covers_steps(old budget.units - budget.units + (old @rows).prepaid())
  claim result
    or rule.allows_pause((old @rows).next_row(1), old budget.units, @rows.next_row(1), budget.units)

  claim (self, budget.units, result) == (old self).after(old budget.units, rule)
  claim every y in 0..window.height {
    every x in 0..window.width {
      @outcome(window, pixels, x, y) == (old self).outcome(window, old pixels, x, y)
        and if @rows.has(x, y) {
          not result and window.pixel(pixels, x, y) == window.pixel(old pixels, x, y)
        }
    }
  }

  loop {
    invariant @rows.fits(window, :downward) and budget.units <= old budget.units

    // Each pass but the first begins between rows, with something spent.
    invariant if budget.units == old budget.units {
      self == old self
    } else {
      @rows.span.is_empty()
    }

    invariant covers_steps(
      old budget.units - budget.units + (old @rows).prepaid() - @rows.prepaid()
    )
    invariant @after(budget.units, rule) == (old self).after(old budget.units, rule)
    invariant every y in 0..window.height {
      every x in 0..window.width {
        @outcome(window, pixels, x, y) == (old self).outcome(window, old pixels, x, y)
          and if @rows.has(x, y) { window.pixel(pixels, x, y) == window.pixel(old pixels, x, y) }
      }
    }

    if @rows.is_done() { return true }
    if not @rows.enter_row(:downward, edit budget, rule, @rows.width()) { return false }
    @rows.span.paint(window, edit pixels, @color, edit budget)
    if not @rows.span.is_empty() { return false }
  }
}

// Where drawing stops: what's left of the shape and of the budget, and whether it has finished.
pub spec fn Fill.after(self, budget: Size, rule: RowRule) -> (Fill, Size, Bool) {
  claim result.1 <= budget
  decreases @rows.bottom - @rows.top

  (span, rest) = @rows.span.after(budget)
  is_done = span.is_empty() and @rows.top >= @rows.bottom
  may_start = rule.may_start(@rows.right - @rows.left, rest)
  if is_done or not span.is_empty() or not may_start {
    return (Fill { ..self, rows: Rows { ..@rows, span } }, rest, is_done)
  }

  Fill { ..self, rows: @rows.with_next_row(:downward) }.after(rest - row_cost, rule)
}

// The color that a pixel will have once this has been drawn to its end.
pub spec fn Fill.outcome(self, window: Window, pixels: [Color], x: Int, y: Int) -> Color {
  if @rows.has(x, y) { @color } else { window.pixel(pixels, x, y) }
}
