// A rectangle that's being copied within its window.
//
// The source and the destination may overlap, and there's no buffer to keep the source in. So the
// copy starts at the side that it's moving toward, and each pixel is read before it's overwritten.
import ./budget { Budget }
import ./commands { Color, Point, Rect }
import ./meaning { copied_from, refusal }
import ./row_rule { NextRow, RowRule }
import ./span { Span }
import ./window { Extent, Window }
import ./work { changes_at_most, cost_of_rows, covers_steps, row_cost }

// The sides and the span are the destination's. Its rows from top up to bottom haven't been
// started.
pub type Blit {
  // How far each pixel moves.
  dx: Int,
  dy: Int,

  left: Extent,
  right: Extent,
  top: Extent,
  bottom: Extent,
  span: Span,
}

// Returns none if nothing of the destination is visible.
pub fn Blit.start(window: Window, source: Rect, to: Point) -> Blit? {
  proved require refusal(:copy(source, to), window.width, window.height, 0) is none
  claim if result is some(blit) { blit.fits(window) }
  claim every y in 0..window.height {
    every x in 0..window.width {
      copied_from(source, to, x, y)
        == if result is some(blit) { blit.source_of(x, y) } else { none }
    }
  }

  (left, right) = (window.clip_x(to.x), window.clip_x(Int(to.x) + source.width))
  (top, bottom) = (window.clip_y(to.y), window.clip_y(Int(to.y) + source.height))
  if left >= right or top >= bottom { return none }
  Blit {
    dx: Int(to.x) - source.x,
    dy: Int(to.y) - source.y,
    left,
    right,
    top,
    bottom,
    span: Span {},
  }
}

// Copies as much as the budget pays for, and returns whether it finished.
pub fn Blit.draw(
  edit self,
  window: Window,
  edit pixels: [Color],
  edit budget: Budget,
  rule: RowRule,
) -> Bool {
  proved require @fits(window) and window.has_screen(pixels)
  claim @fits(window) and budget.units <= old budget.units
  claim window.same_outside(old pixels, pixels)
  claim @work_left(window) + (old budget.units - budget.units) <= (old self).work_left(window)
  claim changes_at_most(old budget.units - budget.units, old pixels, pixels)
  claim covers_steps(old budget.units - budget.units + (old self).prepaid())
  claim result
    or rule.allows_pause((old self).next_row(), old budget.units, @next_row(), budget.units)

  claim (self, budget.units, result) == (old self).after(old budget.units, rule)
  claim every y in 0..window.height {
    every x in 0..window.width {
      @outcome(window, pixels, x, y) == (old self).outcome(window, old pixels, x, y)
        and if @source_of(x, y) is not none {
          not result and window.pixel(pixels, x, y) == window.pixel(old pixels, x, y)
        }
    }
  }

  needed = rule.units_to_start(@right - @left)
  loop {
    invariant @fits(window) and budget.units <= old budget.units

    // Each pass but the first begins between rows, with something spent.
    invariant if budget.units == old budget.units { self == old self } else { @span.is_empty() }
    invariant covers_steps(old budget.units - budget.units + (old self).prepaid() - @prepaid())
    invariant @after(budget.units, rule) == (old self).after(old budget.units, rule)
    invariant every y in 0..window.height {
      every x in 0..window.width {
        @outcome(window, pixels, x, y) == (old self).outcome(window, old pixels, x, y)
          and if @source_of(x, y) is not none {
            window.pixel(pixels, x, y) == window.pixel(old pixels, x, y)
          }
      }
    }

    if @span.is_empty() {
      if @top == @bottom { return true }
      if budget.units < needed { return false }
      budget.spend(row_cost)
      y = if @dy > 0 { @bottom - 1 } else { @top }
      @span = Span { y, left: @left, right: @right }
      if @dy > 0 { @bottom -= 1 } else { @top += 1 }
    }

    count = min(@span.right - @span.left, budget.units)
    x = if @dx > 0 { @span.right - count } else { @span.left }
    window.copy_run(edit pixels, edit budget, x - @dx, @span.y - @dy, x, @span.y, count)
    if @dx > 0 { @span.right -= count } else { @span.left += count }
    if not @span.is_empty() { return false }
  }
}

// Whether the destination and the source are both within the window.
pub spec fn Blit.fits(self, window: Window) -> Bool {
  @left < @right <= window.width
    and @top <= @bottom <= window.height
    and @span.fits(window)
    and 0 <= @left - @dx
    and @right - @dx <= window.width
    and 0 <= @top - @dy
    and @bottom - @dy <= window.height
    and (@span.size() == 0
      or (@left <= @span.left
        and @span.right <= @right
        and 0 <= @span.y - @dy < window.height
        and (if @dy > 0 { @span.y >= @bottom } else { @span.y < @top })))
}

pub spec fn Blit.work_left(self, window: Window) -> Int {
  @span.size() + cost_of_rows(@bottom - @top, window.width)
}

pub spec fn Blit.prepaid(self) -> Int { @span.prepaid() }

pub spec fn Blit.next_row(self) -> NextRow { NextRow.of(@span, @span.size(), @right - @left) }

// Where drawing stops: what's left of the shape and of the budget, and whether it has finished.
pub spec fn Blit.after(self, budget: Size, rule: RowRule) -> (Blit, Size, Bool) {
  claim result.1 <= budget
  decreases @bottom - @top

  (from_left, rest) = @span.after(budget)
  span = if @dx > 0 { Span { ..@span, right: @span.right - (budget - rest) } } else { from_left }
  is_done = span.is_empty() and @top >= @bottom
  needed = rule.units_to_start(max(@right - @left, 0))
  if is_done or not span.is_empty() or rest < needed {
    return (Blit { ..self, span }, rest, is_done)
  }

  row = Span { y: @top, left: @left, right: @right }
  next = if @dy > 0 {
    Blit { ..self, bottom: @bottom - 1, span: Span { ..row, y: @bottom - 1 } }
  } else {
    Blit { ..self, top: @top + 1, span: row }
  }

  next.after(rest - row_cost, rule)
}

// Where this pixel is still to be copied from, if it is.
pub spec fn Blit.source_of(self, x: Int, y: Int) -> (Int, Int)? {
  is_pending = @span.has(x, y) or (@left <= x < @right and @top <= y < @bottom)
  if is_pending { (x - @dx, y - @dy) } else { none }
}

// The color that a pixel will have once this has been drawn to its end.
pub spec fn Blit.outcome(self, window: Window, pixels: [Color], x: Int, y: Int) -> Color {
  (from_x, from_y) = @source_of(x, y) else (x, y)
  window.pixel(pixels, from_x, from_y)
}
