// A picture that's being drawn, from the top down. It keeps nothing from the data, so each pixel
// comes from the data of the call that draws it.
import ./budget { Budget }
import ./commands { Color }
import ./meaning { rect_covers }
import ./picture { Picture }
import ./row_rule { RowRule }
import ./rows { Rows }
import ./span { Span }
import ./window { Window }
import ./work { changes_at_most, covers_steps, row_cost, sampled_pixel_cost }

// The rows are those of the picture's visible part.
pub type Stamp { pub readonly picture: Picture, pub readonly rows: Rows }

// Returns none if nothing of it is visible.
pub fn Stamp.start(window: Window, picture: Picture) -> Stamp? {
  claim if result is some(stamp) { stamp.fits(window) and stamp.picture == picture }
  claim every y in 0..window.height {
    every x in 0..window.width {
      (result is some(stamp) and stamp.rows.has(x, y))
        == (not picture.is_empty() and rect_covers(picture.area, x, y))
    }
  }

  if picture.is_empty() { return none }
  Stamp { picture, rows: try Rows.clip(window, picture.area) }
}

// Draws as much as the budget pays for, and returns whether it finished.
pub fn Stamp.draw(
  edit self,
  window: Window,
  edit pixels: [Color],
  edit budget: Budget,
  rule: RowRule,
  data: [u32],
) -> Bool {
  proved require @fits(window) and window.has_screen(pixels)
  proved require @picture.spec_is_within(data.size)
  claim @fits(window) and budget.units <= old budget.units
  claim window.same_outside(old pixels, pixels)
  claim @picture == old @picture
  claim @rows.work_left(window, sampled_pixel_cost) + (old budget.units - budget.units)
    <= (old @rows).work_left(window, sampled_pixel_cost)
  claim changes_at_most(old budget.units - budget.units, old pixels, pixels)
  claim covers_steps(old budget.units - budget.units + (old @rows).prepaid())
  claim result
    or rule.allows_pause(
      (old @rows).next_row(@picture.cost_of(1)),
      old budget.units,
      @rows.next_row(@picture.cost_of(1)),
      budget.units,
    )

  claim (self, budget.units, result) == (old self).after(old budget.units, rule)
  claim every y in 0..window.height {
    every x in 0..window.width {
      @outcome(window, pixels, data, x, y) == (old self).outcome(window, old pixels, data, x, y)
        and if @rows.has(x, y) {
          not result and window.pixel(pixels, x, y) == window.pixel(old pixels, x, y)
        }
    }
  }

  pixels_cost = @picture.cost_of(@rows.width())
  loop {
    invariant @fits(window) and budget.units <= old budget.units

    // Each pass but the first begins between rows, with something spent.
    invariant if budget.units == old budget.units {
      self == old self
    } else {
      @rows.span.is_empty()
    }

    invariant covers_steps(
      old budget.units - budget.units + (old @rows).prepaid() - @rows.prepaid()
    )
    invariant @after(budget.units, rule) == (old self).after(old budget.units, rule)

    // Each pixel is still headed for the same color, and is untouched until it's drawn.
    invariant every y in 0..window.height {
      every x in 0..window.width {
        @outcome(window, pixels, data, x, y) == (old self).outcome(window, old pixels, data, x, y)
          and if @rows.has(x, y) { window.pixel(pixels, x, y) == window.pixel(old pixels, x, y) }
      }
    }

    if @rows.is_done() { return true }
    if not @rows.enter_row(:downward, edit budget, rule, pixels_cost) { return false }

    // Even a run of no pixels would divide to find its place in the source.
    edit span = @rows.span
    count = min(span.right - span.left, @picture.pixels_for(budget.units))
    if count == 0 { return false }
    window.picture_run(edit pixels, edit budget, span.left, span.y, count, @picture, data)
    span.left += count
    if not span.is_empty() { return false }
  }
}

// Whether all that's left is within both the window and the picture.
pub spec fn Stamp.fits(self, window: Window) -> Bool {
  area = @picture.area
  not @picture.spec_is_empty()
    and @rows.fits(window, :downward)
    and @rows.is_inside(area.x, area.y, area.width, area.height)
}

// Where drawing stops: what's left of the shape and of the budget, and whether it has finished.
pub spec fn Stamp.after(self, budget: Size, rule: RowRule) -> (Stamp, Size, Bool) {
  claim result.1 <= budget
  decreases @rows.bottom - @rows.top

  count = min(@rows.span.size(), @picture.pixels_for(budget))
  span = Span { ..@rows.span, left: @rows.span.left + count }
  rest = budget - @picture.cost_of(count)
  is_done = span.is_empty() and @rows.top >= @rows.bottom
  may_start = rule.may_start(@picture.cost_of(@rows.right - @rows.left), rest)
  if is_done or not span.is_empty() or not may_start {
    return (Stamp { ..self, rows: Rows { ..@rows, span } }, rest, is_done)
  }

  Stamp { ..self, rows: @rows.with_next_row(:downward) }.after(rest - row_cost, rule)
}

// The color that a pixel will have once this has been drawn to its end, from this data.
pub spec fn Stamp.outcome(
  self,
  window: Window,
  pixels: [Color],
  data: [u32],
  x: Int,
  y: Int,
) -> Color {
  before = window.pixel(pixels, x, y)
  if @rows.has(x, y) { @picture.color_at(data, x, y) else before } else { before }
}
