// A picture that's being drawn, from the top down. It keeps nothing from the data, so each pixel
// comes from the data of the call that draws it.
import ./budget { Budget }
import ./commands { Color }
import ./meaning { rect_covers }
import ./picture { Picture }
import ./row_rule { NextRow, RowRule }
import ./span { Span }
import ./window { Extent, Window }
import ./work { changes_at_most, cost_of_rows, covers_steps, row_cost, sampled_pixel_cost }

// The sides are those of the picture's visible part. Its rows from top up to bottom haven't been
// started.
pub type Stamp {
  pub readonly picture: Picture,
  left: Extent,
  right: Extent,
  top: Extent,
  bottom: Extent,
  span: Span,
}

// Returns none if nothing of it is visible.
pub fn Stamp.start(window: Window, picture: Picture) -> Stamp? {
  claim if result is some(stamp) { stamp.fits(window) and stamp.picture == picture }
  claim every y in 0..window.height {
    every x in 0..window.width {
      (result is some(stamp) and stamp.is_pending(x, y))
        == (not picture.is_empty() and rect_covers(picture.area, x, y))
    }
  }

  area = picture.area
  (left, right) = (window.clip_x(area.x), window.clip_x(area.right()))
  (top, bottom) = (window.clip_y(area.y), window.clip_y(area.bottom()))
  if picture.is_empty() or left >= right or top >= bottom { return none }
  Stamp { picture, left, right, top, bottom, span: Span {} }
}

// Draws as much as the budget pays for, and returns whether it finished.
pub fn Stamp.draw(
  edit self,
  window: Window,
  edit pixels: [Color],
  edit budget: Budget,
  rule: RowRule,
  data: [u32],
) -> Bool {
  proved require @fits(window) and window.has_screen(pixels)
  proved require @picture.has_source(data.size)
  claim @fits(window) and budget.units <= old budget.units
  claim window.same_outside(old pixels, pixels)
  claim @picture == old @picture
  claim @work_left(window) + (old budget.units - budget.units) <= (old self).work_left(window)
  claim changes_at_most(old budget.units - budget.units, old pixels, pixels)
  claim covers_steps(old budget.units - budget.units + (old self).prepaid())
  claim result
    or rule.allows_pause((old self).next_row(), old budget.units, @next_row(), budget.units)

  claim (self, budget.units, result) == (old self).after(old budget.units, rule)
  claim every y in 0..window.height {
    every x in 0..window.width {
      @outcome(window, pixels, data, x, y) == (old self).outcome(window, old pixels, data, x, y)
        and if @is_pending(x, y) {
          not result and window.pixel(pixels, x, y) == window.pixel(old pixels, x, y)
        }
    }
  }

  needed = rule.units_to_start(@picture.cost_of(@right - @left))
  loop {
    invariant @fits(window) and budget.units <= old budget.units

    // Each pass but the first begins between rows, with something spent.
    invariant if budget.units == old budget.units { self == old self } else { @span.is_empty() }
    invariant covers_steps(old budget.units - budget.units + (old self).prepaid() - @prepaid())
    invariant @after(budget.units, rule) == (old self).after(old budget.units, rule)

    // Each pixel is still headed for the same color, and is untouched until it's drawn.
    invariant every y in 0..window.height {
      every x in 0..window.width {
        @outcome(window, pixels, data, x, y) == (old self).outcome(window, old pixels, data, x, y)
          and if @is_pending(x, y) { window.pixel(pixels, x, y) == window.pixel(old pixels, x, y) }
      }
    }

    if @span.is_empty() {
      if @top == @bottom { return true }
      if budget.units < needed { return false }
      budget.spend(row_cost)
      @span = Span { y: @top, left: @left, right: @right }
      @top += 1
    }

    // Even a run of no pixels would divide to find its place in the source.
    count = min(@span.right - @span.left, @picture.pixels_for(budget.units))
    if count == 0 { return false }
    window.picture_run(edit pixels, edit budget, @span.left, @span.y, count, @picture, data)
    @span.left += count
    if not @span.is_empty() { return false }
  }
}

// Whether all that's left is within both the window and the picture.
pub spec fn Stamp.fits(self, window: Window) -> Bool {
  area = @picture.area
  @picture.has_pixels()
    and area.x <= @left < @right <= min(window.width, area.x + area.width)
    and area.y <= @top <= @bottom <= min(window.height, area.y + area.height)
    and @span.fits(window)
    and (@span.size() == 0
      or (@left <= @span.left and @span.right <= @right and area.y <= @span.y < @top))
}

pub spec fn Stamp.work_left(self, window: Window) -> Int {
  @span.size() * sampled_pixel_cost
    + cost_of_rows(@bottom - @top, window.width * sampled_pixel_cost)
}

pub spec fn Stamp.prepaid(self) -> Int { @span.prepaid() }

pub spec fn Stamp.next_row(self) -> NextRow {
  pixel_cost = @picture.cost_of(1)
  NextRow.of(@span, @span.size() * pixel_cost, (@right - @left) * pixel_cost)
}

// Where drawing stops: what's left of the shape and of the budget, and whether it has finished.
pub spec fn Stamp.after(self, budget: Size, rule: RowRule) -> (Stamp, Size, Bool) {
  claim result.1 <= budget
  decreases @bottom - @top

  count = min(max(@span.size(), 0), @picture.pixels_for(budget))
  (span, rest) = (Span { ..@span, left: @span.left + count }, budget - @picture.cost_of(count))
  is_done = span.is_empty() and @top >= @bottom
  needed = rule.units_to_start(@picture.cost_of(max(@right - @left, 0)))
  if is_done or not span.is_empty() or rest < needed {
    return (Stamp { ..self, span }, rest, is_done)
  }

  row = Span { y: @top, left: @left, right: @right }
  Stamp { ..self, top: @top + 1, span: row }.after(rest - row_cost, rule)
}

// Whether this pixel is still to be drawn.
pub spec fn Stamp.is_pending(self, x: Int, y: Int) -> Bool {
  @span.has(x, y) or (@left <= x < @right and @top <= y < @bottom)
}

// The color that a pixel will have once this has been drawn to its end, from this data.
pub spec fn Stamp.outcome(
  self,
  window: Window,
  pixels: [Color],
  data: [u32],
  x: Int,
  y: Int,
) -> Color {
  before = window.pixel(pixels, x, y)
  if @is_pending(x, y) { @picture.color_at(data, x, y) else before } else { before }
}
