// The part of a row that's still to be drawn. This is what lets a shape pause in mid-row.
import ./budget { Budget }
import ./commands { Color }
import ./window { Extent, Window }
import ./work { row_cost }

pub data Span { y: Extent = 0, left: Extent = 0, right: Extent = 0 } where left <= right

pub fn Span.is_empty(self) -> Bool {
  claim result == @spec_is_empty()

  @left == @right
}

// Its twin, for a `proved require` or a `fits`. If one of those called an ordinary function, a
// server couldn't be released with `must not panic`.
pub spec fn Span.spec_is_empty(self) -> Bool { @size() == 0 }

// Paints as many pixels as the budget pays for, from the left.
pub inline fn Span.paint(
  edit self,
  window: Window,
  edit pixels: [Color],
  color: Color,
  edit budget: Budget,
) {
  proved require @fits(window) and window.has_screen(pixels)

  count = min(@right - @left, budget.units)
  window.fill_run(edit pixels, edit budget, @left, @y, count, color)
  @left += count
}

pub spec fn Span.fits(self, window: Window) -> Bool {
  @right <= window.width and @y < window.height
}

pub spec fn Span.size(self) -> Int { @right - @left }

// What has been paid to start this row, if some of it is still to be drawn.
pub spec fn Span.prepaid(self) -> Int {
  if @is_empty() { 0 } else { row_cost }
}

// What's left of the span and of the budget, once the budget has been spent on its left end.
pub spec fn Span.after(self, budget: Size) -> (Span, Size) {
  count = min(@size(), budget)
  (Span { ..self, left: @left + count }, budget - count)
}

pub spec fn Span.has(self, x: Int, y: Int) -> Bool { y == @y and @left <= x < @right }
