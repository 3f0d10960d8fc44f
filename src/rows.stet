// What's left of a clipped rectangle that's drawn a row at a time. Fill, Blit and Stamp each have
// one, and differ in what they do with its span.
import ./budget { Budget }
import ./commands { Rect }
import ./meaning { rect_covers }
import ./row_rule { NextRow, RowRule }
import ./span { Span }
import ./window { Extent, Window }
import ./work { cost_of_rows, row_cost }

// The rows from top up to bottom haven't been started. The span is the rest of the one that has.
pub data Rows { left: Extent, right: Extent, top: Extent, bottom: Extent, span: Span }
  where left < right

pub type Order = downward | upward

// Returns none if nothing of the area is visible.
pub inline fn Rows.clip(window: Window, area: Rect) -> Rows? {
  claim if result is some(rows) { rows.fits(window, :downward) and rows.span == Span {} }
  claim every y in 0..window.height {
    every x in 0..window.width {
      (result is some(rows) and rows.has(x, y)) == rect_covers(area, x, y)
    }
  }

  (left, right) = (window.clip_x(area.x), window.clip_x(area.right()))
  (top, bottom) = (window.clip_y(area.y), window.clip_y(area.bottom()))
  if left >= right or top >= bottom { return none }
  Rows { left, right, top, bottom, span: Span {} }
}

pub inline fn Rows.width(self) -> Extent { @right - @left }

// With == in place of >=, a plain build would keep a guard on each row.
pub inline fn Rows.is_done(self) -> Bool { @span.is_empty() and @top >= @bottom }

// Makes sure that the span has pixels to draw, by paying to start the next row if it has none.
// Returns false if the rule won't start that row, whose pixels cost pixels_cost in all.
pub inline fn Rows.enter_row(
  edit self,
  order: Order,
  edit budget: Budget,
  rule: RowRule,
  pixels_cost: Size,
) -> Bool {
  proved require not @span.spec_is_empty() or @top < @bottom

  if not @span.is_empty() { return true }
  if not rule.may_start(pixels_cost, budget.units) { return false }
  budget.spend(row_cost)
  match order {
    :downward => {
      @span = Span { y: @top, left: @left, right: @right }
      @top += 1
    }
    :upward => {
      @bottom -= 1
      @span = Span { y: @bottom, left: @left, right: @right }
    }
  }

  true
}

// Whether it's all within the window, and the span is part of a row that comes before the others.
pub spec fn Rows.fits(self, window: Window, order: Order) -> Bool {
  @right <= window.width
    and @top <= @bottom <= window.height
    and @span.fits(window)
    and (@span.spec_is_empty()
      or (@left <= @span.left
        and @span.right <= @right
        and if order is :upward { @span.y >= @bottom } else { @span.y < @top }))
}

// Whether it's all within the rectangle of this size at (x, y).
pub spec fn Rows.is_inside(self, x: Int, y: Int, width: Int, height: Int) -> Bool {
  x <= @left
    and @right <= x + width
    and y <= @top
    and @bottom <= y + height
    and (@span.spec_is_empty() or y <= @span.y < y + height)
}

// Whether this pixel is still to be drawn.
pub spec fn Rows.has(self, x: Int, y: Int) -> Bool {
  @span.has(x, y) or (@left <= x < @right and @top <= y < @bottom)
}

// The most that finishing it can cost, if no pixel costs more than pixel_cost.
pub spec fn Rows.work_left(self, window: Window, pixel_cost: Int) -> Int {
  @span.size() * pixel_cost + cost_of_rows(@bottom - @top, window.width * pixel_cost)
}

pub spec fn Rows.prepaid(self) -> Int { @span.prepaid() }

pub spec fn Rows.next_row(self, pixel_cost: Int) -> NextRow {
  NextRow.of(@span, @span.size() * pixel_cost, (@right - @left) * pixel_cost)
}

// The same rows, once the next one has been started. It's for each shape's `after`, so it mustn't
// share anything with enter_row.
pub spec fn Rows.with_next_row(self, order: Order) -> Rows {
  require @top < @bottom

  row = Span { y: @top, left: @left, right: @right }
  match order {
    :downward => Rows { ..self, top: @top + 1, span: row }
    :upward => Rows { ..self, bottom: @bottom - 1, span: Span { ..row, y: @bottom - 1 } }
  }
}
