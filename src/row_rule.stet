// When a call may start a row, and so where a shape may pause.
import ./span { Span }
import ./work { min_allowance, row_cost }

// The job's choice of whole rows, and the allowance that the call began with.
pub data RowRule { whole_rows: Bool, allowance: Size }

// Whether a call with these units left may start a row whose pixels cost this much.
pub inline fn RowRule.may_start(self, pixels_cost: Size, units: Size) -> Bool {
  if units >= row_cost + pixels_cost { return true }
  if not @whole_rows { return units >= row_cost }

  // A row that's too dear for a whole allowance has to be split, or no such call would get past it.
  has_spent_nothing = units == @allowance
  has_spent_nothing and @allowance >= min_allowance
}

// The row that a shape draws next, and the units that finishing it would take.
pub spec data NextRow { is_started: Bool = false, price: Int = 0 }

// The row that's half-drawn, if the span has any of it left, or else the one after it.
pub spec fn NextRow.of(span: Span, span_cost: Int, following_cost: Int) -> NextRow {
  if span.is_empty() {
    NextRow { price: row_cost + following_cost }
  } else {
    NextRow { is_started: true, price: span_cost }
  }
}

// Whether a call that begins here with these units has to draw some of the row, and can't finish.
pub spec fn NextRow.has_to_split(self, units: Int) -> Bool {
  units < @price and (@is_started or units >= min_allowance)
}

// Whether a shape may pause at row `to` with `left` units, having begun at row `from` with `had`.
pub spec fn RowRule.allows_pause(self, from: NextRow, had: Int, to: NextRow, left: Int) -> Bool {
  is_nearly_out = left < row_cost
  has_reason_to_pause = is_nearly_out or @has_to_wait(to, left)
  has_reason_to_pause and if to.is_started { @allows_split(from, had) }
}

// Whether a call with these units left has to leave the row to a later call.
spec fn RowRule.has_to_wait(self, row: NextRow, units: Int) -> Bool {
  has_spent_something = units != @allowance
  @whole_rows
    and not row.is_started
    and units < row.price
    and (has_spent_something or @allowance < min_allowance)
}

// Whether a shape that began at this row, with these units, may pause partway through a row. With
// whole rows, that has to be the call's first row, and one that it has to split. No call has more
// units than its allowance, but a shape's claims have to hold for any budget.
spec fn RowRule.allows_split(self, row: NextRow, units: Int) -> Bool {
  is_first_row = row.is_started or units == @allowance
  if @whole_rows and units <= @allowance { is_first_row and row.has_to_split(units) }
}
