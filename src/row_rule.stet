// When a call may start a row. It always may if it can pay for the whole row. If it can't, it has
// to have at least units_to_split left.
import ./span { Span }
import ./work { command_cost, row_cost }

pub type RowRule { pub readonly units_to_split: Size } where units_to_split >= row_cost

// A job with whole rows only splits one in a call that would otherwise do nothing, although it has
// the minimum allowance. If that call waited too, calls like it would never get past the row.
pub fn RowRule.new(whole_rows: Bool, allowance: Size) -> RowRule {
  RowRule { units_to_split: if whole_rows { max(allowance, command_cost) } else { row_cost } }
}

// The units that a call must have left to start a row whose pixels cost this much.
pub inline fn RowRule.units_to_start(self, pixels_cost: Size) -> Size {
  min(row_cost + pixels_cost, @units_to_split)
}

// The row that a shape draws next, and the units that finishing it would take.
pub spec data NextRow { is_started: Bool = false, price: Int = 0 }

// The row that's half-drawn, if the span has any of it left, or else the one after it.
pub spec fn NextRow.of(span: Span, span_cost: Int, following_cost: Int) -> NextRow {
  if span.is_empty() {
    NextRow { price: row_cost + following_cost }
  } else {
    NextRow { is_started: true, price: span_cost }
  }
}

// Whether a shape may pause at row `to` with `left` units, having begun at row `from` with `had`.
pub spec fn RowRule.allows_pause(self, from: NextRow, had: Int, to: NextRow, left: Int) -> Bool {
  has_to_wait = not to.is_started and left < min(to.price, @units_to_split)
  has_to_split = had < from.price and (from.is_started or had == @units_to_split)
  (left < row_cost or has_to_wait) and if to.is_started and had <= @units_to_split { has_to_split }
}
