// When a call may start a row. It always may if it can pay for the whole row. If it can't, it has
// to have at least units_to_split left.
import ./work { command_cost, row_cost }

pub type RowRule { pub readonly units_to_split: Size } where units_to_split >= row_cost

// A job with whole rows only splits one in a call that would otherwise do nothing, although it has
// the minimum allowance. If that call waited too, calls like it would never get past the row.
pub fn RowRule.new(whole_rows: Bool, allowance: Size) -> RowRule {
  RowRule { units_to_split: if whole_rows { max(allowance, command_cost) } else { row_cost } }
}

// The units that a call must have left to start a row whose pixels cost this much.
pub inline fn RowRule.units_to_start(self, pixels_cost: Size) -> Size {
  min(row_cost + pixels_cost, @units_to_split)
}
