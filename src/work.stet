// The price of each step, in work units. A pixel of a row costs one unit, and the other prices keep
// a unit's time roughly alike. A step is paid for before it's taken, and only once.

// Checking a command, clipping it and setting up its edges.
pub const command_cost = 64

// Moving to a row of a shape, even if none of that row is visible.
pub const row_cost = 16

// One visible pixel of a line, which may be in a new row each time.
pub const line_pixel_cost = 8

// Takes the price from the budget, unless the budget is too small.
pub inline fn pay(edit budget: Size, price: Size) -> Bool {
  if budget < price { return false }
  budget -= price
  true
}
