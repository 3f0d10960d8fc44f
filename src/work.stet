// The price of each step, in work units. A pixel of a row costs one unit, and the other prices keep
// a unit's time roughly alike. A step is paid for before it's taken, and only once.

// Checking a command, clipping it and setting up its edges.
pub const command_cost = 64

// Moving to a row of a shape, even if none of that row is visible.
pub const row_cost = 16

// One visible pixel of a line, which may be in a new row each time.
pub const line_pixel_cost = 8

// Takes the price from the budget, unless the budget is too small.
pub inline fn pay(edit budget: Size, price: Size) -> Bool {
  if budget < price { return false }
  budget -= price
  true
}

// The most that this many rows can cost, if none is wider than width.
pub spec fn cost_of_rows(rows: Int, width: Int) -> Int { rows * (row_cost + width) }

// The most that any shape can cost in a window of this size, once it has been set up.
pub spec fn max_shape_cost(width: Int, height: Int) -> Int {
  max(cost_of_rows(height, width), width * line_pixel_cost)
}
