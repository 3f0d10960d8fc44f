// The price of each step, in work units. A pixel that's filled or copied costs one unit, and the
// other prices keep a unit's time roughly alike. A step is paid for before it's taken, and only
// once.
import ./commands { Color }
import ./edge { Edge }
import ./shape { Shape, problem_with }
import ./window { Window }

// Checking a command, clipping it and setting up its edges.
pub const command_cost = 64

// Moving to a row of a shape, even if none of that row is visible.
pub const row_cost = 16

// One visible pixel of a line, which may be in a new row each time.
pub const line_pixel_cost = 8

// One visible pixel that's looked up by itself, in a stencil or an image whose width changes.
pub const sampled_pixel_cost = 4

// The price of the dearest step.
pub const min_allowance = command_cost

// The most that this many rows can cost, if the pixels of each cost no more than per_row.
pub spec fn cost_of_rows(rows: Int, per_row: Int) -> Int { rows * (row_cost + per_row) }

// The most that any shape can cost in a window of this size, once it has been set up, if a pixel of
// one of its rows costs no more than pixel_cost.
pub spec fn max_shape_cost(width: Int, height: Int, pixel_cost: Int) -> Int {
  max(cost_of_rows(height, width * pixel_cost), width * line_pixel_cost)
}

// Whether this many units cover the steps that a call has really taken, even those that changed no
// pixel. A claim can count calls but can't add up their arguments, so this leaves out the pixels of
// rows. Window.fill_run, Window.copy_run and Window.picture_run pay for those themselves.
pub spec fn covers_steps(units: Int) -> Bool {
  commands = max(problem_with.calls.size, Shape.start.calls.size)
  rows = Window.fill_run.calls.size + Window.copy_run.calls.size + Window.picture_run.calls.size

  // An edge moves once for a pixel of a line, and two move for a row of a triangle.
  commands * command_cost + rows * row_cost + Window.set_pixel.calls.size * line_pixel_cost <= units
    and Edge.step.calls.size * line_pixel_cost <= units
}

// How many pixels two screens differ in.
pub spec fn differences(a: [Color], b: [Color]) -> Int {
  claim result >= 0, if a == b { result == 0 }

  if a.size == 0 or b.size == 0 { return 0 }
  differences(a[..a.size - 1], b[..b.size - 1]) + Int(a[a.size - 1] != b[b.size - 1])
}

// Whether a step changed at most count pixels. It's measured from any earlier screen, so that the
// counts of several steps add up.
pub spec fn changes_at_most(count: Int, before: [Color], after: [Color]) -> Bool {
  every earlier: [Color] {
    if earlier.size == before.size {
      differences(earlier, after) <= differences(earlier, before) + count
    }
  }
}

pub proof fn only_a_run_changes(start: Int, count: Int, before: [Color], after: [Color]) {
  require count >= 0, after.size == before.size
  require every i in 0..before.size { start <= i < start + count or after[i] == before[i] }
  claim changes_at_most(count, before, after) by {
    prove every earlier: [Color] {
      if earlier.size == before.size {
        differences(earlier, after) <= differences(earlier, before) + count
      }
    } by {
      run_adds_its_length(start, count, earlier, before, after)
    }
  }
}

proof fn run_adds_its_length(
  start: Int,
  count: Int,
  earlier: [Color],
  before: [Color],
  after: [Color],
) {
  require count >= 0, after.size == before.size, earlier.size == before.size
  require every i in 0..before.size { start <= i < start + count or after[i] == before[i] }
  claim differences(earlier, after)
    <= differences(earlier, before) + min(max(before.size - start, 0), count)

  last = before.size - 1
  if last >= 0 {
    run_adds_its_length(start, count, earlier[..last], before[..last], after[..last])
  }
}
