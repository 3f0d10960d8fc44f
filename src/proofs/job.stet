// The terms that Job's claims use, and a lemma for proved.stet. Nothing here ever runs.
part of pausedraw

import ../call { Progress }
import ../meaning { screen_after, screen_after_ignores_outside }
import ../row_rule { NextRow }
import ../shape { shape_ignores_outside }
import ../work { max_shape_cost }

// Whether the sizes of data that would stall it are those that would refuse its half-drawn command.
// If the earlier job had already started that command, they're the same as they were then.
internal spec fn Job.needs_data_as_started(self, earlier: Job, commands: [Command]) -> Bool {
  every size: Size {
    @is_outside_data(size)
      == if @completed < earlier.next_unread() {
        earlier.is_outside_data(size)
      } else {
        @completed < @next_unread() and not is_accepted(commands, @completed, @window, size)
      }
  }
}

// Whether it has paid to start a row, and hasn't finished it.
pub spec fn Job.is_mid_row(self) -> Bool { @next_row().is_started }

// The units that its half-drawn command needs to finish the row that it's in or before. It's 0 for
// a line, and between commands.
pub spec fn Job.row_price(self) -> Int { @next_row().price }

// Whether it has whole rows, and is before one that these units won't pay for.
pub spec fn Job.waits_for_row(self, units: Int) -> Bool {
  @whole_rows and not @is_mid_row() and units < @row_price()
}

// Whether a call with this allowance has to draw some of a row, and can't finish it.
pub spec fn Job.has_to_split(self, allowance: Size) -> Bool { @next_row().has_to_split(allowance) }

spec fn Job.next_row(self) -> NextRow {
  if @shape is some(shape) { shape.next_row(@window) } else { NextRow {} }
}

internal spec fn Job.progress(self, allowance: Size, spent: Size) -> Progress {
  require spent <= allowance

  rule = RowRule { whole_rows: @whole_rows, allowance }
  Progress { completed: @completed, shape: @shape, budget: allowance - spent, rule }
}

// The index of the first command that hasn't been started.
pub spec fn Job.next_unread(self) -> Int { @completed + Int(@shape is not none) }

// The most that the rest of a list of this size can cost. It doesn't depend on any coordinates.
pub spec fn Job.work_left(self, list_size: Int) -> Int {
  claim result >= 0

  per_command = command_cost + max_shape_cost(@window.width, @window.height, sampled_pixel_cost)
  if @shape is some(shape) {
    shape.work_left(@window) + max(list_size - @completed - 1, 0) * per_command
  } else {
    max(list_size - @completed, 0) * per_command
  }
}

// The screen as it will be when the job has finished or been refused, if the data stays as it is.
// No allowance comes into it.
pub spec fn Job.final_screen(self, commands: [Command], pixels: [Color], data: [u32]) -> [Color] {
  if @is_outside_data(data.size) { return pixels }
  if @shape is some(shape) {
    screen_after(commands, @completed + 1, @window, shape.final_screen(@window, pixels, data), data)
  } else {
    screen_after(commands, @completed, @window, pixels, data)
  }
}

// Drawing outside the window during a pause makes no difference to how the window will end up.
internal proof fn final_screen_ignores_outside(
  job: Job,
  commands: [Command],
  a: [Color],
  b: [Color],
  data: [u32],
) {
  require job.window.same_inside(a, b)
  claim job.window.same_inside(
    job.final_screen(commands, a, data),
    job.final_screen(commands, b, data),
  )

  if job.shape is some(shape) {
    shape_ignores_outside(shape, job.window, a, b, data)
    (next_a, next_b) =
      (shape.final_screen(job.window, a, data), shape.final_screen(job.window, b, data))
    screen_after_ignores_outside(commands, job.completed + 1, job.window, next_a, next_b, data)
  } else {
    // Between commands, the rest of the list is all that there is.
    screen_after_ignores_outside(commands, job.completed, job.window, a, b, data)
  }
}
