// Runs a client's untrusted drawing commands within an allowance of work. It can stop anywhere,
// even partway through a row, and carry on later from a small record.

pub module

// This covers the modules in src/ too, so no list of commands can crash the server.
must not panic

// This part defines the terms that the claims below use.
part src/proofs/job

import ./src/budget { Budget }
import ./src/commands as requests
import ./src/meaning { is_accepted, refusal }
import ./src/row_rule { RowRule }
import ./src/shape { Shape, problem_with }
import ./src/window as windows
import ./src/work { covers_steps, differences }

pub type Color = requests.Color
pub type Command = requests.Command
pub type Point = requests.Point
pub type Problem = requests.Problem
pub type Rect = requests.Rect
pub type Source = requests.Source
pub type Extent = windows.Extent
pub type OffScreen = windows.OffScreen
pub type Window = windows.Window

pub const command_cost = work.command_cost
pub const row_cost = work.row_cost
pub const line_pixel_cost = work.line_pixel_cost
pub const sampled_pixel_cost = work.sampled_pixel_cost

// The price of the dearest step. A call with at least this allowance always makes progress.
pub const min_allowance = work.min_allowance

// With at least this much in every call, a job with whole rows splits none, and gets through its
// list. Sampled pixels are those of a stencil, or of an image that isn't as wide as its source.
pub fn allowance_for_whole_rows(window: Window, has_sampled_pixels: Bool = true) -> Size {
  pixel_cost = if has_sampled_pixels { sampled_pixel_cost } else { 1 }
  max(min_allowance, row_cost + pixel_cost * window.width)
}

pub type Status = finished | paused | refused(Problem)

// What one call did. spent is in work units.
pub data Report { status: Status, spent: Size }

// What one call of Job.move_to did.
pub data MoveReport { has_moved: Bool, spent: Size }

// How far one client's list has been drawn. This is all of the saved state. It has a fixed size and
// holds no pointers, so it can be copied or dropped at any pause.
pub type Job {
  pub readonly window: Window,

  // Whether it pauses before a row that a call can't finish, in preference to partway through it.
  pub readonly whole_rows: Bool,

  // How many commands have been drawn in full. After a refusal, it's the refused one's index.
  pub readonly completed: Size = 0,

  // What's left of the next command, if it has been started. The `where` leaves room to count it.
  // As a claim, it would leave a guard on each command.
  shape: Shape? = none,
} where shape is none or completed < 1 << 56
  claim if @shape is some(shape) { shape.fits(@window) }

// With whole_rows, it only splits a row that costs more than a call's whole allowance.
pub fn Job.new(window: Window, whole_rows: Bool = false) -> Job {
  claim result.window == window and result.whole_rows == whole_rows and result.completed == 0

  Job { window, whole_rows }
}

// Draws from where the last call stopped, until the list ends, a command is refused or the next
// step would exceed the allowance. Pass the same list each time, and the whole screen's pixels.
// Pictures are drawn from the client's data, which may change between calls. Never pass the screen
// as the data. If it's a List, Stet would silently copy all of it before each call.
//
// It's too large to be inlined unasked, and a real call makes the shortest turns a sixth slower.
pub inline fn Job.run(
  edit self,
  commands: [Command],
  edit pixels: [Color],
  allowance: Size,
  data: [u32] = [],
) -> Report {
  require pixels.size >= @window.screen_size()

  // It keeps to its allowance, and only pauses when it can't pay for another step. With whole rows,
  // that step may be a row, but then the call has already got somewhere.
  claim result.spent <= allowance
  claim if result.status is :paused {
    allowance - result.spent < min_allowance
      or (result.spent > 0 and @waits_for_row(allowance - result.spent))
  }

  // No pixel is changed without being paid for.
  claim differences(old pixels, pixels) <= result.spent

  // Nor is any step taken, apart from going on with a row that an earlier call paid to start.
  claim covers_steps(result.spent + row_cost)
  claim before Window.fill_run(count: count) { count <= allowance }
  claim before Window.copy_run(count: count) { count <= allowance }
  claim before Window.picture_run(count: count) { count <= allowance }

  // A run takes a unit from a budget for each of its pixels, even one that doesn't change. The call
  // has just one budget, so all its runs add up to no more than its allowance.
  claim Budget.new.calls.size <= 1
  claim before Budget.new(units) { units == allowance }

  // Each unit that it spends brings the end of the list closer.
  claim result.status is :refused(_)
    or @work_left(commands.size) + result.spent <= (old self).work_left(commands.size)

  // If the data no longer holds the source of a half-drawn command, it's refused and does nothing.
  spec is_stalled = (old self).is_outside_data(data.size)
  claim if is_stalled {
    result == Report { status: :refused(:outside_data), spent: 0 }
      and self == old self
      and pixels == old pixels
  }

  // With whole rows, it only stops in mid-row if its whole allowance wouldn't finish the first row
  // that it came to. So with enough for any row of the window, it never does.
  claim @whole_rows == old @whole_rows
  claim if @whole_rows and not is_stalled and @is_mid_row() { (old self).has_to_split(allowance) }
  claim if @whole_rows and allowance >= row_cost + sampled_pixel_cost * @window.width {
    is_stalled or not @is_mid_row()
  }

  // A half-drawn command needs just the data that it took to accept it, until it's finished.
  claim @needs_data_as_started(old self, commands)

  // Unless it's stalled, it only stops for good at the end of the list, or at a command that has a
  // problem.
  claim result.status is :paused or is_stalled or @next_unread() == @completed
  claim if result.status is :finished { @completed >= commands.size }
  claim if result.status is :refused(problem) and not is_stalled {
    @completed < commands.size
      and refusal(commands[@completed], @window.width, @window.height, data.size) == problem
  }

  // It never goes back, or gets past a command that it should have refused.
  claim (old self).next_unread() <= @next_unread()
  claim every i in (old self).next_unread()..@next_unread() {
    is_accepted(commands, i, @window, data.size)
  }

  // The final pixels are those that the commands mean, wherever it pauses.
  claim @final_screen(commands, pixels, data) == (old self).final_screen(commands, old pixels, data)
  claim result.status is :paused or pixels == @final_screen(commands, pixels, data)

  // Nothing outside the window is changed.
  claim @window == old @window and @window.same_outside(old pixels, pixels)

  // proved.stet shows from this that nothing outside the window, or outside the sources in the
  // data, has any effect on a call.
  claim (@progress(allowance, result.spent), result.status, pixels)
    == (old self).progress(allowance, 0).stop(commands, @window, old pixels, data)

  claim terminates
  claim never allocates
  claim never frees

  var budget = Budget.new(allowance)
  status = @advance(commands, edit pixels, edit budget, data)
  Report { status, spent: allowance - budget.units }
}

// Moves or resizes the window. A half-drawn command has to end in the old window first, so call
// this in place of run until it has moved. Then go on calling run with the client's whole list.
pub fn Job.move_to(
  edit self,
  window: Window,
  edit pixels: [Color],
  allowance: Size,
  data: [u32] = [],
) -> MoveReport {
  require pixels.size >= @window.screen_size()
  claim @window == if result.has_moved { window } else { old @window }
  claim @whole_rows == old @whole_rows

  // It keeps to its allowance and to the old window, and with the minimum it gets closer to moving.
  claim differences(old pixels, pixels) <= result.spent <= allowance
  claim (old @window).same_outside(old pixels, pixels)
  claim result.has_moved or allowance < min_allowance or @work_left(0) < (old self).work_left(0)

  // It draws the rest of the half-drawn command, and nothing else.
  spec meant = (old self).final_screen([], old pixels, data)
  claim meant == if result.has_moved { pixels } else { @final_screen([], pixels, data) }

  // No command is skipped or drawn twice, apart from a picture whose data has gone. That can't be
  // finished, so it's left to start again in the new window.
  claim @next_unread()
    == if (old self).is_outside_data(data.size) { old @completed } else { (old self).next_unread() }
  claim if result.has_moved { @completed == @next_unread() }

  claim terminates
  claim never allocates
  claim never frees

  // An empty list starts no other command.
  report = @run([], edit pixels, allowance, data)
  has_moved = report.status is not :paused
  if has_moved {
    self = Job { window, whole_rows: @whole_rows, completed: @completed }
  }

  MoveReport { has_moved, spent: report.spent }
}

// The loop behind run. It has no claims of its own, since run's are proved from this code.
inline fn Job.advance(
  edit self,
  commands: [Command],
  edit pixels: [Color],
  edit budget: Budget,
  data: [u32],
) -> Status {
  proved require @window.has_screen(pixels)

  // This is free, since the call has to say so whatever its allowance is.
  if @is_outside_data(data.size) { return :refused(:outside_data) }

  rule = RowRule { whole_rows: @whole_rows, allowance: budget.units }
  loop {
    // Only a command that an earlier call started can be short of data.
    invariant not @is_outside_data(data.size) and @needs_data_as_started(old self, commands)
    invariant @progress(old budget.units, old budget.units - budget.units)
        .stop(commands, @window, pixels, data)
      == (old self).progress(old budget.units, 0).stop(commands, @window, old pixels, data)

    // Only the first pass can begin with a half-drawn command.
    invariant @shape is none or (self == old self and budget.units == old budget.units)
    invariant covers_steps(
      old budget.units - budget.units + if @shape is none { row_cost } else { 0 }
    )

    // The screen is still headed for the same pixels. This makes the proof quick and steady.
    invariant @final_screen(commands, pixels, data)
      == (old self).final_screen(commands, old pixels, data)

    if @shape is none {
      command = commands.get(@completed) else return :finished
      if not budget.pay(command_cost) { return :paused }
      if problem_with(command, @window, data.size) is some(problem) { return :refused(problem) }
      @shape = Shape.start(command, @window)
    }

    if edit @shape is some(shape) {
      if not shape.draw(@window, edit pixels, edit budget, rule, data) { return :paused }
      @shape = none
    }

    @completed += 1
  }
}

// Whether a command is half-drawn, and data of this many words doesn't hold its whole source.
internal fn Job.is_outside_data(self, data_size: Size) -> Bool {
  @shape is some(shape) and shape.is_outside_data(data_size)
}
