// One call of Job.run, as a function. It retraces the code, so it doesn't show that a call is
// right. It's here because a proof can compare two of these, and can't compare two runs of a loop.
import ../pausedraw { Status }
import ./commands { Color, Command }
import ./meaning { same_source }
import ./row_rule { RowRule }
import ./shape { Shape, pause_ignores_outside, problem_with }
import ./window { Window }
import ./work { command_cost }

// How far a call has got, and what's left of its allowance. Its rule never changes.
pub spec data Progress { completed: Int, shape: Shape?, budget: Size, rule: RowRule }

// Where the call will stop, why, and the screen by then.
pub spec fn Progress.stop(
  self,
  commands: [Command],
  window: Window,
  pixels: [Color],
  data: [u32],
) -> (Progress, Status, [Color]) {
  decreases (@budget, Int(@shape is not none))

  if @shape is some(shape) {
    if shape.is_outside_data(data.size) { return (self, :refused(:outside_data), pixels) }
    (later, budget, is_done) = shape.after(window, @budget, @rule)
    screen = shape.screen_at(later, window, pixels, data)
    if not is_done {
      return (Progress { ..self, shape: later, budget }, :paused, screen)
    }

    return Progress { ..self, completed: @completed + 1, shape: none, budget }.stop(
      commands, window, screen, data,
    )
  }

  command = commands.get(@completed) else return (self, :finished, pixels)
  if @budget < command_cost { return (self, :paused, pixels) }
  if problem_with(command, window, data.size) is some(problem) {
    return (Progress { ..self, budget: @budget - command_cost }, :refused(problem), pixels)
  }

  @after_start(command, window, data.size).stop(commands, window, pixels, data)
}

spec fn Progress.after_start(self, command: Command, window: Window, data_size: Size) -> Progress {
  require @budget >= command_cost, problem_with(command, window, data_size) is none

  shape = Shape.start(command, window)
  Progress {
    ..self,
    completed: @completed + Int(shape is none),
    shape,
    budget: @budget - command_cost,
  }
}

// Whether two lists of data are the same in the sources of the list and of the half-drawn command.
pub spec fn Progress.same_sources(self, commands: [Command], a: [u32], b: [u32]) -> Bool {
  (every i in max(@completed, 0)..commands.size { same_source(commands[i], a, b) })
    and if @shape is some(shape) { shape.same_source(a, b) }
}

// No pixel, and no word of the data, affects where a call stops or why. No pixel outside the window
// affects one inside it, and nor does a word outside the sources.
pub proof fn stop_ignores_outside(
  progress: Progress,
  commands: [Command],
  window: Window,
  a: [Color],
  b: [Color],
  data_a: [u32],
  data_b: [u32],
) {
  spec on_a = progress.stop(commands, window, a, data_a)
  spec on_b = progress.stop(commands, window, b, data_b)
  spec look_alike = window.same_inside(a, b) and progress.same_sources(commands, data_a, data_b)

  require if progress.shape is some(shape) { shape.fits(window) }
  require data_a.size == data_b.size

  claim on_a.0 == on_b.0 and on_a.1 == on_b.1
  claim if look_alike { window.same_inside(on_a.2, on_b.2) }

  decreases (progress.budget, Int(progress.shape is not none))

  if progress.shape is some(shape) {
    (later, budget, _) = shape.after(window, progress.budget, progress.rule)
    if look_alike {
      pause_ignores_outside(shape, later, window, a, b, data_a, data_b)
    }

    next = Progress { ..progress, completed: progress.completed + 1, shape: none, budget }
    stop_ignores_outside(
      next,
      commands,
      window,
      shape.screen_at(later, window, a, data_a),
      shape.screen_at(later, window, b, data_b),
      data_a,
      data_b,
    )
  } else if commands.get(progress.completed) is some(command)
      and progress.budget >= command_cost
      and problem_with(command, window, data_a.size) is none {
    next = progress.after_start(command, window, data_a.size)
    stop_ignores_outside(next, commands, window, a, b, data_a, data_b)
  }
}
