// Gives the same turns to a real job and to the step model, and compares them after each.
import pausedraw { Color, Command, Job, MoveReport, Rect, Window }
import ./generated { UpTo, made_up_data }
import ./helpers { Screen, checked_run, new_job, new_screen }
import ./step_model { ModelJob }

// One call's allowance, and the data that the client has by then.
pub data Turn<max_allowance, max_words> {
  allowance: UpTo<max_allowance>,
  data_size: UpTo<max_words>,
  seed: u32,
}

fn Turn.data(self) -> List<u32> { made_up_data(@data_size, @seed) }

pub type SideBySide { commands: List<Command>, job: Job, pixels: List<Color>, model: ModelJob }

pub fn SideBySide.new(
  take commands: List<Command>,
  window: Rect,
  whole_rows: Bool = false,
  screen: Screen = helpers.screen,
) -> SideBySide {
  pixels = new_screen(screen)
  model = ModelJob { pixels, screen_width: screen.width, window, whole_rows }
  SideBySide { commands, job: new_job(window, whole_rows, screen), pixels, model }
}

// With a list_size, the client has cut its list to that many commands for this turn.
pub fn SideBySide.run<a, n>(edit self, turn: Turn<a, n>, list_size: Size? = none) {
  size = list_size else @commands.size
  expect checked_run(edit @job, @commands[..size], edit @pixels, turn.allowance, turn.data())
    == @model.run(@commands[..max(size, @started())], turn.allowance, turn.data())
  expect @pixels == @model.pixels and @job.completed == @model.completed
}

pub fn SideBySide.move_to<a, n>(edit self, area: Rect, turn: Turn<a, n>) {
  report = @model.run(@commands[..@started()], turn.allowance, turn.data())
  has_moved = report.status is not :paused
  if has_moved { @model = ModelJob { ..@model, window: area, steps_taken: 0 } }

  window = Window.new(@job.window.screen_width, @job.window.screen_height, area)
  expect @job.move_to(window, edit @pixels, turn.allowance, turn.data())
    == MoveReport { has_moved, spent: report.spent }
  expect @pixels == @model.pixels and @job.completed == @model.completed
}

// The model doesn't keep the commands that it has started, so its list always has to have them.
fn SideBySide.started(self) -> Int { @model.completed + Int(@model.steps_taken > 0) }
