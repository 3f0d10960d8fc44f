// Generated lists of every kind of command, in the usual small window.
import pausedraw { Command, Rect, min_allowance }
import ./generated { commands_for, words }
import ./helpers { area, checked_run, expect_model, new_job, new_screen, screen }
import ./pixel_model
import ./shorthand { rect, unlimited }

type Step = generated.Step<11, 9, 4, 6>

test "any scene with any pauses matches the pixel model" (steps: List<Step>, allowances: List<u8>) {
  expect_model(commands_for(steps), allowances.map(n => Size(n)), data: words)
}

type Side = Int where 0 <= it <= 3

test "a tiny or empty window in any corner matches the pixel model" (
  steps: List<Step>,
  width: Side,
  height: Side,
  is_right: Bool,
  is_low: Bool,
) {
  x = if is_right { screen.width - width } else { 0 }
  y = if is_low { screen.height - height } else { 0 }

  // Most copies are refused here, which would hide the commands after them.
  for command in commands_for(steps) {
    expect_model([command], window: rect(x, y, width, height), data: words)
  }
}

test "a job that's copied at a pause finishes the same way" (steps: List<Step>, allowance: u16) {
  commands = commands_for(steps)
  var job = new_job(), pixels = new_screen()
  _ = checked_run(edit job, commands, edit pixels, allowance, words)
  var saved_job = copy job, saved_pixels = copy pixels
  while checked_run(edit job, commands, edit pixels, 1000, words).status is :paused {}
  while checked_run(edit saved_job, commands, edit saved_pixels, 77, words).status is :paused {}
  expect saved_pixels == pixels
}

fn is_in(window: Rect, at: Int) -> Bool {
  0 <= at % screen.width - window.x < window.width
    and 0 <= at / screen.width - window.y < window.height
}

test "clients that take turns can't tell that the other is there" (
  ours: List<Step>,
  theirs: List<Step>,
) {
  windows = [Rect { ..area, x: 0, y: 0 }, rect(11, 0, 5, 14)]
  lists = [commands_for(ours), commands_for(theirs)]
  var jobs = [new_job(windows[0]), new_job(windows[1])], shared_screen = new_screen()
  var is_busy = true
  while is_busy {
    is_busy = false
    for i in 0..2 {
      report = checked_run(edit jobs[i], lists[i], edit shared_screen, min_allowance, words)
      if report.status is :paused { is_busy = true }
    }
  }

  // Alone, each client has different pixels all around it.
  for i, window in windows {
    var job = new_job(window), alone = new_screen()
    for at in 0..alone.size {
      if not is_in(window, at) { alone[at] = 999_999 }
    }

    while checked_run(edit job, lists[i], edit alone, 1000, words).status is :paused {}
    for at, color in alone {
      expect color == if is_in(window, at) { shared_screen[at] } else { 999_999 }
    }
  }
}

test "a list that's rewritten between calls still stays in its window" (
  lists: List<List<Step>>,
  allowance: u8,
) {
  var job = new_job(), pixels = new_screen()
  for steps in lists {
    _ = checked_run(edit job, commands_for(steps), edit pixels, allowance, words)
  }

  for at, color in new_screen() { expect is_in(area, at) or pixels[at] == color }
}

test "when a list changes between calls, each command is drawn as it was when it started" (
  turns: List<(List<Step>, u8)>,
) {
  var job = new_job(), pixels = new_screen(), started = List<Command>(), spent = 0
  for (steps, allowance) in turns {
    commands = commands_for(steps)
    spent += checked_run(edit job, commands, edit pixels, allowance, words).spent

    // None of these is refused, so any unit beyond the price of the earlier ones started another.
    while pixel_model.price(area, started, words) < spent { started.push(commands[started.size]) }
  }

  spent += checked_run(edit job, [], edit pixels, unlimited, words).spent
  expect (pixels, job.completed)
    == pixel_model.draw(new_screen(), screen.width, area, started, words)
  expect spent == pixel_model.price(area, started, words)
}
