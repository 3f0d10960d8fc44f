// The allowance that README.md gives for whole rows, where a row costs less than a command.
import pausedraw { Color, Command, Job, Window, allowance_for_whole_rows }
import ./shorthand { rect, source }

fn whole_screen(width: Int, height: Int) -> Window {
  Window.new(width, height, rect(0, 0, width, height))
}

// What each call spends, until the list has finished.
fn spending(window: Window, command: Command, allowance: Size, data: [u32] = []) -> List<Size> {
  var job = Job.new(window, whole_rows: true), spent = List<Size>()
  var pixels = List.filled(window.screen_size(), Color(0))
  loop {
    report = job.run([command], edit pixels, allowance, data)
    spent.push(report.spent)
    if report.status is :finished { return spent }
    expect report.status is :paused and report.spent > 0
  }
}

test "a cursor is filled a row at a time" {
  window = whole_screen(32, 32)
  allowance = allowance_for_whole_rows(window, has_sampled_pixels: false)
  expect spending(window, :fill(rect(0, 0, 32, 32), 1), allowance) == [64] + List.filled(32, 48)
  expect allowance == 64
}

test "a narrow stencil is drawn a row at a time" {
  window = whole_screen(8, 2)
  allowance = allowance_for_whole_rows(window)
  stencil = Command.stencil(source(0, 0, 1, 1), rect(0, 0, 8, 2), 1, none)
  expect spending(window, stencil, allowance, [1]) == [64, 48, 48]
  expect allowance == 64
}

test "the allowance is the dearest row's price, once that's over the minimum" {
  widths: List<Int> = [0, 12, 13, 48, 49, 1920]
  windows = widths.map(width => whole_screen(width, 1))
  expect windows.map(window => allowance_for_whole_rows(window)) == [64, 64, 68, 208, 212, 7696]
  expect windows.map(window => allowance_for_whole_rows(window, has_sampled_pixels: false))
    == [64, 64, 64, 64, 65, 1936]
}
