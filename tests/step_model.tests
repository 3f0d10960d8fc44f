// The step model says what each call does, by paying for one step at a time. It takes its pixels
// from the pixel model, and shares no code with the package.
import pausedraw { Color, Command, Rect, Report }
import ./pixel_model

// What a job pays for at once. A row comes with its whole price, and a pixel is a position in the
// window.
type Step = check | row(Int) | pixel(Int, Int)

fn steps_of(command: Command, window: Rect) -> List<(Step, Int)> {
  var columns = List.filled_by(Size(window.width), x => x)
  var rows = List.filled_by(Size(window.height), y => y)
  var steps: List<(Step, Int)> = [(:check, 64)]

  // A line's pixels come in order along its longer axis.
  if command is :line(from, to, _) {
    is_steep = (Int(to.y) - from.y).abs() > (Int(to.x) - from.x).abs()
    spots =
      rows.flat_map(y => columns.filter(x => pixel_model.covers(command, x, y)).map(x => (x, y)))
    for (x, y) in spots.sorted_by(((x, y)) => if is_steep { y } else { x }) {
      steps.push((:pixel(x, y), 8))
    }

    return steps
  }

  // A copy starts at the side that it's moving toward.
  if command is :copy(source, to) {
    if to.x > source.x { columns.reverse() }
    if to.y > source.y { rows.reverse() }
  }

  pixel_price = match command {
    :image(source, area) if source.width != area.width => 4
    :stencil(_, _, _, _) => 4
    else => 1
  }

  for y in rows {
    row_price = pixel_model.row_price(command, window.width, y)
    if row_price > 0 { steps.push((:row(row_price), 16)) }
    for x in columns {
      if pixel_model.covers(command, x, y) { steps.push((:pixel(x, y), pixel_price)) }
    }
  }

  steps
}

pub data ModelJob {
  pixels: List<Color>,
  screen_width: Int,
  window: Rect,
  whole_rows: Bool = false,
  completed: Int = 0,
  steps_taken: Int = 0,
}

// The commands may have no problem but data that's too short.
pub fn ModelJob.run(edit self, commands: [Command], allowance: Size, data: [u32]) -> Report {
  var spent = 0
  for command in commands[@completed..] {
    is_refused = pixel_model.is_refused(command, @window, data)
    if is_refused and @steps_taken > 0 { return Report { status: :refused(:outside_data), spent } }

    finished = pixel_model.draw(@pixels, @screen_width, @window, [command], data).0
    for (step, price) in steps_of(command, @window)[@steps_taken..] {
      if spent + price > allowance { return Report { status: :paused, spent } }
      if @whole_rows and step is :row(row_price) and spent + row_price > allowance {
        // A call with the minimum allowance has to get somewhere.
        if spent > 0 or allowance < 64 { return Report { status: :paused, spent } }
      }

      spent += price
      if is_refused { return Report { status: :refused(:outside_data), spent } }
      if step is :pixel(x, y) {
        at = (@window.y + y) * @screen_width + @window.x + x
        @pixels[at] = finished[at]
      }

      @steps_taken += 1
    }

    @completed += 1
    @steps_taken = 0
  }

  Report { status: :finished, spent }
}
