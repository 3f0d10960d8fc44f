// Draws a thumbnail of a large screen on that same screen, and checks that the calls are short.
import pausedraw { Color, Command, Job, Rect, Source, Window, min_allowance }

const side = 2048
const thumbnail = Rect { x: 0, y: 0, width: 128, height: 128 }

const shrink =
  Command.image(Source { start: 0, stride: side, width: side, height: side }, thumbnail)

// Returns how many calls it took.
fn draw_thumbnail(edit job: Job, edit pixels: List<Color>) -> Int {
  claim never allocates

  var calls = 1
  while job.run([shrink], edit pixels, min_allowance, data: pixels).status is :paused { calls += 1 }
  calls
}

fn main() {
  var pixels = List.filled_by(side * side, i => Color(i))
  var job = Job.new(Window.new(side, side, thumbnail))
  start = Clock.monotonic()
  calls = draw_thumbnail(edit job, edit pixels)

  // A call takes well under a microsecond, and a copy of the screen about a millisecond.
  per_call = (Clock.monotonic() - start) / calls
  if per_call > 200us { panic("a call took {per_call}") }

  for y in 0..128 {
    for x in 0..128 {
      if pixels[y * side + x] != (16 * y + 8) * side + 16 * x + 8 { panic("{x}, {y} is wrong") }
    }
  }
}
