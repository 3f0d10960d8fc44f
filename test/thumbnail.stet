// Draws a thumbnail of a large screen on that same screen, and checks that the turns are short.
import pausedraw { Color, Command, Job, Rect, Source, Window, min_allowance }

const side = 2048
const thumbnail = Rect { x: 0, y: 0, width: 128, height: 128 }

const shrink =
  Command.image(Source { start: 0, stride: side, width: side, height: side }, thumbnail)

// Follows README.md, and returns how many turns it took.
fn draw_thumbnail(edit job: Job, edit pixels: List<Color>, edit snapshot: List<Color>) -> Int {
  claim never allocates

  for at in 0..side * side by side { snapshot[at..at + side].copy_from(pixels[at..at + side]) }
  var turns = side + 1
  while job.run([shrink], edit pixels, min_allowance, snapshot).status is :paused { turns += 1 }
  turns
}

fn main() {
  var pixels = List.filled_by(side * side, i => Color(i))
  var snapshot = List.filled(side * side, Color(1))
  var job = Job.new(Window.new(side, side, thumbnail))
  start = Clock.monotonic()
  turns = draw_thumbnail(edit job, edit pixels, edit snapshot)

  // A turn takes about a microsecond, and a copy of the whole screen over a millisecond.
  per_turn = (Clock.monotonic() - start) / turns
  if per_turn > 200us { panic("a turn took {per_turn}") }

  for y in 0..128 {
    for x in 0..128 {
      if pixels[y * side + x] != (16 * y + 8) * side + 16 * x + 8 { panic("{x}, {y} is wrong") }
    }
  }
}
