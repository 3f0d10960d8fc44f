// Generated lists of every kind of command. Plain generated coordinates nearly always miss a small
// window, so these aim at it.
import pausedraw { Color, Command, Point, Rect, Source, min_allowance }
import ./helpers {
  area, checked_run, expect_model, new_job, new_screen, screen_height, screen_width,
}
import ./model
import ./shorthand { highest, point, rect, source, unlimited }

type Near = Int where -4 <= it <= 15
type Small = Int where 0 <= it <= 9

data Spot { x: Near, y: Near }

// A chord runs from far away, through a spot, to as far away on the other side.
type Reach = Int where -highest + 100 <= it <= highest - 100
data Chord { through: Spot, dx: Reach, dy: Reach, skew: Spot }

// A source that's always within words, whether it's read as an image or a stencil.
type Stride = Int where -10 <= it <= 10
data Patch { start: Small, stride: Stride, width: Small, height: Small }

const words: List<u32> = List.filled_by(180, i => u32.wrap((i + 1) * 0x9e3779b1))

// One side of a picture's destination. A huge one begins far outside the window.
type Far = Int where 0 <= it <= highest - 100
type Stretch = direct | to(Small) | huge(Far, Far)

type Step =
  | fill(Spot, Small, Small)
  | copy(Small, Small, Small, Small, Spot)
  | line(Spot, Spot)
  | long_line(Chord)
  | triangle(Spot, Spot, Spot)
  | huge_triangle(Chord, Point)
  | image(Patch, Spot, Stretch, Stretch)
  | stencil(Patch, Spot, Stretch, Stretch, Color?)

fn Spot.point(self) -> Point { point(@x, @y) }

fn Chord.start(self) -> Point { point(@through.x - @dx, @through.y - @dy) }

fn Chord.end(self) -> Point {
  point(@through.x + @dx + @skew.x, @through.y + @dy + @skew.y)
}

fn Patch.source(self) -> Source { source(80 + @start, @stride, @width, @height) }

fn Patch.area(self, at: Spot, across: Stretch, down: Stretch) -> Rect {
  (x, width) = across.place(at.x, @width)
  (y, height) = down.place(at.y, @height)
  rect(x, y, width, height)
}

fn Stretch.place(self, at: Int, source_size: Int) -> (Int, Int) {
  match self {
    :direct => (at, source_size)
    :to(size) => (at, size)
    :huge(before, after) => (at - before, min(before + after, highest))
  }
}

fn command_for(step: Step, color: Color) -> Command {
  match step {
    :fill(at, width, height) => :fill(rect(at.x, at.y, width, height), color)
    :copy(x, y, width, height, to) => {
      :copy(rect(x, y, min(width, area.width - x), min(height, area.height - y)), to.point())
    }
    :line(a, b) => :line(a.point(), b.point(), color)
    :long_line(chord) => :line(chord.start(), chord.end(), color)
    :triangle(a, b, c) => :triangle(a.point(), b.point(), c.point(), color)
    :huge_triangle(chord, corner) => :triangle(chord.start(), corner, chord.end(), color)
    :image(patch, at, across, down) => :image(patch.source(), patch.area(at, across, down))
    :stencil(patch, at, across, down, background) => {
      :stencil(patch.source(), patch.area(at, across, down), color, background)
    }
  }
}

fn commands_for(steps: [Step]) -> List<Command> {
  List.filled_by(steps.size, i => command_for(steps[i], u32(i)))
}

test "any scene with any pauses matches the model" (steps: List<Step>, allowances: List<u8>) {
  expect_model(commands_for(steps), allowances.map(n => Size(n)), data: words)
}

type Side = Int where 0 <= it <= 3

test "a tiny or empty window in any corner matches the model" (
  steps: List<Step>,
  width: Side,
  height: Side,
  is_right: Bool,
  is_low: Bool,
) {
  x = if is_right { screen_width - width } else { 0 }
  y = if is_low { screen_height - height } else { 0 }

  // Most copies are refused here, which would hide the commands after them.
  for command in commands_for(steps) {
    expect_model([command], window: rect(x, y, width, height), data: words)
  }
}

test "a job that's copied at a pause finishes the same way" (steps: List<Step>, allowance: u16) {
  commands = commands_for(steps)
  var job = new_job(), pixels = new_screen()
  _ = checked_run(edit job, commands, edit pixels, allowance, words)
  var saved_job = copy job, saved_pixels = copy pixels
  while checked_run(edit job, commands, edit pixels, 1000, words).status is :paused {}
  while checked_run(edit saved_job, commands, edit saved_pixels, 77, words).status is :paused {}
  expect saved_pixels == pixels
}

fn is_in(window: Rect, at: Int) -> Bool {
  0 <= at % screen_width - window.x < window.width
    and 0 <= at / screen_width - window.y < window.height
}

test "clients that take turns can't tell that the other is there" (
  ours: List<Step>,
  theirs: List<Step>,
) {
  windows = [Rect { ..area, x: 0, y: 0 }, rect(11, 0, 5, 14)]
  lists = [commands_for(ours), commands_for(theirs)]
  var jobs = [new_job(windows[0]), new_job(windows[1])], shared_screen = new_screen()
  var is_busy = true
  while is_busy {
    is_busy = false
    for i in 0..2 {
      report = checked_run(edit jobs[i], lists[i], edit shared_screen, min_allowance, words)
      if report.status is :paused { is_busy = true }
    }
  }

  // Alone, each client has different pixels all around it.
  for i, window in windows {
    var job = new_job(window), alone = new_screen()
    for at in 0..alone.size {
      if not is_in(window, at) { alone[at] = 999_999 }
    }

    while checked_run(edit job, lists[i], edit alone, 1000, words).status is :paused {}
    for at, color in alone {
      expect color == if is_in(window, at) { shared_screen[at] } else { 999_999 }
    }
  }
}

test "a list that's rewritten between calls still stays in its window" (
  lists: List<List<Step>>,
  allowance: u8,
) {
  var job = new_job(), pixels = new_screen()
  for steps in lists {
    _ = checked_run(edit job, commands_for(steps), edit pixels, allowance, words)
  }

  for at, color in new_screen() { expect is_in(area, at) or pixels[at] == color }
}

test "when a list changes between calls, each command is drawn as it was when it started" (
  turns: List<(List<Step>, u8)>,
) {
  var job = new_job(), pixels = new_screen(), started = List<Command>(), spent = 0
  for (steps, allowance) in turns {
    commands = commands_for(steps)
    spent += checked_run(edit job, commands, edit pixels, allowance, words).spent

    // None of these is refused, so any unit beyond the price of the earlier ones started another.
    while model.price(area, started, words) < spent { started.push(commands[started.size]) }
  }

  spent += checked_run(edit job, [], edit pixels, unlimited, words).spent
  expect (pixels, job.completed) == model.draw(new_screen(), screen_width, area, started, words)
  expect spent == model.price(area, started, words)
}
