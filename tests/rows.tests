// Where calls pause, in a window whose rows can cost more than the minimum allowance.
import pausedraw { Color, Command, Job, Point, Rect, Window }
import ./helpers { checked_run, point, rect, source }
import ./plain { PlainJob }

const screen_width = 106
const screen_height = 7
const wide = Rect { x: 3, y: 2, width: 100, height: 3 }

fn new_job() -> Job { Job.new(Window.new(screen_width, screen_height, wide)) }

fn new_screen() -> List<Color> {
  List.filled_by(screen_width * screen_height, i => u32(1000 + i))
}

type Column = Int where -20 <= it <= 120
type Row = Int where -2 <= it <= 4
type Width = Int where 0 <= it <= 100
type Height = Int where 0 <= it <= 3

data Spot { x: Column, y: Row }

type Step =
  | fill(Spot, Width, Height)
  | line(Spot, Spot)
  | triangle(Spot, Spot, Spot)
  | copy(Width, Height, Spot)
  | image(Spot, Width, Height)
  | stretched_image(Spot, Width, Height)
  | stencil(Spot, Width, Height, Color?)

fn Spot.point(self) -> Point { point(@x, @y) }

fn command_for(step: Step, color: Color) -> Command {
  match step {
    :fill(at, width, height) => :fill(rect(at.x, at.y, width, height), color)
    :line(a, b) => :line(a.point(), b.point(), color)
    :triangle(a, b, c) => :triangle(a.point(), b.point(), c.point(), color)
    :copy(width, height, to) => :copy(rect(100 - width, 3 - height, width, height), to.point())
    :image(at, width, height) => :image(source(0, 9, width, 3), rect(at.x, at.y, width, height))
    :stretched_image(at, width, height) =>
      :image(source(0, 7, 7, 2), rect(at.x, at.y, width, height))
    :stencil(at, width, height, background) =>
      :stencil(source(0, 50, 50, 3), rect(at.x, at.y, width, height), color, background)
  }
}

fn commands_for(steps: [Step]) -> List<Command> {
  List.filled_by(steps.size, i => command_for(steps[i], u32(i)))
}

// The dearest row costs 416.
type Allowance = Int where 0 <= it <= 500
data Turn { allowance: Allowance, has_data: Bool, seed: u32 }

fn Turn.data(self) -> List<u32> {
  List.filled_by(if @has_data { 120 } else { 0 }, i => u32.wrap((Int(@seed) + i) * 0x3779b1))
}

fn expect_plain_job(commands: [Command], turns: [Turn]) {
  var job = new_job(), pixels = new_screen()
  var plain = PlainJob { pixels: new_screen(), screen_width, window: wide }
  for turn in turns {
    report = checked_run(edit job, commands, edit pixels, turn.allowance, turn.data())
    expect report == plain.run(commands, turn.allowance, turn.data())
    expect pixels == plain.pixels and job.completed == plain.completed
  }
}

test "each call of any scene matches a job that takes one step at a time" (
  steps: List<Step>,
  turns: List<Turn>,
) {
  expect_plain_job(commands_for(steps), turns)
}
