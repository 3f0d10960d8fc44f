// Generated lists of every kind of command. Plain generated coordinates nearly always miss a small
// window, so these aim at one that's w by h, and at a margin of mx columns and my rows around it.
import pausedraw { Color, Command, Point, Rect, Source }
import ./shorthand { highest, point, rect, source }

pub type UpTo<limit> = Int where 0 <= it <= limit
type Near<size, margin> = Int where -margin <= it <= size + margin

data Spot<w, h, mx, my> { x: Near<w, mx>, y: Near<h, my> }

// A chord runs from far away, through a spot, to as far away on the other side.
type Reach = Int where -highest + 250 <= it <= highest - 250

data Chord<w, h, mx, my> {
  through: Spot<w, h, mx, my>,
  dx: Reach,
  dy: Reach,
  skew: Spot<w, h, mx, my>,
}

// A source, which is read as an image or as a stencil.
type Stride = Int where -10 <= it <= 10
data Patch<w, h> { start: UpTo<9>, stride: Stride, width: UpTo<w>, height: UpTo<h> }

// One side of a picture's destination. A huge one begins far outside the window.
type Far = Int where 0 <= it <= highest - 100
type Stretch<size> = direct | to(UpTo<size>) | huge(Far, Far)

pub type Step<w, h, mx, my> =
  | fill(Spot<w, h, mx, my>, UpTo<w>, UpTo<h>)
  | copy(UpTo<w>, UpTo<h>, UpTo<w>, UpTo<h>, Spot<w, h, mx, my>)
  | line(Spot<w, h, mx, my>, Spot<w, h, mx, my>)
  | long_line(Chord<w, h, mx, my>)
  | triangle(Spot<w, h, mx, my>, Spot<w, h, mx, my>, Spot<w, h, mx, my>)
  | huge_triangle(Chord<w, h, mx, my>, Point)
  | image(Patch<w, h>, Spot<w, h, mx, my>, Stretch<w>, Stretch<h>)
  | stencil(Patch<w, h>, Spot<w, h, mx, my>, Stretch<w>, Stretch<h>, Color?)

// Each command has its index as its color. None is refused in a window of w by h, if the data is
// `words`.
pub fn commands_for<w, h, mx, my>(steps: [Step<w, h, mx, my>]) -> List<Command> {
  List.filled_by(steps.size, i => steps[i].command(u32(i)))
}

pub fn made_up_data(size: Size, seed: u32) -> List<u32> {
  List.filled_by(size, i => u32.wrap(seed + i) *% 0x9e3779b1)
}

// It's enough for any patch in the tests' windows.
pub const words: List<u32> = made_up_data(210, seed: 1)

fn Step.command(self, color: Color) -> Command {
  match self {
    :fill(at, width, height) => :fill(rect(at.x, at.y, width, height), color)
    :copy(x, y, width, height, to) =>
      :copy(rect(x, y, min(width, w - x), min(height, h - y)), to.point())
    :line(a, b) => :line(a.point(), b.point(), color)
    :long_line(chord) => :line(chord.start(), chord.end(), color)
    :triangle(a, b, c) => :triangle(a.point(), b.point(), c.point(), color)
    :huge_triangle(chord, corner) => :triangle(chord.start(), corner, chord.end(), color)
    :image(patch, at, across, down) => :image(patch.source(), patch.area(at.point(), across, down))
    :stencil(patch, at, across, down, background) =>
      :stencil(patch.source(), patch.area(at.point(), across, down), color, background)
  }
}

fn Spot.point(self) -> Point { point(@x, @y) }

fn Chord.start(self) -> Point { point(@through.x - @dx, @through.y - @dy) }

fn Chord.end(self) -> Point {
  point(@through.x + @dx + @skew.x, @through.y + @dy + @skew.y)
}

fn Patch.source(self) -> Source { source(80 + @start, @stride, @width, @height) }

fn Patch.area(self, at: Point, across: Stretch<w>, down: Stretch<h>) -> Rect {
  (x, width) = across.place(at.x, @width)
  (y, height) = down.place(at.y, @height)
  rect(x, y, width, height)
}

fn Stretch.place(self, at: Int, source_size: Int) -> (Int, Int) {
  match self {
    :direct => (at, source_size)
    :to(length) => (at, length)
    :huge(before, after) => (at - before, min(before + after, highest))
  }
}
