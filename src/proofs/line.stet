// Why a clipped line has the same pixels as the whole one. Throughout, x is the longer axis.
part of line

// An edge as it would be stepped from its very start.
spec data Ramp { origin: Int, shift: Int, length: Int, bias: Int }

// Its exact position after that many steps, times its length.
spec fn Ramp.exact(self, steps: Int) -> Int { @origin * @length + @shift * steps + @bias }

spec fn Ramp.is_at(self, position: Int, steps: Int) -> Bool {
  0 <= @exact(steps) - position * @length < @length
}

// Whether that's the first step at which it isn't short of the range 0..size.
spec fn Ramp.enters_after(self, steps: Int, size: Int) -> Bool {
  steps >= 0
    and if @origin < 0 {
      @shift > 0 and @exact(steps - 1) < 0 <= @exact(steps)
    } else if @origin >= size {
      @shift < 0 and @exact(steps) < size * @length <= @exact(steps - 1)
    } else {
      steps == 0
    }
}

// Whether a line that's stepped from first to last, with no clipping, comes to this pixel.
spec fn steps_to(first: Point, last: Point, x: Int, y: Int) -> Bool {
  length = max(Int(last.x) - first.x, 1)
  ramp = Ramp { origin: first.y, shift: Int(last.y) - first.y, length, bias: length / 2 }
  first.x <= x <= last.x and ramp.is_at(y, x - first.x)
}

proof fn rounds_to_nearest(a: Point, b: Point, first: Point, last: Point, x: Int, y: Int) {
  require (Int(b.y) - a.y).abs() <= (Int(b.x) - a.x).abs()
  require (first, last) == if a.x <= b.x { (a, b) } else { (b, a) }
  claim is_nearest(Int(b.x) - a.x, Int(b.y) - a.y, x - a.x, y - a.y) == steps_to(first, last, x, y)
  claim if steps_to(first, last, x, y) { min(first.y, last.y) <= y <= max(first.y, last.y) }
}

// A track that joins the ramp once it has entered the range misses none of its later positions
// there, although it stops as soon as it's out of the range.
proof fn reaches_the_rest(
  track: Track,
  ramp: Ramp,
  size: Int,
  hidden: Int,
  skipped: Int,
  steps: Int,
  position: Int,
) {
  require ramp.enters_after(hidden, size), 0 <= ramp.bias < ramp.length
  require track.follows(ramp.exact(skipped), ramp.shift, ramp.length)
  require hidden <= skipped <= steps, 0 <= position < size
  claim track.reaches(position, steps - skipped, size) == ramp.is_at(position, steps)

  stays_exact(track, ramp.exact(skipped), ramp.shift, ramp.length, steps - skipped)
  never_turns(track, position, steps - skipped, size)
}
