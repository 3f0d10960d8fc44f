// Why a triangle's rows have just the pixels whose centers are inside it.
part of triangle

proof fn stays_between_corners(p: Point, q: Point, r: Point, x: Int, y: Int) {
  claim if triangle_covers(p, q, r, x, y) { min(p.x, min(q.x, r.x)) <= x < max(p.x, max(q.x, r.x)) }

  crosses_between_ends(p, q, x, y)
  crosses_between_ends(q, r, x, y)
  crosses_between_ends(r, p, x, y)
}

proof fn crosses_between_ends(one: Point, other: Point, x: Int, y: Int) {
  claim if x < min(one.x, other.x) { not passes_left(one, other, x, y) }
  claim if x >= max(one.x, other.x) {
    passes_left(one, other, x, y) == (min(one.y, other.y) <= y < max(one.y, other.y))
  }
}

// An edge that joins a side at row start has the first column that the side passes to the left of.
proof fn follows_the_side(track: Track, from: Point, to: Point, start: Int, x: Int, y: Int) {
  spec shift = Int(to.x) - from.x
  spec length = Int(to.y) - from.y
  spec exact = from.x * length + shift * (start - from.y) + ((shift + length - 1) >> 1)

  require from.y <= start <= y < to.y, track.follows(exact, shift, length)

  claim passes_left(from, to, x, y) == (track.position_after(y - start) <= x)

  stays_exact(track, exact, shift, length, y - start)
}
