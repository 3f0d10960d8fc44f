import pausedraw { Command, command_cost, row_cost }
import ./helpers {
  expect_model, expect_model_at_every_pause, far_points, new_job, new_screen, picture,
}
import ./shorthand { highest, lowest, point, rect, unlimited }

test "a triangle covers the pixels whose centers are inside it" {
  expect picture(6, 4, [:triangle(point(3, 0), point(6, 4), point(0, 4), 1)]) == [
    "......",
    "..11..",
    ".1111.",
    "111111",
  ]
}

test "a center on a shared edge belongs to the triangle on its right" {
  left = Command.triangle(point(0, 0), point(3, 3), point(0, 3), 1)
  right = Command.triangle(point(0, 0), point(3, 0), point(3, 3), 2)
  expect picture(3, 3, each([left, right], [right, left])) == ["222", "122", "112"]
}

type Inside = Int where 0 <= it <= 9

test "a fan of triangles has no gap and no overlap" (x: Inside, y: Inside, is_huge: Bool) {
  (low, high): (Int, Int) = if is_huge { (lowest, highest) } else { (0, 9) }
  corners = [point(low, low), point(high, low), point(high, high), point(low, high)]
  parts = List.filled_by(4, i => picture(9, 9, [
    :triangle(point(x, y), corners[i], corners[(i + 1) % 4], 1),
  ]))
  for at in 0..9 * 9 { expect parts.count(part => part[at / 9][at % 9] == '1') == 1 }
}

test "every triangle on a grid in and around a small window" {
  xs: List<Int> = [-2, 0, 1, 3, 6]
  ys: List<Int> = [-1, 0, 2, 5]
  points = xs.flat_map(x => ys.map(y => point(x, y)))
  for a in points {
    for b in points {
      for c in points {
        expect_model([:triangle(a, b, c, 1)], window: rect(5, 5, 4, 3))
      }
    }
  }
}

test "triangles between the ends of the range" {
  points = far_points()
  for i, a in points {
    for b in points[i..] {
      for c in points { expect_model([:triangle(a, b, c, 1)]) }
    }
  }
}

test "a triangle can pause anywhere" {
  expect_model_at_every_pause([
    :triangle(point(4, -3), point(14, 4), point(-2, 12), 1),
    :triangle(point(lowest, lowest), point(highest, highest), point(lowest, 5), 2),
  ])
}

test "an enormous triangle costs only what's visible" {
  var job = new_job(), pixels = new_screen()
  enormous = Command.triangle(point(lowest, lowest), point(highest, lowest), point(0, highest), 1)
  expect job.run([enormous], edit pixels, unlimited).spent == command_cost + 9 * (row_cost + 11)
}
