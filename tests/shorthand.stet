// Short ways to write commands. It isn't a .tests file, since the programs in bench/ use it too.
import pausedraw { Point, Rect, Source }

pub const lowest = i32.min_value()
pub const highest = i32.max_value()
pub const unlimited = 1 << 56

pub fn point(x: Int, y: Int) -> Point { Point { x: i32(x), y: i32(y) } }

pub fn rect(x: Int, y: Int, width: Int, height: Int) -> Rect {
  Rect { x: i32(x), y: i32(y), width: i32(width), height: i32(height) }
}

pub fn source(start: Int, stride: Int, width: Int, height: Int) -> Source {
  Source { start: i32(start), stride: i32(stride), width: i32(width), height: i32(height) }
}
