// Which of a source's columns is under the center of each of its destination's, and likewise for
// rows.
import ./meaning { stretched }

// A width or a height that isn't empty.
pub type Length = Int where 0 < it < 1 << 31

// Takes an index in the destination, and returns the one in the source.
pub inline fn under_center(index: Int, source_size: Length, area_size: Length) -> Int {
  proved require 0 <= index < area_size
  claim result == stretched(index, source_size, area_size) and 0 <= result < source_size

  (2 * index + 1) * source_size / (2 * area_size)
}

// Follows under_center along a row, with no division for each pixel. The exact center is at
// column + fraction / length, and a step adds whole_step + fraction_step / length. An Edge would do
// too, but it's priced for lines, and its setup takes 128 bits.
pub type Scan {
  pub readonly column: Int,
  fraction: Part,
  whole_step: Part,
  fraction_step: Part,
  length: Part,
} where fraction < length, fraction_step < length

type Part = Int where 0 <= it < 1 << 32

pub inline fn Scan.new(index: Int, source_size: Length, area_size: Length) -> Scan {
  proved require 0 <= index < area_size
  claim result.is_at(index, source_size, area_size)

  (center, length) = ((2 * index + 1) * source_size, 2 * area_size)
  Scan {
    column: center / length,
    fraction: center % length,
    whole_step: 2 * source_size / length,
    fraction_step: 2 * source_size % length,
    length,
  }
}

pub inline fn Scan.step(edit self) {
  proved require @column < 1 << 31

  fraction = @fraction + @fraction_step
  carries = fraction >= @length
  @column += @whole_step + Int(carries)
  @fraction = if carries { fraction - @length } else { fraction }
}

pub spec fn Scan.is_at(self, index: Int, source_size: Int, area_size: Int) -> Bool {
  @length == 2 * area_size
    and @column * @length + @fraction == (2 * index + 1) * source_size
    and @whole_step * @length + @fraction_step == 2 * source_size
}
