// Which of a source's columns is under the center of each of its destination's, and likewise for
// rows.
import ./meaning { stretched }

// A width or a height that isn't empty.
pub type Length = Int where 0 < it < 1 << 31

// Takes an index in the destination, and returns the one in the source.
pub inline fn under_center(index: Int, source_size: Length, area_size: Length) -> Int {
  proved require 0 <= index < area_size
  claim result == stretched(index, source_size, area_size) and 0 <= result < source_size

  (2 * index + 1) * source_size / (2 * area_size)
}

// Follows under_center along a row, with no division for each pixel. The exact center is at
// element + fraction / length, and a step adds whole_step + fraction_step / length. An Edge would
// do too, but it's priced for lines, and its setup takes 128 bits.
//
// It counts elements from the start of the data, and not columns from the start of the row. So the
// guard on each read also shows that the next step can't overflow. Otherwise a program that adds
// the package may keep a second guard on each pixel.
pub type Scan {
  pub readonly element: Int,
  fraction: Part,
  whole_step: Part,
  fraction_step: Part,
  length: Part,
} where fraction < length, fraction_step < length

type Part = Int where 0 <= it < 1 << 32

// Starts at the destination's column index, in the source's row that begins at element row_start.
pub inline fn Scan.new(row_start: Int, index: Int, source_size: Length, area_size: Length) -> Scan {
  proved require 0 <= index < area_size
  proved require 0 <= row_start < 1 << 62
  claim result.is_at(row_start, index, source_size, area_size)

  (center, length) = ((2 * index + 1) * source_size, 2 * area_size)
  Scan {
    element: row_start + center / length,
    fraction: center % length,
    whole_step: 2 * source_size / length,
    fraction_step: 2 * source_size % length,
    length,
  }
}

pub inline fn Scan.step(edit self) {
  proved require @element < 1 << 62

  fraction = @fraction + @fraction_step
  carries = fraction >= @length
  @element += @whole_step + Int(carries)
  @fraction = if carries { fraction - @length } else { fraction }
}

pub spec fn Scan.is_at(self, row_start: Int, index: Int, source_size: Int, area_size: Int) -> Bool {
  @length == 2 * area_size
    and (@element - row_start) * @length + @fraction == (2 * index + 1) * source_size
    and @whole_step * @length + @fraction_step == 2 * source_size
}
