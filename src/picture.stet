// What an image or a stencil shows, and where. This is the only module that indexes the client's
// data.
import ./commands { Color, Problem, Rect, Source }
import ./meaning {
  bit_of, element, element_under, image_color, same_words, same_words_of_bits, source_is_within,
  stencil_color,
}
import ./scale { Scan, under_center }
import ./window { Extent }
import ./work { sampled_pixel_cost }

// What a source's elements are: words that are colors, or bits that pick a color or a background.
pub type Ink = words | bits(Color, Color?)

// A source that's stretched over an area of the window. None of its numbers are clipped.
pub data Picture { source: Source, area: Rect, ink: Ink }

pub fn Picture.image(source: Source, area: Rect) -> Picture {
  Picture { source, area, ink: :words }
}

pub fn Picture.stencil(source: Source, area: Rect, color: Color, background: Color?) -> Picture {
  Picture { source, area, ink: :bits(color, background) }
}

// Returns why it can't be drawn from data of this many words, if it can't.
pub fn Picture.problem(self, data_size: Size) -> Problem? {
  if @source.width < 0 or @source.height < 0 or @area.has_negative_size() { return :negative_size }
  if @is_within(data_size) { none } else { :outside_data }
}

pub fn Picture.is_empty(self) -> Bool {
  claim result == @spec_is_empty()

  @source.width <= 0 or @source.height <= 0 or @area.is_empty()
}

// Its twin, for a `proved require` or a `fits`. If one of those called an ordinary function, a
// server couldn't be released with `must not panic`. The other spec_ functions are here for the
// same reason.
pub spec fn Picture.spec_is_empty(self) -> Bool {
  @source.width <= 0 or @source.height <= 0 or @area.width == 0 or @area.height == 0
}

// Whether data of this many words holds the whole source, even what isn't shown. An empty picture
// needs none.
pub fn Picture.is_within(self, data_size: Size) -> Bool {
  claim result == @spec_is_within(data_size)

  if @is_empty() { return true }

  // The stride may be negative, so either the first row or the last may come first in the data.
  (first_row, last_row) = (row_start(@source, 0), row_start(@source, Int(@source.height) - 1))
  min(first_row, last_row) >= 0
    and max(first_row, last_row) + @source.width <= @elements_in(data_size)
}

// Its twin, for a `proved require`.
pub spec fn Picture.spec_is_within(self, data_size: Int) -> Bool {
  elements = if @ink is :words { data_size } else { 32 * data_size }
  @spec_is_empty() or source_is_within(@source, elements)
}

fn Picture.elements_in(self, data_size: Size) -> Int {
  match @ink {
    :words => data_size
    :bits(_, _) => data_size * 32
  }
}

// Whether each of its rows is just a run of the data's words. Other pixels cost more.
fn Picture.is_direct(self) -> Bool { @ink is :words and @source.width == @area.width }

pub fn Picture.cost_of(self, count: Extent) -> Size {
  claim result == @spec_cost_of(count)

  if @is_direct() { count } else { count * sampled_pixel_cost }
}

// Its twin, for a `proved require`.
pub spec fn Picture.spec_cost_of(self, count: Int) -> Int {
  if @ink is :words and @source.width == @area.width { count } else { count * sampled_pixel_cost }
}

// How many of its pixels these units pay for.
pub fn Picture.pixels_for(self, units: Size) -> Size {
  if @is_direct() { units } else { units / sampled_pixel_cost }
}

// Draws on a run of the window's pixels, which starts at (x, y).
pub inline fn Picture.paint(self, edit run: [Color], data: [u32], x: Int, y: Int) {
  proved require @has_run(x, y, run.size) and @spec_is_within(data.size)
  claim @has_painted(run.size, old run, run, data, x, y)

  row = under_center(y - @area.y, @source.height, @area.height)
  first = x - @area.x
  if @is_direct() {
    run.copy_from(words_at(@source, data, first, row, run.size))
    return
  }

  start = row_start(@source, row)
  var scan = Scan.new(start, first, @source.width, @area.width)
  match @ink {
    :words => for k in 0..run.size {
      invariant scan.is_at(start, first + k, @source.width, @area.width)

      // The first k pixels are drawn, and the rest are as they were.
      invariant @has_painted(k, old run, run, data, x, y)

      // This step makes the proof quick and steady.
      prove element_under(@source, @area, x + k, y) == scan.element

      run[k] = word_at(@source, data, scan.element, row)
      scan.step()
    }
    :bits(color, background) => for k in 0..run.size {
      invariant scan.is_at(start, first + k, @source.width, @area.width)

      // The first k pixels are drawn, and the rest are as they were.
      invariant @has_painted(k, old run, run, data, x, y)

      prove element_under(@source, @area, x + k, y) == scan.element

      // Both colors are at hand before the bit is tested, so that there's no branch to mispredict.
      other = background else run[k]
      run[k] = if bit_at(@source, data, scan.element, row) { color } else { other }
      scan.step()
    }
  }
}

// Only these functions read the data, and they can only be asked for the source's own elements.
inline fn words_at(source: Source, data: [u32], column: Int, row: Int, count: Size) -> [u32] {
  proved require 0 <= column < source.width and column + count <= source.width
  proved require 0 <= row < source.height and source_is_within(source, data.size)

  first = row_start(source, row) + column
  data[first..first + count]
}

inline fn word_at(source: Source, data: [u32], word: Int, row: Int) -> u32 {
  proved require is_in_row(source, word, row)
  proved require source_is_within(source, data.size)

  data[word]
}

inline fn bit_at(source: Source, data: [u32], bit: Int, row: Int) -> Bool {
  proved require is_in_row(source, bit, row)
  proved require source_is_within(source, data.size * 32)
  claim bit_of(data, bit) == result

  ((data[bit >> 5] >> (bit & 31)) & 1) == 1
}

inline fn row_start(source: Source, row: Int) -> Int {
  proved require 0 <= row < source.height

  source.start + row * source.stride
}

// Whether the data's element n is in this row of the source.
spec fn is_in_row(source: Source, n: Int, row: Int) -> Bool {
  0 <= row < source.height and 0 <= n - element(source, 0, row) < source.width
}

// Whether it covers (x, y), and count pixels from there on.
pub spec fn Picture.has_run(self, x: Int, y: Int, count: Int) -> Bool {
  not @spec_is_empty()
    and @area.x <= x < @area.x + @area.width
    and x + count <= @area.x + @area.width
    and @area.y <= y < @area.y + @area.height
}

// The color that it gives a pixel of the window, or none if it leaves that pixel alone.
pub spec fn Picture.color_at(self, data: [u32], x: Int, y: Int) -> Color? {
  match @ink {
    :words => image_color(@source, @area, data, x, y)
    :bits(color, background) => stencil_color(@source, @area, color, background, data, x, y)
  }
}

// Whether the first count pixels of a run at (x, y) have been drawn, and the rest left alone.
spec fn Picture.has_painted(
  self,
  count: Int,
  before: [Color],
  after: [Color],
  data: [u32],
  x: Int,
  y: Int,
) -> Bool {
  after.size == before.size and every k in 0..before.size {
    after[k] == if k < count { @color_at(data, x + k, y) else before[k] } else { before[k] }
  }
}

// Whether two lists of data are the same in each word that holds any of its source.
pub spec fn Picture.same_source(self, a: [u32], b: [u32]) -> Bool {
  match @ink {
    :words => same_words(@source, a, b)
    :bits(_, _) => same_words_of_bits(@source, a, b)
  }
}

pub proof fn picture_ignores_other_words(picture: Picture, a: [u32], b: [u32]) {
  require picture.same_source(a, b)
  claim every y: Int {
    every x: Int { picture.color_at(a, x, y) == picture.color_at(b, x, y) }
  }
}
