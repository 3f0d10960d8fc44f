// Commands of every kind, for the programs whose instructions are counted.
import pausedraw { Command, Extent }
import /tests/shorthand { highest, lowest, point, rect, source }

// The pictures that aren't refused need up to this many words.
pub const data_size = 1_000_000

// Each is repeated to make a list.
pub fn hostile_commands(width: Extent, height: Extent) -> List<(Text, Command)> {
  (far, corner) = (point(lowest, lowest), point(highest, highest))
  (whole, huge) =
    (rect(0, 0, width, height), rect(-1_000_000_000, -1_000_000_000, highest, highest))
  (photo, vast) = (source(0, width, width, height), source(0, 0, data_size, highest))
  [
    ("huge fills", :fill(rect(-1000, -1000, highest, highest), 1)),
    ("fills in the blank color", :fill(rect(0, 0, width, height), 0)),
    ("thin fills", :fill(rect(1, -1000, 1, highest), 1)),
    ("empty fills", :fill(rect(0, 0, 0, highest), 1)),
    ("refused fills", :fill(rect(0, 0, -1, highest), 1)),
    ("copies down and right", :copy(rect(0, 0, width, height), point(1, 1))),
    ("copies left", :copy(rect(0, 0, width, height), point(-1, 0))),
    ("copies in place", :copy(rect(0, 0, width, height), point(0, 0))),
    ("thin copies", :copy(rect(0, 0, 1, height), point(1, 0))),
    ("hidden copies", :copy(rect(0, 0, width, height), far)),
    ("diagonal lines", :line(far, corner, 1)),
    ("flat lines", :line(point(lowest, 0), point(highest, 2), 1)),
    ("steep lines", :line(point(2, lowest), point(0, highest), 1)),
    ("lines that enter late", :line(point(0, -100_000), point(width * 2, 100_000), 1)),
    ("lines that miss", :line(point(lowest, 5), point(5, lowest), 1)),
    ("huge triangles", :triangle(far, corner, point(highest, lowest), 1)),
    ("thin triangles", :triangle(point(1, lowest), point(3, lowest), point(1, highest), 1)),
    ("triangles with empty rows", :triangle(far, point(lowest, 1), point(1, highest), 1)),
    ("triangles of two rows", :triangle(far, point(1, 1), point(lowest, 2), 1)),
    ("hidden triangles", :triangle(far, point(highest, lowest), point(0, 0), 1)),
    ("full images", :image(photo, whole)),
    ("thin images", :image(source(data_size - 1, -3, 1, height), rect(1, 0, 1, height))),
    ("huge images", :image(source(0, 3, 3, 3), huge)),
    ("shrunk images", :image(vast, whole)),
    ("thin shrunk images", :image(vast, rect(1, 0, 1, highest))),
    ("hidden images", :image(vast, rect(lowest, lowest, highest, highest))),
    ("refused images", :image(source(0, 1, 1, highest), whole)),
    ("full stencils", :stencil(photo, whole, 1, none)),
    ("huge stencils", :stencil(source(30, 3, 3, 3), huge, 1, 2)),
    ("shrunk stencils", :stencil(source(0, 0, 32 * data_size, highest), whole, 1, 2)),
    ("thin stencils", :stencil(vast, rect(1, 0, 1, highest), 1, none)),
    ("empty stencils", :stencil(source(0, 0, 0, highest), whole, 1, none)),
  ]
}
