// What a client may ask for. Every value of these types is safe to run, or else is refused.

// A position in the client's window, whose top left is (0, 0). y grows downward.
pub data Point { x: i32, y: i32 }

// The pixels from (x, y) up to, but not including, (x + width, y + height).
pub data Rect { x: i32, y: i32, width: i32, height: i32 }

// Where a picture is in the client's data. Its column c of row r is element start + r * stride + c.
// The stride may be zero or negative.
pub data Source { start: i32, stride: i32, width: i32, height: i32 }

// The package gives the bits no meaning, and never blends them.
pub type Color = u32

pub type Command =
  | fill(Rect, Color)

  // A line one pixel thick, which includes both of its ends.
  | line(Point, Point, Color)

  // Covers the pixels whose centers are inside it. The corners may come in any order.
  | triangle(Point, Point, Point, Color)

  // Copies a rectangle so that its top left lands on the point. The two places may overlap.
  | copy(Rect, Point)

  // Stretches the source over the rectangle. An element is a word of the data, which is its color.
  | image(Source, Rect)

  // Like an image, but an element is a bit, counted from each word's least significant. A 1 draws
  // the first color. A 0 draws the background, or leaves the pixel alone if there's none.
  | stencil(Source, Rect, Color, Color?)

// Why a command was refused.
pub type Problem = negative_size | source_outside | outside_data

Problem is Shown {
  fn text(self) -> Text {
    match self {
      :negative_size => "a rectangle's width or height is negative"
      :source_outside => "a copy's source isn't within the window"
      :outside_data => "a picture's source isn't within the data"
    }
  }
}

pub fn Rect.right(self) -> Int { Int(@x) + @width }

pub fn Rect.bottom(self) -> Int { Int(@y) + @height }

pub fn Rect.has_negative_size(self) -> Bool { @width < 0 or @height < 0 }

pub fn Rect.is_empty(self) -> Bool { @width == 0 or @height == 0 }

pub fn Rect.is_within(self, width: Int, height: Int) -> Bool {
  @x >= 0 and @y >= 0 and @right() <= width and @bottom() <= height
}
