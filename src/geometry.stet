// Points and rectangles on a screen, whose top left pixel is at 0, 0.

// Display modes give their sizes in 16 bits.
pub const max_pixels = 65_535

// A position or a length.
pub type Pixels = Int where 0 <= it <= max_pixels

pub data Point { x: Pixels, y: Pixels }
pub data Rect { x: Pixels, y: Pixels, width: Pixels, height: Pixels }

// The first column and the first row that are past the rectangle.
pub fn Rect.right(self) -> Int { @x + @width }
pub fn Rect.bottom(self) -> Int { @y + @height }

pub fn Rect.corner(self) -> Point { Point { x: @x, y: @y } }

pub fn Rect.moved_to(self, corner: Point) -> Rect { Rect { ..self, x: corner.x, y: corner.y } }

pub spec fn Rect.has_pixel(self, x: Int, y: Int) -> Bool {
  @x <= x < @x + @width and @y <= y < @y + @height
}

pub fn Rect.contains(self, inner: Rect) -> Bool {
  claim if result {
    every x: Int, y: Int {
      if inner.has_pixel(x, y) { @has_pixel(x, y) }
    }
  }

  // It refuses nothing whose first and last pixels are inside.
  claim if @has_pixel(inner.x, inner.y)
      and @has_pixel(inner.x + inner.width - 1, inner.y + inner.height - 1) {
    result
  }

  @x <= inner.x and inner.right() <= @right() and @y <= inner.y and inner.bottom() <= @bottom()
}

// Whether the two share a pixel. Rectangles that only touch don't.
pub fn Rect.overlaps(self, other: Rect) -> Bool {
  spec first_x = max(@x, other.x)
  spec first_y = max(@y, other.y)

  claim if result {
    @has_pixel(first_x, first_y) and other.has_pixel(first_x, first_y)
  } else {
    every x: Int, y: Int { not (@has_pixel(x, y) and other.has_pixel(x, y)) }
  }

  max(@x, other.x) < min(@right(), other.right())
    and max(@y, other.y) < min(@bottom(), other.bottom())
}

// The pixels that the two share, if there are any.
pub fn Rect.intersection(self, other: Rect) -> Rect? {
  if not @overlaps(other) { return none }
  x = max(@x, other.x)
  y = max(@y, other.y)
  Rect { x, y, width: min(@right(), other.right()) - x, height: min(@bottom(), other.bottom()) - y }
}

// The rectangle with a margin on every side, as far as that stays within a limit.
pub fn Rect.grown(self, margin: Pixels, limit: Rect) -> Rect {
  require limit.contains(self)
  claim result.contains(self) and limit.contains(result)

  x = max(@x - margin, limit.x)
  y = max(@y - margin, limit.y)
  right = min(@right() + margin, limit.right())
  bottom = min(@bottom() + margin, limit.bottom())
  Rect { x, y, width: right - x, height: bottom - y }
}

// The smallest rectangle that contains both.
pub fn Rect.union(self, other: Rect) -> Rect {
  require max(@right(), other.right()) <= max_pixels, max(@bottom(), other.bottom()) <= max_pixels
  claim result.contains(self) and result.contains(other)

  x = min(@x, other.x)
  y = min(@y, other.y)
  Rect { x, y, width: max(@right(), other.right()) - x, height: max(@bottom(), other.bottom()) - y }
}
