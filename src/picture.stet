// Opaque bitmaps, with a byte each for a pixel's red, green and blue.

import ./geometry { Pixels, Point, Rect }

pub const channels = 3

pub data Rgb<T> { red: T, green: T, blue: T }
pub type Color = Rgb<u8>

// The levels run left to right and then top to bottom, with no padding between rows.
pub type Picture {
  pub readonly width: Pixels,
  pub readonly height: Pixels,
  pub readonly levels: List<u8>,
} where levels.size == width * height * channels

pub data WrongByteCount { expected: Int, given: Int }

pub WrongByteCount is Shown {
  fn text(self) -> Text {
    "a bitmap of that size needs {@expected} bytes, and not {@given}"
  }
}

pub fn Picture.from_rgb(width: Pixels, height: Pixels, take levels: List<u8>) -> Picture
    fails WrongByteCount {
  expected = width * height * channels
  if levels.size != expected { fail WrongByteCount { expected, given: levels.size } }
  Picture { width, height, levels }
}

pub fn Picture.filled(width: Pixels, height: Pixels, color: Color) -> Picture {
  pixel = [color.red, color.green, color.blue]
  levels = List.filled_by(width * height * channels, at => pixel[at % channels])
  Picture { width, height, levels }
}

pub fn Picture.bounds(self) -> Rect { Rect { x: 0, y: 0, width: @width, height: @height } }

// Returns none for a pixel that's outside the picture.
pub fn Picture.color_at(self, x: Int, y: Int) -> Color? {
  if not (0 <= x < @width and 0 <= y < @height) { return none }
  at = @offset(x, y)
  Color { red: @levels[at], green: @levels[at + 1], blue: @levels[at + 2] }
}

// Where a pixel's red level is in `levels`.
pub fn Picture.offset(self, x: Pixels, y: Pixels) -> Int { (y * @width + x) * channels }

// The levels of `width` pixels in a row, from the one at x, y.
pub fn Picture.row(self, x: Pixels, y: Pixels, width: Pixels) -> [u8] {
  @levels[@offset(x, y)..][..width * channels]
}

pub fn Picture.cropped(self, part: Rect) -> Picture {
  require @bounds().contains(part)

  var levels = List<u8>()
  levels.reserve(part.width * part.height * channels)
  for y in part.y..part.bottom() { levels.extend(@row(part.x, y, part.width)) }
  Picture { width: part.width, height: part.height, levels }
}

// Lets `change` edit each row of a part of the picture, and tells it the row's y.
pub fn Picture.edit_rows(edit self, part: Rect, change: fn(Int, edit [u8])) {
  require @bounds().contains(part)

  for y in part.y..part.bottom() {
    start = @offset(part.x, y)
    change(y, edit @levels[start..start + part.width * channels])
  }
}
