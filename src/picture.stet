// Opaque bitmaps, with a byte each for a pixel's red, green and blue.

import ./geometry { Pixels, Point, Rect }

pub const channels = 3

pub data Rgb<T> { red: T, green: T, blue: T }
pub type Color = Rgb<u8>

// One channel of one pixel. Claims use this to speak of every level of a picture.
pub spec data Subpixel { x: Int, y: Int, channel: Int }

pub spec fn Subpixel.is_in(self, part: Rect) -> Bool {
  part.has_pixel(@x, @y) and 0 <= @channel < channels
}

// The same subpixel, as a picture whose corner is at x, y would name it.
pub spec fn Subpixel.relative_to(self, x: Int, y: Int) -> Subpixel {
  Subpixel { x: @x - x, y: @y - y, channel: @channel }
}

// The subpixel that's so many levels along a row from the start of the pixel at x, y.
pub spec fn along_row(x: Int, y: Int, levels: Int) -> Subpixel {
  Subpixel { x: x + levels / channels, y, channel: levels % channels }
}

// Where it is among the levels of a picture of that width.
pub spec fn Subpixel.index(self, width: Int) -> Int {
  opaque
  (@y * width + @x) * channels + @channel
}

// The levels run left to right and then top to bottom, with no padding between rows.
pub type Picture {
  pub readonly width: Pixels,
  pub readonly height: Pixels,
  pub readonly levels: List<u8>,
} where levels.size == width * height * channels

pub data WrongByteCount { expected: Int, given: Int }

pub WrongByteCount is Shown {
  fn text(self) -> Text {
    "a bitmap of that size needs {@expected} bytes, and not {@given}"
  }
}

pub fn Picture.from_rgb(width: Pixels, height: Pixels, take levels: List<u8>) -> Picture
    fails WrongByteCount {
  expected = width * height * channels
  if levels.size != expected { fail WrongByteCount { expected, given: levels.size } }
  Picture { width, height, levels }
}

pub fn Picture.filled(width: Pixels, height: Pixels, color: Color) -> Picture {
  claim result.width == width and result.height == height

  pixel = [color.red, color.green, color.blue]
  levels = List.filled_by(width * height * channels, at => pixel[at % channels])
  Picture { width, height, levels }
}

pub fn Picture.bounds(self) -> Rect { Rect { x: 0, y: 0, width: @width, height: @height } }

pub spec fn Picture.has(self, spot: Subpixel) -> Bool {
  0 <= spot.x < @width and 0 <= spot.y < @height and 0 <= spot.channel < channels
}

pub spec fn Picture.level(self, spot: Subpixel) -> u8 { @levels.get(spot.index(@width)) else 0 }

// Returns none for a pixel that's outside the picture.
pub fn Picture.color_at(self, x: Int, y: Int) -> Color? {
  claim (result is not none) == @bounds().has_pixel(x, y)
  claim if result is some(color) {
    color.red == @level(Subpixel { x, y, channel: 0 })
      and color.green == @level(Subpixel { x, y, channel: 1 })
      and color.blue == @level(Subpixel { x, y, channel: 2 })
  }

  if not (0 <= x < @width and 0 <= y < @height) { return none }
  at = @offset(x, y)
  Color { red: @levels[at], green: @levels[at + 1], blue: @levels[at + 2] }
}

// Where a pixel's red level is in `levels`, or where its row ends if x is the width.
pub fn Picture.offset(self, x: Pixels, y: Pixels) -> Int {
  require x <= @width, y < @height

  (y * @width + x) * channels
}

// The levels of `width` pixels in a row, from the one at x, y.
pub fn Picture.row(self, x: Pixels, y: Pixels, width: Pixels) -> [u8] {
  require x + width <= @width, y < @height
  claim result.size == width * channels
  claim every at, level in result {
    @has(along_row(x, y, at)) and level == @level(along_row(x, y, at))
  }

  @levels[@offset(x, y)..][..width * channels]
}

pub fn Picture.cropped(self, part: Rect) -> Picture {
  require @bounds().contains(part)
  claim result.width == part.width and result.height == part.height
  claim every spot: Subpixel {
    if spot.is_in(part) {
      result.level(spot.relative_to(part.x, part.y)) == @level(spot)
    }
  }

  var levels = List<u8>()
  levels.reserve(part.width * part.height * channels)
  for y in part.y..part.bottom() {
    invariant levels.size == (y - part.y) * part.width * channels
    invariant every spot: Subpixel {
      if spot.is_in(part) and spot.y < y {
        levels.get(spot.relative_to(part.x, part.y).index(part.width)) == @level(spot)
      }
    }

    levels.extend(@row(part.x, y, part.width))
  }

  Picture { width: part.width, height: part.height, levels }
}

// Lets `change` edit each row of a part of the picture, and tells it the row's y.
pub inline fn Picture.edit_rows(edit self, part: Rect, change: fn(Int, edit [u8])) {
  require @bounds().contains(part)

  for y in part.y..part.bottom() {
    start = @offset(part.x, y)
    change(y, edit @levels[start..start + part.width * channels])
  }
}

// What a subpixel's level would be with another picture drawn over this one.
pub spec fn Picture.level_with(self, picture: Picture, at: Point, spot: Subpixel) -> u8 {
  source = spot.relative_to(at.x, at.y)
  if picture.has(source) { picture.level(source) } else { @level(spot) }
}

// Whether drawing a picture on the screen would change nothing in a part that it covers.
pub fn already_shows(screen: Picture, part: Rect, picture: Picture, at: Point) -> Bool {
  proved require screen.bounds().contains(part) and picture.bounds().moved_to(at).contains(part)
  claim result == every spot: Subpixel {
    if spot.is_in(part) { screen.level(spot) == screen.level_with(picture, at, spot) }
  }

  for y in part.y..part.bottom() {
    invariant every spot: Subpixel {
      if spot.is_in(part) and spot.y < y {
        screen.level(spot) == screen.level_with(picture, at, spot)
      }
    }

    shown = screen.row(part.x, y, part.width)
    wanted = picture.row(part.x - at.x, y - at.y, part.width)

    if shown != wanted { return false }
  }

  true
}

// Draws a picture on the screen, but only in a part that it covers.
pub fn copy_part(edit screen: Picture, part: Rect, picture: Picture, at: Point) {
  require screen.bounds().contains(part) and picture.bounds().moved_to(at).contains(part)
  claim screen.bounds() == (old screen).bounds()
  claim is_copied_above(part.bottom(), screen, old screen, part, picture, at)

  spec before = screen
  screen.edit_rows(part, (y, edit levels) => {
    proof run_is_contiguous(before, part.x, y, part.width)
    levels.copy_from(picture.row(part.x - at.x, y - at.y, part.width))
  })
}

spec fn is_copied_above(
  y: Int,
  screen: Picture,
  before: Picture,
  part: Rect,
  picture: Picture,
  at: Point,
) -> Bool {
  every spot: Subpixel {
    is_done = spot.is_in(part) and spot.y < y
    if screen.has(spot) {
      screen.level(spot)
        == if is_done { before.level_with(picture, at, spot) } else { before.level(spot) }
    }
  }
}

// Every level belongs to a subpixel, so a claim about all the subpixels leaves none out.
pub spec fn subpixel_at(picture: Picture, index: Int) -> Subpixel {
  require 0 <= index < picture.levels.size
  claim picture.has(result) and result.index(picture.width) == index

  pixel = index / channels
  Subpixel { x: pixel % picture.width, y: pixel / picture.width, channel: index % channels }
}

pub proof fn index_is_in_range(picture: Picture, spot: Subpixel) {
  require picture.has(spot)
  claim 0 <= spot.index(picture.width) < picture.levels.size
}

// The levels of a run of pixels in one row are next to each other, with no others among them.
pub proof fn run_is_contiguous(picture: Picture, x: Pixels, y: Pixels, width: Int) {
  require 0 <= width, x + width <= picture.width, y < picture.height
  claim every spot: Subpixel {
    if picture.has(spot) {
      if spot.y == y {
        spot.index(picture.width) == picture.offset(x, y) + (spot.x - x) * channels + spot.channel
      } else {
        not (0 <= spot.index(picture.width) - picture.offset(x, y) < width * channels)
      }
    }
  }
}
