// An element's bitmap, which may be partly clear, and how it's dimmed and drawn.

import ./geometry { Pixels, Point, Rect }
import ./layout { Percent, Place }
import ./picture { Color, Picture, WrongByteCount, channels }

// A pixel's opacity is repeated for each channel, so that loops can treat all subpixels alike.
pub type Sprite { pub readonly colors: Picture, pub readonly opacities: Picture }
  where colors.width == opacities.width and colors.height == opacities.height

// Each pixel has four bytes: red, green, blue, and an opacity that they aren't multiplied by.
pub fn Sprite.from_rgba(width: Pixels, height: Pixels, bytes: [u8]) -> Sprite fails WrongByteCount {
  expected = width * height * 4
  if bytes.size != expected { fail WrongByteCount { expected, given: bytes.size } }

  var colors = List<u8>(), opacities = List<u8>()
  for pixel in bytes.chunks(4) {
    colors.extend(pixel[..channels])
    opacities.grow_by(channels, pixel[channels])
  }

  Sprite {
    colors: Picture.from_rgb(width, height, colors),
    opacities: Picture.from_rgb(width, height, opacities),
  }
}

pub fn Sprite.opaque(take colors: Picture) -> Sprite {
  solid = Color { red: 255, green: 255, blue: 255 }
  Sprite { opacities: Picture.filled(colors.width, colors.height, solid), colors }
}

pub fn Sprite.bounds_at(self, corner: Point) -> Rect { @colors.bounds().moved_to(corner) }

// It rounds up, so that not even rounding takes a pixel below its element's minimum.
pub fn dimmed(level: u8, brightness: Percent) -> u8 {
  claim result <= level and Int(result) * 100 >= Int(level) * brightness

  u8((u16(level) * u16(brightness) + 99) / 100)
}

// The level that shows when a subpixel is drawn over another, rounded to the nearest.
pub fn blended(level: u8, opacity: u8, behind: u8) -> u8 {
  claim if opacity == 255 { result == level }
  claim if opacity == 0 { result == behind }

  u8((u16(level) * u16(opacity) + u16(behind) * u16(255 - opacity) + 127) / 255)
}

// Draws as much of a sprite as falls on a canvas, which holds the part of the screen in `window`.
pub fn paint(edit canvas: Picture, window: Rect, sprite: Sprite, place: Place) {
  part = place.bounds.intersection(window) else return
  on_canvas = part.moved_to(Point { x: part.x - window.x, y: part.y - window.y })
  canvas.edit_rows(on_canvas, (canvas_y, edit row) => {
    x = part.x - place.bounds.x
    y = window.y + canvas_y - place.bounds.y
    opacities = sprite.opacities.row(x, y, part.width)
    paint_row(edit row, sprite.colors.row(x, y, part.width), opacities, place.brightness)
  })
}

simd fn paint_row(edit row: [u8], levels: [u8], opacities: [u8], brightness: Percent) {
  require levels.size == row.size, opacities.size == row.size

  for at in 0..row.size {
    row[at] = blended(dimmed(levels[at], brightness), opacities[at], row[at])
  }
}
