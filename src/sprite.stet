// An element's bitmap, which may be partly clear, and how it's dimmed and drawn.

import ./geometry { Pixels, Point, Rect }
import ./layout { Percent, Place }
import ./picture {
  Color, Picture, Subpixel, WrongByteCount, channels, run_is_contiguous, subpixel_at,
}

// A pixel's opacity is repeated for each channel, so that loops can treat all subpixels alike.
pub type Sprite { pub readonly colors: Picture, pub readonly opacities: Picture }
  where colors.width == opacities.width and colors.height == opacities.height

// Each pixel has four bytes: red, green, blue, and an opacity that they aren't multiplied by.
pub fn Sprite.from_rgba(width: Pixels, height: Pixels, bytes: [u8]) -> Sprite fails WrongByteCount {
  claim succeeds == (bytes.size == width * height * 4)
  claim if succeeds {
    result.colors.width == width
      and result.colors.height == height
      and is_unpacked(result.colors.levels, result.opacities.levels, bytes)
  }

  expected = width * height * 4
  if bytes.size != expected { fail WrongByteCount { expected, given: bytes.size } }

  var colors = List<u8>(), opacities = List<u8>()
  for index in 0..width * height {
    pixel = bytes[index * 4..][..4]
    colors.extend(pixel[..channels])
    opacities.grow_by(channels, pixel[channels])
  }

  Sprite {
    colors: Picture.from_rgb(width, height, colors),
    opacities: Picture.from_rgb(width, height, opacities),
  }
}

spec fn is_unpacked(colors: [u8], opacities: [u8], rgba: [u8]) -> Bool {
  colors.size == opacities.size and every at in 0..colors.size {
    pixel = at / channels * 4
    rgba.get(pixel + at % channels) == colors[at] and rgba.get(pixel + 3) == opacities[at]
  }
}

pub fn Sprite.opaque(take colors: Picture) -> Sprite {
  claim result.colors == colors and every opacity in result.opacities.levels { opacity == 255 }

  solid = Color { red: 255, green: 255, blue: 255 }
  Sprite { opacities: Picture.filled(colors.width, colors.height, solid), colors }
}

pub fn Sprite.bounds_at(self, corner: Point) -> Rect { @colors.bounds().moved_to(corner) }

// Whether nothing of it can show, as is true of an empty one too.
pub fn Sprite.is_clear(self) -> Bool {
  claim result == every spot: Subpixel {
    if @opacities.has(spot) { @opacities.level(spot) == 0 }
  }

  prove every at, opacity in @opacities.levels {
    spot = subpixel_at(@opacities, at)
    @opacities.has(spot) and @opacities.level(spot) == opacity
  }

  @opacities.levels.all(opacity => opacity == 0)
}

// It rounds up, so that not even rounding takes a pixel below its element's minimum.
pub fn dimmed(level: u8, brightness: Percent) -> u8 {
  claim result <= level and Int(result) * 100 >= Int(level) * brightness
  claim (Int(result) - 1) * 100 < Int(level) * brightness

  u8((u16(level) * u16(brightness) + 99) / 100)
}

// The level that shows when a subpixel is drawn over another, rounded to the nearest.
pub fn blended(level: u8, opacity: u8, behind: u8) -> u8 {
  claim if opacity == 255 { result == level }
  claim if opacity == 0 { result == behind }
  claim 2 * (Int(result) * 255 - Int(level) * opacity - Int(behind) * (255 - opacity)).abs() < 255

  u8((u16(level) * u16(opacity) + u16(behind) * u16(255 - opacity) + 127) / 255)
}

// The level that a subpixel of the screen has when an element is drawn over it.
pub spec fn painted_level(sprite: Sprite, place: Place, spot: Subpixel, behind: u8) -> u8 {
  source = spot.relative_to(place.bounds.x, place.bounds.y)
  lit = dimmed(sprite.colors.level(source), place.brightness)
  blended(lit, sprite.opacities.level(source), behind)
}

// Draws as much of a sprite as falls on a canvas, which holds the part of the screen in `window`.
pub fn paint(edit canvas: Picture, window: Rect, sprite: Sprite, place: Place) {
  proved require canvas.width == window.width and canvas.height == window.height
  require place.bounds == sprite.bounds_at(place.bounds.corner())
  claim is_painted_above(window.height, canvas, old canvas, window, sprite, place)

  spec before = canvas
  part = place.bounds.intersection(window) else return
  on_canvas = part.moved_to(Point { x: part.x - window.x, y: part.y - window.y })
  canvas.edit_rows(on_canvas, (canvas_y, edit row) => {
    invariant is_painted_above(canvas_y, canvas, before, window, sprite, place)

    x = part.x - place.bounds.x
    y = window.y + canvas_y - place.bounds.y
    proof run_is_contiguous(before, on_canvas.x, canvas_y, part.width)
    opacities = sprite.opacities.row(x, y, part.width)
    paint_row(edit row, sprite.colors.row(x, y, part.width), opacities, place.brightness)
  })
}

simd fn paint_row(edit row: [u8], levels: [u8], opacities: [u8], brightness: Percent) {
  require levels.size == row.size, opacities.size == row.size
  claim every at, behind in old row {
    row[at] == blended(dimmed(levels[at], brightness), opacities[at], behind)
  }

  for at in 0..row.size {
    row[at] = blended(dimmed(levels[at], brightness), opacities[at], row[at])
  }
}

// The canvas's rows above y have the sprite on them, and everything else is as it was.
spec fn is_painted_above(
  y: Int,
  canvas: Picture,
  before: Picture,
  window: Rect,
  sprite: Sprite,
  place: Place,
) -> Bool {
  canvas.bounds() == before.bounds() and every spot: Subpixel {
    on_canvas = spot.relative_to(window.x, window.y)
    behind = before.level(on_canvas)
    is_done = spot.is_in(place.bounds) and on_canvas.y < y
    if spot.is_in(window) {
      canvas.level(on_canvas)
        == if is_done { painted_level(sprite, place, spot, behind) } else { behind }
    }
  }
}
