// What it means for an element to be readable, a pixel at a time. This is only for proofs. The ink
// module works it out quickly, and is proved to agree with it.

import ./geometry { Point }
import ./layout { Percent }
import ./picture { Picture, Subpixel }
import ./sprite { Sprite, blended, dimmed }

// What an element's readability is judged by. The sprite is its latest one, and the rest is as its
// caller first gave it.
pub spec data Design { sprite: Sprite, background: Picture, start: Point, least_visibility: u8 }

pub spec fn Design.is_readable(self, corner: Point, brightness: Percent) -> Bool {
  opaque

  claim if corner == @start and brightness == 100 { result }
  claim if @least_visibility == 0 { result }

  every x: Int, y: Int {
    if @is_ink(x, y) {
      visibility(@sprite, @background, corner, brightness, x, y)
        >= min(Int(@least_visibility), @given_visibility(x, y))
    }
  }
}

// Here and below, x and y are in the sprite.
pub spec fn Design.is_ink(self, x: Int, y: Int) -> Bool {
  bounds = @sprite.colors.bounds()
  bounds.has_pixel(x, y) and every other_x: Int, other_y: Int {
    if bounds.has_pixel(other_x, other_y) {
      2 * @given_visibility(x, y) >= @given_visibility(other_x, other_y)
    }
  }
}

pub spec fn Design.given_visibility(self, x: Int, y: Int) -> Int {
  visibility(@sprite, @background, @start, 100, x, y)
}

pub spec fn visibility(
  sprite: Sprite,
  background: Picture,
  corner: Point,
  brightness: Percent,
  x: Int,
  y: Int,
) -> Int {
  opaque

  claim result >= 0

  red = difference(sprite, background, corner, brightness, Subpixel { x, y, channel: 0 })
  green = difference(sprite, background, corner, brightness, Subpixel { x, y, channel: 1 })
  blue = difference(sprite, background, corner, brightness, Subpixel { x, y, channel: 2 })
  max(red, max(green, blue))
}

spec fn difference(
  sprite: Sprite,
  background: Picture,
  corner: Point,
  brightness: Percent,
  source: Subpixel,
) -> Int {
  behind = background.level(Subpixel { ..source, x: corner.x + source.x, y: corner.y + source.y })
  level_difference(sprite.colors.level(source), brightness, sprite.opacities.level(source), behind)
}

// How far the level that one subpixel shows is from the background's.
spec fn level_difference(level: u8, brightness: Percent, opacity: u8, behind: u8) -> Int {
  opaque

  claim result >= 0

  (Int(blended(dimmed(level, brightness), opacity, behind)) - behind).abs()
}
