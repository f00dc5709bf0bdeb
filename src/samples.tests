// Short ways to make the values that the tests use.

import random { Rng }
import ./geometry { Pixels, Point, Rect }
import ./picture { Color, Picture }
import ./sprite { Sprite }

pub const black = gray(0)
pub const white = gray(255)
pub const red = Color { red: 255, green: 0, blue: 0 }
pub const green = Color { red: 0, green: 255, blue: 0 }
pub const blue = Color { red: 0, green: 0, blue: 255 }
pub const amber = Color { red: 255, green: 190, blue: 0 }
pub const navy = Color { red: 8, green: 16, blue: 40 }

pub fn rect(x: Pixels, y: Pixels, width: Pixels, height: Pixels) -> Rect {
  Rect { x, y, width, height }
}

pub fn gray(level: u8) -> Color { Color { red: level, green: level, blue: level } }

pub fn point(x: Pixels, y: Pixels) -> Point { Point { x, y } }

pub fn blank(width: Pixels, height: Pixels, color: Color = black) -> Picture {
  Picture.filled(width, height, color)
}

pub fn solid(color: Color, width: Pixels = 1, height: Pixels = 1) -> Sprite {
  Sprite.opaque(Picture.filled(width, height, color))
}

pub fn row(colors: [Color]) -> Picture {
  Picture.from_rgb(colors.size, 1, colors.flat_map(color => [color.red, color.green, color.blue]))
}

pub fn noise(edit rng: Rng, width: Pixels, height: Pixels) -> Picture {
  Picture.from_rgb(width, height, rng.bytes(width * height * 3))
}

// A part of `whole`, which may be empty.
pub fn random_part(edit rng: Rng, whole: Rect) -> Rect {
  x = whole.x + rng.below(whole.width + 1)
  y = whole.y + rng.below(whole.height + 1)
  rect(x, y, rng.below(whole.right() - x + 1), rng.below(whole.bottom() - y + 1))
}

// The plain way to keep the totals, which visits every subpixel in every frame.
pub fn count_each_frame(edit totals: [Int], levels: [u8], frames: Int) {
  for _ in 0..frames {
    for at, level in levels { totals[at] += Int(level) * Int(level) }
  }
}

// A mix of clear, solid and partly clear pixels.
pub fn random_sprite(edit rng: Rng, width: Pixels, height: Pixels) -> Sprite {
  var bytes = rng.bytes(width * height * 4)
  for at in 3..bytes.size by 4 { bytes[at] = [0, 255, bytes[at]][rng.below(3)] }
  Sprite.from_rgba(width, height, bytes)
}

// One of the same size. It's sometimes the very same, so that a change may not show.
pub fn another_sprite(edit rng: Rng, sprite: Sprite) -> Sprite {
  if rng.below(4) == 0 { return sprite }
  random_sprite(edit rng, sprite.colors.width, sprite.colors.height)
}

// It's often low, or else an element would seldom move or dim on a noisy background.
pub fn random_least_visibility(edit rng: Rng) -> u8 {
  u8([0, 0, rng.below(16), 48, rng.below(256), 255][rng.below(6)])
}

// It's often high, for the same reason.
pub fn random_leeway(edit rng: Rng) -> u8 { u8([0, 32, rng.below(256), 255, 255][rng.below(5)]) }

// The plain way to work out a subpixel of a dimmed sprite, over a background.
pub fn plain_level(level: u8, brightness: Int, opacity: u8, behind: u8) -> u8 {
  share = F64(opacity) / 255.0
  lit = (F64(Int(level) * brightness) / 100.0).ceil()
  u8((lit * share + F64(behind) * (1.0 - share)).round().to_int() else panic("it's finite"))
}

// The plain way to work out each pixel's visibility, from the levels shown and those behind them.
pub fn plain_visibilities(shown: [u8], behind: [u8]) -> List<Int> {
  var visibilities = List.filled(shown.size / 3, 0)
  for at, level in shown {
    visibilities[at / 3] = max(visibilities[at / 3], (Int(level) - behind[at]).abs())
  }

  visibilities
}

// The plain way to tell whether an element is readable, from its pixels' visibilities.
pub fn is_plainly_readable(now: [Int], given: [Int], least: Int) -> Bool {
  greatest = given.max() else return true
  every at, visibility in now {
    2 * given[at] < greatest or visibility >= min(least, given[at])
  }
}

// The plain way to tell whether an element is on its ground, from the background's levels under it.
pub fn is_plainly_on_ground(now: [u8], given: [u8], leeway: Int) -> Bool {
  every at, level in now {
    alike = List.filled_by(given.size / 3, pixel => Int(given[pixel * 3 + at % 3]))
    alike.any(low => low - leeway <= level) and alike.any(high => level <= high + leeway)
  }
}
