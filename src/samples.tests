// Short ways to make the values that the tests use.

import random { Rng }
import ./geometry { Pixels, Point, Rect }
import ./picture { Color, Picture }
import ./sprite { Sprite }

pub const black = gray(0)
pub const white = gray(255)
pub const red = Color { red: 255, green: 0, blue: 0 }
pub const green = Color { red: 0, green: 255, blue: 0 }
pub const blue = Color { red: 0, green: 0, blue: 255 }
pub const amber = Color { red: 255, green: 190, blue: 0 }
pub const navy = Color { red: 8, green: 16, blue: 40 }

pub fn rect(x: Pixels, y: Pixels, width: Pixels, height: Pixels) -> Rect {
  Rect { x, y, width, height }
}

pub fn gray(level: u8) -> Color { Color { red: level, green: level, blue: level } }

pub fn point(x: Pixels, y: Pixels) -> Point { Point { x, y } }

pub fn blank(width: Pixels, height: Pixels, color: Color = black) -> Picture {
  Picture.filled(width, height, color)
}

pub fn solid(color: Color, width: Pixels = 1, height: Pixels = 1) -> Sprite {
  Sprite.opaque(Picture.filled(width, height, color))
}

pub fn row(colors: [Color]) -> Picture {
  Picture.from_rgb(colors.size, 1, colors.flat_map(color => [color.red, color.green, color.blue]))
}

pub fn noise(edit rng: Rng, width: Pixels, height: Pixels) -> Picture {
  Picture.from_rgb(width, height, rng.bytes(width * height * 3))
}

// A part of `whole`, which may be empty.
pub fn random_part(edit rng: Rng, whole: Rect) -> Rect {
  x = whole.x + rng.below(whole.width + 1)
  y = whole.y + rng.below(whole.height + 1)
  rect(x, y, rng.below(whole.right() - x + 1), rng.below(whole.bottom() - y + 1))
}

// A mix of clear, solid and partly clear pixels.
pub fn random_sprite(edit rng: Rng, width: Pixels, height: Pixels) -> Sprite {
  var bytes = rng.bytes(width * height * 4)
  for at in 3..bytes.size by 4 { bytes[at] = [0, 255, bytes[at]][rng.below(3)] }
  Sprite.from_rgba(width, height, bytes)
}

// One of the same size. It's sometimes the very same, so that a change may not show.
pub fn another_sprite(edit rng: Rng, sprite: Sprite) -> Sprite {
  if rng.below(4) == 0 { return sprite }
  random_sprite(edit rng, sprite.colors.width, sprite.colors.height)
}

// It's often low, or else an element would seldom move or dim on a noisy background.
pub fn random_least_visibility(edit rng: Rng) -> u8 {
  u8([0, 0, rng.below(16), 48, rng.below(256), 255][rng.below(6)])
}

// It's often high, for the same reason.
pub fn random_leeway(edit rng: Rng) -> u8 { u8([0, 32, rng.below(256), 255, 255][rng.below(5)]) }
