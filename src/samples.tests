// Short ways to make the values that the tests use.

import random { Rng }
import ./geometry { Pixels, Point, Rect }
import ./picture { Color, Picture }

pub fn rect(x: Pixels, y: Pixels, width: Pixels, height: Pixels) -> Rect {
  Rect { x, y, width, height }
}

pub fn gray(level: u8) -> Color { Color { red: level, green: level, blue: level } }

pub fn point(x: Pixels, y: Pixels) -> Point { Point { x, y } }

pub fn noise(edit rng: Rng, width: Pixels, height: Pixels) -> Picture {
  Picture.from_rgb(width, height, rng.bytes(width * height * 3))
}

// A part of `whole`, which may be empty.
pub fn random_part(edit rng: Rng, whole: Rect) -> Rect {
  x = whole.x + rng.below(whole.width + 1)
  y = whole.y + rng.below(whole.height + 1)
  rect(x, y, rng.below(whole.right() - x + 1), rng.below(whole.bottom() - y + 1))
}

// The plain way to keep the totals, which visits every subpixel in every frame.
pub fn count_each_frame(edit totals: [Int], levels: [u8], frames: Int) {
  for _ in 0..frames {
    for at, level in levels { totals[at] += Int(level) * Int(level) }
  }
}
