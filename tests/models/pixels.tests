// Slow models of the rules about pixels: wear, blending, readability, ground and scores.
//
// Tests compare the package with the models in this folder. So a model mustn't call the code that
// it checks, or one slip would change both.

import ../../src/geometry { Point }
import ../../src/picture { Picture }
import ../../src/sprite { Sprite }

// The plain way to keep the totals, which visits every subpixel in every frame.
pub fn count_each_frame(edit totals: [Int], levels: [u8], frames: Int) {
  for _ in 0..frames {
    for at, level in levels { totals[at] += Int(level) * Int(level) }
  }
}

// The plain way to work out a subpixel of a dimmed sprite, over a background.
pub fn plain_level(level: u8, brightness: Int, opacity: u8, behind: u8) -> u8 {
  share = F64(opacity) / 255.0
  lit = (F64(Int(level) * brightness) / 100.0).ceil()
  u8((lit * share + F64(behind) * (1.0 - share)).round().to_int() else panic("it's finite"))
}

// The plain way to work out each pixel's visibility, from the levels shown and those behind them.
pub fn plain_visibilities(shown: [u8], behind: [u8]) -> List<Int> {
  var visibilities = List.filled(shown.size / 3, 0)
  for at, level in shown {
    visibilities[at / 3] = max(visibilities[at / 3], (Int(level) - behind[at]).abs())
  }

  visibilities
}

// The plain way to tell whether an element is readable, from its pixels' visibilities.
pub fn is_plainly_readable(now: [Int], given: [Int], least: Int) -> Bool {
  greatest = given.max() else return true
  every at, visibility in now {
    2 * given[at] < greatest or visibility >= min(least, given[at])
  }
}

// The plain way to tell whether an element is on its ground, from the background's levels under it.
pub fn is_plainly_on_ground(now: [u8], given: [u8], leeway: Int) -> Bool {
  every at, level in now {
    alike = List.filled_by(given.size / 3, pixel => Int(given[pixel * 3 + at % 3]))
    alike.any(low => low - leeway <= level) and alike.any(high => level <= high + leeway)
  }
}

// The plain way to score a corner, given the wear of each subpixel of the screen.
pub fn plain_score(
  counted: [Int],
  background: Picture,
  sprite: Sprite,
  brightness: Int,
  corner: Point,
) -> i128 {
  var score = i128(0)
  for at, level in sprite.colors.levels {
    x = corner.x + at / 3 % sprite.colors.width
    y = corner.y + at / 3 / sprite.colors.width
    on_screen = (y * background.width + x) * 3 + at % 3
    behind = background.levels[on_screen]
    shown = plain_level(level, brightness, sprite.opacities.levels[at], behind)
    score += i128(Int(shown).pow(2) - Int(behind).pow(2)) * counted[on_screen]
  }

  score
}
