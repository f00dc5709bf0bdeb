// Scores positions for a sprite against the wear so far.
//
// Wear is most evenly spread when the sum of its squares is least. A little more glow on a subpixel
// raises that sum in proportion to the wear that's already there. So a position's score is the sum,
// over the sprite's subpixels, of the wear there times the glow that the sprite would add to the
// background's. Lower is better. A sprite that's darker than its background takes glow away, so it
// scores best on the most worn pixels, and rests them.

import ./geometry { Point, Rect, max_pixels }
import ./layout { Percent }
import ./ledger { Ledger, full_glow, glow }
import ./picture { Picture, channels }
import ./sprite { Sprite, blended, dimmed }

// Scores use the top bits of the totals, so that the widest row's sum fits in a 64-bit lane. After
// a year at 60 frames a second, what's dropped is about four frames of white.
const wear_bits = 29
const max_row_size = max_pixels * channels
const max_term = full_glow << wear_bits

type CoarseWear = i32 where 0 <= it < 1 << wear_bits
type AddedGlow = i32 where -full_glow <= it <= full_glow

// The wear and the background in the part of the screen that's being searched.
pub type Patch { window: Rect, background: Picture, wear: List<CoarseWear> }

pub fn Patch.new(ledger: Ledger, background: Picture, window: Rect) -> Patch {
  dropped_bits = max(u64(ledger.frames * full_glow).bit_width() - wear_bits, 0)
  row_size = window.width * channels
  var totals = List.filled(row_size, 0)
  var wear = List.filled(row_size * window.height, CoarseWear(0))
  for y in 0..window.height {
    ledger.read_row(window.x, window.y + y, edit totals)
    edit row = wear[y * row_size..(y + 1) * row_size]
    for at, total in totals { row[at] = CoarseWear(total >> dropped_bits) }
  }

  Patch { window, background: background.cropped(window), wear }
}

// Returns a score for each corner. At each one, the sprite has to be inside the patch.
pub fn Patch.scores(self, sprite: Sprite, brightness: Percent, corners: [Point]) -> List<i128> {
  require corners.all(corner => @window.contains(sprite.bounds_at(corner)))

  width = sprite.colors.width
  var scores = List.filled(corners.size, i128(0))
  var scratch = List.filled(width * channels, AddedGlow(0))

  // Rows are outermost, so that the few rows of wear that the corners share stay in the cache.
  for y in 0..sprite.colors.height {
    opacities = sprite.opacities.row(0, y, width)

    // The clear ends of a row add nothing.
    first = opacities.find_where(opacity => opacity > 0) else continue
    last = opacities.find_last_where(opacity => opacity > 0) else continue
    levels = sprite.colors.row(0, y, width)[first..=last].map(level => dimmed(level, brightness))
    for index, corner in corners {
      start = @background.offset(corner.x - @window.x, corner.y - @window.y + y) + first
      behind = @background.levels[start..][..levels.size]
      wear = @wear[start..][..levels.size]
      scores[index] += score_row(levels, opacities[first..=last], behind, wear, edit scratch)
    }
  }

  scores
}

// Blending is a loop of its own so that it runs in 16-bit lanes, and not in the sum's 64-bit ones.
simd fn score_row(
  levels: [u8],
  opacities: [u8],
  behind: [u8],
  wear: [CoarseWear],
  edit added_glows: [AddedGlow],
) -> Int {
  require levels.size <= max_row_size, added_glows.size >= levels.size
  require opacities.size == levels.size, behind.size == levels.size, wear.size == levels.size

  for at in 0..levels.size {
    shown = blended(levels[at], opacities[at], behind[at])
    added_glows[at] = i32(glow(shown)) - i32(glow(behind[at]))
  }

  var score = 0
  for at in 0..levels.size {
    invariant -at * max_term <= score <= at * max_term

    score += Int(added_glows[at]) * Int(wear[at])
  }

  score
}
