// Scores positions for a sprite against the wear so far.
//
// Wear is most evenly spread when the sum of its squares is least. A little more glow on a subpixel
// raises that sum in proportion to the wear that's already there. So a position's score is the sum,
// over the sprite's subpixels, of the wear there times the glow that the sprite would add to the
// background's. Lower is better. A sprite that's darker than its background takes glow away, so it
// scores best on the most worn pixels, and rests them.

import ./geometry { Point, Rect, max_pixels }
import ./layout { Percent }
import ./ledger { Ledger, full_glow, glow }
import ./picture { Picture, Subpixel, channels, run_is_contiguous }
import ./scoring_spec { Trial, clear_ends_add_nothing, coarse_wear, glow_cost }
import ./sprite { Sprite, blended, dimmed }

// Scores use the top bits of the totals, so that the widest row's sum fits in a 64-bit lane. After
// a year at 60 frames a second, what's dropped is about four frames of white.
const wear_bits = 29
const max_row_size = max_pixels * channels
const max_term = full_glow << wear_bits
const max_row_score = max_row_size * max_term

type CoarseWear = i32 where 0 <= it < 1 << wear_bits
type AddedGlow = i32 where -full_glow <= it <= full_glow

// The wear and the background in the part of the screen that's being searched.
pub type Patch {
  window: Rect,
  background: Picture,
  wear: List<CoarseWear>,
  // What it was cut from.
  pub readonly ledger: ProofOnly<Ledger>,
  pub readonly whole_background: ProofOnly<Picture>,
}
  claim @background.width == @window.width and @background.height == @window.height
  claim @wear.size == @background.levels.size
  claim every spot: Subpixel {
    in_window = spot.relative_to(@window.x, @window.y)
    if spot.is_in(@window) {
      @background.level(in_window) == @whole_background.level(spot)
    }
  }

  claim is_filled_above(@window.height, @wear, @window, @ledger)

spec fn is_filled_above(y: Int, wear: [CoarseWear], window: Rect, ledger: Ledger) -> Bool {
  every spot: Subpixel {
    in_window = spot.relative_to(window.x, window.y)
    if spot.is_in(window) and in_window.y < y {
      wear.get(in_window.index(window.width)) is some(total) and total == coarse_wear(ledger, spot)
    }
  }
}

pub fn Patch.new(ledger: Ledger, background: Picture, window: Rect) -> Patch {
  proved require ledger.screen.bounds().contains(window) and background.bounds().contains(window)
  claim identical(result.ledger, ledger) and result.whole_background == background

  dropped_bits = max(u64(ledger.frames * full_glow).bit_width() - wear_bits, 0)
  behind = background.cropped(window)
  row_size = window.width * channels
  var totals = List.filled(row_size, 0)
  var wear = List.filled(row_size * window.height, CoarseWear(0))
  for y in 0..window.height {
    invariant is_filled_above(y, wear, window, ledger)

    proof run_is_contiguous(behind, 0, y, window.width)
    ledger.read_row(window.x, window.y + y, edit totals)
    edit row = wear[y * row_size..(y + 1) * row_size]
    for at, total in totals { row[at] = CoarseWear(total >> dropped_bits) }
  }

  Patch {
    window,
    background: behind,
    wear,
    ledger: proof_only(ledger),
    whole_background: proof_only(background),
  }
}

// Returns a score for each corner. At each one, the sprite has to be inside the patch.
pub fn Patch.scores(self, sprite: Sprite, brightness: Percent, corners: [Point]) -> List<i128> {
  require corners.all(corner => @window.contains(sprite.bounds_at(corner)))
  spec trial = Trial { ledger: @ledger, background: @whole_background, sprite, brightness }

  claim result.size == corners.size
  claim every index, corner in corners { result[index] == trial.score(corner) }

  width = sprite.colors.width
  var scores = List.filled(corners.size, i128(0))
  var scratch = List.filled(width * channels, AddedGlow(0))

  // Rows are outermost, so that the few rows of wear that the corners share stay in the cache.
  for y in 0..sprite.colors.height {
    invariant every score in scores { score.abs() <= y * max_row_score }

    opacities = sprite.opacities.row(0, y, width)

    // The clear ends of a row add nothing.
    proof run_is_contiguous(sprite.opacities, 0, y, width)
    prove every corner in corners {
      if opacities.all(opacity => opacity == 0) { trial.row_score(corner, y) == 0 }
    } by {
      clear_ends_add_nothing(trial, corner, y, 0, 0)
    }

    first = opacities.find_where(opacity => opacity > 0) else continue
    last = opacities.find_last_where(opacity => opacity > 0) else never
    levels = sprite.colors.row(0, y, width)[first..=last].map(level => dimmed(level, brightness))
    for index, corner in corners {
      invariant scores.size == corners.size and every i, other in corners {
        scores[i]
          == trial.score_above(other, y) + if i < index { trial.row_score(other, y) } else { 0 }
      }

      invariant every i, score in scores {
        score.abs() <= (if i < index { y + 1 } else { y }) * max_row_score
      }

      start = @background.offset(corner.x - @window.x, corner.y - @window.y + y) + first
      behind = @background.levels[start..][..levels.size]
      wear = @wear[start..][..levels.size]
      proof run_is_contiguous(@background, corner.x - @window.x, corner.y - @window.y + y, width)
      proof clear_ends_add_nothing(trial, corner, y, first, levels.size)
      prove every i in 0..levels.size {
        glow_cost(levels[i], opacities[first..=last][i], behind[i], wear[i])
          == trial.subpixel_score(corner, y, first + i)
      }

      scores[index] += score_row(levels, opacities[first..=last], behind, wear, edit scratch)
    }
  }

  scores
}

// Blending is a loop of its own so that it runs in 16-bit lanes, and not in the sum's 64-bit ones.
simd fn score_row(
  levels: [u8],
  opacities: [u8],
  behind: [u8],
  wear: [CoarseWear],
  edit added_glows: [AddedGlow],
) -> Int {
  require levels.size <= max_row_size, added_glows.size >= levels.size
  require opacities.size == levels.size, behind.size == levels.size, wear.size == levels.size
  claim -max_row_score <= result <= max_row_score
  claim result
    == range_list(0, levels.size).sum(i => glow_cost(levels[i], opacities[i], behind[i], wear[i]))

  for at in 0..levels.size {
    shown = blended(levels[at], opacities[at], behind[at])
    added_glows[at] = i32(glow(shown)) - i32(glow(behind[at]))
  }

  var score = 0
  for at in 0..levels.size {
    // This is why the sum can't overflow.
    invariant -at * max_term <= score <= at * max_term
    invariant score
      == range_list(0, at).sum(i => glow_cost(levels[i], opacities[i], behind[i], wear[i]))

    score += Int(added_glows[at]) * Int(wear[at])
  }

  score
}
