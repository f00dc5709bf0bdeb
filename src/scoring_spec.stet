// What a position's score means, as a plain sum. This is only for proofs. The scoring module works
// scores out quickly, and is proved to agree with it.

import ./geometry { Point }
import ./layout { Percent }
import ./ledger { Ledger }
import ./picture { Picture, Subpixel, along_row, channels }
import ./sprite { Sprite, blended, dimmed }

// A sprite that's being tried at several positions on a worn screen.
pub spec data Trial { ledger: Ledger, background: Picture, sprite: Sprite, brightness: Percent }

pub spec fn Trial.score(self, corner: Point) -> Int {
  opaque

  claim if @sprite.colors.width == 0 or @sprite.colors.height == 0 { result == 0 }

  @score_above(corner, @sprite.colors.height)
}

pub spec fn Trial.score_above(self, corner: Point, y: Int) -> Int {
  range_list(0, y).sum(row => @row_score(corner, row))
}

pub spec fn Trial.row_score(self, corner: Point, y: Int) -> Int {
  opaque

  claim if @sprite.colors.width == 0 { result == 0 }

  range_list(0, @sprite.colors.width * channels).sum(at => @subpixel_score(corner, y, at))
}

pub spec fn Trial.subpixel_score(self, corner: Point, y: Int, at: Int) -> Int {
  source = along_row(0, y, at)
  spot = along_row(corner.x, corner.y + y, at)
  lit = dimmed(@sprite.colors.level(source), @brightness)
  wear = coarse_wear(@ledger, spot)
  glow_cost(lit, @sprite.opacities.level(source), @background.level(spot), wear)
}

// The glow that a sprite adds to one subpixel, times the wear there.
pub spec fn glow_cost(level: u8, opacity: u8, behind: u8, wear: Int) -> Int {
  opaque

  claim if opacity == 0 { result == 0 }

  shown = Int(blended(level, opacity, behind))
  (shown * shown - Int(behind) * Int(behind)) * wear
}

// This keeps the top 29 bits of the most wear that the frames could have given.
pub spec fn coarse_wear(ledger: Ledger, spot: Subpixel) -> Int {
  opaque
  ledger.wear(spot) >> max(u64(ledger.frames * 255 * 255).bit_width() - 29, 0)
}

pub proof fn clear_ends_add_nothing(trial: Trial, corner: Point, y: Int, first: Size, size: Size) {
  require first + size <= trial.sprite.colors.width * channels
  require every at in 0..trial.sprite.colors.width * channels {
    first <= at < first + size or trial.sprite.opacities.level(along_row(0, y, at)) == 0
  }

  claim trial.row_score(corner, y)
    == range_list(0, size).sum(i => trial.subpixel_score(corner, y, first + i))

  prove every done in 0..=trial.sprite.colors.width * channels {
    inside = (done - first).clamp(0, size)
    range_list(0, done).sum(at => trial.subpixel_score(corner, y, at))
      == range_list(0, inside).sum(i => trial.subpixel_score(corner, y, first + i))
  }
}

pub proof fn a_clear_sprite_scores_nothing(trial: Trial) {
  require trial.sprite.is_clear()
  claim every corner: Point { trial.score(corner) == 0 }

  prove every corner: Point {
    every y in 0..trial.sprite.colors.height { trial.row_score(corner, y) == 0 }
  } by {
    clear_ends_add_nothing(trial, corner, y, 0, 0)
  }
}
