// Decides whether an element would be readable, at some place and brightness.
//
// A pixel's visibility is the largest difference, in any channel, between the level shown and the
// background's. An element's ink is the pixels that it was given with at least half the visibility
// of its most visible one. So soft edges, and a backing that matches the page, don't count.

import ./geometry { Pixels, Point }
import ./ink_spec { Design, visibility }
import ./layout { Percent }
import ./picture { Picture, channels }
import ./sprite { Sprite, blended, dimmed }

pub type Ink {
  // Row by row, the visibility that each pixel has to keep. It's 0 for those that aren't ink.
  needs: List<List<u8>>,
  // As the element was given. A new sprite's ink is worked out from these too.
  start: Point,
  least_visibility: u8,
  // What it was worked out from.
  pub readonly design: ProofOnly<Design>,
}
  claim @start == @design.start and @least_visibility == @design.least_visibility
  claim @design.background.bounds().contains(@design.sprite.bounds_at(@start))
  claim @needs.size == @design.sprite.colors.height
  claim every row in @needs { row.size == @design.sprite.colors.width }
  claim every y, row in @needs {
    every x, need in row {
      need
        == if @design.is_ink(x, y) {
          min(Int(@design.least_visibility), @design.given_visibility(x, y))
        } else {
          0
        }
    }
  }

pub spec fn Ink.is_for(self, sprite: Sprite, background: Picture) -> Bool {
  @design.sprite == sprite and @design.background == background
}

pub fn Ink.new(sprite: Sprite, background: Picture, start: Point, least_visibility: u8) -> Ink {
  proved require background.bounds().contains(sprite.bounds_at(start))
  spec design = Design { sprite, background, start, least_visibility }

  claim result.design == design

  rows = List.filled_by(sprite.colors.height, y => visibilities(sprite, background, start, 100, y))
  greatest = greatest_of(rows)
  prove every x: Int, y: Int {
    if sprite.colors.bounds().has_pixel(x, y) { rows[y][x] == design.given_visibility(x, y) }
  }

  prove every y, row in rows {
    every x, given in row { design.is_ink(x, y) == (2 * Int(given) >= greatest) }
  }

  needs = rows.map(row => {
    row.map(given => if 2 * Int(given) >= greatest { min(given, least_visibility) } else { 0 })
  })

  Ink { needs, start, least_visibility, design: proof_only(design) }
}

// The ink that the element would have had, if it had been given with this sprite.
pub fn Ink.with_sprite(self, sprite: Sprite, background: Picture) -> Ink {
  proved require background == @design.background
  proved require sprite.colors.bounds() == @design.sprite.colors.bounds()

  Ink.new(sprite, background, @start, @least_visibility)
}

fn greatest_of(rows: [List<u8>]) -> u8 {
  claim every row in rows {
    every value in row { value <= result }
  }

  claim result == 0 or any row in rows { row.has(result) }

  var greatest = u8(0)
  for row in rows { greatest = max(greatest, row.max() else 0) }
  greatest
}

pub fn Ink.is_readable(
  self,
  sprite: Sprite,
  background: Picture,
  corner: Point,
  brightness: Percent,
) -> Bool {
  proved require background.bounds().contains(sprite.bounds_at(corner))
  proved require @is_for(sprite, background)
  claim result == @design.is_readable(corner, brightness)

  for y, needs in @needs {
    if needs.all(need => need == 0) { continue }
    if not meets(visibilities(sprite, background, corner, brightness, y), needs) { return false }
  }

  true
}

simd fn meets(row: [u8], needs: [u8]) -> Bool {
  require row.size == needs.size

  every x, need in needs { row[x] >= need }
}

// The visibility of each pixel in one row of a sprite.
fn visibilities(
  sprite: Sprite,
  background: Picture,
  corner: Point,
  brightness: Percent,
  y: Pixels,
) -> List<u8> {
  proved require background.bounds().contains(sprite.bounds_at(corner)) and y < sprite.colors.height
  claim result.size == sprite.colors.width
  claim every x, found in result {
    found == visibility(sprite, background, corner, brightness, x, y)
  }

  width = sprite.colors.width
  behind = background.row(corner.x, corner.y + y, width)
  measure_row(sprite.colors.row(0, y, width), sprite.opacities.row(0, y, width), behind, brightness)
}

simd fn measure_row(levels: [u8], opacities: [u8], behind: [u8], brightness: Percent) -> List<u8> {
  require opacities.size == levels.size, behind.size == levels.size

  gaps = List.filled_by(levels.size, at => {
    shown = blended(dimmed(levels[at], brightness), opacities[at], behind[at])
    max(shown, behind[at]) - min(shown, behind[at])
  })

  List.filled_by(levels.size / channels, x => {
    max(gaps[x * channels], max(gaps[x * channels + 1], gaps[x * channels + 2]))
  })
}
