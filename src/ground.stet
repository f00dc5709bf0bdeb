// Decides whether an element would be on its ground, which is the kind of background that it was
// given on.
//
// Covering the page's bright pixels rests them, and so scores well. Without this, an element would
// seek out the page's own text, and hide it.

import ./geometry { Rect }
import ./ground_spec { Site }
import ./picture { Picture, Subpixel, channels, run_is_contiguous }

// The levels that one channel may have, including both ends.
data Range { lowest: u8, highest: u8 }

fn Range.has(self, level: u8) -> Bool { @lowest <= level <= @highest }

pub type Ground {
  ranges: [Range; channels],
  // What it was worked out from.
  pub readonly site: ProofOnly<Site>,
}
  claim every channel, range in @ranges { is_range_of(range, @site, channel) }

spec fn is_range_of(range: Range, site: Site, channel: Int) -> Bool {
  site.given.width == 0
    or site.given.height == 0
    or every level: u8 { range.has(level) == site.is_in_range(level, channel) }
}

pub fn Ground.new(background: Picture, given: Rect, leeway: u8) -> Ground {
  proved require background.bounds().contains(given)
  spec site = Site { background, given, leeway }

  claim result.site == site

  red = range_under(background, given, 0, leeway)
  green = range_under(background, given, 1, leeway)
  blue = range_under(background, given, 2, leeway)
  Ground { ranges: [red, green, blue], site: proof_only(site) }
}

fn range_under(background: Picture, given: Rect, channel: Int, leeway: u8) -> Range {
  proved require background.bounds().contains(given) and 0 <= channel < channels
  claim is_range_of(result, Site { background, given, leeway }, channel)

  var lowest = u8(255), highest = u8(0)
  for y in given.y..given.bottom() {
    row = background.row(given.x, y, given.width)
    for x in 0..given.width {
      invariant every spot: Subpixel {
        is_done = spot.y < y or (spot.y == y and spot.x < given.x + x)
        if spot.is_in(given) and spot.channel == channel and is_done {
          lowest <= background.level(spot) <= highest
        }
      }

      invariant lowest == 255 or is_found(lowest, background, given, channel)
      invariant highest == 0 or is_found(highest, background, given, channel)

      level = row[x * channels + channel]
      lowest = min(lowest, level)
      highest = max(highest, level)
    }
  }

  // No level is below 0 or above 255, so the range loses nothing by stopping there.
  Range { lowest: lowest.saturating_sub(leeway), highest: highest.saturating_add(leeway) }
}

spec fn is_found(level: u8, background: Picture, part: Rect, channel: Int) -> Bool {
  any spot: Subpixel {
    spot.is_in(part) and spot.channel == channel and background.level(spot) == level
  }
}

// Whether the element would be on its ground if it had this rectangle.
pub fn Ground.is_on_ground(self, bounds: Rect, background: Picture) -> Bool {
  proved require background == @site.background and background.bounds().contains(bounds)
  proved require bounds == @site.given.moved_to(bounds.corner())
  claim result == @site.is_on_ground(bounds)

  // An element that may cover anything saves a pass for each place that it tries.
  if @ranges.all(range => range.lowest == 0 and range.highest == 255) { return true }

  for y in bounds.y..bounds.bottom() {
    invariant every spot: Subpixel {
      if spot.is_in(bounds) and spot.y < y { @ranges[spot.channel].has(background.level(spot)) }
    }

    proof run_is_contiguous(background, bounds.x, y, bounds.width)
    if not are_in(background.row(bounds.x, y, bounds.width), @ranges) { return false }
  }

  true
}

simd fn are_in(row: [u8], ranges: [Range; channels]) -> Bool {
  every at, level in row { ranges[at % channels].has(level) }
}
