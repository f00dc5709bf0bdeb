// Chooses how bright an element should be.
//
// A ghost is a difference in wear between an element's pixels and their surroundings. So an element
// dims as its pixels get ahead of those around its area, and brightens if those catch up. But the
// background inside the area may be lighter than they are, as a button is. So an element never dims
// further from the background that it covers, since that would only deepen its ghost.

import ./figure { Figure }
import ./geometry { Point, Rect, max_pixels }
import ./layout { Percent, Place }
import ./ledger { Frames, Ledger, full_glow, glow, max_frames }
import ./picture { Picture, channels }
import ./sprite { Sprite, blended, paint }

const max_wear = max_frames * full_glow

// The brightness falls in a straight line, from 100 with no lead to the minimum at `full_dim_lead`.
// Returns one step toward that.
pub fn next_brightness(
  place: Place,
  lead: Frames,
  full_dim_lead: Frames,
  max_step: Percent,
) -> Percent {
  claim if place.brightness >= place.min_brightness { result >= place.min_brightness }
  claim (result - place.brightness).abs() <= max_step
  claim if lead == 0 { result >= place.brightness }

  target = if lead == 0 {
    100
  } else if lead >= full_dim_lead {
    place.min_brightness
  } else {
    100 - (100 - place.min_brightness) * lead / full_dim_lead
  }

  target.clamp(place.brightness - max_step, place.brightness + max_step)
}

// Halves the step to `wanted`, perhaps to nothing, until it leaves the element readable and, if
// it's a step down, adds no contrast. One loop tests both, since half of a step that passes either
// test may fail it.
pub fn brightness_after_halving(
  wanted: Percent,
  figure: Figure,
  place: Place,
  background: Picture,
) -> Percent {
  proved require figure.has_place(place, background)
  spec design = figure.element.design(background)

  claim min(wanted, place.brightness) <= result <= max(wanted, place.brightness)
  claim result == place.brightness or design.is_readable(place.bounds.corner(), result)

  var step = wanted - place.brightness
  max_contrast: i128? = if step < 0 { contrast(figure.sprite, place, background) } else { none }
  while step != 0 {
    decreases step.abs()

    brightness = place.brightness + step
    if figure.is_readable(place.bounds.corner(), brightness, background) {
      limit = max_contrast else return brightness
      if contrast(figure.sprite, Place { ..place, brightness }, background) <= limit {
        return brightness
      }
    }

    step /= 2
  }

  place.brightness
}

// The lowest brightness, from the element's present one up, at which it's readable where it stands.
// Each is tried in turn, since on a light background a brighter element may be harder to see.
pub fn lowest_readable_brightness(figure: Figure, place: Place, background: Picture) -> Percent? {
  proved require figure.has_place(place, background)
  spec design = figure.element.design(background)

  claim if result is some(found) {
    found >= place.brightness and design.is_readable(place.bounds.corner(), found)
  }

  claim every brightness: Percent {
    if brightness >= place.brightness and design.is_readable(place.bounds.corner(), brightness) {
      result is some(found) and found <= brightness
    }
  }

  for brightness in place.brightness..=100 {
    if figure.is_readable(place.bounds.corner(), brightness, background) { return brightness }
  }

  none
}

// How far an element's glow is from that of the background that it covers, as a sum of squares.
fn contrast(sprite: Sprite, place: Place, background: Picture) -> i128 {
  proved require place.bounds == sprite.bounds_at(place.bounds.corner())
  proved require background.bounds().contains(place.bounds)

  behind = background.cropped(place.bounds)
  var shown = copy behind, sum = i128(0)
  paint(edit shown, place.bounds, sprite, place)
  for at, level in shown.levels { sum += (Int(glow(level)) - glow(behind.levels[at])).pow(2) }
  sum
}

// How far the subpixels under an element have worn ahead of its surroundings, in frames of white.
// It's a mean, in which each subpixel counts as much as the undimmed sprite lights it.
pub fn wear_lead(ledger: Ledger, sprite: Sprite, place: Place) -> Frames {
  proved require place.bounds == sprite.bounds_at(place.bounds.corner())
  proved require ledger.screen.bounds().contains(place.bounds)

  area = place.area.intersection(ledger.screen.bounds()) else return 0
  around = mean_wear(ledger, surroundings(area, ledger.screen.bounds()))

  bounds = place.bounds
  var totals = List.filled(bounds.width * channels, 0), weighted_lead = i128(0), light = 0
  for y in 0..bounds.height {
    invariant light >= 0 and weighted_lead.abs() <= light * max_wear

    ledger.read_row(bounds.x, bounds.y + y, edit totals)
    opacities = sprite.opacities.row(0, y, bounds.width)
    for at, level in sprite.colors.row(0, y, bounds.width) {
      invariant light >= 0 and weighted_lead.abs() <= light * max_wear

      weight = Int(glow(blended(level, opacities[at], 0)))
      weighted_lead += i128(weight) * (totals[at] - around[at % channels])
      light += weight
    }
  }

  if weighted_lead <= 0 { 0 } else { Int(weighted_lead / light) / full_glow }
}

// The ring of pixels just outside an area, or the screen's edge if the area is the whole screen.
fn surroundings(area: Rect, screen: Rect) -> List<Point> {
  require screen.right() <= max_pixels, screen.bottom() <= max_pixels
  require screen.contains(area), area.width > 0, area.height > 0
  claim result.size > 0 and every pixel in result { screen.has_pixel(pixel.x, pixel.y) }

  if area == screen { return edge(screen) }

  outer = area.grown(1, screen)
  ring = edge(outer)

  // At least one of these two corners is outside the area.
  prove ring.has(outer.corner()) and ring.has(Point { x: outer.right() - 1, y: outer.bottom() - 1 })
  ring.filter(pixel => {
    not area.contains(Rect { x: pixel.x, y: pixel.y, width: 1, height: 1 })
  })
}

fn edge(rect: Rect) -> List<Point> {
  require rect.width > 0, rect.right() <= max_pixels, rect.bottom() <= max_pixels
  claim every pixel: Point { result.has(pixel) == is_on_edge(pixel, rect) }

  var pixels = List<Point>()
  for y in rect.y..rect.bottom() {
    if y == rect.y or y == rect.bottom() - 1 or rect.width == 1 {
      for x in rect.x..rect.right() {
        invariant every pixel: Point {
          is_done = pixel.y < y or (pixel.y == y and pixel.x < x)
          pixels.has(pixel) == (is_on_edge(pixel, rect) and is_done)
        }

        pixels.push(Point { x, y })
      }
    } else {
      pixels.extend([Point { x: rect.x, y }, Point { x: rect.right() - 1, y }])
    }
  }

  pixels
}

spec fn is_on_edge(pixel: Point, rect: Rect) -> Bool {
  is_at_side = pixel.x == rect.x or pixel.x == rect.right() - 1
  is_at_end = pixel.y == rect.y or pixel.y == rect.bottom() - 1
  rect.has_pixel(pixel.x, pixel.y) and (is_at_side or is_at_end)
}

fn mean_wear(ledger: Ledger, pixels: [Point]) -> List<Int> {
  require pixels.size > 0
  proved require every pixel in pixels { ledger.screen.bounds().has_pixel(pixel.x, pixel.y) }
  claim result.size == channels and every mean in result { 0 <= mean <= max_wear }

  var sums = [i128(0); channels], totals = [0; channels]
  for done, pixel in pixels {
    invariant every sum in sums { 0 <= sum <= done * max_wear }

    ledger.read_row(pixel.x, pixel.y, edit totals)
    for channel, total in totals { sums[channel] += total }
  }

  sums.map(sum => Int(sum / pixels.size))
}
