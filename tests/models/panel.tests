// A slow model of `rebalance`. It's a plain search of a worn panel, which uses none of the
// package's helpers.

import burnguard { Element, Picture, Place, Policy, Rect, Sprite }
import ./pixels { is_plainly_on_ground, is_plainly_readable, plain_level, plain_visibilities }

pub data Panel { background: Picture, totals: List<Int> }

// Where a rebalance should leave the elements, and how bright.
pub fn Panel.rebalanced(self, elements: [Element], before: [Place], policy: Policy) -> List<Place> {
  var places = copy before
  for index, element in elements {
    if element.sprite.opacities.levels.sum(opacity => Int(opacity)) == 0 { continue }
    places[index].brightness = @next_brightness(element, places[index], policy)
    places[index].bounds = @best_bounds(element, places, index, policy.max_shift)
  }

  places
}

// The lowest score wins, and then the nearest position, the highest and the leftmost.
fn Panel.best_bounds(self, element: Element, places: [Place], index: Int, max_shift: Int) -> Rect {
  Place { bounds: here, brightness, area, .. } = places[index]
  var allowed = List<Rect>()
  for x in area.x..=min(area.x + area.width, @background.width) - here.width {
    for y in area.y..=min(area.y + area.height, @background.height) - here.height {
      there = Rect { ..here, x, y }
      is_near = max((x - here.x).abs(), (y - here.y).abs()) <= max_shift
      is_free = every other, place in places {
        other == index or not share_a_pixel(there, place.bounds)
      }

      if not (is_near and is_free and @is_on_ground(element, there)) { continue }
      if @is_readable(element, there, brightness) { allowed.push(there) }
    }
  }

  allowed.sort_by(there => {
    distance = (there.x - here.x).pow(2) + (there.y - here.y).pow(2)
    (@glow_times_wear(element.sprite, there, brightness), distance, there.y, there.x)
  })

  allowed[0]
}

fn Panel.is_on_ground(self, element: Element, bounds: Rect) -> Bool {
  given = @behind(Rect { ..bounds, x: element.at.x, y: element.at.y })
  is_plainly_on_ground(@behind(bounds), given, element.leeway)
}

fn Panel.behind(self, bounds: Rect) -> List<u8> {
  @subpixels_where((x, y) => covers(bounds, x, y)).map(at => @background.levels[at])
}

pub fn Panel.is_readable(self, element: Element, bounds: Rect, brightness: Int) -> Bool {
  given = @visibilities(element.sprite, Rect { ..bounds, x: element.at.x, y: element.at.y }, 100)
  now = @visibilities(element.sprite, bounds, brightness)
  is_plainly_readable(now, given, element.least_visibility)
}

fn Panel.visibilities(self, sprite: Sprite, bounds: Rect, brightness: Int) -> List<Int> {
  behind = @behind(bounds)
  shown = List.filled_by(behind.size, at => {
    plain_level(sprite.colors.levels[at], brightness, sprite.opacities.levels[at], behind[at])
  })

  plain_visibilities(shown, behind)
}

// The whole screen's glow, with just the one sprite on it.
fn Panel.glows(self, sprite: Sprite, bounds: Rect, brightness: Int) -> List<Int> {
  var levels = copy @background.levels
  for at, on_screen in @subpixels_where((x, y) => covers(bounds, x, y)) {
    opacity = sprite.opacities.levels[at]
    levels[on_screen] =
      plain_level(sprite.colors.levels[at], brightness, opacity, levels[on_screen])
  }

  levels.map(level => Int(level).pow(2))
}

fn Panel.glow_times_wear(self, sprite: Sprite, bounds: Rect, brightness: Int) -> Int {
  var sum = 0
  for at, glow in @glows(sprite, bounds, brightness) { sum += glow * @totals[at] }
  sum
}

fn Panel.contrast(self, sprite: Sprite, bounds: Rect, brightness: Int) -> Int {
  var sum = 0
  for at, glow in @glows(sprite, bounds, brightness) {
    sum += (glow - Int(@background.levels[at]).pow(2)).pow(2)
  }

  sum
}

pub fn Panel.next_brightness(self, element: Element, place: Place, policy: Policy) -> Int {
  sprite = element.sprite
  around = @surroundings(place.area)
  alike = [0, 1, 2].map(channel => around.filter(at => at % 3 == channel).map(at => @totals[at]))
  sums = alike.map(totals => totals.sum())
  var weighted_lead = i128(0), light = 0
  for at, on_screen in @subpixels_where((x, y) => covers(place.bounds, x, y)) {
    weight = Int(plain_level(sprite.colors.levels[at], 100, sprite.opacities.levels[at], 0)).pow(2)
    weighted_lead += i128(weight) * (@totals[on_screen] - sums[at % 3] / alike[at % 3].size)
    light += weight
  }

  full_lead = max(policy.full_dim_lead, 1)
  lead = if light == 0 { 0 } else { Int(weighted_lead / (light * 65_025)).clamp(0, full_lead) }
  change = 100 - (100 - place.min_brightness) * lead / full_lead - place.brightness
  var step = change.sign() * min(change.abs(), policy.max_dim_step)
  before = @contrast(sprite, place.bounds, place.brightness)
  while step != 0 {
    adds_contrast = step < 0 and @contrast(sprite, place.bounds, place.brightness + step) > before
    if @is_readable(element, place.bounds, place.brightness + step) and not adds_contrast { break }
    step = step.sign() * (step.abs() >> 1)
  }

  place.brightness + step
}

// The ring just outside an area, or the screen's edge if none of that ring is on the screen.
fn Panel.surroundings(self, area: Rect) -> List<Int> {
  ring = @subpixels_where((x, y) => covers(area, x, y, margin: 1) and not covers(area, x, y))
  if not ring.is_empty() { return ring }
  @subpixels_where((x, y) => not covers(@background.bounds(), x, y, margin: -1))
}

pub fn Panel.subpixels_where(self, is_wanted: fn(Int, Int) -> Bool) -> List<Int> {
  all = List.filled_by(@totals.size, at => at)
  all.filter(at => is_wanted(at / 3 % @background.width, at / 3 / @background.width))
}

pub fn covers(part: Rect, x: Int, y: Int, margin: Int = 0) -> Bool {
  -margin <= x - part.x < part.width + margin and -margin <= y - part.y < part.height + margin
}

pub fn share_a_pixel(a: Rect, b: Rect) -> Bool {
  any at in 0..a.width * a.height { covers(b, a.x + at % a.width, a.y + at / a.width) }
}
