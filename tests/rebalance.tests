// Compares each choice that `rebalance` and `set_sprite` make with a plain search, which uses none
// of the package's helpers. The screens are tiny, so that edges, neighbors, ties and empty sprites
// come up often.

import burnguard { Element, Guard, History, Picture, Place, Policy, Rect, Sprite }
import random { Rng }
import ../src/samples {
  another_sprite, gray, is_plainly_on_ground, is_plainly_readable, noise, plain_level,
  plain_visibilities, random_least_visibility, random_leeway, random_part, random_sprite, rect,
}

test "each element dims and moves just as a plain search says" (seed: u32, is_flat: Bool) {
  set_time_limit(120s)
  var rng = random.new(seed)
  (width, height) = (rng.below(9), rng.below(7))
  background = if is_flat { flat(edit rng, width, height) } else { noise(edit rng, width, height) }
  elements = scattered_elements(edit rng, background.bounds(), is_flat)

  // With so few frames, the scores see every bit of the totals.
  totals = List.filled_by(width * height * 3, _ => if is_flat { 0 } else { rng.below(500_000) })
  var guard = Guard.resume(background, elements, History { width, height, frames: 10, totals })
  for _ in 0..6 {
    wait_and_rebalance(edit guard, background, elements, edit rng)
  }
}

// Checks the call against the plain search.
fn wait_and_rebalance(edit guard: Guard, background: Picture, elements: [Element], edit rng: Rng) {
  guard.advance(rng.below(100))
  policy = Policy {
    max_shift: rng.below(4),
    max_dim_step: rng.below(101),
    full_dim_lead: rng.below(50),
  }

  panel = Panel { background, totals: guard.history().totals }
  var places = copy guard.places()
  for index, element in elements {
    if element.sprite.opacities.levels.sum(opacity => Int(opacity)) == 0 { continue }
    places[index].brightness = panel.next_brightness(element, places[index], policy)
    places[index].bounds = panel.best_bounds(element, places, index, policy.max_shift)
  }

  _ = guard.rebalance(policy)
  expect guard.places() == places
}

test "a new sprite is taken at the lowest readable brightness, and then treated as given" (
  seed: u32,
  is_flat: Bool,
) {
  set_time_limit(120s)
  var rng = random.new(seed)
  (width, height) = (rng.below(9), rng.below(7))
  background = if is_flat { flat(edit rng, width, height) } else { noise(edit rng, width, height) }
  var elements = scattered_elements(edit rng, background.bounds(), is_flat)
  var guard = Guard.new(background, elements)
  for _ in 0..6 {
    if rng.below(2) == 0 { guard.begin_session() }
    history = guard.history()
    var places = copy guard.places()
    panel = Panel { background, totals: history.totals }
    for index, edit place in places {
      changed = Element {
        ..elements[index],
        sprite: another_sprite(edit rng, elements[index].sprite),
      }

      brighter = List.filled_by(101 - place.brightness, step => place.brightness + step)
      if brighter.first_where(tried => panel.is_readable(changed, place.bounds, tried))
          is some(lowest) {
        _ = guard.set_sprite(index, changed.sprite)
        place.brightness = lowest
        elements[index] = changed
      } else {
        expect guard.set_sprite(index, changed.sprite) fails :unreadable
      }
    }

    expect guard.history() == history and guard.places() == places
    guard.end_session()
    wait_and_rebalance(edit guard, background, elements, edit rng)
  }
}

test "an element that spans many tiles of a year-old screen dims as the plain rule says" {
  set_time_limit(120s)
  var rng = random.new(each(0..8))
  (width, height, frames) = (150, 40, 60 * 86_400 * 365)
  background = Picture.filled(width, height, gray(10))
  area = rect(5, 3, 140, 34)
  sprite = random_sprite(edit rng, 130, 30)
  least_visibility = each(u8(0), u8(48))
  element = Element { sprite, at: area.corner(), area, min_brightness: 0, least_visibility }

  // The wear grows down the screen, and faster inside the area, so that every row matters.
  totals = List.filled_by(width * height * 3, at => {
    (x, y) = (at / 3 % width, at / 3 / width)
    rng.below(frames * (y + 1) * if covers(area, x, y) { 1600 } else { 500 })
  })

  var guard = Guard.resume(background, [element], History { width, height, frames, totals })
  policy = Policy { max_dim_step: 100, full_dim_lead: frames / 3 + rng.below(frames) }
  expected = Panel { background, totals }.next_brightness(element, guard.places()[0], policy)
  _ = guard.rebalance(policy)
  expect guard.places()[0].brightness == expected and 0 < expected < 100
}

test "dimming never makes an element burn in faster" (seed: u32, is_flat: Bool) {
  set_time_limit(120s)
  var rng = random.new(seed)
  (width, height) = (rng.below(9), rng.below(7))
  background = if is_flat { flat(edit rng, width, height) } else { noise(edit rng, width, height) }
  elements = scattered_elements(edit rng, background.bounds(), is_flat)
  totals = List.filled_by(width * height * 3, _ => rng.below(500_000))
  var guard = Guard.resume(background, elements, History { width, height, frames: 10, totals })
  for _ in 0..6 {
    before = guard
    _ = guard.rebalance(Policy { max_shift: 0, max_dim_step: rng.below(101), full_dim_lead: 1 })
    for index, place in guard.places() {
      if place.brightness < before.places()[index].brightness {
        expect burn_rate(guard, background, place.bounds)
          <= burn_rate(before, background, place.bounds)
      }
    }

    guard.advance(rng.below(100))
  }
}

// How far the next frame's wear in a part is from what the background gives, as a sum of squares.
fn burn_rate(take guard: Guard, background: Picture, part: Rect) -> Int {
  panel = Panel { background, totals: guard.history().totals }
  guard.advance(1)
  after = guard.history().totals
  panel.subpixels_where((x, y) => covers(part, x, y)).sum(at => {
    (after[at] - panel.totals[at] - Int(background.levels[at]).pow(2)).pow(2)
  })
}

type Step = rebalance | serve_customer | restart

test "every element stays readable on the screen" (seed: u32, is_flat: Bool, steps: List<Step>) {
  set_time_limit(120s)
  var rng = random.new(seed)
  (width, height) = (rng.below(9), rng.below(7))
  background = if is_flat { flat(edit rng, width, height) } else { noise(edit rng, width, height) }
  elements = scattered_elements(edit rng, background.bounds(), is_flat)
  first = Guard.new(background, elements)
  var guard = copy first
  for step in steps {
    guard.advance(rng.below(100))
    match step {
      :rebalance => _ = guard.rebalance(Policy { max_dim_step: rng.below(101), full_dim_lead: 1 })
      :serve_customer => {
        guard.begin_session()
        guard.draw(noise(edit rng, width, height), background.bounds().corner())
        guard.advance(rng.below(1000))
        guard.end_session()
      }
      :restart => guard = Guard.resume(background, elements, guard.history())
    }

    for index, element in elements {
      given = visibilities(first, background, index)
      now = visibilities(guard, background, index)
      expect is_plainly_readable(now, given, element.least_visibility)
    }
  }
}

fn visibilities(guard: Guard, background: Picture, index: Int) -> List<Int> {
  bounds = guard.places()[index].bounds
  plain_visibilities(guard.screen().cropped(bounds).levels, background.cropped(bounds).levels)
}

fn flat(edit rng: Rng, width: Int, height: Int) -> Picture {
  Picture.filled(width, height, gray(u8(rng.below(256))))
}

fn scattered_elements(edit rng: Rng, screen: Rect, is_flat: Bool) -> List<Element> {
  var elements = List<Element>()
  for _ in 0..8 {
    bounds = random_part(edit rng, screen)
    if elements.any(other => share_a_pixel(bounds, other.sprite.bounds_at(other.at))) { continue }

    sprite = if is_flat {
      Sprite.opaque(flat(edit rng, bounds.width, bounds.height))
    } else {
      random_sprite(edit rng, bounds.width, bounds.height)
    }

    area = bounds.grown(rng.below(7), rect(0, 0, 99, 99))
    (min_brightness, least_visibility) = (rng.below(101), random_least_visibility(edit rng))
    (at, leeway) = (bounds.corner(), random_leeway(edit rng))
    elements.push(Element { sprite, at, area, min_brightness, least_visibility, leeway })
  }

  elements
}

type Panel { background: Picture, totals: List<Int> }

// The lowest score wins, and then the nearest position, the highest and the leftmost.
fn Panel.best_bounds(self, element: Element, places: [Place], index: Int, max_shift: Int) -> Rect {
  Place { bounds: here, brightness, area, .. } = places[index]
  var allowed = List<Rect>()
  for x in area.x..=min(area.x + area.width, @background.width) - here.width {
    for y in area.y..=min(area.y + area.height, @background.height) - here.height {
      there = Rect { ..here, x, y }
      is_near = max((x - here.x).abs(), (y - here.y).abs()) <= max_shift
      is_free = every other, place in places {
        other == index or not share_a_pixel(there, place.bounds)
      }

      if not (is_near and is_free and @is_on_ground(element, there)) { continue }
      if @is_readable(element, there, brightness) { allowed.push(there) }
    }
  }

  allowed.sort_by(there => {
    distance = (there.x - here.x).pow(2) + (there.y - here.y).pow(2)
    (@glow_times_wear(element.sprite, there, brightness), distance, there.y, there.x)
  })

  allowed[0]
}

fn Panel.is_on_ground(self, element: Element, bounds: Rect) -> Bool {
  given = @behind(Rect { ..bounds, x: element.at.x, y: element.at.y })
  is_plainly_on_ground(@behind(bounds), given, element.leeway)
}

fn Panel.behind(self, bounds: Rect) -> List<u8> {
  @subpixels_where((x, y) => covers(bounds, x, y)).map(at => @background.levels[at])
}

fn Panel.is_readable(self, element: Element, bounds: Rect, brightness: Int) -> Bool {
  given = @visibilities(element.sprite, Rect { ..bounds, x: element.at.x, y: element.at.y }, 100)
  now = @visibilities(element.sprite, bounds, brightness)
  is_plainly_readable(now, given, element.least_visibility)
}

fn Panel.visibilities(self, sprite: Sprite, bounds: Rect, brightness: Int) -> List<Int> {
  behind = @behind(bounds)
  shown = List.filled_by(behind.size, at => {
    plain_level(sprite.colors.levels[at], brightness, sprite.opacities.levels[at], behind[at])
  })

  plain_visibilities(shown, behind)
}

// The whole screen's glow, with just the one sprite on it.
fn Panel.glows(self, sprite: Sprite, bounds: Rect, brightness: Int) -> List<Int> {
  var levels = copy @background.levels
  for at, on_screen in @subpixels_where((x, y) => covers(bounds, x, y)) {
    opacity = sprite.opacities.levels[at]
    levels[on_screen] =
      plain_level(sprite.colors.levels[at], brightness, opacity, levels[on_screen])
  }

  levels.map(level => Int(level).pow(2))
}

fn Panel.glow_times_wear(self, sprite: Sprite, bounds: Rect, brightness: Int) -> Int {
  var sum = 0
  for at, glow in @glows(sprite, bounds, brightness) { sum += glow * @totals[at] }
  sum
}

fn Panel.contrast(self, sprite: Sprite, bounds: Rect, brightness: Int) -> Int {
  var sum = 0
  for at, glow in @glows(sprite, bounds, brightness) {
    sum += (glow - Int(@background.levels[at]).pow(2)).pow(2)
  }

  sum
}

fn Panel.next_brightness(self, element: Element, place: Place, policy: Policy) -> Int {
  sprite = element.sprite
  around = @surroundings(place.area)
  alike = [0, 1, 2].map(channel => around.filter(at => at % 3 == channel).map(at => @totals[at]))
  sums = alike.map(totals => totals.sum())
  var weighted_lead = i128(0), light = 0
  for at, on_screen in @subpixels_where((x, y) => covers(place.bounds, x, y)) {
    weight = Int(plain_level(sprite.colors.levels[at], 100, sprite.opacities.levels[at], 0)).pow(2)
    weighted_lead += i128(weight) * (@totals[on_screen] - sums[at % 3] / alike[at % 3].size)
    light += weight
  }

  full_lead = max(policy.full_dim_lead, 1)
  lead = if light == 0 { 0 } else { Int(weighted_lead / (light * 65_025)).clamp(0, full_lead) }
  change = 100 - (100 - place.min_brightness) * lead / full_lead - place.brightness
  var step = change.sign() * min(change.abs(), policy.max_dim_step)
  before = @contrast(sprite, place.bounds, place.brightness)
  while step != 0 {
    adds_contrast = step < 0 and @contrast(sprite, place.bounds, place.brightness + step) > before
    if @is_readable(element, place.bounds, place.brightness + step) and not adds_contrast { break }
    step = step.sign() * (step.abs() >> 1)
  }

  place.brightness + step
}

// The ring just outside an area, or the screen's edge if none of that ring is on the screen.
fn Panel.surroundings(self, area: Rect) -> List<Int> {
  ring = @subpixels_where((x, y) => covers(area, x, y, margin: 1) and not covers(area, x, y))
  if not ring.is_empty() { return ring }
  @subpixels_where((x, y) => not covers(@background.bounds(), x, y, margin: -1))
}

fn Panel.subpixels_where(self, is_wanted: fn(Int, Int) -> Bool) -> List<Int> {
  all = List.filled_by(@totals.size, at => at)
  all.filter(at => is_wanted(at / 3 % @background.width, at / 3 / @background.width))
}

fn covers(part: Rect, x: Int, y: Int, margin: Int = 0) -> Bool {
  -margin <= x - part.x < part.width + margin and -margin <= y - part.y < part.height + margin
}

fn share_a_pixel(a: Rect, b: Rect) -> Bool {
  any at in 0..a.width * a.height { covers(b, a.x + at % a.width, a.y + at / a.width) }
}
