// Compares each choice that `rebalance` makes with the plain search in models/panel.tests.

import burnguard { Element, Guard, History, Picture, Policy, Rect }
import random
import ../src/samples { gray, random_sprite, rect }
import ./helpers { frames_per_hour, hours_per_year }
import ./models/panel { Panel, covers }
import ./tiny_screens { tiny_screen, wait_and_rebalance }

test "each element dims and moves just as a plain search says" (seed: u32, is_flat: Bool) {
  set_time_limit(120s)
  var rng = random.new(seed)
  (background, elements) = tiny_screen(edit rng, is_flat)
  (width, height) = (background.width, background.height)

  // With so few frames, the scores see every bit of the totals.
  totals = List.filled_by(width * height * 3, _ => if is_flat { 0 } else { rng.below(500_000) })
  var guard = Guard.resume(background, elements, History { width, height, frames: 10, totals })
  for _ in 0..6 {
    wait_and_rebalance(edit guard, background, elements, edit rng)
  }
}

test "an element that spans many tiles of a year-old screen dims as the plain rule says" {
  set_time_limit(120s)
  var rng = random.new(each(0..8))
  (width, height, frames) = (150, 40, frames_per_hour * hours_per_year)
  background = Picture.filled(width, height, gray(10))
  area = rect(5, 3, 140, 34)
  sprite = random_sprite(edit rng, 130, 30)
  least_visibility = each(u8(0), u8(48))
  element = Element { sprite, at: area.corner(), area, min_brightness: 0, least_visibility }

  // The wear grows down the screen, and faster inside the area, so that every row matters.
  totals = List.filled_by(width * height * 3, at => {
    (x, y) = (at / 3 % width, at / 3 / width)
    rng.below(frames * (y + 1) * if covers(area, x, y) { 1600 } else { 500 })
  })

  var guard = Guard.resume(background, [element], History { width, height, frames, totals })
  policy = Policy { max_dim_step: 100, full_dim_lead: frames / 3 + rng.below(frames) }
  expected = Panel { background, totals }.next_brightness(element, guard.places()[0], policy)
  _ = guard.rebalance(policy)
  expect guard.places()[0].brightness == expected and 0 < expected < 100
}

test "dimming never makes an element burn in faster" (seed: u32, is_flat: Bool) {
  set_time_limit(120s)
  var rng = random.new(seed)
  (background, elements) = tiny_screen(edit rng, is_flat)
  (width, height) = (background.width, background.height)
  totals = List.filled_by(width * height * 3, _ => rng.below(500_000))
  var guard = Guard.resume(background, elements, History { width, height, frames: 10, totals })
  for _ in 0..6 {
    before = guard
    _ = guard.rebalance(Policy { max_shift: 0, max_dim_step: rng.below(101), full_dim_lead: 1 })
    for index, place in guard.places() {
      if place.brightness < before.places()[index].brightness {
        expect burn_rate(guard, background, place.bounds)
          <= burn_rate(before, background, place.bounds)
      }
    }

    guard.advance(rng.below(100))
  }
}

// How far the next frame's wear in a part is from what the background gives, as a sum of squares.
fn burn_rate(take guard: Guard, background: Picture, part: Rect) -> Int {
  panel = Panel { background, totals: guard.history().totals }
  guard.advance(1)
  after = guard.history().totals
  panel.subpixels_where((x, y) => covers(part, x, y)).sum(at => {
    (after[at] - panel.totals[at] - Int(background.levels[at]).pow(2)).pow(2)
  })
}
