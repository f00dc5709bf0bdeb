// Checks that no move, and no step of brightness, loses an element in its background.

import burnguard { Element, Guard, Picture, Policy, Sprite }
import random
import ../demo/art { lettering }
import ../src/samples { black, blank, gray, noise, point, rect, row, white }
import ./helpers {
  after_rounds, band_top, banded_page, columns, dot, hours_per_year, pinned_dot, play_hour, sudden,
}
import ./models/pixels { is_plainly_readable, plain_visibilities }
import ./tiny_screens { tiny_screen }

const quick = Policy { full_dim_lead: 1 }

// Makes any background its ground, so that only readability holds it back.
fn on_any_ground(element: Element) -> Element { Element { ..element, leeway: 255 } }

// How bright the first element is after each rebalance.
fn brightnesses(edit guard: Guard, policy: Policy, rebalances: Int) -> List<Int> {
  List.filled_by(rebalances, _ => {
    _ = guard.rebalance(policy)
    guard.places()[0].brightness
  })
}

// It has shown for 1,000 frames, and hasn't been rebalanced yet.
fn worn(background: Picture, element: Element) -> Guard {
  var guard = Guard.new(background, [on_any_ground(element)])
  guard.advance(1000)
  guard
}

test "a white dot keeps off a white pixel" {
  (rounds, column) = each((1, 1), (2, 1), (3, 0))
  guard = after_rounds(rounds, row([black, black, white]), [on_any_ground(dot())])
  expect columns(guard) == [column]
}

test "a white dot stops dimming before it fades into gray" {
  var guard = worn(blank(5, 5, gray(160)), pinned_dot(min_brightness: 60))
  expect brightnesses(edit guard, quick, 100).last() == 82
  expect guard.screen().color_at(2, 2) == gray(210)
}

test "with a least visibility of 0, a dot may move or dim into its background" {
  mover = Element { ..on_any_ground(dot()), least_visibility: 0 }
  for (rounds, column) in [(1, 1), (2, 2), (3, 2)] {
    expect columns(after_rounds(rounds, row([black, black, white]), [mover])) == [column]
  }

  fader = Element { ..pinned_dot(min_brightness: 60), least_visibility: 0 }
  var guard = worn(blank(5, 5, gray(160)), fader)
  expect brightnesses(edit guard, quick, 100).last() == 62
  expect guard.screen().color_at(2, 2) == gray(159)
}

test "by default, 48 levels in any one channel are enough, and 47 aren't" {
  (level, column) = each((u8(207), 1), (u8(208), 0))
  var levels: List<u8> = [0, 0, 0, 255, 255, 255]
  levels[each(3..6)] = level
  background = Picture.from_rgb(2, 1, levels)
  expect columns(after_rounds(1, background, [on_any_ground(dot())])) == [column]
}

test "a long step down is halved until the dot is readable" {
  var guard = worn(blank(5, 5, gray(160)), pinned_dot(min_brightness: 60))
  expect brightnesses(edit guard, sudden, 4) == [90, 83, 82, 82]
}

test "a step that's halved for its contrast still has to be readable" {
  // At 40% it's readable but adds contrast, and at 70% and 85% it's the other way around.
  element = Element { ..pinned_dot(min_brightness: 40, color: gray(180)), least_visibility: 25 }
  var guard = worn(blank(5, 5, gray(150)), element)
  expect brightnesses(edit guard, sudden, 1) == [97]
}

test "a faint dot dims only to its least visibility, and a fainter one is accepted as it is" {
  (level, brightness, shown) = each((u8(200), 99, u8(198)), (u8(180), 100, u8(180)))
  var guard = worn(blank(5, 5, gray(150)), pinned_dot(min_brightness: 60, color: gray(level)))
  expect brightnesses(edit guard, quick, 100).last() == brightness
  expect guard.screen().color_at(2, 2) == gray(shown)
}

test "a pixel is ink if it's at least half as visible as the most visible one" {
  (bright, soft, brightness) =
    each((u8(255), u8(127), 19), (u8(255), u8(128), 37), (u8(254), u8(127), 38))
  (width, height) = each((2, 1), (1, 2))
  sprite =
    Sprite.opaque(Picture.from_rgb(width, height, [bright, bright, bright, soft, soft, soft]))
  element = Element { sprite, at: point(2, 2), area: rect(2, 2, width, height), min_brightness: 0 }
  var guard = worn(blank(5, 5), element)
  expect brightnesses(edit guard, quick, 100).last() == brightness
}

test "a dimmed dot may move onto white, and then doesn't brighten into it" {
  background = row([black, white, black])
  var guard = worn(background, Element { ..dot(area: rect(0, 0, 2, 1)), min_brightness: 60 })
  slow = Policy { max_dim_step: 100 }
  for (policy, brightness) in [(sudden, 60), (slow, 80), (slow, 81), (slow, 81)] {
    _ = guard.rebalance(policy)
    expect guard.places()[0].bounds.x == 1 and guard.places()[0].brightness == brightness
  }
}

test "white lettering moves about a navy screen for a year, and keeps off its white band" {
  set_time_limit(120s)
  background = banded_page()

  // Its last row has solid pixels.
  sprite = lettering("PRESS", 2, white)
  element = Element { sprite, at: point(90, 80), area: background.bounds(), leeway: 255 }
  var guard = Guard.new(background, [element])
  expect guard.places()[0].bounds == rect(90, 80, 58, 14)

  var visited = Set<(Int, Int)>()
  for _ in 0..hours_per_year {
    _ = play_hour(edit guard)
    bounds = guard.places()[0].bounds
    expect bounds.bottom() <= band_top
    visited.add((bounds.x, bounds.y))
  }

  expect visited.size > 1000
}

type Step = rebalance | serve_customer | restart

test "every element stays readable on the screen" (seed: u32, is_flat: Bool, steps: List<Step>) {
  set_time_limit(120s)
  var rng = random.new(seed)
  (background, elements) = tiny_screen(edit rng, is_flat)
  first = Guard.new(background, elements)
  var guard = copy first
  for step in steps {
    guard.advance(rng.below(100))
    match step {
      :rebalance => _ = guard.rebalance(Policy { max_dim_step: rng.below(101), full_dim_lead: 1 })
      :serve_customer => {
        guard.begin_session()
        guard.draw(
          noise(edit rng, background.width, background.height),
          background.bounds().corner(),
        )
        guard.advance(rng.below(1000))
        guard.end_session()
      }
      :restart => guard = Guard.resume(background, elements, guard.history())
    }

    for index, element in elements {
      given = visibilities(first, background, index)
      now = visibilities(guard, background, index)
      expect is_plainly_readable(now, given, element.least_visibility)
    }
  }
}

fn visibilities(guard: Guard, background: Picture, index: Int) -> List<Int> {
  bounds = guard.places()[index].bounds
  plain_visibilities(guard.screen().cropped(bounds).levels, background.cropped(bounds).levels)
}
