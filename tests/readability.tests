// Checks that no move, and no step of brightness, loses an element in its background.

import burnguard { Color, Element, Guard, Picture, Policy, Rect, Sprite }
import ../demo/art { lettering }
import ../src/samples { gray, point, rect }

const quick = Policy { full_dim_lead: 1 }

// Any background is its ground, so only readability holds it back.
fn dot(x: Int, y: Int, area: Rect, level: u8 = 255) -> Element {
  sprite = Sprite.opaque(Picture.filled(1, 1, gray(level)))
  Element { sprite, at: point(x, y), area, leeway: 255 }
}

// Where the element is after each round.
fn columns_visited(background: Picture, element: Element, rounds: Int) -> List<Int> {
  var guard = Guard.new(background, [element])
  List.filled_by(rounds, _ => {
    guard.advance(1000)
    _ = guard.rebalance()
    guard.places()[0].bounds.x
  })
}

// How bright the first element is after each rebalance.
fn brightnesses(edit guard: Guard, policy: Policy, rebalances: Int) -> List<Int> {
  List.filled_by(rebalances, _ => {
    _ = guard.rebalance(policy)
    guard.places()[0].brightness
  })
}

fn worn(background: Picture, element: Element) -> Guard {
  var guard = Guard.new(background, [element])
  guard.advance(1000)
  guard
}

// A dot that can't move, and may dim to 60%.
fn worn_dot(level: u8, behind: u8) -> Guard {
  element = Element { ..dot(2, 2, rect(2, 2, 1, 1), level), min_brightness: 60 }
  worn(Picture.filled(5, 5, gray(behind)), element)
}

test "a white dot keeps off a white pixel" {
  background = Picture.from_rgb(3, 1, [0, 0, 0, 0, 0, 0, 255, 255, 255])
  expect columns_visited(background, dot(0, 0, background.bounds()), 3) == [1, 1, 0]
}

test "a white dot stops dimming before it fades into gray" {
  var guard = worn_dot(255, 160)
  expect brightnesses(edit guard, quick, 100).last() == 82
  expect guard.screen().color_at(2, 2) == gray(210)
}

test "with a least visibility of 0, a dot may move or dim into its background" {
  background = Picture.from_rgb(3, 1, [0, 0, 0, 0, 0, 0, 255, 255, 255])
  mover = Element { ..dot(0, 0, background.bounds()), least_visibility: 0 }
  expect columns_visited(background, mover, 3) == [1, 2, 2]

  fader = Element { ..dot(2, 2, rect(2, 2, 1, 1)), min_brightness: 60, least_visibility: 0 }
  var guard = worn(Picture.filled(5, 5, gray(160)), fader)
  expect brightnesses(edit guard, quick, 100).last() == 62
  expect guard.screen().color_at(2, 2) == gray(159)
}

test "by default, 48 levels in any one channel are enough, and 47 aren't" {
  (level, column) = each((u8(207), 1), (u8(208), 0))
  var levels: List<u8> = [0, 0, 0, 255, 255, 255]
  levels[each(3..6)] = level
  background = Picture.from_rgb(2, 1, levels)
  expect columns_visited(background, dot(0, 0, background.bounds()), 1) == [column]
}

test "a long step down is halved until the dot is readable" {
  var guard = worn_dot(255, 160)
  expect brightnesses(edit guard, Policy { ..quick, max_dim_step: 100 }, 4) == [90, 83, 82, 82]
}

test "a step that's halved for its contrast still has to be readable" {
  // At 40% it's readable but adds contrast, and at 70% and 85% it's the other way around.
  element = Element { ..dot(2, 2, rect(2, 2, 1, 1), 180), min_brightness: 40, least_visibility: 25 }
  var guard = worn(Picture.filled(5, 5, gray(150)), element)
  expect brightnesses(edit guard, Policy { ..quick, max_dim_step: 100 }, 1) == [97]
}

test "a faint dot dims only to its least visibility, and a fainter one is accepted as it is" {
  (level, brightness, shown) = each((u8(200), 99, u8(198)), (u8(180), 100, u8(180)))
  var guard = worn_dot(level, 150)
  expect brightnesses(edit guard, quick, 100).last() == brightness
  expect guard.screen().color_at(2, 2) == gray(shown)
}

test "a pixel is ink if it's at least half as visible as the most visible one" {
  (bright, soft, brightness) =
    each((u8(255), u8(127), 19), (u8(255), u8(128), 37), (u8(254), u8(127), 38))
  (width, height) = each((2, 1), (1, 2))
  sprite =
    Sprite.opaque(Picture.from_rgb(width, height, [bright, bright, bright, soft, soft, soft]))
  element = Element { sprite, at: point(2, 2), area: rect(2, 2, width, height), min_brightness: 0 }
  var guard = worn(Picture.filled(5, 5, gray(0)), element)
  expect brightnesses(edit guard, quick, 100).last() == brightness
}

test "a dimmed dot may move onto white, and then doesn't brighten into it" {
  background = Picture.from_rgb(3, 1, [0, 0, 0, 255, 255, 255, 0, 0, 0])
  var guard = worn(background, Element { ..dot(0, 0, rect(0, 0, 2, 1)), min_brightness: 60 })
  slow = Policy { max_dim_step: 100 }
  fast = Policy { ..quick, max_dim_step: 100 }
  for (policy, brightness) in [(fast, 60), (slow, 80), (slow, 81), (slow, 81)] {
    _ = guard.rebalance(policy)
    expect guard.places()[0].bounds.x == 1 and guard.places()[0].brightness == brightness
  }
}

test "white lettering moves about a navy screen for a year, and keeps off its white band" {
  set_time_limit(120s)
  var background = Picture.filled(240, 136, Color { red: 8, green: 16, blue: 40 })
  background.edit_rows(rect(0, 110, 240, 26), (_, edit row) => row.fill(255))

  // Its last row has solid pixels.
  sprite = lettering("PRESS", 2, gray(255))
  element = Element { sprite, at: point(90, 80), area: background.bounds(), leeway: 255 }
  var guard = Guard.new(background, [element])
  expect guard.places()[0].bounds == rect(90, 80, 58, 14)

  var visited = Set<(Int, Int)>()
  for _ in 0..8760 {
    guard.advance(216_000)
    _ = guard.rebalance()
    bounds = guard.places()[0].bounds
    expect bounds.bottom() <= 110
    visited.add((bounds.x, bounds.y))
  }

  expect visited.size > 1000
}
