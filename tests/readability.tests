// Checks that no move, and no step of brightness, loses an element in its background.

import burnguard { Color, Element, Guard, Picture, Policy, Rect, Sprite }
import ../src/samples { gray, point, rect }

const quick = Policy { full_dim_lead: 1 }

fn dot(x: Int, y: Int, area: Rect, level: u8 = 255) -> Element {
  Element { sprite: Sprite.opaque(Picture.filled(1, 1, gray(level))), at: point(x, y), area }
}

// Where the element is after each round.
fn columns_visited(background: Picture, element: Element, rounds: Int) -> List<Int> {
  var guard = Guard.new(background, [element])
  List.filled_by(rounds, _ => {
    guard.advance(1000)
    _ = guard.rebalance()
    guard.places()[0].bounds.x
  })
}

// How bright the first element is after each rebalance.
fn brightnesses(edit guard: Guard, policy: Policy, rebalances: Int) -> List<Int> {
  List.filled_by(rebalances, _ => {
    _ = guard.rebalance(policy)
    guard.places()[0].brightness
  })
}

// A dot that can't move, and has worn its pixel for 1,000 frames.
fn worn_dot(level: u8, behind: u8) -> Guard {
  element = Element { ..dot(2, 2, rect(2, 2, 1, 1), level), min_brightness: 60 }
  var guard = Guard.new(Picture.filled(5, 5, gray(behind)), [element])
  guard.advance(1000)
  guard
}

test "a white dot keeps off a white pixel" {
  background = Picture.from_rgb(3, 1, [0, 0, 0, 0, 0, 0, 255, 255, 255])
  expect columns_visited(background, dot(0, 0, background.bounds()), 3) == [1, 1, 0]
}

test "a white dot stops dimming before it fades into gray" {
  var guard = worn_dot(255, 160)
  expect brightnesses(edit guard, quick, 100).last() == 82
  expect guard.screen().color_at(2, 2) == gray(210)
}
