// Chooses where an element goes next.

import ./geometry { Pixels, Point, Rect, max_pixels }
import ./layout { Percent }
import ./ledger { Ledger }
import ./scoring { Patch }
import ./scoring_spec { Trial }
import ./welcome { Welcome }

// The best corner that the layout allows, at most `max_shift` away on each axis, where the element
// is readable and on its ground. A tie goes to the nearest, so an element only moves if that's
// better than staying.
pub fn best_corner(welcome: Welcome, index: Size, ledger: Ledger, max_shift: Pixels) -> Point {
  proved require index < welcome.figures.size
  proved require ledger.screen.bounds() == welcome.background.bounds()
  spec start = welcome.places()[index].bounds.corner()
  spec brightness = welcome.places()[index].brightness
  spec trial = trial_of(welcome, index, brightness, ledger)

  claim welcome.layout.allows(index, result) and is_near(result, start, max_shift)
  claim result == start or trial.score(result) < trial.score(start)
  claim result == start or welcome.can_show(index, result, brightness)
  claim every other: Point {
    if welcome.layout.allows(index, other)
        and is_near(other, start, max_shift)
        and welcome.can_show(index, other, brightness) {
      trial.score(result) <= trial.score(other)
    }
  }

  Welcome { background, figures, layout } = welcome
  figure = figures[index]
  place = layout.places[index]
  here = place.bounds.corner()
  window = place.bounds.grown(max_shift, layout.screen).intersection(place.area) else return here
  corners = corners_within(window, place.bounds).filter(corner => layout.allows(index, corner))
  prove every corner: Point {
    corners.has(corner) == (layout.allows(index, corner) and is_near(corner, here, max_shift))
  }

  // An element may always stay where it is.
  prove layout.allows(index, here) and corners.has(here)
  if corners == [here] { return here }

  // allow(slow-guard): checking a corner costs next to nothing beside scoring it.
  scores = Patch.new(ledger, background, window).scores(figure.sprite, place.brightness, corners)
  ranks = List.filled_by(corners.size, at => (scores[at], squared_distance(corners[at], here)))

  // The ground and readability each take another pass, so they're only tested for a new best
  // corner.
  staying = corners.find(here) else panic("an element may always stay where it is")
  var best = staying
  for at, corner in corners {
    invariant best == staying
      or (scores[best] < scores[staying] and welcome.can_show(index, corners[best], brightness))
    invariant every i in 0..at {
      if welcome.can_show(index, corners[i], brightness) { scores[best] <= scores[i] }
    }

    if ranks[at] < ranks[best] and figure.can_show_at(corner, place.brightness, background) {
      best = at
    }
  }

  corners[best]
}

fn corners_within(window: Rect, bounds: Rect) -> List<Point> {
  require window.right() <= max_pixels, window.bottom() <= max_pixels
  claim every corner: Point {
    result.has(corner) == window.contains(bounds.moved_to(corner))
  }

  var corners = List<Point>()
  for y in window.y..window.bottom() - bounds.height + 1 {
    for x in window.x..window.right() - bounds.width + 1 {
      invariant every corner: Point {
        is_done = corner.y < y or (corner.y == y and corner.x < x)
        corners.has(corner) == (window.contains(bounds.moved_to(corner)) and is_done)
      }

      corners.push(Point { x, y })
    }
  }

  corners
}

fn squared_distance(a: Point, b: Point) -> Int {
  claim result >= 0 and if a == b { result == 0 }

  (a.x - b.x).pow(2) + (a.y - b.y).pow(2)
}

// What one element's places are scored by, at that brightness.
pub spec fn trial_of(welcome: Welcome, index: Int, brightness: Percent, ledger: Ledger) -> Trial {
  require 0 <= index < welcome.figures.size

  sprite = welcome.figures[index].sprite
  Trial { ledger, background: welcome.background, sprite, brightness }
}

pub spec fn is_near(a: Point, b: Point, max_shift: Int) -> Bool {
  (a.x - b.x).abs() <= max_shift and (a.y - b.y).abs() <= max_shift
}
