// Chooses where an element goes next.

import ./geometry { Pixels, Point, Rect }
import ./layout { Layout }
import ./ledger { Ledger }
import ./picture { Picture }
import ./scoring { Patch }
import ./sprite { Sprite }

// The best corner that the layout allows, at most `max_shift` away on each axis. A tie goes to the
// nearest, so an element only moves if that's better than staying.
pub fn best_corner(
  layout: Layout,
  index: Size,
  sprite: Sprite,
  background: Picture,
  ledger: Ledger,
  max_shift: Pixels,
) -> Point {
  proved require layout.screen == ledger.screen.bounds()
  claim layout.allows(index, result)

  place = layout.places[index]
  here = place.bounds.corner()
  window = place.bounds.grown(max_shift, layout.screen).intersection(place.area) else return here
  corners = corners_within(window, place.bounds).filter(corner => layout.allows(index, corner))
  if corners == [here] { return here }

  // allow(slow-guard): checking a corner costs next to nothing beside scoring it.
  scores = Patch.new(ledger, background, window).scores(sprite, place.brightness, corners)
  ranks = List.filled_by(corners.size, at => (scores[at], squared_distance(corners[at], here)))
  corners[ranks.find_min_by(rank => rank) else panic("an element may always stay where it is")]
}

fn corners_within(window: Rect, bounds: Rect) -> List<Point> {
  var corners = List<Point>()
  for y in window.y..=window.bottom() - bounds.height {
    for x in window.x..=window.right() - bounds.width { corners.push(Point { x, y }) }
  }

  corners
}

fn squared_distance(a: Point, b: Point) -> Int { (a.x - b.x).pow(2) + (a.y - b.y).pow(2) }
