// Decides which elements carry on from a save, and which start afresh where they're given.

import ./ink { Ink }
import ./layout { Layout, Place }
import ./picture { Picture }
import ./saving { SavedElement }
import ./sprite { Sprite }

// The saved element that each name matches, if any. Those that share a name pair off in order.
pub fn pair_off(names: [Text], take unmatched: List<SavedElement>) -> List<SavedElement?> {
  var matches = List<SavedElement?>()
  for name in names {
    if unmatched.find_where(saved => saved.name == name) is some(at) {
      matches.push(unmatched.remove(at))
    } else {
      matches.push(none)
    }
  }

  matches
}

// Where an element would carry on if no other were in its way. Returns none if it can't.
pub fn carried_place(
  given: Place,
  saved: SavedElement,
  sprite: Sprite,
  ink: Ink,
  background: Picture,
) -> Place? {
  proved require ink.is_for(sprite, background)

  bounds = sprite.bounds_at(saved.corner)
  brightness = max(saved.brightness, given.min_brightness)
  if not (background.bounds().contains(bounds) and given.area.contains(bounds)) { return none }
  if not ink.is_readable(sprite, background, saved.corner, brightness) { return none }
  Place { ..given, bounds, brightness }
}

// Each element is at its carried place if it has one, and otherwise where it's given. All those
// that carry on and overlap another lose their carried places at once, until none overlaps.
pub fn resolve_overlaps(given: Layout, edit carried: [Place?]) -> Layout {
  require carried.size == given.places.size

  indexes = List.filled_by(carried.size, index => index)
  var places = indexes.map(index => carried[index] else given.places[index])

  // Only an element that was just placed can make a new overlap. Testing against just those keeps
  // a long chain of them from taking cubic time.
  var just_placed = indexes
  while not just_placed.is_empty() {
    just_placed = indexes.filter(index => {
      carried[index] is not none and just_placed.any(other => {
        other != index and places[index].bounds.overlaps(places[other].bounds)
      })
    })

    for index in just_placed {
      carried[index] = none
      places[index] = given.places[index]
    }
  }

  Layout.new(given.screen, places) catch _ { panic("each place is allowed, and none overlaps") }
}
