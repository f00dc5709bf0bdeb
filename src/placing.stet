// Notes where the elements are for a save, and decides which of them carry on from one. The rest
// start afresh where they're given.

import ./element { Element }
import ./figure { Figure, figures_of }
import ./layout { Layout, Place }
import ./picture { Picture }
import ./saving { SavedElement }
import ./welcome { Welcome }

pub fn saved_elements(welcome: Welcome) -> List<SavedElement> {
  claim are_saved_from(result, welcome)

  List.filled_by(welcome.figures.size, index => {
    Place { bounds, brightness, .. } = welcome.places()[index]
    SavedElement { name: welcome.figures[index].name, corner: bounds.corner(), brightness }
  })
}

// Returns the welcome screen, and whether each element carried on.
pub fn place_from(
  saved: [SavedElement],
  take background: Picture,
  elements: [Element],
  given: Layout,
) -> (Welcome, List<Bool>) {
  proved require given.screen == background.bounds()
  proved require given.places == elements.map(element => element.first_place())
  claim result.0.is_made_of(background, elements)
  claim is_placed_from(saved, result.0.places(), result.1, background, elements)

  figures = figures_of(background, elements)
  matches = pair_off(elements.map(element => element.name), saved)
  var carried = List.filled_by(elements.size, index => {
    carried_place(figures[index], given.places[index], try matches[index], background)
  })

  layout = resolve_overlaps(given, edit carried)
  (Welcome.new(background, figures, layout), carried.map(place => place is not none))
}

// The saved element that each name matches, if any. Those that share a name pair off in order.
fn pair_off(names: [Text], elements: [SavedElement]) -> List<SavedElement?> {
  spec is_same_list = names.size == elements.size
    and every i, name in names { elements[i].name == name }

  claim result.size == names.size
  claim every i, found in result {
    if found is some(saved) { saved.name == names[i] and elements.has(saved) }
  }

  claim if is_same_list {
    every i, saved in elements { result[i] == saved }
  }

  var matches = List<SavedElement?>(), unmatched = copy elements
  for done, name in names {
    invariant every saved in unmatched { elements.has(saved) }
    invariant if is_same_list {
      unmatched == elements[done..] and every i in 0..done { matches[i] == elements[i] }
    }

    if unmatched.find_where(saved => saved.name == name) is some(at) {
      matches.push(unmatched.remove(at))
    } else {
      matches.push(none)
    }
  }

  matches
}

// Where an element would carry on if no other were in its way. Returns none if it can't.
fn carried_place(figure: Figure, given: Place, saved: SavedElement, background: Picture) -> Place? {
  proved require background == figure.background
  spec wanted = Place {
    ..given,
    bounds: figure.sprite.bounds_at(saved.corner),
    brightness: max(saved.brightness, given.min_brightness),
  }

  claim result is none or result == wanted
  claim (result is not none)
    == (background.bounds().contains(wanted.bounds)
      and given.area.contains(wanted.bounds)
      and figure.element.can_show_at(saved.corner, wanted.brightness, background))

  bounds = figure.sprite.bounds_at(saved.corner)
  brightness = max(saved.brightness, given.min_brightness)
  if not (background.bounds().contains(bounds) and given.area.contains(bounds)) { return none }
  if not figure.can_show_at(saved.corner, brightness, background) { return none }
  Place { ..given, bounds, brightness }
}

// Each element is at its carried place if it has one, and otherwise where it's given. All those
// that carry on and overlap another lose their carried places at once, until none overlaps.
fn resolve_overlaps(given: Layout, edit carried: [Place?]) -> Layout {
  require carried.size == given.places.size
  proved require every wanted in carried {
    if wanted is some(place) {
      given.screen.contains(place.bounds)
        and place.area.contains(place.bounds)
        and place.brightness >= place.min_brightness
    }
  }

  claim result.screen == given.screen and result.places.size == carried.size
  claim every i, place in result.places { place == (carried[i] else given.places[i]) }
  claim every i, kept in carried { kept is none or kept == (old carried)[i] }

  claim every i in 0..carried.size {
    carried[i] == (old carried)[i] or is_blocked(i, old carried, carried, given.places)
  }

  claim if are_apart(old carried, given.places) { carried == old carried }

  indexes = List.filled_by(carried.size, index => index)
  var places = indexes.map(index => carried[index] else given.places[index])

  // Only an element that was just placed can make a new overlap. Testing against just those keeps
  // a long chain of them from taking cubic time.
  var just_placed = indexes
  while not just_placed.is_empty() {
    invariant places.size == carried.size
    invariant every i, place in places { place == (carried[i] else given.places[i]) }
    invariant every i, kept in carried { kept is none or kept == (old carried)[i] }
    invariant every i in 0..carried.size {
      carried[i] == (old carried)[i] or is_blocked(i, old carried, carried, given.places)
    }

    invariant if are_apart(old carried, given.places) { carried == old carried }
    invariant every i in just_placed { 0 <= i < carried.size }
    invariant every i, place in places {
      every j, other in places {
        if i != j and carried[i] is not none and place.bounds.overlaps(other.bounds) {
          just_placed.has(j)
        }
      }
    }

    decreases (carried.count(place => place is not none), just_placed.size)

    spec before = carried
    just_placed = indexes.filter(index => {
      carried[index] is not none and just_placed.any(other => {
        other != index and places[index].bounds.overlaps(places[other].bounds)
      })
    })

    prove every i, place in places {
      every j, other in places {
        if i != j and carried[i] is not none and place.bounds.overlaps(other.bounds) {
          indexes[i] == i and just_placed.has(i)
        }
      }
    }

    prove if are_apart(old carried, given.places) { just_placed.is_empty() }
    for done, index in just_placed {
      invariant places.size == carried.size
      invariant every i, place in places { place == (carried[i] else given.places[i]) }
      invariant every i, kept in carried {
        if just_placed[..done].has(i) { kept is none } else { kept == before[i] }
      }

      invariant carried.count(place => place is not none) + min(done, 1)
        <= before.count(place => place is not none)

      carried[index] = none
      places[index] = given.places[index]
    }
  }

  // allow(slow-guard): one more pass over the elements costs next to nothing.
  Layout.new(given.screen, places) catch _ { panic("each place is allowed, and none overlaps") }
}

pub spec fn are_saved_from(saved: [SavedElement], welcome: Welcome) -> Bool {
  saved.size == welcome.figures.size and every index, element in saved {
    element.name == welcome.figures[index].name
      and element.corner == welcome.places()[index].bounds.corner()
      and element.brightness == welcome.places()[index].brightness
  }
}

// Each element is as a saved one of its name was, or else as it's given, just as `carried_on` says.
// If they all still fit, each is just as it was saved.
pub spec fn is_placed_from(
  saved: [SavedElement],
  places: [Place],
  carried_on: [Bool],
  background: Picture,
  elements: [Element],
) -> Bool {
  places.size == elements.size
    and carried_on.size == elements.size
    and every index, element in elements {
      if carried_on[index] {
        any was in saved {
          was.name == element.name
            and places[index].bounds.corner() == was.corner
            and places[index].brightness == max(was.brightness, element.min_brightness)
        }
      } else {
        places[index] == element.first_place()
      }
    }
    and (not all_still_fit(saved, background, elements) or every index, was in saved {
      carried_on[index]
        and places[index].bounds.corner() == was.corner
        and places[index].brightness == was.brightness
    })
}

// The same names are in the same order, and as they were saved the elements break no rule.
pub spec fn all_still_fit(saved: [SavedElement], background: Picture, elements: [Element]) -> Bool {
  saved.size == elements.size and every i, element in elements {
    bounds = element.sprite.bounds_at(saved[i].corner)
    saved[i].name == element.name
      and saved[i].brightness >= element.min_brightness
      and background.bounds().contains(bounds)
      and element.area.contains(bounds)
      and element.can_show_at(saved[i].corner, saved[i].brightness, background)
      and every j in 0..i {
        not bounds.overlaps(elements[j].sprite.bounds_at(saved[j].corner))
      }
  }
}

// Another element wanted part of this one's carried place, or has started afresh on it.
spec fn is_blocked(index: Int, wanted: [Place?], kept: [Place?], given: [Place]) -> Bool {
  require 0 <= index < given.size, wanted.size == given.size, kept.size == given.size

  wanted[index] is some(place) and any other in 0..given.size {
    other != index
      and ((wanted[other] is some(rival) and place.bounds.overlaps(rival.bounds))
        or (kept[other] is none and place.bounds.overlaps(given[other].bounds)))
  }
}

spec fn are_apart(carried: [Place?], given: [Place]) -> Bool {
  require carried.size == given.size

  every i in 0..given.size {
    every j in 0..given.size {
      i == j or not (carried[i] else given[i]).bounds.overlaps((carried[j] else given[j]).bounds)
    }
  }
}
