// What the welcome screen looks like, and how a part of it is redrawn.

import ./figure { Figure }
import ./geometry { Rect }
import ./layout { Layout, Place }
import ./ledger { Ledger }
import ./picture { Picture, Subpixel }
import ./sprite { paint, painted_level }

// A subpixel shows the element that covers it, at that element's brightness, or else the
// background.
pub spec fn is_welcome_level(
  level: u8,
  spot: Subpixel,
  background: Picture,
  figures: [Figure],
  places: [Place],
) -> Bool {
  behind = background.level(spot)
  places.size <= figures.size
    and (level == behind or any place in places { spot.is_in(place.bounds) })
    and every index, place in places {
      if spot.is_in(place.bounds) {
        level == painted_level(figures[index].sprite, place, spot, behind)
      }
    }
}

pub spec fn has_places(figures: [Figure], places: [Place], background: Picture) -> Bool {
  figures.size == places.size
    and every index, place in places { figures[index].has_place(place, background) }
}

pub spec fn can_all_show(figures: [Figure], places: [Place], background: Picture) -> Bool {
  figures.size == places.size and every index, place in places {
    figures[index].element.can_show_at(place.bounds.corner(), place.brightness, background)
  }
}

// The part is composed aside, so that the ledger only sees the pixels that end up different.
pub fn redraw(
  edit ledger: Ledger,
  part: Rect,
  background: Picture,
  figures: [Figure],
  layout: Layout,
) {
  require background.bounds().contains(part), ledger.screen.bounds().contains(part)
  proved require has_places(figures, layout.places, background)
  claim ledger.has_same_wear(old ledger) and ledger.has_settled_only_changes(old ledger)
  claim every spot: Subpixel {
    level = ledger.screen.level(spot)
    if spot.is_in(part) {
      is_welcome_level(level, spot, background, figures, layout.places)
    } else if ledger.screen.has(spot) {
      level == (old ledger).screen.level(spot)
    }
  }

  var canvas = background.cropped(part)
  for index, place in layout.places {
    invariant every spot: Subpixel {
      level = canvas.level(spot.relative_to(part.x, part.y))
      if spot.is_in(part) {
        is_welcome_level(level, spot, background, figures, layout.places[..index])
      }
    }

    paint(edit canvas, part, figures[index].sprite, place)
  }

  ledger.draw(canvas, part.corner())
}

// Only these parts of the screen still have to be redrawn.
pub spec fn is_welcome_outside(
  parts: [Rect],
  screen: Picture,
  background: Picture,
  figures: [Figure],
  places: [Place],
) -> Bool {
  every spot: Subpixel {
    if screen.has(spot) and is_outside(parts, spot) {
      is_welcome_level(screen.level(spot), spot, background, figures, places)
    }
  }
}

pub spec fn is_same_outside(parts: [Rect], screen: Picture, before: Picture) -> Bool {
  every spot: Subpixel {
    if screen.has(spot) and is_outside(parts, spot) { screen.level(spot) == before.level(spot) }
  }
}

spec fn is_outside(parts: [Rect], spot: Subpixel) -> Bool {
  every part in parts { not spot.is_in(part) }
}

// A change to one element only shows where that element was, and where it now is.
pub proof fn a_change_is_local(
  screen: Picture,
  background: Picture,
  figures: [Figure],
  before: [Place],
  after: [Place],
  index: Size,
) {
  require index < before.size, after.size == before.size
  require every other, place in before { other == index or after[other] == place }
  claim every spot: Subpixel {
    level = screen.level(spot)
    is_elsewhere = not spot.is_in(before[index].bounds) and not spot.is_in(after[index].bounds)
    if is_elsewhere and is_welcome_level(level, spot, background, figures, before) {
      is_welcome_level(level, spot, background, figures, after)
    }
  }
}
