// What the welcome screen looks like, and how a part of it is redrawn.

import ./geometry { Rect }
import ./layout { Layout, Place }
import ./ledger { Ledger }
import ./picture { Picture, Subpixel }
import ./sprite { Sprite, paint, painted_level }

// A subpixel shows the element that covers it, at that element's brightness, or else the
// background.
pub spec fn is_welcome_level(
  level: u8,
  spot: Subpixel,
  background: Picture,
  sprites: [Sprite],
  places: [Place],
) -> Bool {
  behind = background.level(spot)
  places.size <= sprites.size
    and (level == behind or any place in places { spot.is_in(place.bounds) })
    and every index, place in places {
      if spot.is_in(place.bounds) { level == painted_level(sprites[index], place, spot, behind) }
    }
}

// Each sprite has a place, of its own size.
pub spec fn has_places(sprites: [Sprite], places: [Place]) -> Bool {
  sprites.size == places.size and every index, place in places {
    place.bounds == sprites[index].bounds_at(place.bounds.corner())
  }
}

// The part is composed aside, so that the ledger only sees the pixels that end up different.
pub fn redraw(
  edit ledger: Ledger,
  part: Rect,
  background: Picture,
  sprites: [Sprite],
  layout: Layout,
) {
  require background.bounds().contains(part), ledger.screen.bounds().contains(part)
  proved require has_places(sprites, layout.places)
  claim ledger.has_same_wear(old ledger) and ledger.has_settled_only_changes(old ledger)
  claim every spot: Subpixel {
    level = ledger.screen.level(spot)
    if spot.is_in(part) {
      is_welcome_level(level, spot, background, sprites, layout.places)
    } else if ledger.screen.has(spot) {
      level == (old ledger).screen.level(spot)
    }
  }

  var canvas = background.cropped(part)
  for index, place in layout.places {
    invariant every spot: Subpixel {
      level = canvas.level(spot.relative_to(part.x, part.y))
      if spot.is_in(part) {
        is_welcome_level(level, spot, background, sprites, layout.places[..index])
      }
    }

    paint(edit canvas, part, sprites[index], place)
  }

  ledger.draw(canvas, part.corner())
}

// Only these parts of the screen still have to be redrawn.
pub spec fn is_welcome_outside(
  parts: [Rect],
  screen: Picture,
  background: Picture,
  sprites: [Sprite],
  places: [Place],
) -> Bool {
  every spot: Subpixel {
    if screen.has(spot) and is_outside(parts, spot) {
      is_welcome_level(screen.level(spot), spot, background, sprites, places)
    }
  }
}

pub spec fn is_same_outside(parts: [Rect], screen: Picture, before: Picture) -> Bool {
  every spot: Subpixel {
    if screen.has(spot) and is_outside(parts, spot) { screen.level(spot) == before.level(spot) }
  }
}

spec fn is_outside(parts: [Rect], spot: Subpixel) -> Bool {
  every part in parts { not spot.is_in(part) }
}

// A change to one element only shows where that element was, and where it now is.
pub proof fn a_change_is_local(
  screen: Picture,
  background: Picture,
  sprites: [Sprite],
  before: [Place],
  after: [Place],
  index: Size,
) {
  require index < before.size, after.size == before.size
  require every other, place in before { other == index or after[other] == place }
  claim every spot: Subpixel {
    level = screen.level(spot)
    is_elsewhere = not spot.is_in(before[index].bounds) and not spot.is_in(after[index].bounds)
    if is_elsewhere and is_welcome_level(level, spot, background, sprites, before) {
      is_welcome_level(level, spot, background, sprites, after)
    }
  }
}
