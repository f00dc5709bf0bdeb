// The welcome screen: what's on it, how one of its elements changes, and how it's redrawn.

import ./element { Element, given_layout }
import ./figure { Figure, figures_of }
import ./geometry { Point, Rect }
import ./layout { Layout, LayoutError, Percent, Place }
import ./ledger { Ledger, changes_add_up }
import ./picture { Picture, Subpixel }
import ./sprite { Sprite, paint, painted_level }

pub type Welcome {
  pub readonly background: Picture,
  pub readonly figures: List<Figure>,
  pub readonly layout: Layout,
}
  // The layout's rules are about the real screen and the real elements.
  claim @layout.screen == @background.bounds()
  claim has_places(@figures, @layout.places, @background)

  // Every element is readable and on its ground, where it is and as bright as it is.
  claim can_all_show(@figures, @layout.places, @background)

pub fn Welcome.new(
  take background: Picture,
  take figures: List<Figure>,
  take layout: Layout,
) -> Welcome {
  proved require layout.screen == background.bounds()
  proved require has_places(figures, layout.places, background)
  proved require can_all_show(figures, layout.places, background)

  Welcome { background, figures, layout }
}

// Every element is where it's given, fully lit.
pub fn Welcome.as_given(take background: Picture, elements: [Element]) -> Welcome
    fails LayoutError {
  layout = given_layout(background, elements)
  figures = figures_of(background, elements)
  Welcome { background, figures, layout }
}

pub fn Welcome.places(self) -> [Place] { @layout.places }

pub fn Welcome.move(edit self, index: Size, corner: Point) {
  proved require index < @figures.size and @layout.allows(index, corner)
  proved require @can_show(index, corner, @places()[index].brightness)

  @layout.move(index, corner)
}

pub fn Welcome.set_brightness(edit self, index: Size, brightness: Percent) {
  proved require index < @figures.size and brightness >= @places()[index].min_brightness
  proved require @can_show(index, @places()[index].bounds.corner(), brightness)

  @layout.set_brightness(index, brightness)
}

// The brightness changes with the figure, since neither may be readable without the other.
pub fn Welcome.set_figure(edit self, index: Size, take figure: Figure, brightness: Percent) {
  proved require index < @figures.size and brightness >= @places()[index].min_brightness
  proved require figure.has_place(@places()[index], @background)
  proved require figure.element.can_show_at(
    @places()[index].bounds.corner(),
    brightness,
    @background,
  )

  @layout.set_brightness(index, brightness)
  @figures[index] = figure
}

// The part is composed aside, so that the ledger only sees the pixels that end up different.
pub fn Welcome.redraw(self, edit ledger: Ledger, part: Rect) {
  require @background.bounds().contains(part), ledger.screen.bounds().contains(part)
  claim ledger.has_same_wear(old ledger) and ledger.has_settled_only_changes(old ledger)
  claim every spot: Subpixel {
    level = ledger.screen.level(spot)
    if spot.is_in(part) {
      @has_level(level, spot)
    } else if ledger.screen.has(spot) {
      level == (old ledger).screen.level(spot)
    }
  }

  var canvas = @background.cropped(part)
  for index, place in @layout.places {
    invariant every spot: Subpixel {
      level = canvas.level(spot.relative_to(part.x, part.y))
      if spot.is_in(part) {
        is_welcome_level(level, spot, @background, @figures, @layout.places[..index])
      }
    }

    // Testing the place first saves reading every figure for each small part.
    if place.bounds.overlaps(part) { paint(edit canvas, part, @figures[index].sprite, place) }
  }

  ledger.draw(canvas, part.corner())
}

// Brings the screen up to date, given the parts of it that aren't. They may overlap.
pub fn Welcome.redraw_parts(self, edit ledger: Ledger, parts: [Rect]) {
  proved require ledger.screen.bounds() == @background.bounds()
  proved require every part in parts { @background.bounds().contains(part) }
  proved require @is_shown_outside(parts, ledger.screen)
  claim @is_shown_outside([], ledger.screen)
  claim is_same_outside(parts, ledger.screen, (old ledger).screen)
  claim ledger.has_same_wear(old ledger) and ledger.has_settled_only_changes(old ledger)

  for done, part in parts {
    invariant @is_shown_outside(parts[done..], ledger.screen)
    invariant every spot: Subpixel {
      level = ledger.screen.level(spot)
      if @background.has(spot) and level != (old ledger).screen.level(spot) {
        @has_level(level, spot)
      }
    }

    spec so_far = ledger
    @redraw(edit ledger, part)
    proof changes_add_up(old ledger, so_far, ledger)
  }
}

// It has these graphics and these limits, wherever the elements have got to.
pub spec fn Welcome.is_made_of(self, background: Picture, elements: [Element]) -> Bool {
  @background == background
    and @figures.size == elements.size
    and every index, figure in @figures { figure.element == elements[index] }
}

pub spec fn Welcome.can_show(self, index: Int, corner: Point, brightness: Percent) -> Bool {
  figure = @figures.get(index) else return false
  figure.element.can_show_at(corner, brightness, @background)
}

// There's such an element, of the sprite's size, and it would be readable where it stands at that
// brightness, which is no less than it has.
pub spec fn Welcome.can_take(self, index: Int, sprite: Sprite, brightness: Percent) -> Bool {
  place = @places().get(index) else return false
  figure = @figures.get(index) else return false
  corner = place.bounds.corner()
  sprite.bounds_at(corner) == place.bounds
    and brightness >= place.brightness
    and Element { ..figure.element, sprite }.design(@background).is_readable(corner, brightness)
}

spec fn has_places(figures: [Figure], places: [Place], background: Picture) -> Bool {
  figures.size == places.size
    and every index, place in places { figures[index].has_place(place, background) }
}

spec fn can_all_show(figures: [Figure], places: [Place], background: Picture) -> Bool {
  figures.size == places.size and every index, place in places {
    figures[index].element.can_show_at(place.bounds.corner(), place.brightness, background)
  }
}

pub spec fn Welcome.has_level(self, level: u8, spot: Subpixel) -> Bool {
  is_welcome_level(level, spot, @background, @figures, @layout.places)
}

// A subpixel shows the element that covers it, at that element's brightness, or else the
// background.
spec fn is_welcome_level(
  level: u8,
  spot: Subpixel,
  background: Picture,
  figures: [Figure],
  places: [Place],
) -> Bool {
  behind = background.level(spot)
  places.size <= figures.size
    and (level == behind or any place in places { spot.is_in(place.bounds) })
    and every index, place in places {
      if spot.is_in(place.bounds) {
        level == painted_level(figures[index].sprite, place, spot, behind)
      }
    }
}

// Only these parts of the screen still have to be redrawn.
pub spec fn Welcome.is_shown_outside(self, parts: [Rect], screen: Picture) -> Bool {
  every spot: Subpixel {
    if screen.has(spot) and is_outside(parts, spot) { @has_level(screen.level(spot), spot) }
  }
}

pub spec fn is_same_outside(parts: [Rect], screen: Picture, before: Picture) -> Bool {
  every spot: Subpixel {
    if screen.has(spot) and is_outside(parts, spot) { screen.level(spot) == before.level(spot) }
  }
}

spec fn is_outside(parts: [Rect], spot: Subpixel) -> Bool {
  every part in parts { not spot.is_in(part) }
}

// Nothing is different, except perhaps where the elements are and how bright.
pub spec fn Welcome.has_same_figures(self, other: Welcome) -> Bool {
  @background == other.background and identical(@figures, other.figures)
}

// A change to one element only shows where that element was, and where it now is.
pub proof fn a_change_is_local(screen: Picture, before: Welcome, after: Welcome, index: Size) {
  require index < before.figures.size, after.has_same_figures(before)
  require every other, place in before.places() { other == index or after.places()[other] == place }
  claim every spot: Subpixel {
    level = screen.level(spot)
    is_elsewhere =
      not spot.is_in(before.places()[index].bounds) and not spot.is_in(after.places()[index].bounds)
    if is_elsewhere and before.has_level(level, spot) { after.has_level(level, spot) }
  }
}
