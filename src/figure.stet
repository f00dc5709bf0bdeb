// A figure is an element as a guard keeps it, with what it takes to test a place quickly. Where it
// stands is in the layout, since the rules about that involve the other elements.

import ./element { Element, can_start }
import ./geometry { Point }
import ./ground { Ground }
import ./ink { Ink }
import ./layout { Percent, Place }
import ./picture { Picture }
import ./sprite { Sprite }

pub type Figure {
  pub readonly name: Text,
  pub readonly sprite: Sprite,
  ink: Ink,
  ground: Ground,
  // What it was worked out from. The element is as it was given, but with its latest sprite.
  pub readonly element: ProofOnly<Element>,
  pub readonly background: ProofOnly<Picture>,
}
  claim @name == @element.name and @sprite == @element.sprite
  claim @ink.design == @element.design(@background)
  claim @ground.site == @element.site(@background)

  // The element was given inside its area.
  claim @element.area.contains(@sprite.bounds_at(@element.at))

fn Figure.new(element: Element, background: Picture) -> Figure {
  proved require background.bounds().contains(element.first_place().bounds)
  proved require element.area.contains(element.first_place().bounds)
  claim result.element == element and result.background == background

  Figure {
    name: element.name,
    sprite: element.sprite,
    ink: Ink.new(element.sprite, background, element.at, element.least_visibility),
    ground: Ground.new(background, element.first_place().bounds, element.leeway),
    element: proof_only(element),
    background: proof_only(background),
  }
}

pub fn figures_of(background: Picture, elements: [Element]) -> List<Figure> {
  proved require can_start(background, elements)
  claim result.size == elements.size
  claim every index, figure in result {
    figure.element == elements[index] and figure.background == background
  }

  elements.map(element => Figure.new(element, background))
}

// The figure that the element would have had, if it had been given with this sprite.
pub fn Figure.with_sprite(self, take sprite: Sprite, background: Picture) -> Figure {
  proved require background == @background and sprite.colors.bounds() == @sprite.colors.bounds()
  claim result.element == Element { ..@element, sprite } and result.background == background

  spec element = Element { ..@element, sprite }
  ink = @ink.with_sprite(sprite, background)
  Figure {
    name: @name,
    sprite,
    ink,
    ground: @ground,
    element: proof_only(element),
    background: proof_only(background),
  }
}

pub fn Figure.is_readable(self, corner: Point, brightness: Percent, background: Picture) -> Bool {
  proved require @is_within(background, corner)
  claim result == @element.design(background).is_readable(corner, brightness)

  @ink.is_readable(@sprite, background, corner, brightness)
}

// Whether it would be on its ground there, and readable. Both moving and restoring ask this.
pub fn Figure.can_show_at(self, corner: Point, brightness: Percent, background: Picture) -> Bool {
  proved require @is_within(background, corner)
  claim result == @element.can_show_at(corner, brightness, background)

  @ground.is_on_ground(@sprite.bounds_at(corner), background)
    and @is_readable(corner, brightness, background)
}

// It was worked out for this background, and at that corner it doesn't hang off it.
spec fn Figure.is_within(self, background: Picture, corner: Point) -> Bool {
  background == @background and background.bounds().contains(@sprite.bounds_at(corner))
}

// The place is on this figure's background, and has its size and its limits.
pub spec fn Figure.has_place(self, place: Place, background: Picture) -> Bool {
  @is_within(background, place.bounds.corner())
    and place.bounds == @sprite.bounds_at(place.bounds.corner())
    and place.area == @element.area
    and place.min_brightness == @element.min_brightness
}
