// An element as its caller describes it, and the rules that follow from that description.

import ./geometry { Point, Rect }
import ./ground_spec { Site }
import ./ink_spec { Design }
import ./layout { Layout, LayoutError, Percent, Place }
import ./picture { Picture }
import ./sprite { Sprite }

// One of the welcome screen's graphics, and how far it may move or dim.
pub data Element {
  sprite: Sprite,
  // Where its top left corner starts.
  at: Point,
  // The whole sprite stays inside this, and on the screen. Elements may share an area.
  area: Rect,
  min_brightness: Percent = 100,
  // Each pixel of its ink stays this many levels from the background's in some channel, or as many
  // as it started with if that's fewer. With 0, it may fade away. README.md has the whole rule.
  least_visibility: u8 = 48,
  // It only covers background that's within this many levels, in each channel, of the range that
  // it starts on. With 255, it may cover any.
  leeway: u8 = 32,
  // Identifies it in a save, across updates. Elements that share a name pair off in order.
  name: Text = "",
}

// Element's methods are internal, since the package's users could call any that were `pub`.
internal fn Element.first_place(self) -> Place {
  bounds = @sprite.bounds_at(@at)
  Place { bounds, brightness: 100, area: @area, min_brightness: @min_brightness }
}

internal spec fn Element.design(self, background: Picture) -> Design {
  Design { sprite: @sprite, background, start: @at, least_visibility: @least_visibility }
}

internal spec fn Element.site(self, background: Picture) -> Site {
  Site { background, given: @sprite.bounds_at(@at), leeway: @leeway }
}

// The rules that the background sets: the element would be on its ground there, and readable.
internal spec fn Element.can_show_at(
  self,
  corner: Point,
  brightness: Percent,
  background: Picture,
) -> Bool {
  @site(background).is_on_ground(@sprite.bounds_at(corner))
    and @design(background).is_readable(corner, brightness)
}

pub fn given_layout(background: Picture, elements: [Element]) -> Layout fails LayoutError {
  Layout.new(background.bounds(), elements.map(element => element.first_place()))
}

// Where they're given, the elements are on the screen, inside their areas and apart.
pub spec fn can_start(background: Picture, elements: [Element]) -> Bool {
  every i, element in elements {
    bounds = element.sprite.bounds_at(element.at)
    background.bounds().contains(bounds) and element.area.contains(bounds) and every j in 0..i {
      not bounds.overlaps(elements[j].sprite.bounds_at(elements[j].at))
    }
  }
}
