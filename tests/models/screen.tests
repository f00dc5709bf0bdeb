// A slow model of the welcome screen, which draws all of it from scratch.

import burnguard { Element, Picture, Place, Rect }
import ./pixels { is_plainly_on_ground, plain_level }

// Checks each element against the limits that it was given, pixel by pixel, as it's drawn.
pub fn welcome_screen(background: Picture, elements: [Element], places: [Place]) -> List<u8> {
  var levels = copy background.levels, is_covered = List.filled(levels.size, false)
  for index, element in elements {
    Element { sprite, area, min_brightness, .. } = element
    Place { bounds, brightness, .. } = places[index]
    expect brightness >= min_brightness
    expect bounds.width == sprite.colors.width and bounds.height == sprite.colors.height
    (now, given) = (background.cropped(bounds), background.cropped(sprite.bounds_at(element.at)))
    expect is_plainly_on_ground(now.levels, given.levels, element.leeway)
    for at, on_screen in subpixels(bounds, background) {
      expect area.x <= on_screen / 3 % background.width < area.x + area.width
      expect area.y <= on_screen / 3 / background.width < area.y + area.height
      expect not is_covered[on_screen]
      is_covered[on_screen] = true

      opacity = sprite.opacities.levels[at]
      levels[on_screen] =
        plain_level(sprite.colors.levels[at], brightness, opacity, levels[on_screen])
    }
  }

  levels
}

// Where each subpixel of a part is among the screen's levels.
pub fn subpixels(part: Rect, screen: Picture) -> List<Int> {
  expect part.x + part.width <= screen.width and part.y + part.height <= screen.height
  List.filled_by(part.width * part.height * 3, at => {
    ((part.y + at / 3 / part.width) * screen.width + part.x + at / 3 % part.width) * 3 + at % 3
  })
}
