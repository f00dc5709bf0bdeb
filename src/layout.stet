// Where the elements are and how bright they are. The rules are claims on Layout, so every change
// to one is proved to keep them.

import ./geometry { Point, Rect }

// A share of the levels in an element's own bitmap.
pub type Percent = Int where 0 <= it <= 100

// An element's state, with the limits on it.
pub data Place { bounds: Rect, brightness: Percent, area: Rect, min_brightness: Percent }

pub type Layout { pub readonly screen: Rect, pub readonly places: List<Place> }
  claim every place in @places { @screen.contains(place.bounds) }
  claim every place in @places { place.area.contains(place.bounds) }
  claim every place in @places { place.brightness >= place.min_brightness }
  claim every i, place in @places {
    every j in 0..i { not place.bounds.overlaps(@places[j].bounds) }
  }

// Each case holds the positions of the elements at fault, in the list that was given.
pub type LayoutError = off_screen(Int) | outside_area(Int) | overlap(Int, Int)

pub LayoutError is Shown {
  fn text(self) -> Text {
    match self {
      :off_screen(index) => "element {index} isn't wholly on the screen"
      :outside_area(index) => "element {index} isn't wholly inside its area"
      :overlap(first, second) => "elements {first} and {second} overlap"
    }
  }
}

pub fn Layout.new(screen: Rect, places: [Place]) -> Layout fails LayoutError {
  claim if succeeds { result.screen == screen and result.places == places }
  claim succeeds == every i, place in places {
    screen.contains(place.bounds)
      and place.area.contains(place.bounds)
      and every j in 0..i { not place.bounds.overlaps(places[j].bounds) }
  }

  require every place in places { place.brightness >= place.min_brightness }

  for index, place in places {
    if not screen.contains(place.bounds) { fail :off_screen(index) }
    if not place.area.contains(place.bounds) { fail :outside_area(index) }
    if places[..index].find_where(other => place.bounds.overlaps(other.bounds)) is some(earlier) {
      fail :overlap(earlier, index)
    }
  }

  Layout { screen, places }
}

// Whether an element may have its top left corner there, while the others stay where they are.
pub fn Layout.allows(self, index: Size, corner: Point) -> Bool {
  require index < @places.size

  bounds = @places[index].bounds.moved_to(corner)
  @screen.contains(bounds)
    and @places[index].area.contains(bounds)
    and every other, place in @places { other == index or not bounds.overlaps(place.bounds) }
}

pub fn Layout.move(edit self, index: Size, corner: Point) {
  require index < @places.size
  proved require @allows(index, corner)
  claim @places[index].bounds.corner() == corner

  @places[index].bounds = @places[index].bounds.moved_to(corner)
}

pub fn Layout.set_brightness(edit self, index: Size, brightness: Percent) {
  require index < @places.size
  proved require brightness >= @places[index].min_brightness
  claim @places[index].brightness == brightness

  @places[index].brightness = brightness
}

// Nothing is different, except perhaps one element's position and brightness.
pub spec fn Layout.differs_only_at(self, index: Size, before: Layout) -> Bool {
  was = before.places.get(index) else return false
  now = @places.get(index) else return false
  moved = was.bounds.moved_to(now.bounds.corner())
  changed = Place { ..was, bounds: moved, brightness: now.brightness }
  @screen == before.screen and @places == before.places.with_item_at(index, changed)
}

pub spec fn has_same_limits(after: [Place], before: [Place]) -> Bool {
  after.size == before.size and every index, place in before {
    after[index].area == place.area and after[index].min_brightness == place.min_brightness
  }
}

// No element has moved or dimmed.
pub spec fn has_only_brightened(after: [Place], before: [Place]) -> Bool {
  after.size == before.size and every index, place in before {
    after[index].bounds == place.bounds and after[index].brightness >= place.brightness
  }
}
