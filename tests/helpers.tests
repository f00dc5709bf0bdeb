// The elements, pages and rounds that tests of the public calls share. Simpler values, such as
// colors, are in src/samples.tests.

import burnguard { Color, Element, Guard, Percent, Picture, Pixels, Policy, Rect }
import ../src/samples { blank, navy, point, rect, solid, white }

pub const frames_per_hour = 60 * 3600
pub const hours_per_year = 365 * 24

// An area that takes in the whole of any screen.
const anywhere = rect(0, 0, 65_535, 65_535)

// Any lead at all dims an element as far as it can go, in one step.
pub const sudden = Policy { max_dim_step: 100, full_dim_lead: 1 }

// One solid pixel.
pub fn dot(x: Pixels = 0, y: Pixels = 0, color: Color = white, area: Rect = anywhere) -> Element {
  Element { sprite: solid(color), at: point(x, y), area }
}

// A dot that can't move from the middle of a 5 x 5 screen.
pub fn pinned_dot(min_brightness: Percent, color: Color = white) -> Element {
  Element { ..dot(2, 2, color, area: rect(2, 2, 1, 1)), min_brightness }
}

pub fn navy_page() -> Picture { blank(240, 136, navy) }

pub const band_top = 110

// The navy page, but white from `band_top` down.
pub fn banded_page() -> Picture {
  var page = navy_page()
  band = rect(0, band_top, page.width, page.height - band_top)
  page.edit_rows(band, (_, edit levels) => levels.fill(255))
  page
}

// A round is 1,000 frames and then a rebalance. Returns the parts that were redrawn.
pub fn play_round(edit guard: Guard, policy: Policy = Policy {}) -> List<Rect> {
  guard.advance(1000)
  guard.rebalance(policy)
}

// Like a round, with an hour's frames.
pub fn play_hour(edit guard: Guard) -> List<Rect> {
  guard.advance(frames_per_hour)
  guard.rebalance()
}

pub fn after_rounds(
  rounds: Int,
  background: Picture,
  elements: [Element],
  policy: Policy = Policy {},
) -> Guard {
  var guard = Guard.new(background, elements)
  for _ in 0..rounds { _ = play_round(edit guard, policy) }
  guard
}

// Each element's x.
pub fn columns(guard: Guard) -> List<Int> { guard.places().map(place => place.bounds.x) }
