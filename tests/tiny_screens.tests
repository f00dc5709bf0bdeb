// Sets up random welcome screens, and rebalances them beside the model. They're tiny, so that
// edges, neighbors, ties and empty sprites come up often.

import burnguard { Element, Guard, Picture, Policy, Rect, Sprite }
import random { Rng }
import ../src/samples {
  gray, noise, random_least_visibility, random_leeway, random_part, random_sprite, rect,
}
import ./models/panel { Panel, share_a_pixel }

// Returns a background and its elements. If they're flat, each is one gray, and otherwise noise.
pub fn tiny_screen(edit rng: Rng, is_flat: Bool) -> (Picture, List<Element>) {
  (width, height) = (rng.below(9), rng.below(7))
  background = if is_flat { flat(edit rng, width, height) } else { noise(edit rng, width, height) }
  elements = scattered_elements(edit rng, background.bounds(), is_flat)
  (background, elements)
}

fn flat(edit rng: Rng, width: Int, height: Int) -> Picture {
  Picture.filled(width, height, gray(u8(rng.below(256))))
}

fn scattered_elements(edit rng: Rng, screen: Rect, is_flat: Bool) -> List<Element> {
  var elements = List<Element>()
  for _ in 0..8 {
    bounds = random_part(edit rng, screen)
    if elements.any(other => share_a_pixel(bounds, other.sprite.bounds_at(other.at))) { continue }

    sprite = if is_flat {
      Sprite.opaque(flat(edit rng, bounds.width, bounds.height))
    } else {
      random_sprite(edit rng, bounds.width, bounds.height)
    }

    area = bounds.grown(rng.below(7), rect(0, 0, 99, 99))
    (min_brightness, least_visibility) = (rng.below(101), random_least_visibility(edit rng))
    (at, leeway) = (bounds.corner(), random_leeway(edit rng))
    elements.push(Element { sprite, at, area, min_brightness, least_visibility, leeway })
  }

  elements
}

// Checks the call against the plain search.
pub fn wait_and_rebalance(
  edit guard: Guard,
  background: Picture,
  elements: [Element],
  edit rng: Rng,
) {
  guard.advance(rng.below(100))
  policy = Policy {
    max_shift: rng.below(4),
    max_dim_step: rng.below(101),
    full_dim_lead: rng.below(50),
  }

  panel = Panel { background, totals: guard.history().totals }
  places = panel.rebalanced(elements, guard.places(), policy)
  _ = guard.rebalance(policy)
  expect guard.places() == places
}
