// Dims and moves each element in turn, and says what makes such a step a good one.

import ./dimming { brightness_after_halving, next_brightness, wear_lead }
import ./figure { Figure }
import ./geometry { Pixels, Point, Rect }
import ./layout { Layout, Percent, Place }
import ./ledger { Frames, Ledger }
import ./picture { Picture }
import ./scoring_spec { Trial, a_clear_sprite_scores_nothing }
import ./shifting { best_corner, is_near }
import ./sprite { Sprite }

// How much one call of `rebalance` may do.
pub data Policy {
  // The farthest that an element moves on each axis. The work grows with the square of this.
  max_shift: Pixels = 2,
  // The most that an element's brightness changes.
  max_dim_step: Percent = 1,
  // An element is dimmed all the way once its pixels have worn this many frames of white more than
  // those around its area, and in proportion before that. The default is 500 hours at 60 a second.
  // It stops sooner if dimming would leave it unreadable, or add to its contrast with the
  // background.
  full_dim_lead: Frames = 500 * 3600 * 60,
}

pub fn dim_and_move(
  edit layout: Layout,
  index: Size,
  figure: Figure,
  background: Picture,
  ledger: Ledger,
  policy: Policy,
) {
  require index < layout.places.size
  proved require layout.screen == ledger.screen.bounds() and layout.screen == background.bounds()
  proved require figure.has_place(layout.places[index], background)
  proved require figure.element.can_show_at(
    layout.places[index].bounds.corner(),
    layout.places[index].brightness,
    background,
  )
  claim layout.differs_only_at(index, old layout)
  claim if figure.sprite.is_clear() { layout.places == (old layout).places }
  claim figure.element.can_show_at(
    layout.places[index].bounds.corner(),
    layout.places[index].brightness,
    background,
  )
  claim is_good_step(
    (old layout).places[index],
    layout.places[index],
    figure.sprite,
    background,
    ledger,
    policy,
  )

  claim is_best_step(index, (old layout).places, layout.places, figure, background, ledger, policy)

  before = layout.places[index]

  // It would seem unworn, and so brighten, though its lit sprite may be back in a moment.
  if figure.sprite.is_clear() {
    spec trial = Trial { ledger, background, sprite: figure.sprite, brightness: before.brightness }

    proof a_clear_sprite_scores_nothing(trial)
    return
  }

  lead = wear_lead(ledger, figure.sprite, before)
  wanted = next_brightness(before, lead, policy.full_dim_lead, policy.max_dim_step)
  layout.set_brightness(index, brightness_after_halving(wanted, figure, before, background))

  // The move comes second, since which position is best depends on the brightness.
  corner = best_corner(layout, index, figure, background, ledger, policy.max_shift)
  layout.move(index, corner)
}

// It keeps to the policy, and only moves to a place that scores better, at the new brightness.
pub spec fn is_good_step(
  was: Place,
  now: Place,
  sprite: Sprite,
  background: Picture,
  ledger: Ledger,
  policy: Policy,
) -> Bool {
  trial = Trial { ledger, background, sprite, brightness: now.brightness }
  (from, to) = (was.bounds.corner(), now.bounds.corner())
  (now.brightness - was.brightness).abs() <= policy.max_dim_step
    and is_near(to, from, policy.max_shift)
    and (to == from or trial.score(to) < trial.score(from))
}

// No place that's free, in reach, readable and on its ground scores better than the one it took.
pub spec fn is_best_step(
  index: Int,
  before: [Place],
  after: [Place],
  figure: Figure,
  background: Picture,
  ledger: Ledger,
  policy: Policy,
) -> Bool {
  was = before.get(index) else return false
  now = after.get(index) else return false
  trial = Trial { ledger, background, sprite: figure.sprite, brightness: now.brightness }
  every corner: Point {
    if is_free(index, corner, before, after, background.bounds())
        and is_near(corner, was.bounds.corner(), policy.max_shift)
        and figure.element.can_show_at(corner, now.brightness, background) {
      trial.score(now.bounds.corner()) <= trial.score(corner)
    }
  }
}

// Whether there's room for an element once the earlier ones have moved, and the later ones haven't.
spec fn is_free(index: Int, corner: Point, before: [Place], after: [Place], screen: Rect) -> Bool {
  was = before.get(index) else return false
  bounds = was.bounds.moved_to(corner)
  screen.contains(bounds)
    and was.area.contains(bounds)
    and every i, earlier in after { i >= index or not bounds.overlaps(earlier.bounds) }
    and every i, later in before { i <= index or not bounds.overlaps(later.bounds) }
}
