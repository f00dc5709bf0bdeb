// Dims and moves each element in turn, and says what makes such a step a good one.

import ./dimming { brightness_after_halving, next_brightness, wear_lead }
import ./geometry { Pixels, Point, Rect }
import ./layout { Percent, Place }
import ./ledger { Frames, Ledger }
import ./scoring_spec { a_clear_sprite_scores_nothing }
import ./shifting { best_corner, is_near, trial_of }
import ./welcome { Welcome, a_change_is_local }

// How much one call of `rebalance` may do.
pub data Policy {
  // The farthest that an element moves on each axis. The work grows with the square of this.
  max_shift: Pixels = 2,
  // The most that an element's brightness changes.
  max_dim_step: Percent = 1,
  // An element is dimmed all the way once its pixels have worn this many frames of white more than
  // those around its area, and in proportion before that. The default is 500 hours at 60 a second.
  // It stops sooner if dimming would leave it unreadable, or add to its contrast with the
  // background.
  full_dim_lead: Frames = 500 * 3600 * 60,
}

// Gives each element one step. Returns the parts of the screen that are then out of date.
pub fn step_elements(edit welcome: Welcome, ledger: Ledger, policy: Policy) -> List<Rect> {
  proved require ledger.screen.bounds() == welcome.background.bounds()
  proved require welcome.is_shown_outside([], ledger.screen)
  claim has_stepped(welcome.figures.size, old welcome, welcome, ledger, policy)
  claim every part in result { welcome.background.bounds().contains(part) }
  claim welcome.is_shown_outside(result, ledger.screen)

  var parts = List<Rect>()
  for index in 0..welcome.figures.size {
    invariant has_stepped(index, old welcome, welcome, ledger, policy)

    // The parts cover all that's out of date on the screen.
    invariant welcome.is_shown_outside(parts, ledger.screen)

    spec earlier = welcome
    before = welcome.places()[index]
    dim_and_move(edit welcome, index, ledger, policy)
    after = welcome.places()[index]

    // Only a part that covers the old place and the new one has to be redrawn.
    proof a_change_is_local(ledger.screen, earlier, welcome, index)
    if after != before { parts.push(before.bounds.union(after.bounds)) }
  }

  parts
}

fn dim_and_move(edit welcome: Welcome, index: Size, ledger: Ledger, policy: Policy) {
  require index < welcome.figures.size
  proved require ledger.screen.bounds() == welcome.background.bounds()
  claim welcome.has_same_figures(old welcome)
  claim welcome.layout.differs_only_at(index, (old welcome).layout)
  claim if welcome.figures[index].sprite.is_clear() { welcome.places() == (old welcome).places() }
  claim is_good_step(index, old welcome, welcome.places(), ledger, policy)
  claim is_best_step(index, old welcome, welcome.places(), ledger, policy)

  figure = welcome.figures[index]
  place = welcome.places()[index]

  // It would seem unworn, and so brighten, though its lit sprite may be back in a moment.
  if figure.sprite.is_clear() {
    proof a_clear_sprite_scores_nothing(trial_of(welcome, index, place.brightness, ledger))
    return
  }

  lead = wear_lead(ledger, figure.sprite, place)
  wanted = next_brightness(place, lead, policy.full_dim_lead, policy.max_dim_step)
  brightness = brightness_after_halving(wanted, figure, place, welcome.background)
  welcome.set_brightness(index, brightness)

  // The move comes second, since which position is best depends on the brightness.
  corner = best_corner(welcome, index, ledger, policy.max_shift)
  welcome.move(index, corner)
}

// The first `count` elements have taken their steps. The rest, and any clear ones, are as they
// were.
spec fn has_stepped(
  count: Int,
  before: Welcome,
  after: Welcome,
  ledger: Ledger,
  policy: Policy,
) -> Bool {
  after.has_same_figures(before)
    and every i, was in before.places() {
      if i >= count or before.figures[i].sprite.is_clear() { after.places()[i] == was }
    }
    and every i in 0..count { is_good_step(i, before, after.places(), ledger, policy) }
    and every i in 0..count { is_best_step(i, before, after.places(), ledger, policy) }
}

// It keeps to the policy, and only moves to a place that scores better, at the new brightness.
pub spec fn is_good_step(
  index: Int,
  before: Welcome,
  after: [Place],
  ledger: Ledger,
  policy: Policy,
) -> Bool {
  was = before.places().get(index) else return false
  now = after.get(index) else return false
  trial = trial_of(before, index, now.brightness, ledger)
  (from, to) = (was.bounds.corner(), now.bounds.corner())
  (now.brightness - was.brightness).abs() <= policy.max_dim_step
    and is_near(to, from, policy.max_shift)
    and (to == from or trial.score(to) < trial.score(from))
}

// No place that's free, in reach, readable and on its ground scores better than the one it took.
pub spec fn is_best_step(
  index: Int,
  before: Welcome,
  after: [Place],
  ledger: Ledger,
  policy: Policy,
) -> Bool {
  was = before.places().get(index) else return false
  now = after.get(index) else return false
  trial = trial_of(before, index, now.brightness, ledger)
  every corner: Point {
    if is_free(index, corner, before.places(), after, before.background.bounds())
        and is_near(corner, was.bounds.corner(), policy.max_shift)
        and before.can_show(index, corner, now.brightness) {
      trial.score(now.bounds.corner()) <= trial.score(corner)
    }
  }
}

// Whether there's room for an element once the earlier ones have moved, and the later ones haven't.
spec fn is_free(index: Int, corner: Point, before: [Place], after: [Place], screen: Rect) -> Bool {
  was = before.get(index) else return false
  bounds = was.bounds.moved_to(corner)
  screen.contains(bounds)
    and was.area.contains(bounds)
    and every i, earlier in after { i >= index or not bounds.overlaps(earlier.bounds) }
    and every i, later in before { i <= index or not bounds.overlaps(later.bounds) }
}
