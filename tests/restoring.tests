// Checks that a guard carries on from its save, even if the graphics have changed.

import burnguard { Color, Element, Guard, NoUsableSave, Picture, Policy, Refusal, Sprite }
import ../demo/art { lettering }
import ../src/samples { gray, point, rect }

fn white(width: Int) -> Sprite { Sprite.opaque(Picture.filled(width, 1, gray(255))) }

fn dot(name: Str, x: Int) -> Element {
  Element { sprite: white(1), at: point(x, 0), area: rect(0, 0, 3, 1), name }
}

fn strip() -> Picture { Picture.filled(6, 1, gray(0)) }

fn pair() -> List<Element> { [dot("a", 0), dot("b", 1)] }

// After one round the pair is at 2 and 1, and after two it's at 2 and 0.
fn save_after(rounds: Int, elements: [Element]) -> List<u8> {
  var guard = Guard.new(strip(), elements)
  for _ in 0..rounds {
    guard.advance(1000)
    _ = guard.rebalance()
  }

  guard.save()
}

fn columns(guard: Guard) -> List<Int> { guard.places().map(place => place.bounds.x) }

test "a restored guard has its places and wear, and gives the same save again" {
  save = save_after(2, pair())
  restored = Guard.restore(strip(), pair(), [save])
  expect columns(restored.guard) == [2, 0] and restored.carried_on == [true, true]
  expect restored.guard.frames() == 2000 and restored.guard.save() == save
  for x, red in [65_025_000, 130_050_000, 65_025_000, 0, 0, 0] {
    expect restored.guard.wear_at(x, 0)?.red == red
  }
}

test "a save from a session restores its wear, and the welcome screen" {
  before = Guard.restore(strip(), pair(), [save_after(2, pair())]).guard
  var guard = copy before
  guard.begin_session()
  guard.draw(Picture.filled(6, 1, gray(255)), point(0, 0))
  guard.advance(10)

  after = Guard.restore(strip(), pair(), [guard.save()]).guard
  expect after.screen() == before.screen() and not after.is_in_session and after.frames() == 2010
  expect after.history().totals == before.history().totals.map(total => total + 650_250)
}

test "elements are matched by name, or in order if they have none" {
  (a, b, expected) = each(("a", "b", [0, 2]), ("", "", [2, 0]))
  save = save_after(2, [dot(a, 0), dot(b, 1)])
  expect columns(Guard.restore(strip(), [dot(b, 1), dot(a, 0)], [save]).guard) == expected
}

test "a new element sends back the one in its way, which sends back the next" {
  save = save_after(2, pair())
  crowded = Guard.restore(strip(), pair() + [dot("c", 2)], [save])
  expect columns(crowded.guard) == [0, 1, 2] and crowded.carried_on == [false, false, false]

  roomy = Guard.restore(strip(), [dot("b", 1), dot("c", 2)], [save])
  expect columns(roomy.guard) == [0, 2] and roomy.carried_on == [true, false]
}

test "if an element has grown into another, both start afresh" {
  (width, expected, carries_on) = each((3, [0, 3], false), (2, [2, 0], true))
  grown = Element { ..dot("b", 3), sprite: white(width), area: strip().bounds() }
  restored = Guard.restore(strip(), [dot("a", 0), grown], [save_after(2, pair())])
  expect columns(restored.guard) == expected and restored.carried_on == [carries_on, carries_on]
}

test "an element that has grown off the screen starts afresh, though its area goes on" {
  (width, column) = each((4, 2), (5, 0))
  grown = Element { ..dot("a", 0), sprite: white(width), area: rect(0, 0, 99, 1) }
  expect columns(Guard.restore(strip(), [grown], [save_after(2, pair())]).guard) == [column]
}

fn pinned_dot(at: Int, min_brightness: Int) -> Element {
  Element { sprite: white(1), at: point(at, at), area: rect(at, at, 1, 1), min_brightness }
}

test "a dimmed dot is raised to its minimum, and carries on if it's then readable and in its area" {
  var guard = Guard.new(Picture.filled(5, 5, gray(0)), [pinned_dot(2, 20)])
  guard.advance(1000)
  _ = guard.rebalance(Policy { max_dim_step: 100, full_dim_lead: 1 })
  expect guard.places()[0].brightness == 20 and guard.screen().color_at(2, 2) == gray(51)

  (at, minimum, behind, brightness) =
    each((2, 50, 0, 50), (2, 20, 3, 20), (2, 20, 4, 100), (2, 50, 4, 50), (3, 20, 0, 100))
  background = Picture.filled(5, 5, gray(u8(behind)))
  restored = Guard.restore(background, [pinned_dot(at, minimum)], [guard.save()])
  place = restored.guard.places()[0]
  expect place.bounds.corner() == point(at, at) and place.brightness == brightness
  expect restored.carried_on == [brightness < 100]
}

test "the newer save is used, or the first on a tie" {
  (first, second, used) = each((1, 2, 1), (2, 1, 0), (2, 2, 0))
  restored = Guard.restore(strip(), pair(), [save_after(first, pair()), save_after(second, pair())])
  expect restored.used == used and restored.refusals.is_empty() and restored.guard.frames() == 2000
}

test "an older save is used if the newer is damaged, or for another size" {
  var cut = save_after(2, pair())
  _ = cut.pop()
  var other = Guard.new(Picture.filled(3, 2, gray(0)), [])
  other.advance(9000)

  (bad, refusal) = each(
    (cut, Refusal { index: 0, reason: :damaged }),
    (other.save(), Refusal { index: 0, reason: :wrong_size }),
  )

  restored = Guard.restore(strip(), pair(), [bad, save_after(1, pair())])
  expect restored.used == 1 and restored.refusals == [refusal] and columns(restored.guard) == [2, 1]
}

test "an empty list fails, and doesn't start from no wear" {
  expect Guard.restore(strip(), pair(), []) fails NoUsableSave { refusals: [] }
}

fn expect_damaged(bytes: [u8]) {
  expect Guard.restore(strip(), pair(), [copy bytes]) fails NoUsableSave {
    refusals: [Refusal { index: 0, reason: :damaged }],
  }
}

test "a save that's cut short, added to, changed or half written over is never used" {
  (older, newer) = (save_after(1, pair()), save_after(2, pair()))
  expect_damaged(newer + [0])
  for at in 0..newer.size {
    expect_damaged(newer[..at])
    for flip in 1..256 {
      var changed = copy newer
      changed[at] ^= u8(flip)
      expect_damaged(changed)
    }

    torn = concat([newer[..at], older[min(at, older.size)..]])
    if torn != older and torn != newer { expect_damaged(torn) }
  }
}

test "a bad layout is refused first, even if the saved places would do" {
  saves: List<List<u8>> = if each(true, false) { [save_after(2, pair())] } else { [] }
  expect Guard.restore(strip(), [dot("a", 1), dot("b", 1)], saves) fails :overlap(0, 1)
  expect Guard.restore(strip(), [dot("a", 0), dot("b", 3)], saves) fails :outside_area(1)
  expect Guard.restore(strip(), [dot("a", 6), dot("b", 1)], saves) fails :off_screen(0)
}

test "restarting every night for a year is the same as never restarting" {
  set_time_limit(300s)
  navy = Picture.filled(240, 136, Color { red: 8, green: 16, blue: 40 })
  amber = Color { red: 255, green: 190, blue: 0 }
  graphics = [
    (lettering("TO", 1, gray(255)), point(40, 30)),
    (lettering("US", 1, gray(230)), point(60, 40)),
    (Sprite.opaque(Picture.filled(8, 8, amber)), point(180, 90)),
  ]

  elements = graphics.map(((sprite, at)) => {
    Element { sprite, at, area: sprite.bounds_at(at).grown(16, navy.bounds()), min_brightness: 60 }
  })

  var steady = Guard.new(navy, elements), restarted = Guard.new(navy, elements)
  for hour in 1..=8760 {
    steady.advance(216_000)
    restarted.advance(216_000)
    expect restarted.rebalance() == steady.rebalance()
    if hour % 24 == 0 {
      restarted = Guard.restore(navy, elements, [restarted.save()]).guard
      expect restarted.history() == steady.history()
    }

    expect restarted.places() == steady.places()
  }

  expect steady.places().all(place => place.brightness < 100)
}
