// Checks that a guard carries on from its save, even if the graphics have changed.

import burnguard { Element, Guard, NoUsableSave, Picture, Refusal }
import ../demo/art { lettering }
import ../src/samples { amber, black, blank, gray, point, rect, row, solid, white }
import ./helpers {
  after_rounds, columns, dot, hours_per_year, navy_page, pinned_dot, play_hour, sudden,
}

fn page() -> Picture { blank(6, 1) }

// A dot that keeps to the left half of the page.
fn named(name: Str, x: Int) -> Element { Element { ..dot(x, area: rect(0, 0, 3, 1)), name } }

fn pair() -> List<Element> { [named("a", 0), named("b", 1)] }

// After one round the pair is at 2 and 1, and after two it's at 2 and 0.
fn save_after(rounds: Int, elements: [Element]) -> List<u8> {
  after_rounds(rounds, page(), elements).save()
}

test "a restored guard has its places and wear, and gives the same save again" {
  save = save_after(2, pair())
  restored = Guard.restore(page(), pair(), [save])
  expect columns(restored.guard) == [2, 0] and restored.carried_on == [true, true]
  expect restored.guard.frames() == 2000 and restored.guard.save() == save
  for x, red in [65_025_000, 130_050_000, 65_025_000, 0, 0, 0] {
    expect restored.guard.wear_at(x, 0)?.red == red
  }
}

test "a save from a session restores its wear, and the welcome screen" {
  before = Guard.restore(page(), pair(), [save_after(2, pair())]).guard
  var guard = copy before
  guard.begin_session()
  guard.draw(blank(6, 1, white), point(0, 0))
  guard.advance(10)

  after = Guard.restore(page(), pair(), [guard.save()]).guard
  expect after.screen() == before.screen() and not after.is_in_session and after.frames() == 2010
  expect after.history().totals == before.history().totals.map(total => total + 650_250)
}

test "elements are matched by name, or in order if they have none" {
  (a, b, expected) = each(("a", "b", [0, 2]), ("", "", [2, 0]))
  save = save_after(2, [named(a, 0), named(b, 1)])
  expect columns(Guard.restore(page(), [named(b, 1), named(a, 0)], [save]).guard) == expected
}

test "names that only look the same don't match" {
  guard = after_rounds(1, blank(2, 1), [named("\u{e9}", 0)])
  expect columns(guard) == [1]

  (name, column) = each(("\u{e9}", 1), ("e\u{301}", 0))
  restored = Guard.restore(blank(2, 1), [named(name, 0)], [guard.save()])
  expect columns(restored.guard) == [column] and restored.carried_on == [column == 1]
}

test "an element that's left out of one restart is forgotten, and its wear isn't" {
  guard = after_rounds(1, blank(2, 1), [named("a", 0)])
  expect columns(guard) == [1]

  emptied = Guard.restore(blank(2, 1), [], [guard.save()]).guard
  restored = Guard.restore(blank(2, 1), [named("a", 0)], [emptied.save()])
  expect columns(restored.guard) == [0] and restored.carried_on == [false]
  expect restored.guard.wear_at(0, 0)?.red == 65_025_000
}

test "restoring with a sprite that was refused starts its element afresh, and keeps the wear" {
  background = row([black, gray(30)])
  var guard = after_rounds(1, background, [dot()])
  expect columns(guard) == [1]
  expect guard.set_sprite(0, solid(gray(60))) fails :unreadable

  restored = Guard.restore(background, [dot(color: gray(60))], [guard.save()])
  after = restored.guard
  expect columns(after) == [0] and restored.carried_on == [false]
  expect after.screen() == row([gray(60), gray(30)]) and after.frames() == 1000
  expect after.wear_at(0, 0)?.red == 65_025_000 and after.wear_at(1, 0)?.red == 900_000
}

test "a new element sends back the one in its way, which sends back the next" {
  save = save_after(2, pair())
  crowded = Guard.restore(page(), pair() + [named("c", 2)], [save])
  expect columns(crowded.guard) == [0, 1, 2] and crowded.carried_on == [false, false, false]

  roomy = Guard.restore(page(), [named("b", 1), named("c", 2)], [save])
  expect columns(roomy.guard) == [0, 2] and roomy.carried_on == [true, false]
}

test "if an element has grown into another, both start afresh" {
  (width, expected, carries_on) = each((3, [0, 3], false), (2, [2, 0], true))
  grown = Element { ..named("b", 3), sprite: solid(white, width), area: page().bounds() }
  restored = Guard.restore(page(), [named("a", 0), grown], [save_after(2, pair())])
  expect columns(restored.guard) == expected and restored.carried_on == [carries_on, carries_on]
}

test "an element that has grown off the screen starts afresh, though its area goes on" {
  (width, column) = each((4, 2), (5, 0))
  grown = Element { ..named("a", 0), sprite: solid(white, width), area: rect(0, 0, 99, 1) }
  expect columns(Guard.restore(page(), [grown], [save_after(2, pair())]).guard) == [column]
}

test "a dimmed dot is raised to its minimum, and carries on if it's then readable and in its area" {
  guard = after_rounds(1, blank(5, 5), [pinned_dot(min_brightness: 20)], sudden)
  expect guard.places()[0].brightness == 20 and guard.screen().color_at(2, 2) == gray(51)

  (at, minimum, behind, brightness) =
    each((2, 50, 0, 50), (2, 20, 3, 20), (2, 20, 4, 100), (2, 50, 4, 50), (3, 20, 0, 100))
  background = blank(5, 5, gray(u8(behind)))
  given = Element { ..pinned_dot(minimum), at: point(at, at), area: rect(at, at, 1, 1) }
  restored = Guard.restore(background, [given], [guard.save()])
  place = restored.guard.places()[0]
  expect place.bounds.corner() == point(at, at) and place.brightness == brightness
  expect restored.carried_on == [brightness < 100]
}

test "the newer save is used, or the first on a tie" {
  (first, second, used) = each((1, 2, 1), (2, 1, 0), (2, 2, 0))
  restored = Guard.restore(page(), pair(), [save_after(first, pair()), save_after(second, pair())])
  expect restored.used == used and restored.refusals.is_empty() and restored.guard.frames() == 2000
}

test "an older save is used if the newer is damaged, or for another size" {
  var cut = save_after(2, pair())
  _ = cut.pop()
  var other = Guard.new(blank(3, 2), [])
  other.advance(9000)

  (bad, refusal) = each(
    (cut, Refusal { index: 0, reason: :damaged }),
    (other.save(), Refusal { index: 0, reason: :wrong_size }),
  )

  restored = Guard.restore(page(), pair(), [bad, save_after(1, pair())])
  expect restored.used == 1 and restored.refusals == [refusal] and columns(restored.guard) == [2, 1]
}

test "an empty list fails, and doesn't start from no wear" {
  expect Guard.restore(page(), pair(), []) fails NoUsableSave { refusals: [] }
}

fn expect_damaged(bytes: [u8]) {
  expect Guard.restore(page(), pair(), [copy bytes]) fails NoUsableSave {
    refusals: [Refusal { index: 0, reason: :damaged }],
  }
}

test "a save that's cut short, added to, changed or half written over is never used" {
  (older, newer) = (save_after(1, pair()), save_after(2, pair()))
  expect_damaged(newer + [0])
  for at in 0..newer.size {
    expect_damaged(newer[..at])
    for flip in 1..256 {
      var changed = copy newer
      changed[at] ^= u8(flip)
      expect_damaged(changed)
    }

    torn = concat([newer[..at], older[min(at, older.size)..]])
    if torn != older and torn != newer { expect_damaged(torn) }
  }
}

test "a bad layout is refused first, even if the saved places would do" {
  saves: List<List<u8>> = if each(true, false) { [save_after(2, pair())] } else { [] }
  expect Guard.restore(page(), [named("a", 1), named("b", 1)], saves) fails :overlap(0, 1)
  expect Guard.restore(page(), [named("a", 0), named("b", 3)], saves) fails :outside_area(1)
  expect Guard.restore(page(), [named("a", 6), named("b", 1)], saves) fails :off_screen(0)
}

test "restarting every night for a year is the same as never restarting" {
  set_time_limit(300s)
  background = navy_page()
  graphics = [
    (lettering("TO", 1, white), point(40, 30)),
    (lettering("US", 1, gray(230)), point(60, 40)),
    (solid(amber, 8, 8), point(180, 90)),
  ]

  elements = graphics.map(((sprite, at)) => {
    area = sprite.bounds_at(at).grown(16, background.bounds())
    Element { sprite, at, area, min_brightness: 60 }
  })

  var steady = Guard.new(background, elements), restarted = Guard.new(background, elements)
  for hour in 1..=hours_per_year {
    expect play_hour(edit restarted) == play_hour(edit steady)
    if hour % 24 == 0 {
      restarted = Guard.restore(background, elements, [restarted.save()]).guard
      expect restarted.history() == steady.history()
    }

    expect restarted.places() == steady.places()
  }

  expect steady.places().all(place => place.brightness < 100)
}
