// Checks that an element takes a new sprite where it stands, or else that nothing changes.

import burnguard { Color, Element, Guard, Picture, Sprite, SpriteError, Wear }
import random
import ../src/samples {
  amber, another_sprite, black, blank, blue, gray, green, point, rect, red, row, solid, white,
}
import ./helpers { after_rounds, columns, dot, hours_per_year, pinned_dot, play_hour, sudden }
import ./models/panel { Panel }
import ./tiny_screens { tiny_screen, wait_and_rebalance }

// A white dot that was given at x = 0, and is now at x = 1.
fn moved_dot(background: Picture, leeway: u8 = 32) -> Guard {
  guard = after_rounds(1, background, [Element { ..dot(), leeway }])
  expect columns(guard) == [1]
  guard
}

// A white dot that can't move, and is now at 60%.
fn dimmed_dot(least_visibility: u8 = 48) -> Guard {
  pinned = Element { ..pinned_dot(min_brightness: 60), least_visibility }
  guard = after_rounds(1, blank(5, 5), [pinned], sudden)
  expect guard.places()[0].brightness == 60
  guard
}

test "a dot changes where it stands, and only later frames count its new color" {
  var guard = moved_dot(blank(6, 1))
  expect guard.set_sprite(0, solid(green)) == rect(1, 0, 1, 1)
  expect columns(guard) == [1] and guard.screen().color_at(1, 0) == green

  guard.advance(10)
  expect guard.wear_at(1, 0) == Wear { red: 0, green: 650_250, blue: 0 }
  expect guard.wear_at(0, 0) == Wear { red: 65_025_000, green: 65_025_000, blue: 65_025_000 }
}

test "a caller may label the arguments" {
  var guard = Guard.new(blank(1, 1), [dot()])
  expect guard.set_sprite(index: 0, graphic: solid(green)) == rect(0, 0, 1, 1)
}

test "a dimmed dot keeps its brightness" {
  var guard = dimmed_dot()
  expect guard.set_sprite(0, solid(amber)) == rect(2, 2, 1, 1)
  expect guard.places()[0].brightness == 60
  expect guard.screen().color_at(2, 2) == Color { red: 153, green: 114, blue: 0 }
}

test "nothing is left of the old sprite, and a change that doesn't show reports nothing" {
  sprite = Sprite.from_rgba(2, 1, [255, 255, 255, 255, 0, 0, 0, 0])
  element = Element { sprite, at: point(1, 0), area: rect(0, 0, 4, 1) }
  var guard = Guard.new(blank(4, 1, gray(20)), [element])
  flipped = Sprite.from_rgba(2, 1, [0, 0, 0, 0, 255, 255, 255, 255])
  shown = row([gray(20), gray(20), white, gray(20)])
  expect guard.set_sprite(0, flipped) == rect(1, 0, 2, 1)
  expect guard.screen() == shown

  expect guard.set_sprite(0, flipped) is none
  expect guard.set_sprite(0, Sprite.from_rgba(2, 1, [9, 99, 199, 0, 255, 255, 255, 255])) is none
  expect guard.screen() == shown
}

test "a change that dimming hides reports nothing, and shows once the dot brightens" {
  var guard = dimmed_dot()
  expect guard.set_sprite(0, solid(gray(254))) is none

  guard.begin_session()
  guard.draw(blank(5, 5, white), point(0, 0))
  guard.draw(blank(1, 1), point(2, 2))
  guard.advance(1000)
  guard.end_session()
  _ = guard.rebalance(sudden)
  expect guard.screen().color_at(2, 2) == gray(254)
}

test "in a session the screen stays as it is, and the latest sprite appears at the end" {
  var guard = Guard.new(blank(3, 1), [dot()])
  guard.begin_session()
  guard.draw(row([blue, blue, blue]), point(0, 0))
  for color in [red, green] {
    expect guard.set_sprite(0, solid(color)) is none
    expect guard.screen() == row([blue, blue, blue])
  }

  guard.advance(10)
  for x in 0..3 {
    expect guard.wear_at(x, 0) == Wear { red: 0, green: 0, blue: 650_250 }
  }

  guard.end_session()
  expect guard.screen() == row([green, black, black])
}

test "the old sprite stays, and is counted, in a session that draws nothing over it" {
  var guard = Guard.new(blank(3, 1), [dot(color: red)])
  guard.begin_session()
  expect guard.set_sprite(0, solid(green)) is none
  guard.advance(10)
  guard.end_session()
  guard.advance(1)
  expect guard.wear_at(0, 0) == Wear { red: 650_250, green: 65_025, blue: 0 }
}

test "a rebalance scores the new sprite" {
  (is_changed, column) = each((false, 1), (true, 0))
  var guard = Guard.new(blank(3, 1), [dot(color: red)])
  guard.advance(1000)
  if is_changed { _ = guard.set_sprite(0, solid(green)) }
  _ = guard.rebalance()
  expect columns(guard) == [column]
}

test "a change leaves the save as it was, and the new sprite carries on from it" {
  var guard = moved_dot(blank(6, 1))
  before = guard.save()
  _ = guard.set_sprite(0, solid(green))
  expect guard.save() == before

  restored = Guard.restore(blank(6, 1), [dot(color: green)], [before])
  expect restored.guard.screen() == guard.screen() and restored.carried_on == [true]
}

// Tries the change both outside a session and in one.
fn expect_refused(before: Guard, index: Int, sprite: Sprite, reason: SpriteError) {
  var guard = copy before
  has_customer = each(false, true)
  if has_customer { guard.begin_session() }
  expect guard.set_sprite(index, sprite) fails SpriteError(given) and given == reason
  expect guard.screen() == before.screen() and guard.places() == before.places()
  expect guard.save() == before.save() and guard.is_in_session == has_customer

  guard.end_session()
  expect guard.screen() == before.screen()
}

test "a sprite of another size is refused" {
  (width, height) = each((2, 1), (1, 2), (0, 1), (1, 0))
  expect_refused(moved_dot(blank(6, 1)), 0, solid(green, width, height), :wrong_size)
}

test "a change to an element that doesn't exist is refused, whatever its size" {
  index = each(1, -1, Int.max_value(), Int.min_value())
  expect_refused(moved_dot(blank(6, 1)), index, solid(green, each(1, 2)), :no_such_element)
}

test "an empty element at the screen's edge takes only a sprite of its own shape" {
  empty = Element { sprite: solid(white, 0, 1), at: point(3, 0), area: rect(0, 0, 3, 1) }
  var guard = Guard.new(blank(3, 1), [empty])
  expect guard.set_sprite(0, solid(green, 0, 1)) is none
  expect_refused(guard, 0, solid(green, 1, 0), :wrong_size)
}

test "a sprite that would vanish where the dot has moved to is refused" {
  expect_refused(moved_dot(row([black, green]), leeway: 255), 0, solid(green), :unreadable)
}

test "a dot brightens only for a sprite that would be too faint, and all the way if need be" {
  // At 60%, the first two show as 48 and 47.
  (level, brightness) = each((u8(79), 60), (u8(78), 61), (u8(48), 98))
  var guard = dimmed_dot()
  expect guard.set_sprite(0, solid(gray(level))) == rect(2, 2, 1, 1)
  expect guard.places()[0].brightness == brightness and guard.screen().color_at(2, 2) == gray(48)

  var strict = dimmed_dot(least_visibility: 100)
  _ = strict.set_sprite(0, solid(gray(100)))
  expect strict.places()[0].brightness == 100
}

test "a sprite that would be too faint brightens the dot just enough, and the next doesn't dim it" {
  var guard = dimmed_dot()
  expect guard.screen().color_at(2, 2) == gray(153)
  for (color, shown) in [(gray(70), gray(48)), (white, gray(174))] {
    expect guard.set_sprite(0, solid(color)) == rect(2, 2, 1, 1)
    expect guard.places()[0].brightness == 68 and guard.screen().color_at(2, 2) == shown
  }
}

test "in a session the dot brightens at once, and that shows at the end" {
  var guard = dimmed_dot()
  guard.begin_session()
  expect guard.set_sprite(0, solid(gray(70))) is none
  expect guard.places()[0].brightness == 68 and guard.screen().color_at(2, 2) == gray(153)
  guard.end_session()
  expect guard.screen().color_at(2, 2) == gray(48)
}

test "a sprite that no brightness would make readable where the dot has moved to is refused" {
  expect_refused(moved_dot(row([black, gray(30)])), 0, solid(gray(60)), :unreadable)
}

test "an element brightens to where it's readable, though fully lit it wouldn't be" {
  bar = Element { sprite: solid(white, 2), at: point(0, 0), area: rect(0, 0, 3, 1) }
  element = Element { ..bar, min_brightness: 60, least_visibility: 80, leeway: 255 }
  var guard = after_rounds(1, row([black, black, white, black]), [element], sudden)

  // The gray pixel needs at least 61% on black, and the white one at most 68% on white.
  expect guard.set_sprite(0, Sprite.opaque(row([gray(130), white]))) == rect(1, 0, 2, 1)
  expect guard.places()[0].brightness == 61
}

test "with a least visibility of 0, no sprite is too faint" {
  var guard = dimmed_dot(least_visibility: 0)
  expect guard.set_sprite(0, solid(gray(5))) == rect(2, 2, 1, 1)
  expect guard.places()[0].brightness == 60
}

test "a new sprite need only be as visible as it would be where the element was given" {
  var guard = moved_dot(row([black, gray(20)]))
  expect_refused(guard, 0, solid(gray(11)), :unreadable)
  expect guard.set_sprite(0, solid(gray(10))) == rect(1, 0, 1, 1)
}

test "a wholly clear sprite hides a dimmed dot, and its own brings it back" {
  var guard = dimmed_dot()
  expect guard.set_sprite(0, Sprite.from_rgba(1, 1, [0, 0, 0, 0])) == rect(2, 2, 1, 1)
  expect guard.screen() == blank(5, 5)
  expect guard.set_sprite(0, solid(white)) == rect(2, 2, 1, 1)
  expect guard.screen() == dimmed_dot().screen()
}

test "a rebalance leaves a dimmed dot as it is while it's clear" {
  var guard = dimmed_dot()
  _ = guard.set_sprite(0, Sprite.from_rgba(1, 1, [0, 0, 0, 0]))
  expect guard.rebalance(sudden).is_empty() and guard.places()[0].brightness == 60
  _ = guard.set_sprite(0, solid(white))
  expect guard.screen().color_at(2, 2) == gray(153)
}

test "a dot that's black, or all but clear, isn't left as it is" {
  var guard = dimmed_dot()
  _ = guard.set_sprite(0, Sprite.from_rgba(1, 1, [0, 0, 0, each(u8(1), u8(255))]))
  _ = guard.rebalance(sudden)
  expect guard.places()[0].brightness == 100
}

test "a blinking dot dims all the way, though every other rebalance finds it clear" {
  faces = [solid(white), Sprite.from_rgba(1, 1, [255, 255, 255, 0])]
  var guard = Guard.new(blank(5, 5), [pinned_dot(min_brightness: 60)])
  for hour in 0..2000 {
    _ = guard.set_sprite(0, faces[hour % 2])
    _ = play_hour(edit guard)
  }

  expect guard.places()[0].brightness == 60
}

test "a new sprite is taken at the lowest readable brightness, and then treated as given" (
  seed: u32,
  is_flat: Bool,
) {
  set_time_limit(120s)
  var rng = random.new(seed)
  var (background, elements) = tiny_screen(edit rng, is_flat)
  var guard = Guard.new(background, elements)
  for _ in 0..6 {
    if rng.below(2) == 0 { guard.begin_session() }
    history = guard.history()
    var places = copy guard.places()
    panel = Panel { background, totals: history.totals }
    for index, edit place in places {
      changed = Element {
        ..elements[index],
        sprite: another_sprite(edit rng, elements[index].sprite),
      }

      brighter = List.filled_by(101 - place.brightness, step => place.brightness + step)
      if brighter.first_where(tried => panel.is_readable(changed, place.bounds, tried))
          is some(lowest) {
        _ = guard.set_sprite(index, changed.sprite)
        place.brightness = lowest
        elements[index] = changed
      } else {
        expect guard.set_sprite(index, changed.sprite) fails :unreadable
      }
    }

    expect guard.history() == history and guard.places() == places
    guard.end_session()
    wait_and_rebalance(edit guard, background, elements, edit rng)
  }
}

// A ring of that radius, which fades over two pixels on each side.
fn soft_ring(radius: F64) -> Sprite {
  var bytes = List<u8>()
  for at in 0..12 * 12 {
    distance = ((F64(at % 12) - 5.5).powi(2) + (F64(at / 12) - 5.5).powi(2)).sqrt()
    opacity = (255.0 - 127.0 * (distance - radius).abs()).to_int_clamped(0, 255)
    bytes.extend([255, 255, 255, u8(opacity)])
  }

  Sprite.from_rgba(12, 12, bytes)
}

test "a soft-edged icon on plain gray takes a new shape every hour for a year, and still dims" {
  set_time_limit(120s)
  page = blank(24, 24, gray(100))
  shapes = List.filled_by(10, index => soft_ring(F64(index) * 0.45))
  icon = Element { sprite: shapes[0], at: point(6, 6), area: page.bounds(), min_brightness: 60 }
  var guard = Guard.new(page, [icon])
  for hour in 1..=hours_per_year {
    _ = play_hour(edit guard)
    expect guard.set_sprite(0, shapes[hour % 10]) == guard.places()[0].bounds
  }

  expect guard.places()[0].brightness < 90
}
