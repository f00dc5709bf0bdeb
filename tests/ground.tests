// Checks that an element keeps to the kind of background that it was given on.

import burnguard { Color, Element, Guard, Picture, Rect, Sprite }
import ../demo/art { lettering }
import ../src/layout { Place }
import ../src/samples { black, blank, gray, navy, point, rect, row, solid, white }
import ../src/sprite { paint }
import ./helpers {
  after_rounds, band_top, banded_page, columns, dot, frames_per_hour, hours_per_year, navy_page,
  play_hour, play_round,
}

// A solid element of one row, which is given at x = 0.
fn strip(colors: [Color]) -> Element { Element { ..dot(), sprite: Sprite.opaque(row(colors)) } }

test "an element's backing doesn't hide a white pixel of a black page" {
  guard = after_rounds(1, row([black, black, black, white]), [strip([white, black])])
  expect columns(guard) == [1]
  expect guard.screen() == row([black, white, black, white])
}

test "with a leeway of 255 it does, and then starts afresh if it's restored with less" {
  (page, element) = (row([black, black, black, white]), strip([white, black]))
  guard = after_rounds(1, page, [Element { ..element, leeway: 255 }])
  expect columns(guard) == [2]

  (leeway, column) = each((element.leeway, 0), (u8(254), 0), (u8(255), 2))
  restored = Guard.restore(page, [Element { ..element, leeway }], [guard.save()])
  expect columns(restored.guard) == [column] and restored.carried_on == [column == 2]
  expect restored.guard.frames() == 1000 and restored.guard.history() == guard.history()
}

test "by default, a dot may cover 32 levels more or less in a channel, and not 33" {
  (first, second, column) = each(
    (black, Color { red: 0, green: 0, blue: 32 }, 1),
    (black, Color { red: 0, green: 0, blue: 33 }, 0),
    (gray(100), Color { red: 68, green: 100, blue: 100 }, 1),
    (gray(100), Color { red: 67, green: 100, blue: 100 }, 0),
  )

  guard = after_rounds(1, row([first, second]), [dot()])
  expect columns(guard) == [column]
}

test "the range takes in every level that the element was given on" {
  (last, column) = each((u8(132), 1), (u8(133), 0))
  guard = after_rounds(1, row([black, gray(100), gray(last)]), [strip([white, white])])
  expect columns(guard) == [column]
}

test "the range doesn't follow a dot up a slope, even after a new sprite or a restart" {
  page = row([black, gray(30), gray(60)])
  (is_changed, is_restored) = (each(false, true), each(false, true))
  var guard = Guard.new(page, [dot()])
  for column in [1, 1, 0, 1] {
    _ = play_round(edit guard)
    expect columns(guard) == [column]
    if is_changed { _ = guard.set_sprite(0, solid(white)) }
    if is_restored { guard = Guard.restore(page, [dot()], [guard.save()]).guard }
  }
}

test "a dot jumps a stripe if the ground beyond it is in reach, and otherwise stays" {
  var thin = Guard.new(row([black, white, black]), [dot()])
  expect play_round(edit thin) == [rect(0, 0, 3, 1)] and columns(thin) == [2]

  var thick = Guard.new(row([black, white, white, black]), [dot()])
  expect play_round(edit thick).is_empty() and columns(thick) == [0]
}

test "an empty element is on its ground anywhere" {
  page = row([black, white])
  sprite = solid(white, each(0, 1), 0)
  saved = Guard.new(page, [Element { sprite, at: point(1, 0), area: page.bounds() }])
  given = Element { sprite, at: point(0, 0), area: page.bounds(), leeway: 0 }
  expect Guard.restore(page, [given], [saved.save()]).carried_on == [true]
}

test "an element's clear pixels keep off a white pixel too, so its next sprite shows" {
  sprite = Sprite.from_rgba(2, 1, [0, 0, 0, 0, 255, 255, 255, 255])
  clock = Element { sprite, at: point(1, 0), area: rect(0, 0, 3, 1) }
  var guard = after_rounds(1, row([white, black, black]), [clock])
  expect columns(guard) == [1]
  expect guard.set_sprite(0, Sprite.opaque(row([white, white]))) == rect(1, 0, 2, 1)
}

fn write_word(edit page: Picture, word: Str, bounds: Rect) {
  place = Place { bounds, brightness: 100, area: bounds, min_brightness: 100 }
  paint(edit page, page.bounds(), lettering(word, 2, white), place)
}

// White lettering on a solid navy backing, which may go anywhere on the page.
fn backed_lettering(page: Picture) -> Guard {
  var backed = blank(66, 22, navy)
  write_word(edit backed, "PRESS", rect(4, 4, 58, 14))
  sprite = Sprite.opaque(backed)
  Guard.new(page, [Element { sprite, at: point(90, 80), area: page.bounds(), min_brightness: 60 }])
}

test "backed lettering keeps off a white band for a year, and spreads its wear" {
  set_time_limit(120s)
  page = banded_page()
  var guard = backed_lettering(page)
  for _ in 0..hours_per_year {
    _ = play_hour(edit guard)
    expect guard.places()[0].bounds.bottom() <= band_top
  }

  for at, total in guard.history().totals {
    expect total - Int(page.levels[at]).pow(2) * guard.frames() < 500 * frames_per_hour * 65_025
  }
}

test "backed lettering never covers a pixel of the page's own word in a year" {
  set_time_limit(120s)
  var page = navy_page()
  write_word(edit page, "HELP", rect(100, 115, 46, 14))
  var guard = backed_lettering(page)
  for _ in 0..hours_per_year {
    _ = play_hour(edit guard)
    expect not page.cropped(guard.places()[0].bounds).levels.has(255)
  }
}
