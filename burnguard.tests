import ./src/samples { black, blank, blue, gray, point, rect, white }
import ./tests/helpers { after_rounds, columns, dot, frames_per_hour, pinned_dot, sudden }

// A white dot in the middle of a black screen, free to go anywhere.
fn lone_dot() -> Guard { Guard.new(blank(5, 5), [dot(2, 2)]) }

test "an element wears the pixels that it covers" {
  var guard = lone_dot()
  guard.advance(2)
  expect guard.screen().color_at(2, 2) == white and guard.frames() == 2
  expect guard.wear_at(2, 2)?.green == 130_050 and guard.wear_at(2, 1)?.green == 0
}

test "one call counts any number of frames, up to the last that a total can hold" {
  most = 141_843_476_153_091
  frames = each(100_000_001, 1 << 32, most)
  var guard = lone_dot()
  guard.advance(frames)
  expect guard.advance(most - frames + 1) fails TooManyFrames {}
  expect guard.frames() == frames and guard.wear_at(2, 2)?.red == frames * 65_025
}

test "elements that start on top of each other are refused" {
  expect Guard.new(blank(5, 5), [dot(2, 2), dot(2, 2)]) fails :overlap(0, 1)
}

test "a customer's screens are counted, and then the welcome screen comes back" {
  var guard = lone_dot()
  guard.begin_session()
  guard.draw(blank(3, 3, gray(10)), point(0, 0))
  guard.begin_session()
  guard.advance(3)
  guard.end_session()
  guard.advance(1)
  expect guard.screen() == lone_dot().screen()
  expect guard.wear_at(0, 0)?.red == 300 and guard.wear_at(2, 2)?.red == 65_325
}

test "a picture is refused outside a session, or if it doesn't fit" {
  var guard = lone_dot()
  keypad = blank(3, 3, gray(10))
  expect guard.draw(keypad, point(0, 0)) fails :no_session
  guard.begin_session()
  expect guard.draw(keypad, point(3, 0)) fails :off_screen
  expect guard.screen() == lone_dot().screen()
}

test "an element stays where it is until somewhere else is better" {
  var guard = lone_dot()
  expect guard.rebalance().is_empty()
  guard.advance(1)
  expect guard.rebalance(Policy { max_shift: 0 }).is_empty()
  expect guard.rebalance() == [rect(2, 1, 1, 2)]
  expect guard.screen().color_at(2, 1) == white and guard.screen().color_at(2, 2) == black
}

test "a move waits for the customer to leave" {
  var guard = lone_dot()
  guard.begin_session()
  guard.advance(1_000_000)
  expect guard.rebalance().is_empty() and guard.screen() == lone_dot().screen()
  guard.end_session()
  expect guard.places() == lone_dot().places()
  expect guard.rebalance().size == 1
}

test "a light dot on black, or a dark one on white, wears the screen perfectly evenly" {
  (level, behind, white_frames) = each((u8(255), u8(0), 4), (u8(0), u8(255), 96))
  var guard = Guard.new(blank(5, 5, gray(behind)), [dot(2, 2, gray(level))])
  for _ in 0..100 {
    guard.advance(1)
    _ = guard.rebalance(Policy { max_shift: 65_535 })
  }

  for at in 0..25 {
    expect guard.wear_at(at % 5, at / 5)?.red == white_frames * 65_025
  }
}

test "a blue element avoids blue wear, and not red" {
  var guard = Guard.new(blank(3, 1), [dot(1, 0, blue)])
  guard.begin_session()
  guard.draw(Picture.from_rgb(3, 1, [0, 0, 9, 0, 0, 99, 255, 0, 0]), point(0, 0))
  guard.advance(1)
  guard.end_session()
  _ = guard.rebalance()
  expect columns(guard) == [2]
}

test "of two elements that want the same gap, only one gets it" {
  var guard = Guard.new(blank(3, 1), [dot(0), dot(2)])
  guard.advance(1)
  _ = guard.rebalance()
  expect columns(guard) == [1, 2]
}

test "a wholly clear element still takes up its place" {
  (width, column) = each((2, 0), (3, 2))
  clear = Element { ..dot(1), sprite: Sprite.from_rgba(1, 1, [0, 0, 0, 0]) }
  expect columns(after_rounds(1, blank(width, 1), [dot(), clear])) == [column, 1]
}

test "an element dims a step at a time to its minimum, and brightens when the rest catch up" {
  var guard = Guard.new(blank(5, 5), [pinned_dot(min_brightness: 75)])
  policy = Policy { max_dim_step: 10, full_dim_lead: 100 }
  guard.advance(100)
  for brightness in [90, 80, 75, 75] {
    _ = guard.rebalance(policy)
    expect guard.places()[0].brightness == brightness
  }

  expect guard.screen().color_at(2, 2) == gray(192)

  guard.begin_session()
  guard.draw(blank(5, 5, white), point(0, 0))
  guard.draw(blank(1, 1), point(2, 2))
  guard.advance(100)
  guard.end_session()
  expect guard.rebalance(policy) == [rect(2, 2, 1, 1)]
  expect guard.places()[0].brightness == 85
}

test "a dot that dims below its background stays on the pixel that it wore, and rests it" {
  element = Element { ..dot(2, 2, gray(200)), min_brightness: 50 }
  var guard = Guard.new(blank(5, 5, gray(150)), [element])
  guard.advance(100)

  // The first call dims it, and the second finds it dimmed.
  for _ in 0..2 {
    _ = guard.rebalance(Policy { max_dim_step: 50, full_dim_lead: 1 })
    expect guard.screen().color_at(2, 2) == gray(100)
  }
}

test "lettering on a light button doesn't dim away from it, though the page around is dark" {
  // No whole percentage of 160 is nearer to 150 than 149 is. A long step may go past it.
  (ink, button, max_dim_step, faded_ink) = each(
    (u8(120), u8(255), 1, u8(120)),
    (u8(120), u8(255), 100, u8(120)),
    (u8(160), u8(150), 1, u8(149)),
    (u8(160), u8(150), 100, u8(143)),
  )

  (least_visibility, final_ink) = each((u8(0), faded_ink), (u8(48), ink))

  area = rect(1, 1, 3, 3)
  var page = blank(5, 5)
  page.edit_rows(area, (_, edit row) => row.fill(button))
  lettering = dot(2, 2, gray(ink), area)
  var guard = Guard.new(page, [Element { ..lettering, min_brightness: 40, least_visibility }])
  for _ in 0..100 {
    guard.advance(1000 * frames_per_hour)
    _ = guard.rebalance(Policy { max_dim_step })
  }

  bounds = guard.places()[0].bounds
  expect guard.screen().color_at(bounds.x, bounds.y) == gray(final_ink)
}

test "a dot on a dark button of a bright page dims only if its area is less than the button" {
  button = rect(1, 1, 3, 3)
  var page = blank(5, 5, white)
  page.edit_rows(button, (_, edit row) => row.fill(0))

  (area, corner, brightness) = each((button, point(2, 1), 100), (rect(2, 2, 1, 1), point(2, 2), 60))
  guard = after_rounds(1, page, [Element { ..dot(2, 2), area, min_brightness: 60 }], sudden)
  expect guard.places()[0].bounds.corner() == corner and guard.places()[0].brightness == brightness
}

test "by default, an element dims 1% at a time, and reaches its minimum after 500 hours" {
  (hours, brightnesses) = each((499, [99, 98, 97, 97]), (500, [99, 98, 97, 96]))
  var guard = Guard.new(blank(5, 5), [pinned_dot(min_brightness: 96)])
  guard.advance(hours * frames_per_hour)
  for brightness in brightnesses {
    _ = guard.rebalance()
    expect guard.places()[0].brightness == brightness
  }
}

test "an element that's given no minimum never dims" {
  var guard = lone_dot()
  guard.advance(1000 * frames_per_hour)
  _ = guard.rebalance()
  expect guard.places()[0].brightness == 100
}

test "on a slope of wear, a dot goes 2 pixels by default, or to the end of the longest screen" {
  screen = each(rect(0, 0, 65_535, 1), rect(0, 0, 1, 65_535))
  totals = List.filled_by(65_535 * 3, at => 65_535 - at / 3)
  slope = History { width: screen.width, height: screen.height, frames: 2, totals }
  var guard = Guard.resume(blank(screen.width, screen.height), [dot(area: screen)], slope)
  _ = guard.rebalance()
  expect guard.screen().levels.find(255) == 2 * 3

  guard.advance(1)
  _ = guard.rebalance(Policy { max_shift: 65_535 })
  expect guard.screen().levels.find(255) == 65_534 * 3 and guard.rebalance().is_empty()
}

test "rebalancing makes the ghost fainter" {
  var guarded = lone_dot(), unguarded = lone_dot()
  for _ in 0..50 {
    guarded.advance(100_000_000)
    unguarded.advance(100_000_000)
    _ = guarded.rebalance()
  }

  expect unguarded.ghost().levels.min() == 115
  expect guarded.ghost().levels.all(level => level > 155)
}

test "after a restart, an element avoids the wear from before it" {
  var before = lone_dot()
  before.advance(9)
  var after = Guard.resume(blank(5, 5), [dot(2, 2)], before.history())
  expect after.history() == before.history() and after.rebalance().size == 1
}

test "a history that's damaged, or from another screen, is refused" {
  good = History { width: 2, height: 1, frames: 1, totals: [0, 0, 0, 0, 0, 65_025] }
  expect Guard.resume(blank(2, 1), [], good) succeeds

  misfit = each(History { ..good, width: 1, height: 2 }, History { ..good, totals: [0, 0, 0] })
  expect Guard.resume(blank(2, 1), [], misfit) fails HistoryError(:wrong_size)

  damaged = History { ..good, totals: [0, 0, 0, 0, 0, each(-1, 65_026)] }
  expect Guard.resume(blank(2, 1), [], damaged) fails HistoryError(:impossible_total)
}

test "a save holds the wear so far, and each element as it now is, even in a session" {
  named = Element { ..dot(2, 2), min_brightness: 50, name: "dot" }
  unnamed = dot(4, 3, area: rect(4, 3, 1, 1))
  var guard = Guard.new(blank(5, 5), [named, unnamed])
  guard.advance(9)
  _ = guard.rebalance(Policy { full_dim_lead: 1 })
  if each(false, true) { guard.begin_session() }
  guard.advance(1)

  saved = decode(guard.save(), guard.screen())
  expect saved.history == guard.history()
  expect saved.elements == [
    SavedElement { name: "dot", corner: point(2, 1), brightness: 99 },
    SavedElement { name: "", corner: point(4, 3), brightness: 100 },
  ]
}

test "the same contents give the same save, whenever the tiles were settled" {
  var quiet = lone_dot(), busy = lone_dot()
  quiet.advance(9)
  busy.advance(4)
  busy.begin_session()
  busy.draw(blank(5, 5, gray(10)), point(0, 0))
  busy.end_session()
  busy.advance(5)
  expect busy.save() == quiet.save()
}
