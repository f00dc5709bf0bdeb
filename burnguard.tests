import ./src/samples { gray, point, rect }

fn block(bounds: Rect, area: Rect, level: u8 = 255) -> Element {
  colors = Picture.filled(bounds.width, bounds.height, gray(level))
  Element { sprite: Sprite.opaque(colors), at: bounds.corner(), area }
}

// A white dot in the middle of a black screen, free to go anywhere.
fn lone_dot() -> Guard {
  Guard.new(Picture.filled(5, 5, gray(0)), [block(rect(2, 2, 1, 1), rect(0, 0, 5, 5))])
}

test "an element wears the pixels that it covers" {
  var guard = lone_dot()
  guard.advance(2)
  expect guard.screen().color_at(2, 2) == gray(255) and guard.frames() == 2
  expect guard.wear_at(2, 2)?.green == 130_050 and guard.wear_at(2, 1)?.green == 0
}

test "elements that start on top of each other are refused" {
  dot = block(rect(2, 2, 1, 1), rect(0, 0, 5, 5))
  expect Guard.new(Picture.filled(5, 5, gray(0)), [dot, dot]) fails :overlap(0, 1)
}

test "a customer's screens are counted, and then the welcome screen comes back" {
  var guard = lone_dot()
  guard.begin_session()
  guard.draw(Picture.filled(3, 3, gray(10)), point(0, 0))
  guard.begin_session()
  guard.advance(3)
  guard.end_session()
  guard.advance(1)
  expect guard.screen() == lone_dot().screen()
  expect guard.wear_at(0, 0)?.red == 300 and guard.wear_at(2, 2)?.red == 65_325
}

test "a picture is refused outside a session, or if it doesn't fit" {
  var guard = lone_dot()
  keypad = Picture.filled(3, 3, gray(10))
  expect guard.draw(keypad, point(0, 0)) fails :no_session
  guard.begin_session()
  expect guard.draw(keypad, point(3, 0)) fails :off_screen
  expect guard.screen() == lone_dot().screen()
}
