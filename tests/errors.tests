// Checks the words of errors, which a caller may log or show.

import burnguard { Guard }
import ../src/samples { black, blank, gray, point, row, solid, white }
import ./helpers { after_rounds, dot }

fn message_of<E: Shown>(call: fn() fails E) -> Text {
  call() catch reason { return "{reason}" }
  panic("the call didn't fail")
}

test "a picture that's refused says why" {
  var guard = Guard.new(blank(2, 1), [dot()])
  expect message_of(() => guard.draw(blank(3, 1), point(0, 0)))
    == "drawing over the welcome screen needs a session"

  guard.begin_session()
  expect message_of(() => guard.draw(blank(3, 1), point(0, 0)))
    == "the picture isn't wholly on the screen"
}

test "a sprite that's refused says why" {
  var guard = Guard.new(blank(2, 1), [dot()])
  expect message_of(() => { _ = guard.set_sprite(1, solid(white)) })
    == "there's no element at that position in the list"
  expect message_of(() => { _ = guard.set_sprite(0, solid(white, 2, 1)) })
    == "the new sprite isn't the same width and height as the old one"

  var moved = after_rounds(1, row([black, gray(30)]), [dot()])
  expect message_of(() => { _ = moved.set_sprite(0, solid(gray(60))) })
    == "the new sprite wouldn't be readable where the element is, even if it brightened"
}

test "a layout that's refused says which element is at fault" {
  expect message_of(() => { _ = Guard.new(blank(2, 1), [dot(2)]) })
    == "element 0 isn't wholly on the screen"
}
