// Checks the speed of a clock that changes each minute for a day at 1920 x 1080, and its wear.

import burnguard { Color, Element, Guard, Picture, Rect, Sprite, Wear }

data CheckFailed { reason: Text }

fn main() {
  start = Clock.monotonic()
  black = Picture.filled(1920, 1080, Color { red: 0, green: 0, blue: 0 })
  white = Sprite.opaque(Picture.filled(200, 80, Color { red: 255, green: 255, blue: 255 }))
  green = Sprite.opaque(Picture.filled(200, 80, Color { red: 0, green: 255, blue: 0 }))
  bounds = Rect { x: 860, y: 500, width: 200, height: 80 }
  var guard =
    Guard.new(black, [Element { sprite: white, at: bounds.corner(), area: black.bounds() }])
  for minute in 0..1440 {
    part = guard.set_sprite(0, if minute % 2 == 0 { green } else { white })
    if part != bounds { fail CheckFailed { reason: "the wrong part is reported" } }
    guard.advance(3600)
  }

  elapsed = Clock.monotonic() - start
  Console.print("1,440 changes in {elapsed}")

  half_day = 720 * 3600 * 65_025
  expected = Wear { red: half_day, green: 2 * half_day, blue: half_day }
  if guard.wear_at(1059, 579) != expected { fail CheckFailed { reason: "the wear is wrong" } }
  if elapsed >= 5s { fail CheckFailed { reason: "it's too slow" } }
}
