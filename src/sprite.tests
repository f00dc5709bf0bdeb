import ./samples { gray, rect }

expect Sprite.from_rgba(2, 1, [1, 2, 3, 4, 5, 6]) fails WrongByteCount { expected: 8, given: 6 }

test dimmed {
  255, 100 => 255
  255, 50  => 128
  1, 1     => 1
  200, 0   => 0
}

fn placed(bounds: Rect, brightness: Percent) -> Place {
  Place { bounds, brightness, area: bounds, min_brightness: 0 }
}

test "dimming darkens a sprite, and not what shows through it" {
  sprite = Sprite.from_rgba(3, 1, [200, 100, 0, 255, 200, 100, 0, 51, 200, 100, 0, 0])
  var canvas = Picture.filled(3, 1, gray(50))
  paint(edit canvas, rect(0, 0, 3, 1), sprite, placed(rect(0, 0, 3, 1), 50))
  expect canvas.levels == [100, 50, 0, 60, 50, 40, 50, 50, 50]
}

test "only the part that's in the window is drawn" {
  sprite = Sprite.opaque(Picture.from_rgb(2, 2, List.filled_by(12, at => u8(at))))
  var canvas = Picture.filled(2, 1, gray(50))
  paint(edit canvas, rect(6, 8, 2, 1), sprite, placed(rect(5, 7, 2, 2), 100))
  paint(edit canvas, rect(6, 8, 2, 1), sprite, placed(rect(8, 8, 2, 2), 100))
  expect canvas.levels == [9, 10, 11, 50, 50, 50]
}
