import ./ledger { max_frames }
import ./picture { Color, Picture }
import ./samples { gray, rect }

fn placed(brightness: Percent, area: Rect = rect(0, 0, 3, 3)) -> Place {
  Place { bounds: rect(1, 1, 2, 2), brightness, area, min_brightness: 60 }
}

test next_brightness {
  placed(100), 0, 1000, 100       => 100
  placed(100), 500, 1000, 100     => 80
  placed(100), 1000, 1000, 100    => 60
  placed(61), max_frames, 1000, 5 => 60
  placed(100), 1000, 1000, 3      => 97
  placed(60), 0, 1000, 3          => 63
  placed(100), 0, 0, 100          => 100
  placed(100), 1, 0, 100          => 60
}

fn lead_after(frames: Frames, color: Color, behind: Color, place: Place) -> Frames {
  var ledger = Ledger.new(Picture.filled(5, 5, behind))
  colors = Picture.filled(place.bounds.width, place.bounds.height, color)
  ledger.draw(colors, place.bounds.corner())
  ledger.advance(frames)
  wear_lead(ledger, Sprite.opaque(colors), place)
}

test "white on black leads by every frame, whatever its area" {
  area = each(rect(1, 1, 2, 2), rect(0, 0, 3, 3), rect(0, 0, 5, 5), rect(0, 0, 99, 99))
  frames = each(0, 1000, max_frames)
  expect lead_after(frames, gray(255), gray(0), placed(100, area)) == frames
}

test "a banner along the screen's edge isn't compared with itself" {
  banner = Place { ..placed(100, rect(0, 0, 5, 2)), bounds: rect(0, 0, 5, 2) }
  expect lead_after(1000, gray(255), gray(0), banner) == 1000
}

test "each channel is compared with its own surroundings" {
  red = Color { red: 255, green: 0, blue: 0 }
  expect lead_after(1000, red, gray(255), placed(100)) == 0
  expect lead_after(1000, red, Color { red: 51, green: 255, blue: 255 }, placed(100)) == 960
}

test "an element that's darker than its surroundings has no lead" {
  expect lead_after(1000, gray(each(0, 100)), gray(200), placed(100)) == 0
}
