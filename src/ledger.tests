import random
import ../tests/models/pixels { count_each_frame }
import ./picture { Color }
import ./samples { gray, noise, point, random_part }

test "each channel has its own total" {
  var ledger = Ledger.new(Picture.filled(2, 1, Color { red: 1, green: 2, blue: 3 }))
  ledger.advance(10)
  ledger.draw(Picture.filled(1, 1, gray(10)), point(1, 0))
  ledger.advance(5)
  expect ledger.wear_at(0, 0) == Wear { red: 15, green: 60, blue: 135 }
  expect ledger.wear_at(1, 0) == Wear { red: 510, green: 540, blue: 590 }
  expect ledger.wear_at(2, 0) is none and ledger.wear_at(0, -1) is none
}

test "one changed subpixel in a whole new frame settles one tile" {
  var frame = Picture.filled(130, 17, gray(50))
  var ledger = Ledger.new(frame)
  ledger.advance(7)
  frame.edit_rows(Rect { x: 127, y: 15, width: 1, height: 1 }, (_, edit pixel) => { pixel[2] = 51 })
  ledger.draw(frame, point(0, 0))
  expect ledger.settled_at == [0, 0, 0, 0, 7, 0, 0, 0, 0]
}

test "the totals are exact up to the last frame that can be counted" {
  var ledger = Ledger.new(Picture.filled(1, 1, gray(255)))
  ledger.advance(max_frames)
  expect ledger.advance(1) fails TooManyFrames {}
  expect ledger.wear_at(0, 0)?.blue == max_frames * 65_025
  ledger.draw(Picture.filled(1, 1, gray(0)), point(0, 0))
  expect ledger.wear_at(0, 0)?.blue == max_frames * 65_025
}

type Step = wait | draw_noise | draw_pixel | draw_the_same

test "the totals equal a count of every frame" (seed: u32, steps: List<Step>) {
  var rng = random.new(seed)
  width = try rng.choice([0, 1, 63, 64, 65, 128, 131])
  height = try rng.choice([0, 1, 7, 8, 9, 17])
  var ledger = Ledger.new(noise(edit rng, width, height))
  var shown = copy ledger.screen.levels, counted = List.filled(width * height * 3, 0)
  for step in steps {
    part = random_part(edit rng, ledger.screen.bounds())
    picture = match step {
      :wait => {
        frames = rng.below(4)
        ledger.advance(frames)
        count_each_frame(edit counted, shown, frames)
        continue
      }
      :draw_noise => noise(edit rng, part.width, part.height)
      :draw_pixel => noise(edit rng, min(part.width, 1), min(part.height, 1))
      :draw_the_same => ledger.screen.cropped(part)
    }

    var settled_at = copy ledger.settled_at
    for at, level in picture.levels {
      x = part.x + at / 3 % picture.width
      y = part.y + at / 3 / picture.width
      if replace(edit shown[(y * width + x) * 3 + at % 3], level) != level {
        settled_at[y / 8 * width.ceil_div(64) + x / 64] = ledger.frames
      }
    }

    ledger.draw(picture, part.corner())
    expect ledger.screen.levels == shown
    expect ledger.settled_at == settled_at
  }

  for y in 0..height {
    for x in [0, rng.below(width + 1)] {
      var totals = List.filled((width - x) * 3, -1)
      ledger.read_row(x, y, edit totals)
      expect totals == counted[(y * width + x) * 3..(y + 1) * width * 3]
    }
  }
}
