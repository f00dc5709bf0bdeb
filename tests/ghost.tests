// Compares the ghost image with its formula, worked out for each subpixel in double precision.

import burnguard { Color, Forecast, Guard, HalfLife, Rgb }
import random
import ../src/samples { blank, gray, green, noise, point, red, solid, white }
import ./helpers { dot, frames_per_hour }

test "the ghost follows every part of its forecast" (seed: u32, backdrop: Color) {
  set_time_limit(120s)
  var rng = random.new(seed)
  first = noise(edit rng, 66, 10)
  second = noise(edit rng, 66, 10)
  scale = 1 << rng.below(40)
  (first_frames, second_frames) = (rng.below(scale), 1 + rng.below(scale))
  var guard = Guard.new(first, [])
  guard.advance(first_frames)
  guard.begin_session()
  guard.draw(second, point(0, 0))
  guard.advance(second_frames)

  lives = List.filled_by(3, _ => 1 + rng.below(scale))
  half_life = Rgb<HalfLife> { red: lives[0], green: lives[1], blue: lives[2] }
  frames_ahead = rng.below(4 * scale)
  ghost = guard.ghost(Forecast { backdrop, half_life, frames_ahead })
  expect ghost.bounds() == first.bounds()

  for at, level in ghost.levels {
    past =
      Int(first.levels[at]).pow(2) * first_frames + Int(second.levels[at]).pow(2) * second_frames
    future = F64(past) / F64(first_frames + second_frames) * F64(frames_ahead)
    light = 1.0 / (1.0 + (F64(past) + future) / 65_025.0 / F64(lives[at % 3]))
    exact = F64([backdrop.red, backdrop.green, backdrop.blue][at % 3]) * light.sqrt()

    // It's the nearest level, give or take the error of single precision.
    expect (F64(level) - exact).abs() < 0.501
  }
}

test "by default, the ghost is on gray, and blue fades fastest and green slowest" {
  guard = Guard.new(blank(1, 1, white), [])
  expect guard.ghost().levels == [160, 160, 160]
  expect guard.ghost(Forecast { frames_ahead: 50_000 * frames_per_hour }).levels == [107, 113, 92]
}

test "by default, the ghost is today's" {
  guard = Guard.new(blank(1, 1, white), [])
  frailest = Rgb<HalfLife> { red: 1, green: 1, blue: 1 }
  expect guard.ghost(Forecast { half_life: frailest }).levels == [160, 160, 160]
}

test "just after a new sprite, a forecast deepens the old one's ghost, and shows none for it" {
  var guard = Guard.new(blank(1, 1), [dot(color: red)])
  guard.advance(1000)
  _ = guard.set_sprite(0, solid(green))

  today = Forecast { backdrop: gray(200), half_life: Rgb { red: 1000, green: 1000, blue: 1000 } }
  expect guard.ghost(today).levels == [141, 200, 200]
  expect guard.ghost(Forecast { ..today, frames_ahead: 2000 }).levels == [100, 200, 200]
}
