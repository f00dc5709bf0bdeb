// Checks the size and speed of a save at 1920 x 1080, and that it restores every total.

import burnguard { Color, Guard, Picture, Rect }
import random

data CheckFailed { reason: Text }

fn check(name: Str, noisy_parts: [Rect], max_size: Int) {
  navy = Picture.filled(1920, 1080, Color { red: 8, green: 16, blue: 40 })
  var guard = Guard.new(navy, []), rng = random.new(1)
  guard.advance(1_000_000_000)
  guard.begin_session()
  for part in noisy_parts {
    levels = rng.bytes(part.width * part.height * 3)
    guard.draw(Picture.from_rgb(part.width, part.height, levels), part.corner())
  }

  guard.advance(1_000_000_000)

  start = Clock.monotonic()
  save = guard.save()
  saved = Clock.monotonic()
  restored = Guard.restore(navy, [], [save])
  (saving, restoring) = (saved - start, Clock.monotonic() - saved)

  Console.print("{name}: {save.size} bytes, saved in {saving} and restored in {restoring}")
  if restored.guard.history() != guard.history() { fail CheckFailed { reason: "the wear differs" } }
  if save.size > max_size { fail CheckFailed { reason: "it's too large" } }
  if saving >= 1s or restoring >= 1s { fail CheckFailed { reason: "it's too slow" } }
}

fn main() {
  check("one picture", [Rect { x: 100, y: 100, width: 640, height: 324 }], 5_999_999)

  // These cover a tenth of the screen too, and break every row many times.
  stripes = List.filled_by(16, index => Rect { x: index * 20, y: 0, width: 12, height: 1080 })
  check("tall stripes", stripes, 5_999_999)
}
