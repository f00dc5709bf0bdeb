import random
import ../tests/models/pixels { plain_score }
import ./ledger { max_frames }
import ./samples { gray, noise, point, random_part, random_sprite, rect }

test "scores equal a plain sum, on a new screen and on a year-old one" (seed: u32, lit: Percent) {
  (frames, dropped_bits) = each((8_000, 0), (60 * 86_400 * 365, 18))
  var rng = random.new(seed)
  background = noise(edit rng, 70, 10)
  var ledger = Ledger.new(noise(edit rng, 70, 10))
  ledger.advance(frames)
  counted = ledger.screen.levels.map(level => (Int(level).pow(2) * frames) >> dropped_bits)

  window = random_part(edit rng, background.bounds())
  size = random_part(edit rng, window)
  sprite = random_sprite(edit rng, size.width, size.height)
  last = point(window.right() - size.width, window.bottom() - size.height)
  corners = [window.corner(), size.corner(), last]
  expect Patch.new(ledger, background, window).scores(sprite, lit, corners)
    == corners.map(corner => plain_score(counted, background, sprite, lit, corner))
}

test "the widest sprite on the most worn screen doesn't overflow" {
  (level, behind, sign) = each((u8(255), u8(0), 1), (u8(0), u8(255), -1))
  var ledger = Ledger.new(Picture.filled(65_535, 1, gray(255)))
  ledger.advance(max_frames)
  patch = Patch.new(ledger, Picture.filled(65_535, 1, gray(behind)), rect(0, 0, 65_535, 1))
  sprite = Sprite.opaque(Picture.filled(65_535, 1, gray(level)))
  most = i128(65_535 * 3 * 65_025) * ((1 << 29) - 1)
  expect patch.scores(sprite, 100, [point(0, 0)]) == [most * sign]
}
