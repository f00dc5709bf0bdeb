import random

test "equally worn pixels share a run, up to 256 of them" {
  (pixels, runs) = each((0, 0), (1, 1), (256, 1), (257, 2), (512, 2), (513, 3))
  totals = List.filled_by(pixels * 3, at => [7, 0, Int.max_value()][at % 3])
  expect pack(totals).size == runs * 25
  expect unpack(pack(totals), totals.size) == totals
}

test "a difference in any one channel ends a run" {
  var totals = List.filled(9, 5)
  totals[each(3..6)] += each(1, 1 << 62)
  expect pack(totals).size == 75 and unpack(pack(totals), 9) == totals
}

test "runs are refused if they hold too few totals or too many, or aren't whole" {
  packed = pack([1, 2, 3, 1, 2, 3])
  expect unpack(packed, each(0, 3, 9)) is none
  expect unpack(packed[..24], 6) is none and unpack(packed + [0], 6) is none
}

test "any totals unpack exactly, from at most 25 bytes a pixel" (
  seed: u32,
  pixels: List<[Int; 3]>,
) {
  var rng = random.new(seed), totals = List<Int>()
  for pixel in pixels {
    for _ in 0..try rng.choice([1, 1, 2, 255, 256, 257]) { totals.extend(pixel) }
  }

  packed = pack(totals)
  expect packed.size <= totals.size / 3 * 25 and unpack(packed, totals.size) == totals
}
