// It takes more than a few 2-pixel steps for every pixel under a 6-pixel stroke to get a rest.
test "the guarded locker's worst wear is already less after a day" {
  guarded = try run_locker(24, true).history().totals.max()
  unguarded = try run_locker(24, false).history().totals.max()
  expect unguarded == 24 * 3600 * (58 * 255 * 255 + 2 * 140 * 140)
  expect guarded < unguarded
}
