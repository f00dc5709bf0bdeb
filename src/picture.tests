import sim
import tasks
import ./samples { gray, rect }

fn counting() -> Picture { Picture.from_rgb(3, 2, List.filled_by(18, at => u8(at))) }

test "pixels are read in rows of red, green and blue" {
  expect counting().color_at(1, 1) == Color { red: 12, green: 13, blue: 14 }
  (x, y) = each((3, 0), (0, 2), (-1, 1), (1, -1))
  expect counting().color_at(x, y) is none
}

expect Picture.from_rgb(2, 2, [1, 2, 3]) fails WrongByteCount { expected: 12, given: 3 }
expect counting().cropped(rect(2, 0, 1, 2)).levels == [6, 7, 8, 15, 16, 17]

test "a row or an offset past the right edge isn't taken from the row below" {
  sim.allow_panics(2)
  expect counting().row(1, 0, 2) == [3, 4, 5, 6, 7, 8] and counting().row(3, 1, 0).is_empty()
  expect tasks.isolated(() => counting().row(2, 0, 2).size) fails tasks.StopReport { .. }
  expect tasks.isolated(() => counting().offset(4, 0)) fails tasks.StopReport { .. }
}

test "editing a part leaves the rest alone" {
  var picture = Picture.filled(2, 2, gray(9))
  picture.edit_rows(rect(1, 0, 1, 2), (y, edit row) => row.fill(u8(y)))
  expect picture.levels == [9, 9, 9, 0, 0, 0, 9, 9, 9, 1, 1, 1]
}
