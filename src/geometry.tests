import ./samples { rect }

test "rectangles that only touch, or are empty, share nothing" {
  other = each(rect(4, 0, 4, 4), rect(0, 4, 4, 4), rect(1, 1, 0, 2))
  expect rect(0, 0, 4, 4).intersection(other) is none
}

expect rect(0, 0, 4, 4).intersection(rect(3, 1, 5, 2)) == rect(3, 1, 1, 2)

test "a margin stops at the limit" {
  expect rect(5, 5, 2, 2).grown(1, rect(0, 0, 20, 20)) == rect(4, 4, 4, 4)
  expect rect(1, 16, 2, 2).grown(3, rect(0, 0, 20, 20)) == rect(0, 13, 6, 7)
}
