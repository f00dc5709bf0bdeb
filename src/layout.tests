import ./samples { point, rect }

const whole_screen = rect(0, 0, 10, 10)

fn lit(bounds: Rect, area: Rect = whole_screen) -> Place {
  Place { bounds, brightness: 100, area, min_brightness: 50 }
}

test "a layout that starts by breaking a rule is refused" {
  first = lit(rect(0, 0, 4, 4))
  expect Layout.new(whole_screen, [first, lit(rect(4, 0, 6, 10))]) succeeds
  expect Layout.new(whole_screen, [first, lit(rect(3, 3, 2, 2))]) fails :overlap(0, 1)
  expect Layout.new(whole_screen, [first, lit(rect(9, 0, 2, 2))]) fails :off_screen(1)
  expect Layout.new(whole_screen, [lit(rect(0, 0, 2, 2), rect(1, 0, 5, 5))]) fails :outside_area(0)
}

test "an element is stopped by its area, the screen's edge and its neighbor" {
  mover = lit(rect(5, 5, 2, 2), area: rect(4, 0, 20, 20))
  layout = Layout.new(whole_screen, [lit(rect(0, 0, 10, 3)), mover])
  expect layout.allows(1, point(4, 5)) and not layout.allows(1, point(3, 5))
  expect layout.allows(1, point(8, 8)) and not layout.allows(1, point(9, 8))
  expect layout.allows(1, point(5, 3)) and not layout.allows(1, point(5, 2))
}

expect "{LayoutError.overlap(0, 2)}" == "elements 0 and 2 overlap"
