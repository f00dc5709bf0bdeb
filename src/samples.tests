// Short ways to make the values that the tests use.

import ./geometry { Pixels, Rect }
import ./picture { Color }

pub fn rect(x: Pixels, y: Pixels, width: Pixels, height: Pixels) -> Rect {
  Rect { x, y, width, height }
}

pub fn gray(level: u8) -> Color { Color { red: level, green: level, blue: level } }
