// The demo's graphics. A real kiosk would decode its own, and pass them to Sprite.from_rgba.

import burnguard { Color, Picture, Sprite }

// Each letter is five columns of seven dots, with the top dot in the lowest bit.
table letter_columns(letter: u8) -> [u8; 5] {
  'A'  => [0x7e, 0x09, 0x09, 0x09, 0x7e]
  'C'  => [0x3e, 0x41, 0x41, 0x41, 0x22]
  'E'  => [0x7f, 0x49, 0x49, 0x49, 0x41]
  'H'  => [0x7f, 0x08, 0x08, 0x08, 0x7f]
  'L'  => [0x7f, 0x40, 0x40, 0x40, 0x40]
  'O'  => [0x3e, 0x41, 0x41, 0x41, 0x3e]
  'P'  => [0x7f, 0x09, 0x09, 0x09, 0x06]
  'R'  => [0x7f, 0x09, 0x19, 0x29, 0x46]
  'S'  => [0x46, 0x49, 0x49, 0x49, 0x31]
  'T'  => [0x01, 0x01, 0x7f, 0x01, 0x01]
  'U'  => [0x3f, 0x40, 0x40, 0x40, 0x3f]
  else => [0, 0, 0, 0, 0]
}

pub fn lettering(words: Str, dot_size: Int, color: Color) -> Sprite {
  stencil((words.size * 6 - 1) * dot_size, 7 * dot_size, color, (x, y) => {
    column = x / dot_size
    column % 6 < 5 and ((letter_columns(words[column / 6])[column % 6] >> (y / dot_size)) & 1) == 1
  })
}

// The outline of a box, with a lid and a strip of tape.
pub fn parcel(color: Color) -> Sprite {
  stencil(64, 56, color, (x, y) => {
    is_side = x < 4 or x >= 60 or y < 4 or y >= 52
    is_side or 16 <= y < 20 or (28 <= x < 36 and y < 30)
  })
}

pub fn keypad() -> Picture {
  (width, height) = (150, 200)
  Picture.from_rgb(width, height, List.filled_by(width * height * 3, at => {
    (x, y) = (at / 3 % width, at / 3 / width)
    if 4 <= x % 50 < 46 and 4 <= y % 50 < 46 { u8(140) } else { u8(0) }
  }))
}

fn stencil(width: Int, height: Int, color: Color, is_inked: fn(Int, Int) -> Bool) -> Sprite {
  var bytes = List<u8>()
  for y in 0..height {
    for x in 0..width {
      bytes.extend([color.red, color.green, color.blue, if is_inked(x, y) { 255 } else { 0 }])
    }
  }

  Sprite.from_rgba(width, height, bytes)
}
