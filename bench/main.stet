// Times each call on a full HD screen and a 4K one, with graphics over a quarter of each.

import burnguard { Color, Element, Guard, Picture, Point, Sprite }
import random { Rng }

fn noise(edit rng: Rng, width: Int, height: Int) -> Picture {
  Picture.from_rgb(width, height, rng.bytes(width * height * 3))
}

fn time<E>(name: Str, calls: Int, call: fn(Int) fails E) fails E {
  start = Clock.monotonic()
  for index in 0..calls { call(index) }
  micros = (Clock.monotonic() - start).float_seconds() * 1e6 / F64(calls)
  Console.print("  {name.pad_end(34)}{micros.to_fixed(3).pad_start(12)} us")
}

fn time_screen(width: Int, height: Int) {
  Console.print("{width} x {height}")
  var rng = random.new(1)
  pages = [noise(edit rng, width, height), noise(edit rng, width, height)]
  elements = [(1, 1), (5, 1), (1, 5), (5, 5)].map(((column, row)) => {
    sprite = Sprite.from_rgba(width / 4, height / 4, rng.bytes(width * height / 4))
    at = Point { x: column * width / 8, y: row * height / 8 }
    area = sprite.bounds_at(at).grown(40, pages[0].bounds())
    Element { sprite, at, area, min_brightness: 60, least_visibility: 0 }
  })

  var counted = List.filled(width * height * 3, 0)
  time("counting one frame the plain way", 20, _ => {
    for at, level in pages[0].levels { counted[at] += Int(level) * Int(level) }
  })

  var guard = Guard.new(pages[0], elements), checksum = counted[0]
  time("advance", 1_000_000, index => guard.advance(index % 3))
  time("rebalance", 50, _ => {
    guard.advance(3600)
    checksum += guard.rebalance().size
  })

  // On noise, no other place would be readable. On a plain page, each test reads the whole sprite.
  navy = Picture.filled(width, height, Color { red: 8, green: 16, blue: 40 })
  var readable =
    Guard.new(navy, elements.map(element => Element { ..element, least_visibility: 48 }))
  time("rebalance, with a least visibility", 50, _ => {
    readable.advance(3600)
    checksum += readable.rebalance().size
  })

  faces = List.filled_by(2, _ => Sprite.from_rgba(200, 80, rng.bytes(200 * 80 * 4)))
  clock = Element { sprite: faces[1], at: Point { x: 860, y: 500 }, area: navy.bounds() }
  var ticking = Guard.new(navy, [clock])
  time("set_sprite, 200 x 80", 1000, index => {
    ticking.advance(3600)
    if ticking.set_sprite(0, faces[index % 2]) is some(part) { checksum += part.width }
  })

  guard.begin_session()
  for (name, page_count) in [
    ("draw a screen that's the same", 1),
    ("draw a screen that's all new", 2),
  ] {
    time(name, 50, index => {
      guard.advance(1)
      guard.draw(pages[index % page_count], Point { x: 0, y: 0 })
    })
  }

  time("ghost", 5, _ => { checksum += guard.ghost().levels[0] })
  time("history", 5, _ => { checksum += guard.history().totals[0] })

  // No two neighbors are equally worn here, which is the worst case for a save.
  saves: List<List<u8>> = [guard.save(), guard.save()]
  time("save {saves[0].size} bytes", 5, _ => { checksum += guard.save().size })
  for count in 1..=2 {
    time("restore from {count.with_noun("save", "saves")}", 5, _ => {
      checksum += Guard.restore(pages[0], elements, saves[..count]).guard.frames()
    })
  }

  // Printing this keeps the compiler from dropping the work.
  Console.print("  checksum {checksum}")
}

fn main() {
  time_screen(1920, 1080)
  time_screen(3840, 2160)
}
