// Simulates a year at two parcel lockers, of which only one rebalances its welcome screen. It saves
// that screen and both ghost images in the folder that it's given.

import burnguard { Color, Element, Guard, Picture, Point, Rect }
import io
import ./art

const width = 480
const height = 270
const frames_per_minute = 60 * 60
const navy = Color { red: 8, green: 16, blue: 40 }

fn welcome_screen() -> Guard {
  logo = Element {
    sprite: art.parcel(Color { red: 255, green: 190, blue: 40 }),
    at: Point { x: 64, y: 72 },
    area: Rect { x: 44, y: 52, width: 104, height: 96 },
    min_brightness: 60,
  }

  title = Element {
    sprite: art.lettering("PARCELS", 6, Color { red: 255, green: 255, blue: 255 }),
    at: Point { x: 170, y: 80 },
    area: Rect { x: 154, y: 60, width: 278, height: 82 },
    min_brightness: 70,
  }

  prompt = Element {
    sprite: art.lettering("TOUCH TO START", 3, Color { red: 90, green: 220, blue: 255 }),
    at: Point { x: 115, y: 190 },
    area: Rect { x: 95, y: 170, width: 289, height: 61 },
    min_brightness: 85,
  }

  Guard.new(Picture.filled(width, height, navy), [logo, title, prompt])
}

// A real kiosk would send `guard.screen()` to its display after each call that changes it.
fn serve_customer(edit guard: Guard, blank: Picture, keypad: Picture) {
  guard.begin_session()
  guard.draw(blank, Point { x: 0, y: 0 })
  guard.draw(keypad, Point { x: 165, y: 35 })
  guard.advance(2 * frames_per_minute)
  guard.end_session()
}

fn run_locker(hours: Int, rebalances: Bool) -> Guard {
  blank = Picture.filled(width, height, navy)
  keypad = art.keypad()
  var guard = welcome_screen()
  for _ in 0..hours {
    serve_customer(edit guard, blank, keypad)
    guard.advance(58 * frames_per_minute)
    if rebalances { _ = guard.rebalance() }
  }

  guard
}

fn save_ppm(path: Path, picture: Picture) {
  io.save(path, concat(["P6\n{picture.width} {picture.height}\n255\n", picture.levels]))
}

fn main() -> u8 {
  [folder] = Env.args() else {
    Log.line("usage: demo FOLDER")
    return 2
  }

  io.make_folders("{folder}")
  save_ppm("{folder}/welcome.ppm", welcome_screen().screen())
  for (name, rebalances) in [("unguarded", false), ("guarded", true)] {
    guard = run_locker(365 * 24, rebalances)
    worst = guard.history().totals.max() else panic("the screen has pixels")
    hours = worst / (255 * 255 * 60 * frames_per_minute)
    Console.print("{name}: the worst subpixel has the wear of {hours} hours at full glow")
    save_ppm("{folder}/ghost-{name}.ppm", guard.ghost())
  }

  0
}
