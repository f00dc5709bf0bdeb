# burnguard

A Stet package that tallies how long each screen pixel has glowed, then shifts and dims a kiosk's
fixed graphics to spread the wear. It can also preview the ghost image that the wear will leave.

It uses no clock, file or device. You tell it how many frames have passed and when a customer comes
and goes, and you send `guard.screen().levels` (rows of RGB bytes) to the display.

## Using it

Add it with `stet add PATH_TO_THIS_FOLDER kiosk/burnguard`.

```stet
import kiosk/burnguard { Color, Element, Guard, Picture, Point, Rect, Sprite }

fn main() {
  black = Color { red: 0, green: 0, blue: 0 }
  amber = Color { red: 255, green: 190, blue: 0 }
  logo = Element {
    sprite: Sprite.opaque(Picture.filled(100, 40, amber)),  // Or Sprite.from_rgba.
    at: Point { x: 350, y: 220 },
    area: Rect { x: 330, y: 200, width: 140, height: 80 },
    min_brightness: 70,
  }

  var guard = Guard.new(Picture.filled(800, 480, black), [logo])

  // Every minute or so, count the frames that have passed, and let the graphics move.
  guard.advance(3600)
  for part in guard.rebalance() { Console.print("redraw {part.width} x {part.height}") }

  // A customer touches the screen. Nothing moves, and what you draw for them is counted too.
  guard.begin_session()
  guard.draw(Picture.filled(800, 480, amber), Point { x: 0, y: 0 })
  guard.advance(100)
  guard.end_session()

  if guard.wear_at(0, 0) is some(wear) { Console.print("red wear {wear.red}") }
}
```

That prints `redraw 102 x 42` and `red wear 6502500`. Each frame adds the square of a channel's level
to its total. **Call `advance` before any call that changes the screen,** since it counts what's on
the screen at that moment.

| Call | What it does | At 1920 x 1080 |
|-|-|-|
| `Guard.new(background, elements)` | Draws the welcome screen. Fails if an element starts off the screen, outside its area or on another. | |
| `advance(frames)` | Counts frames, and touches no pixels. | a few ns |
| `rebalance(policy)` | Moves and dims the elements a little, and returns the parts that it redrew. | 22 ms |
| `begin_session()`, `end_session()` | Hold the elements still, and then bring the welcome screen back. | |
| `draw(picture, at)` | Shows your own picture during a session. | 0.3 to 7 ms |
| `screen()`, `places()`, `frames()`, `wear_at(x, y)` | Read the state. | |
| `ghost(forecast)` | Renders the expected ghost image, today or some frames ahead. | 22 ms |
| `history()`, `Guard.resume(background, elements, history)` | Carry the totals across a restart, as plain data for you to save. | 15 ms |

The times are from bench/, on one server core, with graphics over a quarter of the screen. Counting
every frame would take 5 ms a frame there. A Guard holds 30 bytes for each pixel, and its sprites.

`Policy` (in burnguard.stet) sets the size of each step and how soon elements dim. `Forecast` (in
src/ghost.stet) sets how fast the panel ages. Both are optional, and their defaults are rough figures
for 60 frames a second, and not measurements of a panel.

## The demo

    stet build demo/main.stet -o tmp/demo
    tmp/demo tmp/pictures

In about ten seconds, it simulates a year at a locker with and without rebalancing. It saves the
welcome screen and both ghost images as PPM files.

## What's proved

These are about the positions and brightnesses that `places()` reports, after any calls that return.

- No two elements share a pixel.
- Each element stays on the screen and inside the area that it was given.
- No element's brightness is below the minimum that it was given.
- No call moves or dims an element during a session, and `rebalance` then changes nothing at all.

## What's only tested

- The wear totals equal a count of every frame, and a tile is settled only when one of its pixels
  changes. Random runs compare both with a plain model.
- The screen shows each element at its reported position and brightness, and `rebalance` reports
  every pixel that it changes.
- Every move shifts glow onto less worn pixels, and keeps within the policy's step.
- When elements dim, what the ghost looks like, and resuming from a history.

Indexes and ranges are checked at run time. A number outside its type, such as a negative count of
frames or a coordinate over 65,535, is a panic.
