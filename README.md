# burnguard

A kiosk shows the same welcome screen all year, and its brightest shapes slowly burn into the
display. This Stet package tallies how long each pixel has glowed, and shifts and dims the screen's
fixed graphics to spread that wear. It can also preview the *ghost*, which is the image that the
wear will leave.

It uses no clock, file or device. You tell it how many frames have passed and when a customer comes
and goes, and you send `guard.screen().levels`, which is rows of RGB bytes, to the display.

## Getting started

In your project, run `stet add PATH_TO_THIS_FOLDER kiosk/burnguard`. Then save this program as
main.stet, and run it with `stet run main.stet`. It guards one logo on a black screen.

```stet
import kiosk/burnguard { Color, Element, Guard, Picture, Point, Rect, Sprite }

fn main() {
  black = Color { red: 0, green: 0, blue: 0 }
  amber = Color { red: 255, green: 190, blue: 0 }
  logo = Element {
    sprite: Sprite.opaque(Picture.filled(100, 40, amber)),  // Or Sprite.from_rgba.
    at: Point { x: 350, y: 220 },
    area: Rect { x: 330, y: 200, width: 140, height: 80 },
    min_brightness: 70,
  }

  var guard = Guard.new(Picture.filled(800, 480, black), [logo])

  // Every minute or so, count the frames that have passed, and let the graphics move.
  guard.advance(3600)
  for part in guard.rebalance() { Console.print("redraw {part.width} x {part.height}") }

  // A customer touches the screen. Nothing moves, and what you draw for them is counted too.
  guard.begin_session()
  guard.draw(Picture.filled(800, 480, amber), Point { x: 0, y: 0 })
  guard.advance(100)
  guard.end_session()

  if guard.wear_at(0, 0) is some(wear) { Console.print("red wear {wear.red}") }
}
```

That prints `redraw 102 x 42` and `red wear 6502500`. **Call `advance` before any call that changes
the screen,** since it counts what's on the screen at that moment.

To see what the package does for a display, run the demo from this folder. In about ten seconds, it
simulates a year at a locker with and without rebalancing. It saves the welcome screen and both
ghosts as PPM files.

    stet build demo/main.stet -o tmp/demo
    tmp/demo tmp/pictures

## The words that this page uses

**Wear.** A *subpixel* is one pixel's red, green or blue channel, and has a *level* from 0 to 255.
Each frame adds the square of its level to its *total*, which measures its wear.

**Elements.** The welcome screen is a *background*, or page, with *elements* drawn over it. An
element has a bitmap called its *sprite*, an *area* that it stays inside, and a minimum brightness.
It starts where it's *given*, and *fully lit*, at 100% brightness. A *rebalance* moves and dims each
element by one small step. A place is *in reach* if one step gets there, and *free* if it's on the
screen, inside the element's area and under no other element.

**Sessions and saves.** During a *session*, a customer is using the screen and you draw on it. A
*save* is bytes that carry the wear across a restart. After one, an element either *carries on* from
where it was, or *starts afresh* where it's given, fully lit.

**Readable.** An element never moves, dims or brightens into the background, unless you allow it.
- A pixel's *visibility* is the largest difference, among its three channels, between the level
  shown and the background's. Its *given* visibility is what it has where you gave it, fully lit.
- An element's *ink* is those pixels whose given visibility is at least half of the greatest in that
  element. So soft edges, and a backing that matches the page, needn't stay visible.
- An element is *readable* when each pixel of its ink has at least the element's `least_visibility`,
  or its own given visibility if that's smaller. So every element starts readable.
- The `least_visibility` is from 0 to 255, and is 48 unless you give one. With 0, the element may
  fade away, which spreads the wear best.

**On its ground.** An element keeps to the kind of background that you put it on, so it doesn't hide
the page's own text or stick to a bright band.
- For each channel, take the lowest and the highest background level under the element's whole
  rectangle, where you gave it. Widen that range by the element's `leeway` at both ends.
- The element is *on its ground* where every background level under its whole rectangle, clear
  pixels included, is in its channel's range. An empty rectangle always is.
- The `leeway` is from 0 to 255, and is 32 unless you give one. With 255, any background will do.

## What's proved

These hold for any screen and any elements, after any calls. The claims are in burnguard.stet and
src/, and proved.stet restates the main ones a pixel at a time. An element's sprite here is the
latest one that was accepted. [The calls](#the-calls) are listed below.

**Wear**
- `wear_at` and `history` give exactly what counting every frame of `screen()` would, and no total
  overflows.
- `advance` counts all of its frames, or fails and counts none if the count would pass its limit.
  That the limit is 74,000 years, at 60 frames a second, is only tested.
- `resume` never refuses a Guard's own history for a screen of that size, and keeps its totals.
- The totals are stored in small rectangles, called tiles. A call rewrites a tile's totals only if
  it changes a pixel there.

**The welcome screen**
- No two elements share a pixel. Each stays on the screen, inside the area that it was given, and
  at or above its minimum brightness. `new` accepts exactly the layouts that start that way.
- Outside a session, `screen()` is exactly the given background with each sprite blended over it,
  where and as bright as `places()` reports. So no solid pixel is hidden, or below its minimum.
- Every element is readable. That protects only its ink, and only as far as the ink would stand out
  where you first put the element. [Some things can still vanish](#what-to-watch-for).
- Every element is on its ground. So one that's given on a plain color never covers a pixel that
  differs from that color, in any channel, by more than its leeway.
- Only `rebalance` moves or dims an element. It reports every pixel that it changes, and keeps
  within the policy's steps. Only it and `set_sprite` brighten one.
- `rebalance` leaves a wholly clear element exactly as it is, in position and brightness.
- Outside a session, `rebalance` gives each element in turn the best of the places that are free, in
  reach, on its ground and readable at its new brightness. It moves only if that's better than
  staying. The best place has the lowest sum, over its subpixels, of the wear that the element adds
  in a frame times the wear that's already there, [rounded](#what-to-watch-for).

**Sessions**
- No call moves or dims an element during a session, and `rebalance` then changes nothing at all.
- Only `begin_session` begins a session, and only `end_session` ends one. In between, only `draw`
  changes the screen. It accepts any picture that fits, and changes just the pixels under it to that
  picture's.

**New sprites**
- `set_sprite` succeeds exactly when the element exists, and the sprite is of its size and would be
  readable where it stands, at some brightness from its present one up to 100. The element takes the
  lowest of those. If the call fails, the Guard is exactly as it was.
- A sprite of the right size is never refused if the element's whole area is one plain color, if its
  `least_visibility` is 0, or if it's where you gave it.
- `set_sprite` replaces just that element's sprite, and no other call changes a sprite. It changes
  no position, name, limit or total, nor the count of frames or another element's brightness.
- It returns none exactly when no pixel of the screen changed. Otherwise it returns the element's
  rectangle, and no pixel outside that changed.

**Saves**
- A Guard's own save is always usable. Restoring it with the same background and elements gives the
  same frames, totals, places and welcome screen, and every element carries on.
- A save that's cut short, has bytes added at its end, or has any one byte changed is never used.
- Whatever the bytes, `restore` ends without a panic, and any Guard that it gives is outside a
  session and keeps every rule here.
- `restore` fails only if `new` would refuse the layout, or no save is usable. It uses the earliest
  usable save with the most frames, and keeps that one's frames and totals exactly.
- An element that's reported to carry on has the position and brightness of a saved element with
  the same name, brightened to its minimum if need be. Any other is where it's given, fully lit.
- A save's totals take at most 25 bytes a pixel.

**Panics**
- No call panics, unless memory runs out or an argument fails one of the checks below.

The proofs stop at `screen()`. They can't know that you send it to the display, count the right
number of frames, or begin a session when a customer arrives. They say nothing of time or memory.

## What's only tested

Tests check each of these things, and no proof does:

- When `rebalance` dims or brightens an element, by how much, and how ties between places are broken.
  Random runs compare each choice of brightness and position with a plain search.
- That dimming never adds to an element's contrast with the background that it covers.
- The ghost image, against its formula in double precision.
- That many small moves add up to more even wear and a fainter ghost, in a few examples.
- That a restored Guard answers later calls just as the saved one would. Random runs and a year of
  nightly restarts compare the two.
- Which elements carry on when the graphics have changed, and how those that share a name then pair
  off.
- That a save of an unknown version is unusable, and the reasons that `restore` gives.
- The byte layout, that the same contents give the same bytes, a save's size and speed, and the
  speed of `set_sprite`. The exact sizes and times below were measured by hand.
- That a save that's half written over another is refused. That rests on a 64-bit checksum.
- The three examples on this page, which test/readme.sh runs. It tries the restart example on every
  pair of good, torn, unreadable and missing files.
- The defaults of `Element`, `Policy` and `Forecast`, which case of an error is given and the words
  of some, and making a `Picture`.

## What's checked at run time

A number outside its type is a panic, such as a negative count of frames, or a coordinate that's
negative or over 65,535. So an area may hang off the screen's right or bottom, but not its left or
top. Breaking a `require` of `Picture` or `Rect` is a panic too, such as asking for a row or a part
that isn't wholly inside the picture.

## What to watch for

- **A faint part of a sprite can vanish,** since only its ink has to stay visible. So make a faint
  caption beside a bright logo an element of its own. Ink is judged where you first put the element,
  so a new sprite that matches the background there can vanish too.
- **An element that's given on a busy background may still cover details of similar colors,** since
  its ground goes by levels alone. One that's given on even a single white pixel of a dark page may
  cover the page's white text.
- **A busy background, or a picture behind an element, may leave it few places to go,** or none. One
  pixel that's out of its range rules a place out, and a greater leeway frees it. One pixel of ink
  that matches the background rules a place out too.
- **Bright lettering whose area is a whole dark button on a bright page doesn't dim,** since its
  wear is compared only with the pixels just outside its area. It does if its area is a pixel
  smaller on each side.
- **Saves can be large,** since only neighbors along a row that are equally worn share their bytes.
  At 1920 x 1080, a photograph over the whole screen can make every later save about 52 MB, even if
  it's only shown once. An element that roams makes them large too. After a year of hourly
  rebalances, lettering of 203 x 49 gave 32 MB with the screen as its area, and 1.1 MB with 40
  pixels to spare on each side.
- Places are compared on rounded wear. So after a year, an element may move to one that's more worn,
  by up to about four frames of white for each subpixel. The totals stay exact.
- A forecast extends each subpixel's mean rate since the display was new, even after the graphics
  change. So just after `set_sprite`, `resume` or `restore` with a new logo, it deepens the old
  logo's ghost, and shows none for the new one.

## The calls

| Call | What it does | [Time](#time-and-memory) |
|-|-|-|
| `Guard.new(background, elements)` | It draws the welcome screen, or fails if an element starts off the screen, outside its area or on another. | |
| `advance(frames)` | It counts frames, and touches no pixels. | a few ns |
| `rebalance(policy)` | It moves and dims the elements a little, and returns the parts that it redrew. | 25 ms |
| `set_sprite(index, sprite)` | It gives one element a new sprite, and returns the part to redraw, if any. | 0.1 ms for 200 x 80 |
| `begin_session()`, `end_session()` | They hold the elements still, and then bring the welcome screen back. | |
| `draw(picture, at)` | It shows your own picture during a session. | 0.5 to 3 ms |
| `screen()`, `places()`, `frames()`, `wear_at(x, y)` | They read the state. | |
| `ghost(forecast)` | It renders the expected ghost, today or some frames ahead. | 20 ms |
| `save()`, `Guard.restore(background, elements, saves)` | They carry the totals and the elements across a power cut, as bytes. | see below |
| `history()`, `Guard.resume(background, elements, history)` | They carry just the totals across a restart, as plain data for you to save. | 10 ms for `history` |

`rebalance` halves a step of brightness, up or down and perhaps to nothing, until it leaves the
element readable where it stands. The element then takes the best place at that new brightness.

`Policy` (in src/rebalancing.stet) sets the size of each step and how soon elements dim. `Forecast`
(in src/ghost.stet) sets how fast the panel ages. Both are optional, and their defaults are rough
figures for 60 frames a second, and not measurements of a panel. `Element` is in src/element.stet.

## Carrying on after a power cut

`guard.save()` gives bytes that hold the screen's size, the count of frames, every exact total, and
each element's name, position and brightness. They hold no graphics, so give `restore` the latest
sprites yourself. You can save at any time, even in a session, and it changes nothing. Write two
files in turn, so that one always survives:

```stet
import io
import kiosk/burnguard { Color, Element, Guard, Picture, Point, Rect, Sprite }

fn save_file(slot: Int) -> Path { "wear{slot}.save" }

// Returns none only if there's no such file. A broken link isn't a first start, so that fails.
fn read_save(slot: Int) -> List<u8>? {
  if io.exists(save_file(slot)) { io.read(save_file(slot)) } else { none }
}

// Returns the guard, and the slot that's safe to write next.
fn start_guard(background: Picture, elements: [Element]) -> (Guard, Int) {
  var slots = List<Int>(), saves = List<List<u8>>(), has_unread_file = false
  for slot in [0, 1] {
    found = read_save(slot) catch reason {
      Console.print("slot {slot} can't be read: {reason}")
      has_unread_file = true
      continue
    }

    if found is some(bytes) {
      slots.push(slot)
      saves.push(bytes)
    }
  }

  if saves.is_empty() and not has_unread_file {
    Console.print("first start")
    return (Guard.new(background, elements), 0)
  }

  // If there are files but none is usable, this fails, and nothing is written.
  restored = Guard.restore(background, elements, saves)
  for refusal in restored.refusals {
    Console.print("slot {slots[refusal.index]} is {refusal.reason}")
  }

  used = slots[restored.used]
  Console.print("slot {used}: {restored.guard.frames()} frames, carried on {restored.carried_on}")

  // The save that was used may be the only good one, so the next goes in the other slot.
  (restored.guard, 1 - used)
}

fn main() {
  black = Color { red: 0, green: 0, blue: 0 }
  logo = Element {
    name: "logo",
    sprite: Sprite.opaque(Picture.filled(100, 40, Color { red: 255, green: 190, blue: 0 })),
    at: Point { x: 350, y: 220 },
    area: Rect { x: 330, y: 200, width: 140, height: 80 },
  }

  var (guard, slot) = start_guard(Picture.filled(800, 480, black), [logo])
  for _ in 0..3 {  // Once an hour, say.
    guard.advance(216_000)
    _ = guard.rebalance()

    // Only change slots once the file is safely on the disk, as it is when io.save returns.
    io.save(save_file(slot), guard.save()) catch reason {
      Console.print("slot {slot} can't be written: {reason}")
      continue
    }

    slot = 1 - slot
  }
}
```

That prints `first start`, and on its next run `slot 0: 648000 frames, carried on [true]`.
It reports a file that can't be read, and carries on from the other. It reports a save that can't be
written, and tries that same file next time, so as to spare the good one. **Act on that report,**
since until the file is mended, each restart forgets the wear since the last good save.
If your package.stet sets limits, add the line `may edit wear*.save` to them.

**Choosing a save.** `restore` first checks the layout as you give it, just as `new` does. It then
uses the usable save with the most frames, or the earliest of those in the list. It reports each
unusable one as `damaged`, `unknown_version` or `wrong_size`. Bytes that aren't a save, or that hold
what no guard could, are damaged. If none is usable, it fails with `NoUsableSave` and those reasons.

**Placing the elements.** The graphics and their limits may have changed since the save. The frames
and totals are always kept whole, and the guard starts outside a session.
1. Elements are matched to saved ones by `name`, which is empty unless you give one. Those that
   share a name, even the empty one, pair off in order. Saved ones left over are ignored.
2. A matched element takes its saved top left corner and its saved brightness, raised to its minimum
   if need be. It carries on if it's then on the screen, inside its area, on its ground and readable.
3. Every other element starts afresh.
4. Then all the elements that carry on and overlap any other start afresh instead, all at once. This
   repeats until none overlaps.

## Changing an element's picture

`guard.set_sprite(index, sprite)` updates a clock or a count while the guard runs. The index is the
element's position in the list that you gave, from 0.

```stet
import kiosk/burnguard { Color, Element, Guard, Picture, Point, Rect, Sprite }

fn badge(red: u8, green: u8) -> Sprite {
  Sprite.opaque(Picture.filled(200, 80, Color { red, green, blue: 0 }))
}

fn main() {
  free_lockers = Element {
    sprite: badge(0, 255),
    at: Point { x: 300, y: 200 },
    area: Rect { x: 280, y: 180, width: 240, height: 120 },
  }

  black = Color { red: 0, green: 0, blue: 0 }
  var guard = Guard.new(Picture.filled(800, 480, black), [free_lockers])

  // The last locker is taken. Count the old sprite's frames first.
  guard.advance(3600)
  changed = guard.set_sprite(0, badge(255, 0)) catch reason {
    Log.line("the badge is out of date: {reason}")
    none
  }

  if changed is some(part) { Console.print("redraw {part.width} x {part.height}") }
}
```

That prints `redraw 200 x 80`. From then on, the element is treated as though it had been given with
the new sprite. It brightens as far as it has to, to be readable, and no policy's step limits that.

Outside a session, the new sprite shows at once. In a session `places()` has any new brightness at
once, but the screen stays as it is, and the latest sprite appears at `end_session`. So send the
whole screen then, even if you drew nothing.

The call fails with a `SpriteError`, and changes nothing, in these cases:

| Case | Why |
|-|-|
| `no_such_element` | The index isn't in the list. |
| `wrong_size` | The sprite's width or height isn't the old one's. |
| `unreadable` | With this sprite, the element wouldn't be readable where it stands, at any brightness from its present one up to 100. That's tested in a session too. |

**A sprite can still be refused if its element has moved onto a different background,** even within
its leeway. A dot that was given on black, and has moved onto gray 30, refuses gray 60, which would
stand out by only 30. Trying again after a later `rebalance` may never work, since that goes by the
old sprite. You can save and restore with the new sprite, which starts that element afresh and ends
any session.

**To avoid that, give the element an area that's all one plain color.** A sprite of the right size
is then never refused. Nor is it with a `least_visibility` of 0, though it may then be hard to see.

**Rebalance while a blinking element is lit.** If you blink one by swapping in a wholly clear sprite,
`rebalance` leaves it exactly as it is while it's clear, since it can't know what will be shown next.
So one that's clear at every rebalance never moves or dims. Only a sprite whose every opacity is 0
counts as clear, and not one that's painted in the page's color.

## Time and memory

This page's times are for 1920 x 1080 on one server core, and are longer on a busy machine. They're
from test/full_hd.stet and bench/, whose graphics cover a quarter of the screen. Counting every
frame would take 5 ms a frame there. Keeping the elements readable adds up to a tenth to a
`rebalance`, and a `set_sprite` of 200 x 80 takes up to 2 ms if it has to brighten a long way.

| The wear | Bytes | `save` | `restore` |
|-|-|-|-|
| Equal, except for 640 x 324 of noise | 5,366,314 | 35 ms | 20 ms |
| The same, with that tenth in 16 full-height stripes | 5,778,039 | 20 ms | 15 ms |
| Different for any two neighbors, with four elements | 51,840,063 | 45 ms | 30 ms, or 50 ms from two saves |

A Guard holds 30 bytes for each pixel of the screen, and about 7 for each pixel of its sprites.
Besides a save's own bytes, saving and restoring each need up to about 50 bytes a pixel as they run.

## The byte layout of a save

Numbers are unsigned and big-endian, except that a *varint* is LEB128: seven bits in each byte,
lowest first, with the top bit set if another byte follows.

| Bytes | Field |
|-|-|
| 8 | `BURNSAVE`, in ASCII |
| 8 | The length of the whole save |
| 2 | The version, which is 1 |
| 2, 2 | The screen's width and height |
| 8 | The count of frames |
| varint | The count of elements |
| varint, n, 2, 2, 1 | For each element: its name's length n, its name in UTF-8, x, y and its brightness in percent |
| 1, 8, 8, 8 | For each run of equally worn pixels: its length less one, and their red, green and blue totals |
| 8 | The CRC-64/XZ of all the bytes before it |

The runs cover the screen exactly, left to right and then top to bottom, and go on from one row to
the next. Each is as long as it can be, up to 256 pixels. Later versions will keep the first three
fields and the last. The checksum catches accidents, and not forgery.

## Working on the package

burnguard.stet has the public calls and their claims, and src/ has the workings. A Guard is a
`Ledger`, which counts the wear, and a `Welcome`, which holds the background, the layout and a
`Figure` for each element. A new rule about where an element may show goes in `can_show_at`, whose
spec is in src/element.stet and whose code is in src/figure.stet.

The files in src/ that end in `_spec` state rules plainly for the proofs, and tests/models/ has the
slow models that tests compare with. Keep both apart from the code that they check. Tests share the
helpers in src/samples.tests and tests/helpers.tests. To check a change, run
`stet prove --thorough` and then `stet test --thorough --scripts`.
