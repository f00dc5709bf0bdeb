# burnguard

A Stet package that tallies how long each screen pixel has glowed, then shifts and dims a kiosk's
fixed graphics to spread the wear. It can also preview the ghost image that the wear will leave.

It uses no clock, file or device. You tell it how many frames have passed and when a customer comes
and goes, and you send `guard.screen().levels` (rows of RGB bytes) to the display.

## Using it

Add it with `stet add PATH_TO_THIS_FOLDER kiosk/burnguard`.

```stet
import kiosk/burnguard { Color, Element, Guard, Picture, Point, Rect, Sprite }

fn main() {
  black = Color { red: 0, green: 0, blue: 0 }
  amber = Color { red: 255, green: 190, blue: 0 }
  logo = Element {
    sprite: Sprite.opaque(Picture.filled(100, 40, amber)),  // Or Sprite.from_rgba.
    at: Point { x: 350, y: 220 },
    area: Rect { x: 330, y: 200, width: 140, height: 80 },
    min_brightness: 70,
  }

  var guard = Guard.new(Picture.filled(800, 480, black), [logo])

  // Every minute or so, count the frames that have passed, and let the graphics move.
  guard.advance(3600)
  for part in guard.rebalance() { Console.print("redraw {part.width} x {part.height}") }

  // A customer touches the screen. Nothing moves, and what you draw for them is counted too.
  guard.begin_session()
  guard.draw(Picture.filled(800, 480, amber), Point { x: 0, y: 0 })
  guard.advance(100)
  guard.end_session()

  if guard.wear_at(0, 0) is some(wear) { Console.print("red wear {wear.red}") }
}
```

That prints `redraw 102 x 42` and `red wear 6502500`. Each frame adds the square of a channel's level
to its total. **Call `advance` before any call that changes the screen,** since it counts what's on
the screen at that moment.

| Call | What it does | At 1920 x 1080 |
|-|-|-|
| `Guard.new(background, elements)` | Draws the welcome screen. Fails if an element starts off the screen, outside its area or on another. | |
| `advance(frames)` | Counts frames, and touches no pixels. | a few ns |
| `rebalance(policy)` | Moves and dims the elements a little, and returns the parts that it redrew. | 22 ms |
| `set_sprite(index, sprite)` | Gives one element a new sprite, and returns the part to redraw, if any. | 0.1 to 2 ms for 200 x 80 |
| `begin_session()`, `end_session()` | Hold the elements still, and then bring the welcome screen back. | |
| `draw(picture, at)` | Shows your own picture during a session. | 0.3 to 7 ms |
| `screen()`, `places()`, `frames()`, `wear_at(x, y)` | Read the state. | |
| `ghost(forecast)` | Renders the expected ghost image, today or some frames ahead. | 22 ms |
| `save()`, `Guard.restore(background, elements, saves)` | Carry the totals and the elements across a power cut, as bytes. | see below |
| `history()`, `Guard.resume(background, elements, history)` | Carry just the totals across a restart, as plain data for you to save. | 15 ms |

The times are from bench/, on one server core, with graphics over a quarter of the screen. Counting
every frame would take 5 ms a frame there. Keeping the elements readable adds about a tenth to that
time for `rebalance`. A Guard holds 30 bytes for each pixel of the screen, and about 7 for each pixel
of its sprites.

`Policy` (in burnguard.stet) sets the size of each step and how soon elements dim. `Forecast` (in
src/ghost.stet) sets how fast the panel ages. Both are optional, and their defaults are rough figures
for 60 frames a second, and not measurements of a panel.

## Carrying on after a power cut

`guard.save()` gives bytes that hold the screen's size, the count of frames, every exact total, and
each element's name, position and brightness. They hold no graphics, so give `restore` the latest
sprites yourself. You can save at any time, even in a session, and it changes nothing. Write two
files in turn, so that one always survives:

```stet
import io
import kiosk/burnguard { Color, Element, Guard, Picture, Point, Rect, Sprite }

fn save_file(slot: Int) -> Path { "wear{slot}.save" }

// Returns none only if there's no such file. A broken link isn't a first start, so that fails.
fn read_save(slot: Int) -> List<u8>? {
  if io.exists(save_file(slot)) { io.read(save_file(slot)) } else { none }
}

// Returns the guard, and the slot that's safe to write next.
fn start_guard(background: Picture, elements: [Element]) -> (Guard, Int) {
  var slots = List<Int>(), saves = List<List<u8>>(), has_unread_file = false
  for slot in [0, 1] {
    found = read_save(slot) catch reason {
      Console.print("slot {slot} can't be read: {reason}")
      has_unread_file = true
      continue
    }

    if found is some(bytes) {
      slots.push(slot)
      saves.push(bytes)
    }
  }

  if saves.is_empty() and not has_unread_file {
    Console.print("first start")
    return (Guard.new(background, elements), 0)
  }

  // If there are files but none is usable, this fails, and nothing is written.
  restored = Guard.restore(background, elements, saves)
  for refusal in restored.refusals {
    Console.print("slot {slots[refusal.index]} is {refusal.reason}")
  }

  used = slots[restored.used]
  Console.print("slot {used}: {restored.guard.frames()} frames, carried on {restored.carried_on}")

  // The save that was used may be the only good one, so the next goes in the other slot.
  (restored.guard, 1 - used)
}

fn main() {
  black = Color { red: 0, green: 0, blue: 0 }
  logo = Element {
    name: "logo",
    sprite: Sprite.opaque(Picture.filled(100, 40, Color { red: 255, green: 190, blue: 0 })),
    at: Point { x: 350, y: 220 },
    area: Rect { x: 330, y: 200, width: 140, height: 80 },
  }

  var (guard, slot) = start_guard(Picture.filled(800, 480, black), [logo])
  for _ in 0..3 {  // Once an hour, say.
    guard.advance(216_000)
    _ = guard.rebalance()

    // Only change slots once the file is safely on the disk, as it is when io.save returns.
    io.save(save_file(slot), guard.save()) catch reason {
      Console.print("slot {slot} can't be written: {reason}")
      continue
    }

    slot = 1 - slot
  }
}
```

That prints `first start`, and on its next run `slot 0: 648000 frames, carried on [true]`.
It reports a file that can't be read, and carries on from the other. It reports a save that can't be
written, and tries that same file next time, so as to spare the good one. **Act on that report,**
since until the file is mended, each restart forgets the wear since the last good save.
If your package.stet sets limits, add the line `may edit wear*.save` to them.

**Choosing a save.** `restore` first checks the layout as you give it, just as `new` does. It then
uses the usable save with the most frames, or the earliest of those in the list. It reports each
unusable one as `damaged`, `unknown_version` or `wrong_size`. Bytes that aren't a save, or that hold
what no guard could, are damaged. If none is usable, it fails with `NoUsableSave` and those reasons.

**Placing the elements.** The graphics and their limits may have changed since the save. The frames
and totals are always kept whole, and the guard starts outside a session.
1. Elements are matched to saved ones by `name`, which is empty unless you give one. Those that
   share a name, even the empty one, pair off in order. Saved ones left over are ignored.
2. A matched element takes its saved top left corner and its saved brightness, raised to its minimum
   if need be. It *carries on* if it's then on the screen, inside its area, on its ground and
   readable.
3. Every other element *starts afresh*: where it's given, fully lit.
4. Then all the elements that carry on and overlap any other start afresh instead, all at once. This
   repeats until none overlaps.

| At 1920 x 1080 | Bytes | `save` | `restore` |
|-|-|-|-|
| Equally worn, except for 640 x 324 of noise | 5,366,314 | 40 to 65 ms | 40 ms |
| The same, with that tenth in 16 full-height stripes | 5,778,039 | 40 ms | 40 ms |
| No two neighbors equally worn, with four elements | 51,840,063 | 95 ms | 60 ms, or 95 ms from two saves |

These are from test/full_hd.stet and bench/, on one server core where `rebalance` takes 40 ms. Only
neighbors along a row that are equally worn share their bytes, so **a photograph over the whole
screen can make every later save about 52 MB,** even if it's only shown once. Besides the bytes
themselves, saving and restoring each need up to about 50 bytes of memory a pixel while they run.

### The byte layout

Numbers are unsigned and big-endian, except that a *varint* is LEB128: seven bits in each byte,
lowest first, with the top bit set if another byte follows.

| Bytes | Field |
|-|-|
| 8 | `BURNSAVE`, in ASCII |
| 8 | The length of the whole save |
| 2 | The version, which is 1 |
| 2, 2 | The screen's width and height |
| 8 | The count of frames |
| varint | The count of elements |
| varint, n, 2, 2, 1 | For each element: its name's length n, its name in UTF-8, x, y and its brightness in percent |
| 1, 8, 8, 8 | For each run of equally worn pixels: its length less one, and their red, green and blue totals |
| 8 | The CRC-64/XZ of all the bytes before it |

The runs cover the screen exactly, left to right and then top to bottom, and go on from one row to
the next. Each is as long as it can be, up to 256 pixels. Later versions will keep the first three
fields and the last. The checksum catches accidents, and not forgery.

## Every element stays on its ground

An element keeps to the kind of background that you put it on, so it doesn't hide the page's own
text or stick to a bright band.

- Each `Element` has a `leeway`, from 0 to 255. It's 32 unless you give one. With 255, the element
  may cover any background.
- For each channel, take the lowest and the highest background level under the element's whole
  rectangle, where you gave it. Widen that range by the leeway at both ends.
- The element is *on its ground* where every background level under its whole rectangle, clear
  pixels included, is in its channel's range. An empty rectangle always is.

This goes by levels alone. So **an element that's given on a busy background may still cover details
of similar colors,** and one that's given on even a single white pixel of a dark page may cover the
page's white text. And **a picture behind an element may leave it fewer places,** or none, since one
pixel that's out of range rules a place out. A greater leeway frees it.

## Every element stays readable

An element's ink, which is its most visible pixels, never moves, dims or brightens into the
background, unless you ask for that.

- A pixel's *visibility* is the largest difference, among its three channels, between the level
  shown and the background's level there.
- Each `Element` has a `least_visibility`, from 0 to 255. It's 48 unless you give one. With 0, the
  element may fade away, which spreads the wear best.
- A sprite pixel's *given* visibility is what it has where you put the element, fully lit. The
  element's *ink* is those pixels whose given visibility is at least half of the greatest in that
  element. So soft edges, and a backing that matches the page, needn't stay visible. Nor need a
  faint caption beside a bright logo, so make that an element of its own.
- An element is *readable* when each pixel of its ink has at least the least visibility, or its own
  given visibility if that's smaller. So every element starts readable, and no layout is refused
  for this.

`rebalance` halves a step of brightness, up or down and perhaps to nothing, until it leaves the
element readable where it stands. The element then takes the best of the places that are free, in
reach, on its ground and readable at its new brightness. **A busy background may leave an element
few places to go,** or none, since one pixel of ink that matches it rules a place out.

## Changing an element's picture

`guard.set_sprite(index, sprite)` updates a clock or a count while the guard runs. The index is the
element's position in the list that you gave, from 0. For a 200 x 80 element at 1920 x 1080, the call
takes about 0.1 ms, or up to 2 ms if the element has to brighten a long way.

```stet
import kiosk/burnguard { Color, Element, Guard, Picture, Point, Rect, Sprite }

fn badge(red: u8, green: u8) -> Sprite {
  Sprite.opaque(Picture.filled(200, 80, Color { red, green, blue: 0 }))
}

fn main() {
  free_lockers = Element {
    sprite: badge(0, 255),
    at: Point { x: 300, y: 200 },
    area: Rect { x: 280, y: 180, width: 240, height: 120 },
  }

  black = Color { red: 0, green: 0, blue: 0 }
  var guard = Guard.new(Picture.filled(800, 480, black), [free_lockers])

  // The last locker is taken. Count the old sprite's frames first.
  guard.advance(3600)
  changed = guard.set_sprite(0, badge(255, 0)) catch reason {
    Log.line("the badge is out of date: {reason}")
    none
  }

  if changed is some(part) { Console.print("redraw {part.width} x {part.height}") }
}
```

That prints `redraw 200 x 80`.

- The element keeps its position, name and limits. From then on, it's treated as though it had been
  given with the new sprite. The other elements, the frames and the totals don't change.
- A new sprite never dims its element. If it wouldn't be readable, the element brightens to the
  lowest whole percentage at which it is. No policy's step limits that.
- Outside a session, the new sprite shows at once. In a session `places()` has any new brightness at
  once, but the screen stays as it is, and the latest sprite appears at `end_session`. So send the
  whole screen then, even if you drew nothing.
- The call returns the element's rectangle, or none if no pixel of the screen changed.

It fails with a `SpriteError`, and changes nothing, in these cases:

| Case | Why |
|-|-|
| `no_such_element` | The index isn't in the list. |
| `wrong_size` | The sprite's width or height isn't the old one's. |
| `unreadable` | With this sprite, the element wouldn't be readable where it stands, at any brightness from its present one up to 100. That's tested in a session too. |

**A sprite can still be refused if its element has moved onto a different background,** even within
its leeway. A dot that was given on black, and has moved onto gray 30, refuses gray 60, which would
stand out by only 30. Trying again after a later `rebalance` may never work, since that goes by the
old sprite. You can save and restore with the new sprite, which starts that element afresh and ends
any session.

**To avoid that, give the element an area that's all one plain color.** A sprite of the right size
is then never refused. Nor is it with a `least_visibility` of 0, though it may then be hard to see.

**Rebalance while a blinking element is lit.** If you blink one by swapping in a wholly clear sprite,
`rebalance` leaves it exactly as it is while it's clear, since it can't know what will be shown next.
So one that's clear at every rebalance never moves or dims. Only a sprite whose every opacity is 0
counts as clear, and not one that's painted in the page's color.

## Limits

- Places are compared on rounded wear. So after a year, an element may move to one that's more worn,
  by up to about four frames of white for each subpixel. The totals stay exact.
- To decide whether it dims, an element's wear is compared only with the pixels just outside its
  area. So bright lettering whose area is a whole dark button on a bright page doesn't dim. It does
  if its area is a pixel smaller on each side.
- A forecast extends each subpixel's mean rate since the display was new, even after the graphics
  change. So just after `set_sprite`, `resume` or `restore` with a new logo, it deepens the old
  logo's ghost, and shows none for the new one.

## The demo

    stet build demo/main.stet -o tmp/demo
    tmp/demo tmp/pictures

In about ten seconds, it simulates a year at a locker with and without rebalancing. It saves the
welcome screen and both ghost images as PPM files.

## What's proved

These hold for any screen and any elements, after any calls. The claims are in
burnguard.stet and src/, and proved.stet restates the main ones a pixel at a time. An element's
sprite here is the latest one that was accepted.

**Wear**
- `wear_at` and `history` give exactly what counting every frame of `screen()` would, and no total
  overflows.
- `advance` counts all of its frames, or fails and counts none if the count would pass its limit.
  That the limit is 74,000 years, at 60 frames a second, is only tested.
- `resume` never refuses a Guard's own history for a screen of that size, and keeps its totals.
- The totals are stored in tiles. A call rewrites a tile's totals only if it changes a pixel there.

**The welcome screen**
- No two elements share a pixel. Each stays on the screen, inside the area that it was given, and
  at or above its minimum brightness. `new` accepts exactly the layouts that start that way.
- Outside a session, `screen()` is exactly the given background with each sprite blended over it,
  where and as bright as `places()` reports. So no solid pixel is hidden, or below its minimum.
- Every element is [readable](#every-element-stays-readable). That protects only its ink, and only
  as far as the ink would stand out where you first put the element. So a faint part of a sprite can
  still vanish, and so can a new sprite that matches the background at that first place.
- Every element is [on its ground](#every-element-stays-on-its-ground). So one that's given on a
  plain color never covers a pixel that differs from that color, in any channel, by more than its
  leeway.
- Only `rebalance` moves or dims an element. It reports every pixel that it changes, and keeps
  within the policy's steps. Only it and `set_sprite` brighten one.
- `rebalance` leaves a wholly clear element exactly as it is, in position and brightness.
- Outside a session, `rebalance` gives each element in turn the best of the places that are free, in
  reach, on its ground and readable at its new brightness. It moves only if that's better than
  staying. The best place has the lowest sum, over its subpixels, of the glow that the element adds
  times the wear that's already there, [rounded](#limits).

**Sessions**
- No call moves or dims an element during a session, and `rebalance` then changes nothing at all.
- Only `begin_session` begins a session, and only `end_session` ends one. In between, only `draw`
  changes the screen. It accepts any picture that fits, and changes just the pixels under it to that
  picture's.

**New sprites**
- `set_sprite` succeeds exactly when the element exists, and the sprite is of its size and would be
  readable where it stands, at some brightness from its present one up to 100. The element takes the
  lowest of those. If the call fails, the Guard is exactly as it was.
- A sprite of the right size is never refused if the element's whole area is one plain color, if its
  `least_visibility` is 0, or if it's where you gave it.
- `set_sprite` replaces just that element's sprite, and no other call changes a sprite. It changes
  no position, name, limit or total, nor the count of frames or another element's brightness.
- It returns none exactly when no pixel of the screen changed. Otherwise it returns the element's
  rectangle, and no pixel outside that changed.

**Saves**
- A Guard's own save is always usable. Restoring it with the same background and elements gives the
  same frames, totals, places and welcome screen, and every element carries on.
- A save that's cut short, has bytes added at its end, or has any one byte changed is never used.
- Whatever the bytes, `restore` ends without a panic, and any Guard that it gives is outside a
  session and keeps every rule here.
- `restore` fails only if `new` would refuse the layout, or no save is usable. It uses the earliest
  usable save with the most frames, and keeps that one's frames and totals exactly.
- An element that's reported to carry on has the position and brightness of a saved element with
  the same name, brightened to its minimum if need be. Any other is where it's given, fully lit.
- A save's totals take at most 25 bytes a pixel.

**Panics**
- No call panics, unless memory runs out or an argument fails one of the checks below.

The proofs stop at `screen()`. They can't know that you send it to the display, count the right
number of frames, or begin a session when a customer arrives. They say nothing of time or memory.

## What's only tested

- When `rebalance` dims or brightens an element, by how much, and how ties between places are broken.
  Random runs compare each choice of brightness and position with a plain search.
- That dimming never adds to an element's contrast with the background that it covers.
- The ghost image, against its formula in double precision.
- That many small moves add up to more even wear and a fainter ghost, in a few examples.
- That a restored Guard answers later calls just as the saved one would. Random runs and a year of
  nightly restarts compare the two.
- Which elements carry on when the graphics have changed, and how those that share a name then pair
  off.
- That a save of an unknown version is unusable, and the reasons that `restore` gives.
- The byte layout, that the same contents give the same bytes, and the sizes and times above.
- That a save that's half written over another is refused. That rests on a 64-bit checksum.
- The three examples above, which test/readme.sh runs. It tries the restart example on every pair of
  good, torn, unreadable and missing files.
- The defaults of `Element`, `Policy` and `Forecast`, which case of an error is given, and making a
  `Picture`.

## What's checked at run time

A number outside its type is a panic, such as a negative count of frames, or a coordinate that's
negative or over 65,535. So an area may hang off the screen's right or bottom, but not its left or
top. Breaking a `require` of `Picture` or `Rect` is a panic too, such as asking for a row or a part
that isn't wholly inside the picture.
