# Reviews

## 2027-01-08, at ca85184

**No bug found.** Five gaps could hurt a user, and are listed below for the owner.

### What was tried
The package was called from an optimized program, which added it with `stet add`.
- 9,000 random kiosks of 40 calls each, beside a separate Python model of the rules. Every screen,
  rectangle, refusal, ghost and byte of every save agreed. They mixed every call that changes a
  guard, with ties, empty sprites and screens, tile edges, odd and repeated names, the last countable
  frame, damaged and nested saves, and restoring onto changed graphics.
- Simulated years of clocks and counts, on plain and banded pages.
- Screens up to 7680 x 4320, 65,535 x 200 and 1 x 65,535, and 10,000 elements. No call took over 4 s.
  A large `max_shift` is slow, as `Policy` warns. For a 200 x 80 element at 1920 x 1080, 100 takes
  1 s, and the whole screen takes 49 s.
- README.md's examples, with saves that were empty, missing, linked or unreadable. Also the demo and
  the benchmark, whose times are about as README.md gives them.

### For the owner to decide
None of these breaks a stated rule. A year here has a rebalance every hour, with the default policy.

1. **An ordinary clock can show the wrong time for hours,** though its color never changes. This is
   the open question in NOTES.md. `rebalance` goes by the current sprite alone, and takes an element
   to the very limit of what's readable, so the next sprite may be refused as `unreadable`.
   - On navy 240 x 136, with a white band over the left 40 columns, a white 12-hour clock of 38 x 14
     has the screen as its area. It parks its blank first digit on the band. In a year, 43,572 of its
     525,600 changes were refused, for up to 11 hours on end. With the band at the bottom, none was.
   - At its smallest: the background is white, black, black. A 2 x 1 sprite, clear and then white,
     is given at x = 1, with the screen as its area. After 1,000 frames and a rebalance it's at
     x = 0, and refuses a solid white sprite.
   - On plain gray 100, a white icon with soft edges and a minimum of 60 changes hourly among ten
     shapes. In a year, 5,482 of its 8,760 changes were refused.
   - Waiting may never help. On black, a white dot that's fixed in place and has dimmed to its minimum
     of 60% refused gray 70 after every rebalance for a year.
2. **A new sprite that's plain to see can later vanish.** Its ink is judged where the element was
   given, and not where it now is. The background is green and then black, and a white dot is given
   at x = 0, with the screen as its area. After 1,000 frames and a rebalance it's at x = 1. Change it
   to green, which is accepted, and shows. After 1,000 more frames and a rebalance it's at x = 0, green
   on green, and stays there. That follows from "as though it had been given with the new sprite".
3. **A faint part of a sprite can vanish,** as README.md warns. The background is three black pixels
   and then gray 100. A 2 x 1 sprite, white and then gray 100, is given at x = 0, with the screen as
   its area. After 1,000 frames and a rebalance it's at x = 2, and its gray pixel can't be seen.
4. **Saves can outgrow a small flash with no photograph.** README.md warns of a full-screen one, and
   a single frame of noise did leave a save of 51.8 MB a year later. But on plain navy 1920 x 1080,
   white lettering of 190 x 70, with the screen as its area and a minimum of 60, gave a save of
   18.3 MB after a year. With an area of 270 x 150, it was 0.7 MB.
5. **README.md's restart example won't start if either file can't be read,** even when the other is
   a good save. With wear0.save a folder or a broken link, it exits with an error, and never tries
   wear1.save. Nothing is lost, but a locker that copies the example stays down until someone comes.

## 2027-01-08, second review, at 1f98f14

**No bug found.** Three more gaps are listed for the owner. The five above weren't tried again.

### What was tried
The first review checked that the rules are kept. This one mostly asked what they do to a real page.
- 86 simulated years, on seven kinds of page, with clear and solid backings, blank nights, longer
  steps and blinking. Rebalancing cut the ink's worst added or spared wear by more than half, except
  in gap 8.
- 1,000 random kiosks, each run six ways: plain, with the channels rotated, shifted across the tiles,
  with split frames and idle calls, restored before each rebalance, and with other colors in clear
  pixels. All six agreed, in a plain build, a `--dev` one and one with `--no-avx512 --min`. No other
  processor was tried.
- README.md's restart example, killed in mid-run 417 times, and with a write that failed partway.
  It never left a damaged save or lost a finished one. That isn't a real power cut.
- At 1920 x 1080 of noise: a history through JSON came back exact, restoring from six saves took
  about the memory that README.md gives, and a 1900 x 1060 element rebalanced in under 0.2 s.

### For the owner to decide
None of these breaks a stated rule. The page is navy (8, 16, 40), 240 x 136. The element is the demo's
white lettering PRESS, 58 x 14, given at (90, 80), with the screen as its area and a minimum of 60.
*Backed* means that it's a `Sprite.opaque` of 66 x 22, on navy with a margin of 4, as if cut from a
picture of the page. A year is as above.

6. **An element with a solid backing settles on the background's own text, and hides it.** Covering
   bright pixels scores best, and only an element's ink has to stay readable. README.md doesn't warn
   of this.
   - With a white HELP of 46 x 14 in the background at (100, 115), the backed PRESS hid the whole word
     for 7,372 of the year's 8,760 hours. With no backing, it never did.
   - At its smallest: the background is black, black, black, white. A solid 2 x 1 sprite, white and
     then black, is given at x = 0, with the screen as its area. After 1,000 frames and a rebalance,
     the screen is black, black, white, black.
7. **Such an element also sticks to the edge of a bright band.** With the page white from row 110
   down, the backed PRESS was at y = 92 from the 96th hour to the end of the year, and cut a notch of
   66 x 4 from the band. Its worst added wear was 2,476 hours of white, against 249 with no backing,
   and 8,751 with no rebalancing. README.md says that a backing that matches the page doesn't hold
   an element back, which is true only of readability.
8. **A blinking prompt may never move or dim.** `rebalance` goes by the sprite of that moment, and a
   timer can fall in the same phase of the blink every time. PRESS was swapped by `set_sprite` with a
   clear sprite for half of the frames. Rebalanced while clear, it stayed at (90, 80) and 100% all
   year, with no error, and added 4,375 hours of white. Rebalanced while lit, it added 93.
