# Reviews

## 2027-01-08, at ca85184

**No bug found.** Five gaps could hurt a user, and are listed below for the owner.

### What was tried
The package was called from an optimized program, which added it with `stet add`.
- 9,000 random kiosks of 40 calls each, beside a separate Python model of the rules. Every screen,
  rectangle, refusal, ghost and byte of every save agreed. They mixed every call that changes a
  guard, with ties, empty sprites and screens, tile edges, odd and repeated names, the last countable
  frame, damaged and nested saves, and restoring onto changed graphics.
- Simulated years of clocks and counts, on plain and banded pages.
- Screens up to 7680 x 4320, 65,535 x 200 and 1 x 65,535, and 10,000 elements. No call took over 4 s.
  A large `max_shift` is slow, as `Policy` warns. For a 200 x 80 element at 1920 x 1080, 100 takes
  1 s, and the whole screen takes 49 s.
- README.md's examples, with saves that were empty, missing, linked or unreadable. Also the demo and
  the benchmark, whose times are about as README.md gives them.

### For the owner to decide
None of these breaks a stated rule. A year here has a rebalance every hour, with the default policy.

1. **An ordinary clock can show the wrong time for hours,** though its color never changes. This is
   the open question in NOTES.md. `rebalance` goes by the current sprite alone, and takes an element
   to the very limit of what's readable, so the next sprite may be refused as `unreadable`.
   - On navy 240 x 136, with a white band over the left 40 columns, a white 12-hour clock of 38 x 14
     has the screen as its area. It parks its blank first digit on the band. In a year, 43,572 of its
     525,600 changes were refused, for up to 11 hours on end. With the band at the bottom, none was.
   - At its smallest: the background is white, black, black. A 2 x 1 sprite, clear and then white,
     is given at x = 1, with the screen as its area. After 1,000 frames and a rebalance it's at
     x = 0, and refuses a solid white sprite.
   - On plain gray 100, a white icon with soft edges and a minimum of 60 changes hourly among ten
     shapes. In a year, 5,482 of its 8,760 changes were refused.
   - Waiting may never help. On black, a white dot that's fixed in place and has dimmed to its minimum
     of 60% refused gray 70 after every rebalance for a year.
2. **A new sprite that's plain to see can later vanish.** Its ink is judged where the element was
   given, and not where it now is. The background is green and then black, and a white dot is given
   at x = 0, with the screen as its area. After 1,000 frames and a rebalance it's at x = 1. Change it
   to green, which is accepted, and shows. After 1,000 more frames and a rebalance it's at x = 0, green
   on green, and stays there. That follows from "as though it had been given with the new sprite".
3. **A faint part of a sprite can vanish,** as README.md warns. The background is three black pixels
   and then gray 100. A 2 x 1 sprite, white and then gray 100, is given at x = 0, with the screen as
   its area. After 1,000 frames and a rebalance it's at x = 2, and its gray pixel can't be seen.
4. **Saves can outgrow a small flash with no photograph.** README.md warns of a full-screen one, and
   a single frame of noise did leave a save of 51.8 MB a year later. But on plain navy 1920 x 1080,
   white lettering of 190 x 70, with the screen as its area and a minimum of 60, gave a save of
   18.3 MB after a year. With an area of 270 x 150, it was 0.7 MB.
5. **README.md's restart example won't start if either file can't be read,** even when the other is
   a good save. With wear0.save a folder or a broken link, it exits with an error, and never tries
   wear1.save. Nothing is lost, but a locker that copies the example stays down until someone comes.
