# Notes

## Open questions
None.

## Rules that must always hold
1. The wear totals are exactly what counting every frame would give.
2. A tile's account is settled only when its pixels change.
3. No two elements ever overlap.
4. No element ever leaves its allowed area, or the screen.
5. No element is ever dimmer than its minimum.
6. While a customer is using the screen, nothing moves, and only the caller's drawing changes it.
7. An element only moves to a place that spreads the wear better than staying would, going by
   the rounded wear that scores use.
8. Every element is on its ground, and readable, after any calls. README.md defines those words.
9. No place that's free, in reach, readable and on its ground scores better than the one that an
   element takes.
10. Restored from its own save with the same background and elements, each with its latest sprite, a
    guard answers all later calls exactly as the saved one would have, once any session had ended.
11. A save that's cut short, has bytes added at its end, or has any one byte changed is never used.
12. Whatever the bytes, restoring never crashes, and any guard that it gives keeps all these rules.
13. Restoring keeps a save's frames and totals whole, or fails. It never starts from no wear instead.
14. The same contents always give the same save, whose totals take at most 25 bytes a pixel.
15. A change of sprite never alters the count of frames or any total. Later frames count what's then
    on the screen.
16. A change of sprite that fails leaves the guard exactly as it was.
17. A new sprite never moves or dims its element.
18. A new sprite of the right size is never refused if the element's whole area is one plain color.
19. A rebalance leaves a wholly clear element exactly as it is. An empty sprite counts as clear.

## Other rules that a user would notice
- An element takes up its whole rectangle, clear pixels included. Rectangles may touch.
- An area may hang off the screen. The element stops at the screen's edge.
- Elements move one at a time, in the order given, so an earlier one gets a gap that two want.
- An element dims before it moves, so rules 7 and 9 judge places at the brightness that will be shown.
- Of positions that score the same, the nearest wins, and then the highest and the leftmost.
- Scores use the top 29 bits of the most wear that the frames could have given.
- Brightness is a percentage of a sprite's levels, rounded up. It doesn't change the opacity.
- An element dims only while its pixels are more worn than those just outside its area, and
  brightens again if those catch up. If its area is the whole screen, the screen's edge stands in.
- A rebalance halves a step of brightness, up or down, rounding down and perhaps to nothing, until
  the element is readable where it stands. A step down is halved until it also adds no contrast with
  the background that the element covers. So dark lettering on a light background stays as it is.
- Only where a step ends has to be readable and on its ground. So an element may jump a thin stripe
  of any color, and a long step may take it from lighter than its background to darker.
- A refused change of sprite gets one reason, the first that applies: no such element (as for a
  negative position), another size, and then unreadable.
- To blank the screen at night, begin a session and draw black. `draw` fails outside a session.
- A history holds only the wear. After `resume`, elements start where they're given, fully lit.
- A refused save gets one reason, the first that applies: damaged by its length or checksum, of an
  unknown version, for another size, and then damaged by what it holds.
- No guard could hold a corner past the screen's right or bottom edge, so that save is damaged. A
  corner just on that edge, or one that two elements share, is possible, since a sprite may be empty.
- Names match only if their bytes do, so case and Unicode form matter.
- A restored guard saves only the elements that it was given. Saved ones left over are forgotten.
- `advance` fails, and counts nothing, past 74,000 years of frames at 60 a second.
