# Notes

## Open questions
None.

## Rules that must always hold
README.md defines the words that these use.

1. The wear totals are exactly what counting every frame of the screen would give. Only `advance`
   changes a total, or the count of frames.
2. A tile's account is settled only when its pixels change.
3. No element ever overlaps another, leaves its area or the screen, or is dimmer than its minimum.
4. Every element is readable and on its ground, after any calls.
5. While a customer is using the screen, nothing moves, and only the caller's drawing changes it.
6. A rebalance gives an element the best place that's free, in reach, readable and on its ground,
   going by the rounded wear that scores use. It moves only if that's better than staying.
7. A rebalance leaves a wholly clear element exactly as it is. An empty sprite counts as clear.
8. A new sprite never moves or dims its element, and one that's refused leaves the guard exactly as
   it was. One of the right size is never refused if the element's whole area is one plain color.
9. Restored from its own save with the same background and elements, each with its latest sprite, a
   guard answers all later calls exactly as the saved one would have, once any session had ended.
10. A save that's cut short, has bytes added at its end, or has any one byte changed is never used.
11. Whatever the bytes, restoring never crashes, and never starts from no wear. It either fails, or
    gives a guard that has a save's frames and totals whole and keeps all these rules.
12. The same contents always give the same save, whose totals take at most 25 bytes a pixel.

## Other rules that a user would notice
- An element takes up its whole rectangle, even if it's wholly clear. Rectangles may touch.
- Elements move one at a time, in the order given, so an earlier one gets a gap that two want.
- Of positions that score the same, the nearest wins, and then the highest and the leftmost.
- Scores use the top 29 bits of the most wear that the frames could have given.
- Brightness is a percentage of a sprite's levels, rounded up. It doesn't change the opacity.
- An element dims only while its pixels are more worn than those just outside its area, and
  brightens again if those catch up. If its area is the whole screen, the screen's edge stands in.
- A halved step of brightness is rounded down. A step down is halved until it also adds no contrast
  with the background that the element covers, so dark lettering on a light one stays as it is.
- Only where a step ends has to be readable and on its ground. So an element may jump a thin stripe
  of any color, and a long step may take it from lighter than its background to darker.
- A refused change of sprite gets one reason, the first that applies: no such element (as for a
  negative position), another size, and then unreadable.
- To blank the screen at night, begin a session and draw black. `draw` fails outside a session.
- After `resume`, elements start where they're given, fully lit.
- A refused save gets one reason, the first that applies: damaged by its length or checksum, of an
  unknown version, for another size, and then damaged by what it holds.
- No guard could hold a corner past the screen's right or bottom edge, so that save is damaged. A
  corner just on that edge, or one that two elements share, is possible, since a sprite may be empty.
- Names match only if their bytes do, so case and Unicode form matter.
- A restored guard saves only the elements that it was given. Saved ones left over are forgotten.
