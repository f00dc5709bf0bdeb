# Notes

## Open questions
- **How much does a half-lit pixel wear?** The spec doesn't say. A frame adds the square of each
  channel's level, which is close to the light that a display gives off. A panel's measured curve
  would be better, if the owner has one.
- **How does the package know that a customer is there?** It has no clock and sees no touches, so
  the caller says when a session begins and ends.
- **May an element dim during a session?** The spec only forbids moving. Here it doesn't dim either.
- **May an element fade into its background?** That spreads the wear best, so it does if its limits
  let it. Gray 200 on gray 150 dims to exactly 150, and a white logo parks on white artwork in its
  area. The alternative is a least contrast for each element.
- **Should bright lettering on a dark button dim, if the page around is as bright?** It doesn't when
  its area is the whole button, since it's compared with the page. An area a pixel smaller on each
  side does dim it. The alternative is to compare it with the pixels inside its area too.
- **Is rule 7 good enough on rounded wear?** See the line on scores below. Exact scores would need
  wider sums, and so a slower `rebalance`.
- **Should a forecast follow new graphics?** It extends each subpixel's mean rate since the display
  was new. So just after `resume` with a new logo, it deepens the old logo's ghost and shows none
  for the new one. The alternative is the rate since the restart, which needs a second set of totals.

## Rules that must always hold
1. The wear totals are exactly what counting every frame would give.
2. A tile's account is settled only when its pixels change.
3. No two elements ever overlap.
4. No element ever leaves its allowed area, or the screen.
5. No element is ever dimmer than its minimum.
6. Nothing moves while a customer is using the screen.
7. An element only moves to a place that spreads the wear better than staying would.

## Other rules that a user would notice
- An element takes up its whole rectangle, clear pixels included. Rectangles may touch.
- An area may hang off the screen. The element stops at the screen's edge.
- Elements move one at a time, in the order given, so an earlier one gets a gap that two want.
- An element dims before it moves, so rule 7 compares places at the brightness that will be shown.
- Of positions that score the same, the nearest wins, and then the highest and the leftmost.
- Scores use the top 29 bits of the most wear that the frames could have given. So after a year,
  an element may move to a place that's more worn, by up to about four frames of white for each
  subpixel. The totals stay exact.
- Brightness is a percentage of a sprite's levels, rounded up. It doesn't change the opacity.
- An element dims only while its pixels are more worn than those just outside its area, and
  brightens again if those catch up. If its area is the whole screen, the screen's edge stands in.
- A step of dimming is halved, perhaps to nothing, until it adds no contrast between the element and
  the background that it covers. So dark lettering on a light background stays as it is.
- To blank the screen at night, begin a session and draw black. `draw` fails outside a session.
- A history holds only the wear. After a restart, elements start where they're given, fully lit.
- `advance` fails, and counts nothing, past 74,000 years of frames at 60 a second.
