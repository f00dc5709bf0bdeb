# Notes

## Open questions
- **How much does a half-lit pixel wear?** The spec doesn't say. A frame adds the square of each
  channel's level, which is close to the light that a display gives off. A panel's measured curve
  would be better, if the owner has one.
- **How does the package know that a customer is there?** It has no clock and sees no touches, so
  the caller says when a session begins and ends.
- **May an element dim during a session?** The spec only forbids moving. Here it doesn't dim either.

## Rules that must always hold
1. The wear totals are exactly what counting every frame would give.
2. A tile's account is settled only when its pixels change.
3. No two elements ever overlap.
4. No element ever leaves its allowed area, or the screen.
5. No element is ever dimmer than its minimum.
6. Nothing moves while a customer is using the screen.
7. An element only moves to a place that spreads the wear better than staying would.
