# Notes

## Open questions
SPEC.md leaves these open. Each has the answer that the program gives today.

- **How do several trades make one price?** By their average, weighted by quantity, over the whole
  trades file. It's rounded to the nearest tick, and a tie goes away from zero. A spread is rounded
  before it's subtracted. If only a closing window should count, the clerk loads only that window.
- **What if a spread was traded with the anchor as its second leg?** Its price is negated, so that
  a spread is always the anchor minus the derived month, even when the anchor is the later month.
- **May a front month settle below one tick?** No. SPEC.md says this of derived prices, and it's
  applied to every price.
- **What if a later run's inputs disagree with a published price?** The published price stands and
  the run reports the difference. Nothing new is derived from that month, since the clerk may have
  mixed up two days. There's no way to correct a published price.

## Rules that must always hold
1. A derived price never appears on the board before its anchor's price is final there.
2. A derived price in ticks is its anchor's price in ticks minus the spread's, and the board says
   which spread that was.
3. No price below one tick is published.
4. Every published price is a whole number of ticks.
5. Each month is published at most once, and its price then never changes or disappears, even after
   a crash, a second run or two runs at once.
6. Every month that can be settled is, and the clerk is told why any other wasn't.
