# Notes

## Open questions
- **What if the chain was cut short, or an anchor was left out?** Today, a month whose anchor is
  empty is a front month, so it's published for good from its own trades if it has any. `--lots`
  checks only the trades. The alternative is to have `--lots` require the chain's last line break
  too, which would catch a cut, though not an anchor that was never typed.

## Rules that must always hold
1. A derived price never appears on the board before its anchor's price is final there.
2. A derived price in ticks is its anchor's price in ticks minus the spread's, and the board says
   which spread that was.
3. No price below one tick is published, for a front month or a derived one.
4. Every published price is a whole number of ticks.
5. Each month is published at most once. Once a member could have seen its price, that never
   changes, even after a crash, a second run or two runs at once. A power cut can take the newest
   prices off the board, but only until the next run.
6. Every month that can be settled is, and the clerk is told why any other wasn't.
7. A trade with no `against` at zero or below never counts toward a price, and is never dropped
   without a word.
8. If `--lots` gives the whole file's total, a copy that was cut off anywhere before the end of its
   last trade publishes nothing.
9. A sound trades file settles the same with the right `--lots` as with none.

## Other rules
- A month is written as 2027-03, and has at most one anchor.
- A chain is invalid if it's empty, lists a month twice, names an anchor that it doesn't list, or
  has a circle of anchors.
- The trades are invalid if any is between two ticks, names a month that isn't in the chain, is a
  spread of a month against itself, or has a quantity below 1.
- A row with no `against` and a price of zero or below is reported for that only if it has no other
  mistake.
- `--lots` is a whole number from 0 to 9223372036854775807. With it, the trades are invalid unless
  all their quantities total exactly that, and the file ends with a line break, even after a blank
  row. Without it, neither is checked.
- An invalid input leaves the board as it was and prints no report, even if every month is on it.
- Several trades make one price by their average, weighted by quantity, over the whole trades file.
  It's rounded to the nearest tick, and a tie goes away from zero. A spread is rounded before it's
  subtracted.
- A spread with the anchor as its second leg is negated, so that it's always the anchor minus the
  derived month, even when the anchor is the later month.
- A deferred month's own trades, and spreads that don't join a month to its anchor, aren't used.
- A month with no usable trades is refused. So is each month derived from a refused one. The other
  months are still published.
- Rows that are alike count as separate trades. Blank rows and extra columns are ignored.
- A file is invalid if two of its columns have the same name.
- A price or a tick size has at most nine decimal places, and is within nine billion of zero. A
  month's total quantity has to fit in 64 bits.
- The board lists months in the order in which they were published, which can vary between runs
  with several workers. Prices have as many decimal places as the tick size.
- A published price stands, and can't be corrected. A run that disagrees with it reports it as
  disputed, and derives nothing new from it, since the clerk may have mixed up two days.
- A later run agrees with a published month only if it finds the same anchor and the same ticks.
  Reaching the same price from another anchor is a dispute, since the board's note would be wrong.
- Runs on one board take turns: a second waits until the first has finished with it.
- A price is fixed once it's in the ledger, even if the run stops before members see it.
- A board is invalid if it contradicts its ledger, or if it's missing and the ledger has prices. A
  board with no ledger is taken as it is.
- A column that someone adds to the board is dropped by the next run.
- The lock and the prices are protected by the folder's permissions alone. Anyone who can open it
  can hold the lock and keep a run waiting, and the ledger doesn't take on the board's permissions.
- The board doesn't record its contract or day. A month that's on it but not in the chain stays.
