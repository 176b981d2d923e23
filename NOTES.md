# Notes

## Rules that must always hold
1. From any source, a derived price appears on the board only after the price that it's derived from
   is final there, and is that price in ticks minus the spread's.
2. The board says which spread fixed a derived price, and never shows a previous spread as today's.
3. Every published price is a whole number of ticks, and at least one.
4. Each month is published at most once. Once a member could have seen a price on any board, it
   never changes, even after a crash, a second run, two runs at once, or a folder that's renamed or
   a link that's repointed during a run. A power cut can take the newest prices off the board, but
   only until the next run.
5. A run that disputes a front month fixes no new price, whatever the chain's order or the number of
   workers. Any other run settles every month that can be settled. The clerk is always told why a
   month wasn't.
6. A month is never published from a later source when an earlier one could serve, so the same
   inputs give the same prices with any number of workers, and after a crash.
7. A trade with no `against` at zero or below never counts toward a price, and is never dropped
   without a word.
8. If `--lots` gives the whole file's total, a sound trades file settles as it would without it, and
   a copy that was cut off anywhere before the end of its last trade publishes nothing.
9. A trade outside `--window` never counts toward a price, and no other trade is skipped or counted
   differently because of its time.
10. No value given for an option is dropped without a word.

## Other rules
These are the ones that neither SPEC.md nor README.md gives.

### Options and input files
- An invalid input leaves the board as it was and prints no report, even if every month is on it.
- An option that's given twice is invalid even with the same value, and the message names it.
- Rows that are alike count as separate trades. Blank rows and extra columns are ignored.
- A file is invalid if two of its columns have the same name.
- The name of the `backup` column may have spaces or tabs around it. If several names look like
  misspellings of it, the message gives the first.
- A price or a tick size has at most nine decimal places, and is within nine billion of zero. A
  quantity is at least 1, and a source's total quantity has to fit in 64 bits.
- `--lots` is a whole number from 0 to 9223372036854775807. The last line break that it asks for is
  needed even after a blank row.
- `--window` is invalid unless its start is before its end. Spaces around a time are dropped in a
  cell, but not in the option.
- A row outside the window still needs the header's number of cells.
- If a row has several mistakes, an empty or malformed time is reported first, and a price of zero
  or below with no `against` is reported last. In a row outside the window, that price and another
  mistake may be reported in either order.
- `--previous` is invalid if it can't be read or isn't a sound board, even when no month needs it.
  It may have months that aren't in the chain, and it's never changed.

### Prices and the report
- An average that's halfway between two ticks goes away from zero. A spread is rounded before it's
  subtracted.
- A previous spread comes from the two months' prices alone, whatever fixed them that day.
- The report lists each month after its anchor and its backup.
- If every source is passed over, the refusal gives their reasons in order, without repeats, joined
  by `; `. A source with no spread is reported for that, even if the month that it's against is
  refused or disputed too.
- If a source's quantity is too large to count, and the month that it's against is refused or
  disputed too, it's passed over if the month has another source. If it hasn't, the month is refused
  for its quantity.

### Disputes
- A published month is judged only by the source that the board names, which is the month that it's
  against and whether the spread was today's or a previous one. A better source makes no difference.
- For rule 5, a front month is one with no anchor in this run's chain, whatever fixed it on the
  board. If only deferred months are disputed, the others settle as usual.
- In a run that disputes a front month, a month that isn't on the board is refused with `a front
  month is disputed`, even if its price or quantity would have refused it. But it keeps its usual
  reasons if it has no trades, or every source is passed over. Months on the board are judged as
  usual, and prices that only the ledger has are still put back, since they're already fixed.

### The board
- The board lists months in the order in which they were published, which can vary between runs
  with several workers. Prices have as many decimal places as the tick size.
- The board doesn't record its contract or day. A month that's on it but not in the chain stays.
- A column that someone adds to the board is dropped by the next run.
- A price is fixed once it's in the ledger, even if the run stops before members see it.
- A board is invalid if it's missing and the ledger has prices. A board with no ledger is taken as
  it is.
- Runs on one board take turns: a second waits until the first has finished with it.
- If `--board` leads to no folder when a run starts, the run takes the one that's there, or makes
  one, once the inputs have been checked. A run whose folder is removed exits with 3.
- `--board` may be a link to a folder, and may end in `/.`. Its two files can't be links.
- The lock and the prices are protected by the folder's permissions alone. Anyone who can open it
  can hold the lock and keep a run waiting, and the ledger doesn't take on the board's permissions.
