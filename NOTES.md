# Notes

## Open questions
None.

## Rules that must always hold
1. From any source, a derived price never appears on the board before the price that it's derived
   from is final there.
2. A derived price in ticks is that price in ticks minus the spread's, and the board says which
   spread that was. A previous spread is never shown as traded today.
3. No price below one tick is published, for a front month or a derived one.
4. Every published price is a whole number of ticks.
5. Each month is published at most once. Once a member could have seen its price, that never
   changes, even after a crash, a second run or two runs at once. A power cut can take the newest
   prices off the board, but only until the next run.
6. Every month that can be settled is, except under rule 16, and the clerk is told why any other
   wasn't.
7. A trade with no `against` at zero or below never counts toward a price, and is never dropped
   without a word.
8. If `--lots` gives the whole file's total, a copy that was cut off anywhere before the end of its
   last trade publishes nothing.
9. A sound trades file settles the same with the right `--lots` as with none.
10. A month is never published from a later source when an earlier one could serve, so the same
    inputs give the same prices with any number of workers, and after a crash.
11. With no backups and no `--previous`, a deferred month has one source and at most one reason for
    a refusal, and the fallbacks change nothing in the board, the report or its order.
12. A trade outside `--window` never counts toward a price, and one inside it counts just as it
    would with no window.
13. Without `--window`, no trade is skipped, and a `time` column is ignored, whatever it holds.
14. A run never changes a price on any board, even if a folder is renamed or a link repointed while
    it works.
15. No value given for an option is dropped without a word.
16. A run that disputes a front month fixes no new price, whatever the chain's order or the number
    of workers.

## Other rules
- A month is written as 2027-03, and has at most one anchor and one backup.
- A chain is invalid if it's empty, lists a month twice, names an anchor or a backup that it doesn't
  list, gives a front month a backup, gives a month its anchor as its backup, or has a circle of
  anchors and backups.
- A chain with no `backup` column is invalid if another column's name contains `back`, in any mix of
  capitals. The message names the first such column. `backup` may have spaces or tabs around it.
- The report lists each month after its anchor and its backup.
- `--previous` is invalid if it can't be read, or wouldn't be accepted as a board at today's tick
  size, even when no month needs it. It may have months that aren't in the chain. It's only read,
  and no ledger beside it is looked at.
- A previous spread is the anchor's or backup's ticks in that file minus the month's, whatever fixed
  them that day. It exists only if both months are there.
- A deferred month's sources are today's spreads against its anchor, then against its backup, then
  the previous spread against its anchor, then against its backup. They're never blended. A front
  month has only its own trades.
- A source is passed over if it has no spread, or else if the month that it's against is refused or
  disputed. Any other failure refuses the month for that reason alone, and no later source is tried.
- If a source's quantity is too large to count, and the month that it's against is refused or
  disputed too, it's passed over if the month has another source. If it hasn't, the month is refused
  for its quantity.
- If every source is passed over, the refusal gives their reasons in order, without repeats, joined
  by `; `. That doesn't stop the other months.
- The trades are invalid if any that isn't skipped is between two ticks, names a month that isn't in
  the chain, is a spread of a month against itself, or has a quantity below 1.
- A row with no `against` and a price of zero or below is reported for that only if it has no other
  mistake. But if a row outside the window has two mistakes, either may be reported.
- A time is HH:MM:SS, with two digits in each part, from 00:00:00 to 23:59:59, and may go on with a
  point and one to nine digits. Spaces around it are dropped in a cell, but not in the option.
- `--window START-END` is invalid unless it's two such times, with START before END. A trade is in
  it if its time is at or after START, and before END. The rows may be in any order.
- With `--window`, the trades are invalid if they have no `time` column, or if any row's time is
  empty or malformed. That's reported with the row's line, ahead of a mistake in its other cells.
- A row outside the window is skipped, and a source with no trades in the window is untraded. Such a
  row still needs the header's number of cells, can't have an empty `against` and a price of zero or
  below, and with `--lots` needs a quantity of at least 1. Nothing else in it is checked.
- `--lots` is a whole number from 0 to 9223372036854775807. With it, the trades are invalid unless
  all their quantities, in or out of the window, total exactly that, and the file ends with a line
  break, even after a blank row. Without it, neither is checked.
- An option that's given twice is invalid, even with the same value, and the message names it.
- An invalid input leaves the board as it was and prints no report, even if every month is on it.
- Several trades make one price by their average, weighted by quantity, over the window, or the
  whole trades file if there's none. It's rounded to the nearest tick, and a tie goes away from
  zero. A spread is rounded before it's subtracted.
- A spread with the anchor or backup as its second leg is negated, so that it's always that month
  minus the derived month, even when the derived month is the earlier one.
- A deferred month's own trades, and spreads that don't join a month to its anchor or its backup,
  aren't used.
- Rows that are alike count as separate trades. Blank rows are ignored, and so are extra columns,
  apart from a misspelled `backup` as above.
- A file is invalid if two of its columns have the same name.
- A price or a tick size has at most nine decimal places, and is within nine billion of zero. A
  source's total quantity has to fit in 64 bits.
- The board lists months in the order in which they were published, which can vary between runs
  with several workers. Prices have as many decimal places as the tick size.
- A published price stands, and can't be corrected. A run that disagrees with it reports it as
  disputed, and derives nothing new from it, since the clerk may have mixed up two days.
- For rule 16, a front month is one with no anchor in this run's chain, whatever fixed it on the
  board. If only deferred months are disputed, the others settle as usual.
- In a run that disputes a front month, a month that isn't on the board is refused with `a front
  month is disputed`, even if its price or quantity would have refused it. But it keeps its usual
  reasons if it has no trades, or every source is passed over. Months on the board are judged as
  usual, and prices that only the ledger has are still put back, since they're already fixed.
- A later run agrees with a published month just when the source that the board names (which month,
  and traded or previous) is still among its sources, isn't passed over, and gives the same ticks.
  Its other sources aren't looked at, even better ones. Reaching the same price only from another
  source is a dispute, since the board's note would be wrong.
- Runs on one board take turns: a second waits until the first has finished with it.
- A run's board is the folder that `--board` leads to when the run starts. If there's none, it's the
  one that's there, or is made, once the inputs have been checked. The run finishes that board
  wherever it's moved, or exits with 3 if it's been removed.
- `--board` may be a link to a folder, and may end in `/.`. Its two files can't be links.
- A price is fixed once it's in the ledger, even if the run stops before members see it.
- A board is invalid if it contradicts its ledger, or if it's missing and the ledger has prices. A
  board with no ledger is taken as it is.
- A column that someone adds to the board is dropped by the next run.
- The lock and the prices are protected by the folder's permissions alone. Anyone who can open it
  can hold the lock and keep a run waiting, and the ledger doesn't take on the board's permissions.
- The board doesn't record its contract or day. A month that's on it but not in the chain stays.
- The board doesn't record the window, so a later run agrees or disputes by what its own gives.
