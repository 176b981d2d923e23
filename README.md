# settle

Settles the months of a futures contract in parallel, and publishes each price on a board that
members read. A front month settles from its own trades. A deferred month is derived from calendar
spreads against its anchor month, once the anchor's price is final on the board. If that can't be
done, it falls back on a second anchor, and then on an earlier day's spread.

## Running it
`stet build` writes the program to tmp/main. Then:

    cat > chain.csv <<END
    month,anchor
    2027-03,
    2027-06,2027-03
    2027-09,2027-06
    END
    cat > trades.csv <<END
    month,against,price,quantity
    2027-03,,4512.25,30
    2027-03,,4513.25,10
    2027-03,2027-06,-6.75,5
    2027-06,2027-09,-0.25,2
    END
    tmp/main --chain chain.csv --trades trades.csv --tick 0.25 --board day --lots 47

It prints a line for each month, and members read day/prices.csv:

    month,price,ticks,anchor,spread_ticks,note
    2027-03,4512.50,18050,,,own trades
    2027-06,4519.25,18077,2027-03,-27,spread 2027-03/2027-06
    2027-09,4519.50,18078,2027-06,-1,spread 2027-06/2027-09

- In the chain, a month with no anchor is a front month. The rows may be in any order.
- A trade with `against` is a spread, whose price is `month` minus `against`. It may be zero or
  negative.
- A trade with no `against` needs a price above zero, in any month, or the file is invalid. That
  catches a spread whose `against` was left empty only if it's zero or negative. **A positive one
  can't be told from a real trade,** so it's averaged into a front month's price, or goes unused if
  its month is deferred.
- Several trades make one price by their average, weighted by quantity, to the nearest tick.
- Use one board folder for each contract and day. Running again keeps what's published and adds
  what's missing, so do that after a crash, or after adding a late spread to the trades.
- A run that disputes a front month publishes nothing new, since its trades may be another day's. A
  front month on the board is disputed if these trades give it another price, or none. **The wrong
  day's trades aren't caught if they dispute no front month,** as on an empty board.
- A run stays with the folder that it began on, even if that's renamed or a link to it is repointed.
  A folder that doesn't exist yet is only made once the inputs have been read.
- Each price goes into day/prices.ledger before members can see it. If a power cut or an edit takes
  the last rows off prices.csv, the next run puts them back. Don't edit either file.
- No option may be given twice, so put all the day's trades in one file.
- **A lone `"` in an extra column of two rows hides the second row and every trade between them.**
  Only `--lots` catches it.
- `--workers N` sets how many months are worked on at once. It's 4 by default.
- `--lots N` checks the trades file against the day's volume. The quantities of all its rows have to
  total N, counting each spread once and including trades that no month settles from, and it has to
  end with a line break. Without `--lots`, a file that was cut short is settled if it still parses.
  It checks only the trades. **A chain that's cut short, or lacks an anchor, isn't caught,** and a
  month that has lost its anchor is settled for good from its own trades, if it has any.

| Exit code | Meaning |
|-|-|
| 0 | Every month is on the board. |
| 1 | A month was refused, or these inputs dispute its published price. The report says which. |
| 2 | An option, an input or the existing board is invalid. Nothing was published. |
| 3 | The board couldn't be read or saved, or the report was lost. It's safe to run again. |

A million trades in 240 months take about a second. Each save rewrites the whole board, so the time
grows with the square of the number of months, and 6,000 take about 40 seconds.

## Settling from the close
With `--window 14:59:30-15:00:00`, the months settle only from the trades at or after the first time
and before the second. The trades file then needs a `time` column, which is otherwise ignored.

- A time is HH:MM:SS, from 00:00:00 to 23:59:59, and may go on with a point and one to nine digits.
  There are no dates or time zones, so a window can't cross midnight. Every row needs a time, and
  the rows may be in any order.
- A source with no trades in the window counts as untraded, so a front month is refused and a
  deferred one falls back. **Check the window first,** since a price from a fallback is final too.
- A row outside the window is skipped, even if it has a mistake such as a month that isn't in the
  chain. But one with no `against` and a price of zero or below still makes the file invalid.
- `--lots` is still the whole day's volume, so with it, a skipped row needs a quantity too.
- The board doesn't record the window. Run again with the same one, or prices may be disputed.

## When a spread didn't trade
The chain may have a `backup` column, which is empty or gives a deferred month a second anchor, and
`--previous FILE` names an earlier day's prices.csv. A deferred month takes the first of these that
has a spread, and is against a month that isn't refused or disputed:

1. Today's spreads against its anchor.
2. Today's spreads against its backup.
3. The previous spread against its anchor: that day's price for the anchor minus the month's.
4. The previous spread against its backup.

The spread is subtracted from today's price of the month that it's against. The board's `anchor` has
that month, and the note for 3 or 4 is like `previous spread 2027-03/2027-06`.

- A chain with no `backup` column is invalid if another column's name contains `back`, in any
  capitals, as `Backup` and `backups` do. **Other misspellings, such as `bakup`, aren't caught.**
  That column is ignored as an extra one, so its months have no backups.
- If that source fails, as with a price below one tick, the month is refused and no later one is
  tried. If none can be taken, the report says why for each.
- A price from a fallback is as final as any other, so a late spread doesn't replace it. Give
  `--lots` too, or spreads that were cut off the trades file look as if they didn't trade.
- Run again with the same `--previous`. A published month is disputed if the source that the board
  names is gone, can't be taken or gives other ticks, even if another source gives the same price.
- The earlier board has to have today's tick size. Nothing checks which day or contract it's from.

## What's proved
These rules are about the rows that were parsed, and the board in memory. That no row of a file is
missed, and that the board's file shows the right months and prices, is only tested.

**The board:**
- From any source, a derived price comes after the price that it's derived from, and is that price's
  ticks minus the spread's.
- A month's row is given the right `ticks`, `anchor` and `spread_ticks`, and its note begins
  `previous spread` just when the price came from one.
- Every price is a whole number of ticks, and at least one.
- No month is there twice, and publishing never changes or removes an earlier price.
- The board refuses a price only if the month is already there, the month that it's derived from
  isn't, or the price is below one tick or too large.

**The window:**
- A time is accepted just when it has the form above, and is read exactly, to the nanosecond.
- With `--window`, a row counts as a trade just when its own time is in the window.
- Without it, no time is read, and every row that's parsed counts as a trade.

**The chain and the trades.** A row outside the window isn't a trade here, except for `--lots`:
- The chain has just the file's months, anchors and backups, with each month once and after its
  anchor and its backup. Its rows are refused just when there are none, or they repeat a month, give
  a front month a backup, give a month its anchor as its backup, or can't be put in such an order.
- A front month gets all its own trades. A deferred month gets all its spreads against its anchor,
  and apart from those, all against its backup, each priced as that month minus the deferred one.
  Neither gets any other trade, and no trade counts twice.
- A trade is refused just when it names a month outside the chain, is a spread of a month against
  itself, is between two ticks, or has no `against` and a price of zero or below. So every trade in
  a front month's average is at least one tick.
- With `--lots`, no month is worked on unless the quantities total exactly that, so a file that has
  lost its last trades can't meet the whole day's total. That check refuses a file just when it has
  another total, or doesn't end with a line break.
- Prices convert to and from ticks exactly. An average is the nearest tick to the weighted mean of
  its trades, and is within their range.

**Each worker,** taken by itself:
- Months are handed out in the chain's order, so none is started twice, or before its anchor or its
  backup.
- A month has just the sources above, in that order, and a front month only its own trades. Today's
  are averages of today's trades alone. A previous spread is the gap between the two months on the
  earlier board, and exists just when both are there.
- A worker asks the board at most once for a month, with what one source gave, and only after it has
  been told that the month which that source is against is settled.
- It asks for a month that wasn't on the board when the run began only if every front month of the
  chain that was there is at the average of its own trades in this run.
- If the month wasn't on the board when the run began, each earlier source has no spread, or is
  against a month that the worker was told is refused or disputed.
- It agrees with a published price only if the source that the board names can still be taken, and
  gives the same ticks. It disputes one only if that isn't so, or the board's answer doesn't match
  what it asked for.
- If it says that a source has no trades, no previous spread or too large a quantity, that's true.
  Any other reason for a refusal is one that it was given: by the board, for the other month, or
  that a front month is disputed.

**Saving,** as far as the call that writes the ledger and the board:
- A run loads the board once, from an open folder that it has locked, and saves only in that folder.
  It never saves by a path, which a rename or a link could make lead to another board.
- Each row that's parsed, from the board or its ledger, keeps its month, ticks and anchor.
- Reading either file fails if it's there but can't be read. That the run then stops is only tested.
- Every board that's saved starts with all that was loaded, even months that aren't in the chain,
  and the board's task never saves less than it has saved before. Nothing else writes a file.
- The board's task doesn't answer that a price is published until a save that has it has succeeded.

It isn't proved that the lock is still held at a save.

## What's only tested
- Turning text into rows, and writing the board's file, the report and the exit code. Whole runs are
  compared with a simple model, and so is a later run with other trades, anchors, backups,
  previous prices and windows. That covers the wording of refusals, and reading a row's source from
  its note.
- Refusing an option that's given twice, and a chain with `back` in a name but no `backup` column.
- Splitting `--window` into its two times, needing a `time` column, and refusing a skipped row that
  has no `against` and a price of zero or below.
- That a whole file is accepted when its rows are sound, and settles the same with the right
  `--lots` as with none.
- That with the whole file's total, a copy that's cut at any byte of its trades is refused, even
  inside a cell.
- That the parts above are joined up: the workers get this run's chain, trades and earlier board,
  each hears the answer to its own request, and each is told another month's true outcome.
- That the same inputs give the same prices with any number of workers, and after a crash.
- That the workers finish, and settle every month that can be settled unless a front month is
  disputed.
- That new prices are held back just when the report shows a front month as disputed.
- That as many months are worked on at once as `--workers` says, and that their publishes match some
  sequential order.
- That the file never shows a derived month before its anchor, at any step.
- That a price which members have seen is never replaced, through kills, power cuts, failing disks
  and several runs at once. That rests on holding the lock, and on saving the ledger first.
- That a run finishes its own board when that's moved at any step, and leaves alone one that takes
  its place.

Nothing checks that the averaging runs on several processor cores, since the simulated machine
doesn't show it. That affects only the speed, and little, since reading the trades takes far longer.

## What's checked on each run
An existing board and its ledger are checked against the board's rules when they're loaded, and one
has to start with all of the other. That can't tell if someone has made the same edit to both, or
has removed the ledger as well as the last rows. The file that `--previous` names is checked against
the same rules, but not against a ledger, so rows that are missing from its end go unnoticed.
