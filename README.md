# settle

At the end of each trading day, an exchange fixes a settlement price for every delivery month of a
futures contract. This program does that for a settlement clerk. It reads the day's trades, works
out the months' prices in parallel, and publishes them on a **board**, which is a CSV file that the
exchange's members read. A published price is final, and can't be corrected.

A **front month** trades enough to be priced from its own trades. A **deferred month** doesn't, so
it's priced from **calendar spreads**, which are trades that buy one month and sell another. A
spread's price is the first month's price minus the second's. Each deferred month has an **anchor**,
which is the month that it's priced against, and it waits until the anchor's price is final. Every
price is a whole number of **ticks**, where a tick is the contract's smallest step in price.

## Settling a day
Run these commands from the project's folder. They build the program, and settle three months of a
contract whose tick is 0.25.

    stet build
    settle="$PWD/tmp/main"
    cd "$(mktemp -d)"
    cat > chain.csv <<END
    month,anchor
    2027-03,
    2027-06,2027-03
    2027-09,2027-06
    END
    cat > trades.csv <<END
    month,against,price,quantity
    2027-03,,4512.25,30
    2027-03,,4513.25,10
    2027-03,2027-06,-6.75,5
    2027-06,2027-09,-0.25,2
    END
    "$settle" --chain chain.csv --trades trades.csv --tick 0.25 --board day --lots 47

The program prints this report for the clerk:

    2027-03 published at 4512.50 from own trades
    2027-06 published at 4519.25 from spread 2027-03/2027-06 at -6.75
    2027-09 published at 4519.50 from spread 2027-06/2027-09 at -0.25

March is the average of its own two trades, weighted by quantity, to the nearest tick. March minus
June traded at -6.75, so June is 6.75 above March, and September follows from June in the same way.
A month that can't be priced, or would come out below one tick, is reported as `REFUSED`, with the
reason. Members read the prices in day/prices.csv:

    month,price,ticks,anchor,spread_ticks,note
    2027-03,4512.50,18050,,,own trades
    2027-06,4519.25,18077,2027-03,-27,spread 2027-03/2027-06
    2027-09,4519.50,18078,2027-06,-1,spread 2027-06/2027-09

## Options and exit codes
The first four options are required. None may be given twice, so put all the day's trades in one
file.

| Option | What it gives |
|-|-|
| `--chain FILE` | The months to settle, and their anchors. |
| `--trades FILE` | The day's trades. |
| `--tick SIZE` | The size of a tick. |
| `--board FOLDER` | The folder for the board. Use one for each contract and day. |
| `--lots N` | The day's volume, to check that the trades file is whole. |
| `--window START-END` | The part of the day to settle from. |
| `--previous FILE` | An earlier day's prices.csv, for spreads that didn't trade today. |
| `--workers N` | How many months are worked on at once. It's 4 by default. |

| Exit code | Meaning |
|-|-|
| 0 | Every month is on the board. |
| 1 | A month was refused, or these inputs dispute its published price. The report says which. |
| 2 | An option, an input or the existing board is invalid. Nothing was published. |
| 3 | The board couldn't be read or saved, or the report was lost. It's safe to run again. |

A million trades in 240 months take about a second. Each save rewrites the whole board, so the time
grows with the square of the number of months, and 6,000 take about 40 seconds.

## The input files
### The chain
The chain lists each month, written as 2027-03, with its anchor. A month with no anchor is a front
month. An optional `backup` column can give a deferred month a second anchor. The rows may be in any
order. They're invalid if there are none, or if they repeat a month, name an anchor or a backup that
isn't listed, give a front month a backup, give a month its anchor as its backup, or have anchors
and backups that go round in a circle.

**A chain that's cut short, or lacks an anchor, isn't caught,** even by `--lots`. A month that has
lost its anchor is settled for good from its own trades, if it has any.

A chain with no `backup` column is invalid if another column's name contains `back`, in any
capitals, as `Backup` and `backups` do. **Other misspellings, such as `bakup`, aren't caught.** That
column is ignored as an extra one, so its months have no backups.

### The trades
A trade with `against` is a spread, whose price is `month` minus `against`, and may be zero or
negative. Either month may come first. A front month uses only its own trades, and a deferred month
only its spreads against its anchor or its backup. Several trades make one price by their average.

The file is invalid if a trade names a month that isn't in the chain, is a spread of a month against
itself, is between two ticks, or has no `against` and a price of zero or below. That last check
catches a spread whose `against` was left empty only if it's zero or negative. **A positive one
can't be told from a real trade,** so it's averaged into a front month's price, or goes unused if
its month is deferred.

Give `--lots` whenever you know the day's volume. The quantities of all the rows then have to total
N, counting each spread once and including trades that no month settles from, and the file has to
end with a line break. **Without `--lots`, a file that was cut short is settled if it still
parses.** Also, **a lone `"` in an extra column of two rows hides the second row and every trade
between them,** and only `--lots` catches that.

## Settling from the close
With `--window 14:59:30-15:00:00`, the months settle only from the trades at or after the first time
and before the second. The board doesn't record the window, so run again with the same one, or
prices may be disputed.

The trades file then needs a `time` column, which is otherwise ignored. A time is HH:MM:SS, from
00:00:00 to 23:59:59, and may go on with a point and one to nine digits. There are no dates or time
zones, so a window can't cross midnight. Every row needs a time, and the rows may be in any order.

A month or a spread with no trades in the window counts as untraded, so a front month is refused and
a deferred one falls back, as the next section describes. **Check the window first,** since a price
from a fallback is final too.

A row outside the window is skipped, even if it has a mistake such as a month that isn't in the
chain. But one with no `against` and a price of zero or below still makes the file invalid. `--lots`
is still the whole day's volume, so with it, a skipped row needs a quantity too.

## When a spread didn't trade
A deferred month has up to four **sources** for its price. It takes the first that has a spread, and
is against a month that isn't refused or disputed:

1. Today's spreads against its anchor.
2. Today's spreads against its backup.
3. The previous spread against its anchor, which is the anchor's price minus the month's on the
   board that `--previous` names. Both months have to be there.
4. The previous spread against its backup.

The spread is subtracted from today's price of the month that it's against. The board's `anchor` has
that month, and the note for 3 or 4 is like `previous spread 2027-03/2027-06`. If that source fails,
as with a price below one tick, the month is refused and no later one is tried. If none can be
taken, the report says why for each.

A price from a fallback is as final as any other, so a late spread doesn't replace it. **Give
`--lots` too,** or spreads that were cut off the trades file look as if they didn't trade.

The earlier board has to have today's tick size, and to keep the rules of any board. **Nothing
checks which day or contract it's from, or whether rows are missing from its end.**

## Running again, and recovering
Running again keeps what's published and adds what's missing, so do that after a crash, or after
adding a late spread to the trades. Use the same `--previous` each time.

A published month is reported as `DISPUTED` if the source that the board names is gone, can't be
taken or gives other ticks, even if another source gives the same price. Its price stands, but
nothing new is derived from it. A front month is disputed if these trades give it another price, or
none, and the run then publishes nothing new, since its trades may be another day's. **The wrong
day's trades aren't caught if they dispute no front month,** as on an empty board.

Each price goes into a second file, day/prices.ledger, before members can see it. If a power cut or
an edit takes the last rows off prices.csv, the next run puts them back. **Don't edit either file.**
Each run checks both against the board's rules, and one has to start with all of the other. That
can't tell if someone has made the same edit to both, or has removed the ledger as well as the last
rows.

A run stays with the folder that it began on, even if that's renamed or a link to it is repointed. A
folder that doesn't exist yet is only made once the inputs have been read.

## What's proved
`stet prove` shows that these hold for every input. They're about the rows once they've been read
from the files, and about the board before it's written out as text.

- **The board.** No month is on it twice, and publishing never changes or removes a price. Every
  price is a whole number of ticks, and at least one. A derived price comes after the price that
  it's derived from, and is that price minus the spread. Its row names that month and that spread,
  and says whether the spread was a previous one.
- **The inputs.** A chain's rows, and each trade that the window doesn't skip, are refused for just
  the faults that are listed for them above. With `--lots`, no month is worked on unless the
  quantities total exactly that. A time is accepted just when it has the form above, and a row
  counts as a trade just when it's in the window, if there is one.
- **The averages.** A source's average is the nearest tick to the weighted mean of all its trades,
  and no others. No trade counts toward two sources.
- **The choice of source.** A new price comes from the first source that can be taken. A published
  price is agreed with only if the source that the board names can still be taken and gives the same
  ticks, and is disputed only if that isn't so. These two rules assume that the workers hear one
  another's results correctly, which is only tested.
- **The wrong day's trades.** No new price is sent to the board unless this run's trades give the
  price of every front month in the chain that's already there.
- **Saving.** A run reads the board from a folder that it has locked, and writes files only there.
  Each save keeps every price that the run read from the board and its ledger. A worker isn't told
  that its price is published until a save that has it has succeeded.

## What's only tested
`stet test --scripts` runs the tests. Some compare whole runs with a simple model, and some simulate
crashes and failing disks. These things rest on the tests alone:

- The files' text is read with no row missed, and the board's file, the report and the exit code
  show the right results.
- The parts above are joined up correctly, so that a run finishes and settles every month that it
  can, and holds back new prices only when it reports a front month as disputed.
- The same inputs give the same prices with any number of workers, and after a crash. As many months
  are worked on at once as `--workers` says, and they're published as if one at a time.
- Members never see a derived price before its anchor's, or see a price replaced, through kills,
  power cuts, failing disks and several runs at once. That depends on saving the ledger first, and
  on still holding the lock at each save, and neither of those is proved.
- A run finishes its own board if that's moved, and leaves alone one that takes its place. It stops
  if the board can't be read.
- A repeated option, a malformed `--window`, a missing or misspelled column, and a skipped row with
  no `against` and a price of zero or below are refused.
- With the right `--lots`, a whole trades file settles as usual, and one that's cut at any byte of
  its trades is refused.

Nothing checks that the averaging runs on several processor cores. That affects only the speed, and
little, since reading the trades takes far longer.
