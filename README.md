# settle

Settles the months of a futures contract in parallel, and publishes each price on a board that
members read. A front month settles from its own trades. A deferred month is derived from calendar
spreads against its anchor month, once the anchor's price is final on the board.

## Running it
`stet build` writes the program to tmp/main. Then:

    cat > chain.csv <<END
    month,anchor
    2027-03,
    2027-06,2027-03
    2027-09,2027-06
    END
    cat > trades.csv <<END
    month,against,price,quantity
    2027-03,,4512.25,30
    2027-03,,4513.25,10
    2027-03,2027-06,-6.75,5
    2027-06,2027-09,-0.25,2
    END
    tmp/main --chain chain.csv --trades trades.csv --tick 0.25 --board day

It prints a line for each month, and members read day/prices.csv:

    month,price,ticks,anchor,spread_ticks,note
    2027-03,4512.50,18050,,,own trades
    2027-06,4519.25,18077,2027-03,-27,spread 2027-03/2027-06
    2027-09,4519.50,18078,2027-06,-1,spread 2027-06/2027-09

- In the chain, a month with no anchor is a front month. The rows may be in any order.
- A trade with `against` is a spread, whose price is `month` minus `against`.
- Several trades make one price by their average, weighted by quantity, to the nearest tick.
- Use one board folder for each contract and day. Running again keeps what's published and adds
  what's missing, so do that after a crash, or after adding a late spread to the trades.
- `--workers N` sets how many months are worked on at once. It's 4 by default.

| Exit code | Meaning |
|-|-|
| 0 | Every month is on the board. |
| 1 | A month was refused, or these inputs dispute its published price. The report says which. |
| 2 | An option, an input or the existing board is invalid. Nothing was published. |
| 3 | The board couldn't be read or saved, or the report was lost. It's safe to run again. |

A million trades in 240 months take about a second. Each save rewrites the whole board, so the time
grows with the square of the number of months, and 6,000 take about 40 seconds.

## What's proved
These hold for the board as the program keeps it in memory, from which the file is written:
- A derived price comes after its anchor's, and is the anchor's ticks minus the spread's.
- Every price is a whole number of ticks, and at least one.
- No month is there twice, and publishing never changes or removes an earlier price.
- The board refuses a price only if the month is already there, its anchor isn't, or the price is
  below one tick or too large.

It's also proved that prices convert to and from ticks exactly, and that an average is the nearest
tick to the weighted mean of the trades it's given, and is within their range.

## What's only tested
- Reading the files, choosing each month's trades and their sign, and writing the board's file and
  the report. Whole runs are compared with a simple model.
- That publishes from several workers match some sequential order.
- That the file never shows a derived month before its anchor, at any step, and that published
  prices survive kills, power cuts, failing disks and several runs at once.
- That the workers settle every month that can be settled.

An existing board's file is checked against the rules above each time that it's loaded.
