# Reviews

## 2027-01-07, at 760392b
Tried on the built program:
- 6,300 runs against a separate model, three to a board, with changing windows, chains, backups,
  `--previous`, `--lots` and workers. The files had shuffled columns, CR LF, byte-order marks, blank
  rows and cells of several lines. Every price, source, outcome and exit code matched.
- The window's edges, malformed times and options, odd numbers and headers in and out of the window,
  the largest prices and quantities, pipes, and the board as its own input.
- Six runs at once, 25 kills, prices.csv cut at every byte, links, and a folder replaced in use.
- Five million trades with a million blank rows (2 s), and 6,000 months with 6,000 workers (23 s).

### Bugs
**1. If the board's path comes to name another board during a run, that board's final prices are
overwritten, with exit code 0.** It needs the change to fall while the run is publishing, which is
about 0.2 s for 240 months unless the run is paused or the disk is slow.

    awk 'function m(n) { return sprintf("%d-%02d", 2027 + int(n / 12), n % 12 + 1) } BEGIN {
      print "month,anchor\n" m(0) "," > "chain.csv"
      print "month,against,price,quantity\n" m(0) ",,100,1" > "mon.csv"
      for (n = 1; n < 240; n++) {
        print m(n) "," m(n - 1) > "chain.csv"
        print m(n - 1) "," m(n) ",-1,1" > "mon.csv"
      }
    }'
    sed 's/,,100,/,,200,/' mon.csv > tue.csv
    settle="tmp/main --chain chain.csv --tick 1"
    $settle --trades tue.csv --board tue > /dev/null   # 2027-01 is final at 200
    mkdir mon; ln -s mon today
    $settle --trades mon.csv --board today > /dev/null &
    until grep -qs 2027-03 mon/prices.csv; do :; done
    ln -sfn tue today; wait $!; echo $?
    sed -n 2p tue/prices.csv; wc -l mon/prices.csv

- Right: tue keeps its prices, and the run either finishes mon or exits with 3. SPEC.md has each
  month published at most once, and rule 5 of NOTES.md says that a price never changes once seen.
- Seen, 10 times of 10: exit code 0. All 240 prices in tue are Monday's (2027-01 is at 100), in the
  ledger too, so Tuesday's are lost and its own trades are now disputed. mon has only a few months.
- It happens with no link too, 10 times of 10. Pause a run on `day` while it's publishing, as a
  clerk might on seeing that it has the wrong trades. Then `mv day old`, settle the right trades
  onto `day`, and let the first run go on. It replaces the second run's prices, and exits with 0.

**2. Minor: a skipped row with two mistakes is reported for the wrong one.** With
`--window 14:59:30-15:00:00 --lots 1`, the row `2027-03,,-1,0,09:00:00` should get `quantity must be
at least 1`, as it does inside the window. NOTES.md has a price at zero or below reported "only if
it has no other mistake that's checked", and `--lots` checks that quantity. It gets `a trade with no
against needs a price above zero`. The line and the exit code are right.

### For the owner to decide
README.md or NOTES.md allows each of these. Each was seen to fix a wrong price for good, with exit
code 0.
- **A `backup` column headed `Backup` is ignored as an extra one.** With `--previous`, a month then
  settled at 102.00 from the previous spread, though today's against its backup gave 109.00. Of
  these cases, it's the one that README.md doesn't warn of.
- **A mistyped window, or trades cut short without `--lots`,** made a spread of -1 look untraded, so
  its month took the previous spread and settled at 120 for 101. Running again with the right window
  says `already published` and exits with 0, so that doesn't show the mistake either.
- **A chain cut off after `2027-06,`** made that a front month, at 90.00 for 101.00, even with
  `--lots`.
- **A positive spread with its `against` left empty** was averaged into the front month: one lot at
  6.75 took it from 100.00 to 53.50.
- **A row given twice** counts twice, unless `--lots` catches it.
- **`--previous` from another day or contract** is used without a word.
- **With the ledger removed and the board's last row cut off,** that month was published again, at
  105 after 101.

## 2027-01-07, second review, at 8ba893f
The code hasn't changed since the review above, so its two bugs stand. Tried on the built program:
- 1,055 runs with one system call failing, or a signal sent at it, on new and part-filled boards.
  The board was sound each time, and the next run finished it. Also a sync that took 65 s, writes
  failing under 1 to 6,000 workers, few file descriptors, and a closed or full standard output.
- 32,000 small trades files, most with a few characters added, dropped or cut off, against a
  separate reader. Prices, exit codes and the lines of bad rows matched. The half that had no
  `--window` gave the same output and board as a build from before that option.
- Repeated and empty options, odd months and tick sizes, headers that nearly match, damaged
  `--previous` files, slow pipes, odd folder names, and a folder replaced while a run awaits its
  lock.
- Twenty million trades in 4.2 GB (14 s), 16,384 columns (1 s), and 6,000 months from `--previous`
  (28 s).

I found one minor bug, which doesn't affect any price.

### Bug
**Minor: a board whose path ends in `/.` can't be used.** With README.md's chain and trades:

    mkdir day
    tmp/main --chain chain.csv --trades trades.csv --tick 0.25 --board day/.

- Right: it publishes the three months in `day` and exits with 0, as it does for `day/`, `day/./`
  and, from inside it, `.`. They all name the same folder. A script gives such a path if it passes
  `"$root/$folder"` and the folder is `.`.
- Seen: nothing is published, and it exits with 3, which invites running again, though that never
  helps. The message doesn't name the path: `the board may be incomplete: "(an invalid path, such as
  one with a name that's empty, . or .., or contains a slash)": the path or the operation is
  invalid`. `./.` and `"$PWD/."` fail too.

### For the owner to decide
These aren't in the list above. Each of the first five was seen to fix a wrong price for good.
- **`--trades` given twice uses only the last file,** with exit code 0. With 90 lots at 100 in the
  first and 10 at 110 in the second, the month settled at 110, where both together give 101. The
  other options that I repeated take the last value too. Neither README.md nor NOTES.md says so.
- **A run that disputes the board still adds to it.** Monday's board had 2027-03 at 100, and lacked
  a second front month. Tuesday's trades, run on it by mistake, disputed 2027-03 and published
  Tuesday's 201 for the other month. The exit code is 1, but by then the price is final.
- **A price that no member has seen can't be corrected.** A run with the wrong trades saved 110 to
  the ledger, failed to save prices.csv and exited with 3, leaving members an empty board. A run
  with the right trades then put 110 on the board, and reported it as disputed.
- **Ditto marks in an extra column hide trades.** If two rows each have a lone `"` as their last
  cell, CSV makes one cell of all that's between them. Trades at 100, 100 and 130 settled at 100 for
  110, with exit code 0. `--lots` catches it.
- **A `--previous` file that has lost its last rows can change the source.** It had lost the
  anchor's row, so a month took the backup's previous spread, and settled at 102 for 111, with exit
  code 0.
- **Another contract's months join a board** with exit code 0, if the tick size is the same and they
  have no month in common.
- **Anyone who can open the folder can hold up the settlement,** and members have to read from it.
  `flock -s day sleep 20` kept a run waiting for all 20 s. It says that it's waiting, but has no
  limit.
- **Making prices.csv private doesn't hide the prices.** After `chmod 600` and another run, the
  ledger was still readable by all.
- **A column added to prices.csv is erased without a word,** even by a run that publishes nothing.
