# Reviews

## 2027-01-07, at 760392b
Tried on the built program:
- 6,300 runs against a separate model, three to a board, with changing windows, chains, backups,
  `--previous`, `--lots` and workers. The files had shuffled columns, CR LF, byte-order marks, blank
  rows and cells of several lines. Every price, source, outcome and exit code matched.
- The window's edges, malformed times and options, odd numbers and headers in and out of the window,
  the largest prices and quantities, pipes, and the board as its own input.
- Six runs at once, 25 kills, prices.csv cut at every byte, links, and a folder replaced in use.
- Five million trades with a million blank rows (2 s), and 6,000 months with 6,000 workers (23 s).

### Bugs
**1. If the board's path comes to name another board during a run, that board's final prices are
overwritten, with exit code 0.** It needs the change to fall while the run is publishing, which is
about 0.2 s for 240 months unless the run is paused or the disk is slow.

    awk 'function m(n) { return sprintf("%d-%02d", 2027 + int(n / 12), n % 12 + 1) } BEGIN {
      print "month,anchor\n" m(0) "," > "chain.csv"
      print "month,against,price,quantity\n" m(0) ",,100,1" > "mon.csv"
      for (n = 1; n < 240; n++) {
        print m(n) "," m(n - 1) > "chain.csv"
        print m(n - 1) "," m(n) ",-1,1" > "mon.csv"
      }
    }'
    sed 's/,,100,/,,200,/' mon.csv > tue.csv
    settle="tmp/main --chain chain.csv --tick 1"
    $settle --trades tue.csv --board tue > /dev/null   # 2027-01 is final at 200
    mkdir mon; ln -s mon today
    $settle --trades mon.csv --board today > /dev/null &
    until grep -qs 2027-03 mon/prices.csv; do :; done
    ln -sfn tue today; wait $!; echo $?
    sed -n 2p tue/prices.csv; wc -l mon/prices.csv

- Right: tue keeps its prices, and the run either finishes mon or exits with 3. SPEC.md has each
  month published at most once, and rule 5 of NOTES.md says that a price never changes once seen.
- Seen, 10 times of 10: exit code 0. All 240 prices in tue are Monday's (2027-01 is at 100), in the
  ledger too, so Tuesday's are lost and its own trades are now disputed. mon has only a few months.
- It happens with no link too, 10 times of 10. Pause a run on `day` while it's publishing, as a
  clerk might on seeing that it has the wrong trades. Then `mv day old`, settle the right trades
  onto `day`, and let the first run go on. It replaces the second run's prices, and exits with 0.

**2. Minor: a skipped row with two mistakes is reported for the wrong one.** With
`--window 14:59:30-15:00:00 --lots 1`, the row `2027-03,,-1,0,09:00:00` should get `quantity must be
at least 1`, as it does inside the window. NOTES.md has a price at zero or below reported "only if
it has no other mistake that's checked", and `--lots` checks that quantity. It gets `a trade with no
against needs a price above zero`. The line and the exit code are right.

### For the owner to decide
README.md or NOTES.md allows each of these. Each was seen to fix a wrong price for good, with exit
code 0.
- **A `backup` column headed `Backup` is ignored as an extra one.** With `--previous`, a month then
  settled at 102.00 from the previous spread, though today's against its backup gave 109.00. Of
  these cases, it's the one that README.md doesn't warn of.
- **A mistyped window, or trades cut short without `--lots`,** made a spread of -1 look untraded, so
  its month took the previous spread and settled at 120 for 101. Running again with the right window
  says `already published` and exits with 0, so that doesn't show the mistake either.
- **A chain cut off after `2027-06,`** made that a front month, at 90.00 for 101.00, even with
  `--lots`.
- **A positive spread with its `against` left empty** was averaged into the front month: one lot at
  6.75 took it from 100.00 to 53.50.
- **A row given twice** counts twice, unless `--lots` catches it.
- **`--previous` from another day or contract** is used without a word.
- **With the ledger removed and the board's last row cut off,** that month was published again, at
  105 after 101.
