#!/bin/sh
# Settles 240 chained months from all four sources and a million trades, with any number of workers.
set -eu
. "$(dirname "$0")/helpers.sh"

# Month n's anchor is n - 1 and its backup is n - 2. The sources take turns, and a month that trades
# has later sources too. A month that needs source 4 has an anchor that the earlier board lacks.
awk_with_months '
function trade(n, against, ticks) {
  for (i = 0; i < 2800; i++) {
    print month(against) "," month(n) "," ticks - 1 ",3" > "trades.csv"
    print month(n) "," month(against) "," (-ticks - 1) ",3" > "trades.csv"
  }
}
BEGIN {
  header = "month,price,ticks,anchor,spread_ticks,note"
  print "month,anchor,backup\n" month(0) ",," > "chain.csv"
  print "month,against,price,quantity\n" month(0) ",,100,1" > "trades.csv"
  print header "\n" month(0) ",50,50,,,own trades" > "previous.csv"
  print header "\n" month(0) ",100,100,,,own trades" > "expected"
  price[0] = 100

  for (n = 1; n < 240; n++) {
    source = substr("3124", n % 4 + 1, 1) + 0
    print month(n) "," month(n - 1) "," (n > 1 ? month(n - 2) : "") > "chain.csv"
    if (source != 2) print month(n) "," 50 + 7 * n "," 50 + 7 * n ",,,own trades" > "previous.csv"

    if (source == 1) trade(n, n - 1, -2)
    if (source <= 2 && n > 1) trade(n, n - 2, -5)
    against = source % 2 == 1 ? n - 1 : n - 2
    spread = source == 1 ? -2 : source == 2 ? -5 : -7 * (n - against)
    price[n] = price[against] - spread
    printf "%s,%d,%d,%s,%d,%sspread %s/%s\n", month(n), price[n], price[n], month(against), spread,
      (source > 2 ? "previous " : ""), month(against), month(n) > "expected"
  }
}'

for workers in 1 4 64; do
  "$PROGRAM" --chain chain.csv --trades trades.csv --tick 1 --board "day.$workers" \
    --previous previous.csv --workers "$workers" > "report.$workers"
  sort -n "day.$workers/prices.csv" | cmp expected -
  cmp report.1 "report.$workers"
done

# The next day, only the front month trades, and every other keeps its price by a previous spread.
head -n 2 trades.csv > quiet.csv
"$PROGRAM" --chain chain.csv --trades quiet.csv --tick 1 --board next --previous day.4/prices.csv > report
cut -d, -f1-3 expected > prices
sort -n next/prices.csv | cut -d, -f1-3 | cmp prices -
[ "$(grep -c 'from previous spread' report)" = 239 ]
