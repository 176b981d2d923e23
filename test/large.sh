#!/bin/sh
# Three real runs settle 240 chained months from a million trades at once, while a member reads.
set -eu
. "$(dirname "$0")/helpers.sh"

awk_with_months '
BEGIN {
  print "month,anchor\n" month(0) "," > "chain.csv"
  print "month,price,ticks,anchor,spread_ticks,note\n" month(0) ",100.00,400,,,own trades" > "expected"
  for (n = 1; n < 240; n++) {
    print month(n) "," month(n - 1) > "chain.csv"
    printf "%s,%.2f,%d,%s,-2,spread %s/%s\n",
      month(n), 100 + n / 2, 400 + 2 * n, month(n - 1), month(n - 1), month(n) > "expected"
  }

  print "month,against,price,quantity" > "trades.csv"
  for (i = 0; i < 500000; i++) {
    n = i % 240
    if (n == 0) print month(0) ",,99.75,7\n" month(0) ",,100.25,7" > "trades.csv"
    else print month(n - 1) "," month(n) ",-0.25,3\n" month(n) "," month(n - 1) ",0.75,3" > "trades.csv"
  }
}'

# A copy that lacks only the last trade is refused.
lots=$(awk -F, 'NR > 1 { total += $4 } END { print total }' trades.csv)
sed '$d' trades.csv > short.csv
code=0
"$PROGRAM" --chain chain.csv --trades short.csv --tick 0.25 --board day --lots "$lots" 2> err || code=$?
[ "$code" = 2 ]
grep -qxF "settle: short.csv: its quantities total $((lots - 3)) lots, not $lots" err
[ ! -e day ]

pids=
for workers in 1 4 64; do
  "$PROGRAM" --chain chain.csv --trades trades.csv --tick 0.25 --board day --workers "$workers" \
    --lots "$lots" > "report.$workers" &
  pids="$pids $!"
done

# Whenever the member looks, the board is the first rows of the final one, and hasn't shrunk.
rows=0
for _ in $(seq 5000); do
  if [ -e day/prices.csv ]; then
    cat day/prices.csv > seen
    [ "$(wc -l < seen)" -ge "$rows" ]
    rows=$(wc -l < seen)
    head -n "$rows" expected | cmp - seen
    [ "$rows" -lt 241 ] || break
  else
    sleep 0.01
  fi
done

for pid in $pids; do wait "$pid"; done
cmp expected day/prices.csv
[ "$(cat report.* | grep -c '^[0-9-]* published')" = 240 ]
[ "$(cat report.* | grep -c '^[0-9-]* already published')" = 480 ]
