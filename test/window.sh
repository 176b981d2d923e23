#!/bin/sh
# Settles 240 chained months from a window on a million trades, and compares that with the file as
# a clerk would cut it down by hand.
set -eu
. "$(dirname "$0")/helpers.sh"

# The rows jump about the day, and prices rise with the time, so the window makes a difference.
awk_with_months '
BEGIN {
  print "month,anchor\n" month(0) "," > "chain.csv"
  for (n = 1; n < 240; n++) print month(n) "," month(n - 1) > "chain.csv"

  print "month,against,price,quantity,time" > "trades.csv"
  for (i = 0; i < 1000000; i++) {
    n = int(i / 7) % 240
    second = i * 7919 % 86400
    legs = n == 0 ? month(0) "," : month(n) "," month(n - 1)
    fraction = substr(".000000001", 1, i % 10 == 0 ? 0 : i % 10 + 1)
    printf "%s,%d,%d,%02d:%02d:%02d%s\n", legs, 1 + second, 1 + i % 13,
      second / 3600, second / 60 % 60, second % 60, fraction > "trades.csv"
  }
}'

settle() { "$PROGRAM" --chain chain.csv --tick 1 "$@"; }

awk -F, 'NR == 1 || $5 ~ /^14:/' trades.csv | cut -d, -f1-4 > by_hand.csv
settle --trades by_hand.csv --board by_hand > expected

lots=$(awk -F, 'NR > 1 { total += $4 } END { print total }' trades.csv)
settle --trades trades.csv --board day --window 14:00:00-15:00:00 --lots "$lots" > report
cmp expected report
cmp by_hand/prices.csv day/prices.csv

# The whole day's trades dispute every one of those prices.
code=0
settle --trades trades.csv --board day > report 2> err || code=$?
[ "$code" = 1 ]
[ "$(grep -c DISPUTED report)" = 240 ]
