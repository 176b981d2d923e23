#!/bin/sh
# Tests the output and exit codes of the built program, $PROGRAM. It runs in an empty folder.
set -eu

# Settles the day, saves what's printed in the files out and err, and checks the exit code.
expect_exit() {
  code=0
  "$PROGRAM" --chain chain.csv --trades trades.csv --tick 0.25 --board day > out 2> err || code=$?
  [ "$code" = "$1" ] || { echo "expected exit code $1, but got $code: $(cat err)"; exit 1; }
}

printf 'month,anchor\n2027-03,\n2027-06,2027-03\n' > chain.csv
expect_exit 2
grep -qF 'trades.csv: no such file or folder' err
[ ! -e day ]

printf 'month,against,price,quantity\n2027-03,,100,1\n' > trades.csv
expect_exit 1
grep -qxF '2027-06 REFUSED: no spread traded against 2027-03' out

echo '2027-03,2027-06,-1.25,1' >> trades.csv
expect_exit 0
diff - day/prices.csv <<'END'
month,price,ticks,anchor,spread_ticks,note
2027-03,100.00,400,,,own trades
2027-06,101.25,405,2027-03,-5,spread 2027-03/2027-06
END

# The limits in package.stet have to follow a path that ends in /. too, even to a new folder.
for board in new/. ./. "$PWD/full/."; do
  "$PROGRAM" --chain chain.csv --trades trades.csv --tick 0.25 --board "$board" > out
  cmp day/prices.csv "$board/prices.csv"
done
