#!/bin/sh
# Pauses a real run while it's publishing, and gives its board's name to another day's board.
set -eu
. "$(dirname "$0")/helpers.sh"

# There are enough months for the pause to come well before the run's end.
awk_with_months '
BEGIN {
  print "month,anchor\n" month(0) "," > "chain.csv"
  print "month,against,price,quantity\n" month(0) ",,100,1" > "monday.csv"
  for (n = 1; n < 600; n++) {
    print month(n) "," month(n - 1) > "chain.csv"
    print month(n - 1) "," month(n) ",-1,1" > "monday.csv"
  }
}'
sed 's/,,100,/,,200,/' monday.csv > tuesday.csv

settle() { "$PROGRAM" --chain chain.csv --tick 1 --trades "$1.csv" --board "$2" > /dev/null; }
settle monday monday.expected
settle tuesday tuesday.expected

# Runs Monday's trades on $1. Meanwhile the command $2 leaves that board at $3, and Tuesday's trades
# are settled on $1.
check_move() {
  "$PROGRAM" --chain chain.csv --tick 1 --trades monday.csv --board "$1" > /dev/null &
  pid=$!
  trap 'kill -KILL "$pid" 2> /dev/null' EXIT
  until grep -qs 2027-03 "$1/prices.csv"; do kill -0 "$pid"; done
  kill -STOP "$pid"
  eval "$2"
  settle tuesday "$1"
  kill -CONT "$pid"
  wait "$pid"
  trap - EXIT

  diff -qr tuesday.expected "$1/"
  diff -qr monday.expected "$3"
}

check_move day 'mv day old' old

mkdir first second
ln -s first today
check_move today 'ln -sfn second today' first

# Here the link is repointed to an empty board while the run is still waiting for its trades.
mkdir early empty
ln -sfn early today
mkfifo slow.csv
settle slow today &
{ ln -sfn empty today; cat monday.csv; } > slow.csv
wait "$!"
diff -qr monday.expected early
rmdir empty
