#!/bin/sh
# Follows 1,000 totals through a sheet of 50,000 rows with a title and 10,000 subtotals, as it's
# emptied, renamed and exported again.
set -eu

# Every tenth lot's first row gains $1 bags, and its subtotal gains $2.
tally() {
  printf 'Vessel:,MV Star,Port:,Lagos\nLot,Bags,Wet\n'
  awk -v gain="$1" -v added="$2" 'BEGIN {
    for (lot = 1; lot <= 10000; lot++) {
      for (i = 0; i < 4; i++)
        printf "%s,%d,1\n", i ? "" : "B" lot, 1001 + lot + 2 * i + (i || lot % 10 ? 0 : gain)
      printf ",%d,4\n", 4016 + 4 * lot + (lot % 10 ? 0 : added)
    }
  }'
}

expect_summary() {
  found=$("$PROGRAM" check report.md sheets | tail -n 1)
  [ "$found" = "1,000 figures: $1." ] || { echo "expected '$1', but got: $found"; exit 1; }
}

mkdir sheets
seq 1000 | awk '{ printf "Lot B%d gave %d bags.\n\n", $1, 4016 + 4 * $1 }' > report.md
tally 0 0 > sheets/tally.csv
expect_summary '1,000 ok'

: > sheets/tally.csv
expect_summary '1,000 source vanished'
tally 0 0 > sheets/tally.csv
expect_summary '1,000 ok'

mv sheets/tally.csv sheets/tally-old.csv
expect_summary '1,000 ok'
tally 70 30 > sheets/tally.csv
expect_summary '900 ok, 100 stale'
"$PROGRAM" check report.md sheets | grep -qF '4056 should be 4126'
