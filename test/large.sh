#!/bin/sh
# Follows 2,000 figures through a sheet of 50,000 rows that's reversed and corrected.
set -eu

# Prints the rows. Every tenth container gains $1 kilograms.
rows() {
  awk -v gain="$1" 'BEGIN {
    for (i = 1; i <= 50000; i++) print i "," (5000 + i * 37 % 200 * 100 + (i % 10 ? 0 : gain)) "," i % 21
  }'
}

header='Container,Net (kg),Wet'
{ echo "$header"; rows 0; } > tally.csv
rows 0 | awk -F, 'NR <= 1000 {
  printf "Container %d gave %.1f t, with %d wet bags.\n\n", $1, $2 / 1000, $3
}' > report.md
[ "$("$PROGRAM" check report.md tally.csv)" = '2,000 figures: 2,000 ok.' ]

{ echo "$header"; rows 49 | tac; } > tally.csv
[ "$("$PROGRAM" check report.md tally.csv)" = '2,000 figures: 2,000 ok.' ]

{ echo "$header"; rows 50; } > tally.csv
[ "$("$PROGRAM" check report.md tally.csv | tail -n 1)" = '2,000 figures: 1,900 ok, 100 stale.' ]

# Each container has a section, and the sheet ends with its sum. Every weight is then corrected, and
# every sentence reworded and mistyped in one save.
sections() {
  rows 0 | awk -F, -v verb="$1" -v slip="$2" 'NR <= 1000 {
    printf "## Container %d\n\nIt %s %.1f t, with %d wet bags.\n\n", $1, verb, $2 / 1000 + slip, $3
  }'
}

foot=$(rows 0 | awk -F, '{ net += $2 } END { printf ",%d,", net }')
{ echo "$header"; rows 0; echo "$foot"; } > tally.csv
sections gave 0 > sections.md
[ "$("$PROGRAM" check sections.md tally.csv)" = '2,000 figures: 2,000 ok.' ]

{ echo "$header"; rows 0 | awk -F, -v OFS=, '{ $2 += 300; print }'; echo "$foot"; } > tally.csv
sections 'finally gave' 100 > sections.md
[ "$("$PROGRAM" check sections.md tally.csv | tail -n 1)" = '2,000 figures: 1,000 ok, 1,000 stale.' ]
