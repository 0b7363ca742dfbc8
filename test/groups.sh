#!/bin/sh
# Follows 2,000 totals by date, shift, hold and B/L through a sheet of 50,000 rows.
set -eu

# Prints the rows. Those of hold 1 gain $1 sound bags.
rows() {
  awk -v gain="$1" 'BEGIN {
    for (i = 0; i < 50000; i++) {
      day = int(i / 200); hold = 1 + i % 5
      printf "%02d/%02d/2027,%s,%d,BL-%d,%d,%d,%d\n", 1 + day % 25, 1 + day / 25,
        i % 2 ? "Night" : "Day", hold, 1000 + i % 499, 100 + i * 37 % 4001 + (hold == 1 ? gain : 0),
        i % 23, 5000 + i * 91 % 7919
    }
  }'
}

# There are 1,000 figures for a hold's day, 499 for a B/L, 250 for a day and 251 for a B/L's shift.
report() {
  rows 0 | awk -F, -v verb="$1" '
    BEGIN { split("January February March April May June July August September October", month, " ") }
    {
      split($1, date, "/"); day = "On " date[1] + 0 " " month[date[2] + 0]
      if ($3 < 5) sum[day " hold " $3 " " verb " %d sound bags."] += $5
      sum[day " we " verb " %d kg."] += $7
      sum[$4 " " verb " %d wet bags."] += $6
      if ($2 == "Night" && $4 <= "BL-1250") sum["By night " $4 " " verb " %d kg."] += $7
    }
    END { for (text in sum) printf text "\n", sum[text] }' | sort | sed G
}

header='Date,Shift,Hold,B/L,Sound,Wet,Net (kg)'
{ echo "$header"; rows 0; } > shifts.csv
report gave > shifts.md
[ "$("$PROGRAM" check shifts.md shifts.csv --all | grep -c '(total of .* for ')" = 2000 ]

{ echo "$header"; rows 0 | tac; } > shifts.csv
[ "$("$PROGRAM" check shifts.md shifts.csv)" = '2,000 figures: 2,000 ok.' ]

{ echo "$header"; rows 1; } > shifts.csv
[ "$("$PROGRAM" check shifts.md shifts.csv | tail -n 1)" = '2,000 figures: 1,750 ok, 250 stale.' ]

report yielded > shifts.md
[ "$("$PROGRAM" check shifts.md shifts.csv | tail -n 1)" = '2,000 figures: 1,750 ok, 250 stale.' ]

# Blanks each date, shift and hold that a row begins with, while it's the one above.
merge() {
  awk -F, -v OFS=, '{
    split($0, typed); for (i = 1; i <= 3 && $i == above[i]; i++) $i = ""
    for (i = 1; i <= 3; i++) above[i] = typed[i]
    print
  }'
}

# The rows are sorted, merged and given a total with no label, and then typed out again.
foot=$(rows 0 | awk -F, '{ sound += $5 } END { printf ",,,,%d,,", sound }')
{ echo "$header"; rows 0 | sort | merge; echo "$foot"; } > shifts.csv
[ "$("$PROGRAM" check shifts.md shifts.csv)" = '2,000 figures: 2,000 ok.' ]

{ echo "$header"; rows 1 | sort | merge; echo "$foot"; } > shifts.csv
"$PROGRAM" check shifts.md shifts.csv --all > merged.txt || [ $? = 1 ]
[ "$(tail -n 1 merged.txt)" = '2,000 figures: 1,750 ok, 250 stale.' ]

{ echo "$header"; rows 1 | sort; echo "$foot"; } > shifts.csv
"$PROGRAM" check shifts.md shifts.csv --all | cmp - merged.txt
