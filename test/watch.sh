#!/bin/sh
# Saves files under a real watcher, in the ways that real programs do.
set -eu

# Waits until the watcher's last listing has this text.
await() {
  for _ in $(seq 300); do
    if tac out | sed '/^-----/q' | grep -qF -- "$1"; then return; fi
    sleep 0.1
  done
  echo "expected '$1', but got: $(cat out)"
  exit 1
}

tally() { printf 'Hold,Net (kg)\n2,8200\n1,%s\n' "$1"; }

mkdir sheets elsewhere
printf 'Hold 1 gave 12.4 t.\n' > elsewhere/report.md
ln -s elsewhere/report.md report.md
tally 12437 > sheets/a.csv
: > out
timeout 120 "$PROGRAM" watch report.md sheets > out 2>&1 &
watcher=$!
trap 'kill $watcher 2> /dev/null' EXIT
await '1 figure: 1 ok.'

# A new file is renamed over the old one.
tally 13000 > sheets/.draft
mv sheets/.draft sheets/a.csv
await 'should be 13.0 t'

# A file is written in place, with a pause halfway.
{ printf 'Hold,Net (kg)\n'; sleep 0.4; printf '1,14000\n2,8200\n'; } > sheets/a.csv
await 'should be 14.0 t'
if grep vanished out; then exit 1; fi

# A spreadsheet arrives, which can't be read.
printf PK > sheets/damage.xlsx
await "damage.xlsx isn't read"

# The report is replaced at the far end of its link.
sed -i 's/12.4/14.0/' elsewhere/report.md
await '1 figure: 1 ok.'
[ "$(grep -c damage.xlsx out)" = 1 ]

# The whole folder goes, and another takes its place.
rm -r sheets
await '1 source vanished'
mkdir sheets
tally 15000 > sheets/a.csv
await 'should be 15.0 t'
[ "$(cat report.md)" = 'Hold 1 gave 14.0 t.' ]
