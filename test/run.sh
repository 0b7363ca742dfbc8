#!/bin/sh
# Tests the output and exit codes of the built program, $PROGRAM. It runs in an empty folder.
set -eu

# Runs a command, saves what it prints in the file out, and checks its exit code.
expect_exit() {
  expected_code=$1
  shift
  code=0
  "$@" > out 2>&1 || code=$?
  if [ "$code" != "$expected_code" ]; then
    echo "$*: expected exit code $expected_code, but got $code: $(cat out)"
    exit 1
  fi
}

expect_text() {
  grep -qF -- "$1" out || { echo "expected '$1', but got: $(cat out)"; exit 1; }
}

mkdir job
printf 'Hold 1 gave 12.4 t.\n' > job/report.md
printf 'Hold,Net (kg)\n1,12437\n2,8200\n' > job/tally.csv
cp job/report.md original
expect_exit 0 "$PROGRAM" check job/report.md job/tally.csv

# The links go wherever the report's folder goes, and however the files are named.
mv job moved
printf 'Hold,Net (kg)\n2,8200\n1,12870\n' > moved/tally.csv
expect_exit 1 "$PROGRAM" check "$PWD/moved/report.md" moved
expect_text '12.4 t should be 12.9 t'

# Even a link that's planted where the links go doesn't get the report written to.
ln -sf report.md moved/report.md.links
expect_exit 2 "$PROGRAM" check moved/report.md moved
cmp original moved/report.md

mkfifo pipe.csv
expect_exit 2 "$PROGRAM" check original pipe.csv
expect_exit 2 "$PROGRAM" check original
expect_exit 0 "$PROGRAM" --help
expect_text usage
