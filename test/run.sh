#!/bin/sh
# Tests the output and exit codes of the built program, $PROGRAM. It runs in an empty folder.
set -eu

# Runs a command, saves what it prints in the files out and err, and checks its exit code.
expect_exit() {
  expected_code=$1
  shift
  code=0
  "$@" > out 2> err || code=$?
  if [ "$code" != "$expected_code" ]; then
    echo "$*: expected exit code $expected_code, but got $code: $(cat err)"
    exit 1
  fi
}

expect_text() {
  grep -qF -- "$2" "$1" || { echo "expected '$2' in $1, but got: $(cat "$1")"; exit 1; }
}

printf 'test,limit,rounding\nLead,NMT 2 ppm,half up\n' > spec.csv
printf 'Lot,A\r\nLead,< 1 ppm\r\n' > good.csv
printf 'Lot,B\nLead,3 ppm\n' > bad.csv
printf 'Lot,C\n' > short.csv

expect_exit 0 "$PROGRAM" --spec spec.csv good.csv
expect_text out 'Lot A: PASS'

expect_exit 1 "$PROGRAM" --spec spec.csv - < bad.csv
expect_text out 'Lot B: FAIL'

expect_exit 3 "$PROGRAM" --spec spec.csv good.csv short.csv
expect_text out 'Lot C: HOLD'

expect_exit 2 "$PROGRAM" --spec spec.csv missing.csv
expect_text err 'no such file or folder'

expect_exit 0 "$PROGRAM" --help
expect_text out usage
