#!/bin/sh
# Tests the output and exit codes of the built program, $PROGRAM. It runs in an empty folder.
set -eu
. "$(dirname "$0")/helpers.sh"

printf 'test,limit,rounding\nLead,NMT 2 ppm,half up\n' > spec.csv
printf 'Lot,A\r\nLead,< 1 ppm\r\n' > good.csv
printf 'Lot,B\nLead,3 ppm\n' > bad.csv
printf 'Lot,C\n' > short.csv

expect_exit 0 "$PROGRAM" --spec spec.csv good.csv
expect_text out 'Lot A: PASS'

expect_exit 1 "$PROGRAM" --spec spec.csv - < bad.csv
expect_text out 'Lot B: FAIL'

expect_exit 3 "$PROGRAM" --spec spec.csv good.csv short.csv
expect_text out 'Lot C: HOLD'

expect_exit 2 "$PROGRAM" --spec spec.csv missing.csv
expect_text err 'no such file or folder'

expect_exit 0 "$PROGRAM" --help
expect_text out usage
