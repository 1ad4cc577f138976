#!/bin/sh
# Runs the built program, $PROGRAM, on many lots, on a long specification and on huge numbers.
set -eu
. "$(dirname "$0")/helpers.sh"

printf 'test,limit,rounding\nWater,NMT 15.0 %%,half up\nLead,NMT 2 ppm,half even\n' > spec.csv
awk 'BEGIN {
  for (lot = 0; lot < 30000; lot++) {
    print "Lot,L" lot
    print "Water," (lot % 3 == 0 ? "15.05" : "15.049") ",%"
    if (lot % 3 != 1) print "Lead,less than 0.0001 percent"
  }
}' > lots.csv
expect_exit 1 "$PROGRAM" --spec spec.csv lots.csv
expect_last_line '30,000 lots: 10,000 PASS, 10,000 HOLD, 10,000 FAIL'

awk 'BEGIN { print "test,limit,rounding"; for (n = 0; n < 20000; n++) print "T" n ",NMT 1.0 %,none" }' > long.csv
awk 'BEGIN { print "Lot,A"; for (n = 0; n < 20000; n++) print "T" n ",0.5 %" }' > results.csv
expect_exit 0 "$PROGRAM" --spec long.csv results.csv

# The 5,000 digits of this result are just under the tie.
awk 'BEGIN { printf "Lot,A\nLead,1e-999 ppm\nWater,15.04"; for (n = 0; n < 4996; n++) printf "9"; print " %" }' > digits.csv
expect_exit 0 "$PROGRAM" --spec spec.csv digits.csv
expect_text out 'rounds to 15.0 %'

# One long result doesn't make every row of the report as long.
awk 'BEGIN {
  printf "Lot,A\nLead,"; for (n = 0; n < 10000; n++) printf "x"; print ""
  for (n = 0; n < 2500; n++) print "Lead,1 ppm"
}' > wide.csv
expect_exit 3 "$PROGRAM" --spec spec.csv wide.csv
test "$(wc -c < out)" -lt 1000000

# Every line has the supplier's own limit.
awk 'BEGIN {
  print "Test,Min,Max,Result,Unit"
  for (lot = 0; lot < 30000; lot++) {
    print "Lot,L" lot
    print "Water," (lot % 3 == 0 ? "16.0,17.0" : "-,15.0") ",Complies,%"
    print "Lead,,1," (lot % 3 == 1 ? "1.5" : "1.49") ",ppm"
  }
}' > limits.csv
expect_exit 1 "$PROGRAM" --spec spec.csv --supplier-limits limits.csv
expect_last_line '30,000 lots: 10,000 PASS, 10,000 HOLD, 10,000 FAIL'

# Their edge has 5,000 digits, and all that rounds to it is just under the tie.
awk 'BEGIN {
  printf "Lot,A\nTest,Limit,Result\nLead,1e-999 to 1e999,1 ppm\nWater,15.04"
  for (n = 0; n < 4996; n++) printf "9"
  print " % max,Complies"
}' > edges.csv
expect_exit 0 "$PROGRAM" --spec spec.csv --supplier-limits edges.csv

# Every line is below a limit of the method, and the last lot's figures have 5,000 digits.
awk 'BEGIN {
  print "Test,Result,Unit,LOD,LOQ"
  for (lot = 0; lot < 30000; lot++) {
    print "Lot,L" lot
    print "Water,BDL,%," (lot % 3 == 0 ? "" : "0.1")
    print "Lead,<LOQ (1e-999),ppm,0.5," (lot % 3 == 1 ? "2.6" : "2.5")
  }
  figure = "15.04"
  for (n = 0; n < 4996; n++) figure = figure "9"
  print "Lot,Last\nLead,BLQ (1 ppm)\nWater,<LOQ (" figure "),%," figure "," figure
}' > below.csv
expect_exit 3 "$PROGRAM" --spec spec.csv below.csv
expect_last_line '30,001 lots: 10,001 PASS, 20,000 HOLD, 0 FAIL'

# Six lots of every seven are held: for a stray cell, a rejection, or "<LOQ" with no low LOQ.
awk 'BEGIN {
  print "Test,Method,Result,Unit,LOQ,LOD,Status"
  fault[0] = "Lead,ICP, USP 233,1,ppm,,,"
  fault[1] = "Lead,ICP,000,ppm"
  fault[2] = "Lead,ICP,1,ppm,,,Non-compliant*"
  fault[3] = "Lead,ICP,1,ppm\nLead*,50 ppm"
  fault[4] = "Lead,ICP,<LOQ,ppm,,1"
  fault[5] = "Lead,ICP,<LOQ,ppm,3,1"
  fault[6] = "Lead,ICP,<LOQ,ppm,2,1\nOdor,Smell,Typical of starch"
  for (lot = 0; lot < 35000; lot++) print "Lot,L" lot "\nWater,KF,12.0,%\n" fault[lot % 7]
}' > faults.csv
expect_exit 3 "$PROGRAM" --spec spec.csv faults.csv
expect_last_line '35,000 lots: 5,000 PASS, 30,000 HOLD, 0 FAIL'

# Very wide headings don't slow the short lines under them, and later ones are read to their end.
awk 'BEGIN {
  printf "Lot,A\nTest,Result"; for (n = 0; n < 100000; n++) printf ",Note"; print ""
  for (n = 0; n < 20000; n++) print "Lead,"
  printf "Metals"; for (n = 0; n < 100000; n++) printf ",Note"; print ",Observed"
}' > headings.csv
expect_exit 2 "$PROGRAM" --spec spec.csv headings.csv
expect_text err 'headings.csv:20003: the headings must'
