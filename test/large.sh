#!/bin/sh
# Runs each command of the built program, $PROGRAM, on catalogs that are larger than real ones.
set -eu

expect_equal() {
  [ "$2" = "$3" ] || { echo "$1: expected $3, but got $2"; exit 1; }
}

# 2,000 parts have each been replaced five times, and have a kit for later serials.
awk 'BEGIN {
  for (f = 0; f < 2000; f++) {
    for (i = 0; i < 5; i++) print "replace F" f "-" i " -> F" f "-" i + 1
    print "replace F" f "-2 -> K" f " for " f + 1 ".."
    print "kit K" f " = M" f " + 4 x SCREW"
    print "stock M" f " 1"
  }
  print "stock SCREW 4"
}' > families
expect_equal "picks" "$("$PROGRAM" show families | grep -c 'Pick 4 x SCREW')" 6000
expect_equal "save" "$("$PROGRAM" save families --out cards)" "saved 10,000 cards"
expect_equal "files" "$(ls cards | grep -c '\.svg$')" 10000

awk 'BEGIN { for (i = 0; i < 10000; i++) print "replace P" i " -> P" i + 1; print "stock P10000 1" }' > chain
expect_equal "a long chain" "$("$PROGRAM" draw chain P0 | grep -c 'Pick 1 × P10000<')" 1

awk 'BEGIN {
  printf "kit K = P0"
  for (i = 1; i < 10000; i++) printf " + P" i
  print "\nstock SCREW 30000"
  for (i = 0; i < 10000; i++) print "replace P" i " -> 3 x SCREW"
}' > wide
expect_equal "a wide kit" "$("$PROGRAM" draw wide K | grep -c 'Pick 30000 × SCREW<')" 1

awk 'BEGIN { for (i = 0; i < 2000; i++) print "replace A -> P" i " for " i }' > ranges
expect_equal "many ranges" "$("$PROGRAM" show ranges A | grep -c '^Serial')" 2001
