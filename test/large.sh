#!/bin/sh
# Runs each command of the built program, $PROGRAM, on catalogs that are larger than real ones.
set -eu
. "$(dirname "$0")/helpers.sh"

# 2,000 parts have each been replaced five times, and have a kit for later serials.
awk 'BEGIN {
  for (f = 0; f < 2000; f++) {
    for (i = 0; i < 5; i++) print "replace F" f "-" i " -> F" f "-" i + 1
    print "replace F" f "-2 -> K" f " for " f + 1 ".."
    print "kit K" f " = M" f " + 4 x SCREW"
    print "stock M" f " 1"
  }
  print "stock SCREW 4"
}' > families
expect_equal "picks" "$("$PROGRAM" show families | grep -c 'Pick 4 x SCREW')" 6000
expect_equal "save" "$("$PROGRAM" save families --out cards)" "saved 10,000 cards"
expect_equal "files" "$(ls cards | grep -c '\.svg$')" 10000

awk 'BEGIN { for (i = 0; i < 10000; i++) print "replace P" i " -> P" i + 1; print "stock P10000 1" }' > chain
expect_equal "a long chain" "$("$PROGRAM" draw chain P0 | grep -c 'Pick 1 × P10000<')" 1

awk 'BEGIN {
  printf "kit K = P0"
  for (i = 1; i < 10000; i++) printf " + P" i
  print "\nstock SCREW 30000"
  for (i = 0; i < 10000; i++) print "replace P" i " -> 3 x SCREW"
}' > wide
expect_equal "a wide kit" "$("$PROGRAM" draw wide K | grep -c 'Pick 30000 × SCREW<')" 1

awk 'BEGIN { for (i = 0; i < 2000; i++) print "replace A -> P" i " for " i }' > ranges
expect_equal "many ranges" "$("$PROGRAM" show ranges A | grep -c '^Serial')" 2001

# 10,000 forks each share millions of pieces, and all of their lines take clips from one bin.
awk 'BEGIN {
  printf "kit K = 3000000 x P0"
  for (i = 1; i < 10000; i++) printf " + 3000000 x P" i
  print "\nstock CLIP 30000000000"
  for (i = 0; i < 10000; i++) {
    print "replace P" i " -> Q" i " + CLIP\nstock Q" i " 2000000"
    print "replace P" i " -> R" i " + CLIP\nstock R" i " 2000000"
  }
}' > shares
expect_equal "many shares" "$("$PROGRAM" show shares K | grep -c 'Pick 1000000 x R')" 10000

# Each of 5,000 forks covers a million, and passes the rest down.
awk 'BEGIN {
  print "kit K = 5000000000 x P0"
  for (i = 0; i < 5000; i++) print "replace P" i " -> P" i + 1 "\nreplace P" i " -> S" i "\nstock S" i " 1000000"
}' > nested
expect_equal "nested shares" "$("$PROGRAM" draw nested K | grep -o 'Pick 1000000 × S' | wc -l)" 5000

# 160 models each replace all the others, and every branch from the one in stock is a dead end.
awk 'BEGIN {
  print "stock P0 3\nstock ADAPTER 500"
  for (a = 0; a < 160; a++) for (b = 0; b < 160; b++) if (a != b) print "replace P" a " -> P" b " + ADAPTER"
}' > family
expect_equal "a large loop" "$("$PROGRAM" show family P0 | grep -c '^ *[*o] ')" 1

expect_equal "a job with a long chain" "$("$PROGRAM" job chain P0:3 -s 1 -o job.svg | grep Order)" "  Order 2 x P10000"
expect_equal "a job with a wide kit" "$("$PROGRAM" job wide K P7 -s 1 | grep Order)" "  Order 3 x SCREW"
expect_equal "a job with many ranges" "$("$PROGRAM" job ranges A -s 500..999 -o job.svg | grep -c '^Job')" 500

# Twenty pumps each have three ways to be replaced, which compete for screws, clamps, feet and knobs.
# Each job takes well under a second. The limit leaves room for a slow machine.
for scale in 1 1000003; do
  for clamps in 10 20 30 40 50 60 500; do
    awk -v scale=$scale -v clamps=$clamps 'BEGIN {
      for (i = 0; i < 20; i++) {
        print "replace P" i " -> K" i
        print "replace P" i " -> W" i " + " 1 + i * 5 % 6 " x CLAMP"
        print "replace P" i " -> U" i " + KNOB + " 1 + i % 5 " x SCREW"
        print "kit K" i " = D" i " + 2 x H" i " + " 1 + i % 7 % 3 " x M" i
        print "kit M" i " = FOOT + " 1 + i % 4 " x SCREW"
        print "replace H" i " -> G" i " + 2 x CLAMP"
        print "stock H" i, scale "\nstock W" i, i % 4 * 2 * scale
        print "stock D" i, 9 * scale "\nstock G" i, 9 * scale "\nstock U" i, 9 * scale
        print "P" i ":" (1 + i % 3) * scale > "parts"
      }
      print "stock SCREW", 100 * scale "\nstock CLAMP", clamps * scale
      print "stock KNOB", 16 * scale "\nstock FOOT", 30 * scale
    }' > pumps
    timeout 5 "$PROGRAM" job pumps $(cat parts) -s 1 > planned
    expect_equal "a job of 20 parts" "$(grep -c '^  \* ' planned)" 20
    [ $clamps != 10 ] || grep -q Order planned
  done
  expect_equal "orders with ample clamps" "$(grep -c Order planned)" 0
done
