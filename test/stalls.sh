#!/bin/sh
# Runs the built program, $PROGRAM, on small catalogs whose branches compete for scarce stock.
# Each command has to answer within 10 seconds, and should take well under one.
set -eu
. "$(dirname "$0")/helpers.sh"

# Saves what the command prints in the file out.
answer() {
  timeout 10 "$PROGRAM" "$@" > out || { echo "no answer to $*, with"; grep '^stock' "$2"; exit 1; }
}

pieces_ordered() { awk '$1 == "Order" { sum += $2 } END { printf "%.0f", sum }' out; }

# Prints a stock line for each part and count.
stock() { printf 'stock %s %s\n' "$@"; }

catalogs=$(dirname "$0")/catalogs
grep -v '^stock' "$catalogs/six_parts.txt" > six
grep -v '^stock' "$catalogs/two_parts.txt" > two
cp "$catalogs/hardware.txt" hardware

cat "$catalogs/six_parts.txt" > catalog
answer job catalog P0:2 P2:2 P3 P4:3 P5:2 P6 --serial 1
expect_equal "six parts" "$(pieces_ordered)" 43

printf 'replace P5 -> OLD for 42000..44999\nonly OLD for 0\n' >> catalog
answer job catalog P0:2 P2:2 P3 P4:3 P5:2 P6 --serial 40000..49999
expect_equal "six parts for a range" "$(pieces_ordered)" 43

cat "$catalogs/two_parts.txt" > catalog
answer job catalog P0:2934 P1:1007 --serial 1
expect_equal "two parts" "$(pieces_ordered)" 19212282

# Branching has to hold an unknown at one number here. If it only bounds it, it creeps as cuts do.
{ cat two; stock P3 926054 P6 5248 P2 475 P5 36 P7 789532; } > catalog
answer job catalog P0:2910 P1:2268 --serial 1

# Prints rows of random numbers. Each is up to its argument, times a scale that's drawn for the row.
draws() {
  awk -v rows="$1" -v scales="$2" -v sizes="$3" '
    function draw(size) { seed = seed * 16807 % 2147483647; return int(seed / 2147483647 * size) }
    BEGIN {
      seed = 12345
      scale_count = split(scales, scale); size_count = split(sizes, size)
      for (row = 0; row < rows; row++) {
        by = scale[1 + draw(scale_count)]
        for (at = 1; at <= size_count; at++) printf "%.0f ", 1 + draw(size[at] * by)
        print ""
      }
    }'
}

# The same shapes, with other stock and counts, and with some restrictions.
draws 300 "1 1 1 2 10 1000 1000000" "4 4 2 5 4 2 9 2 45 22 90 42 40 80" > rows
while read -r p0 p2 p3 p4 p5 p6 n2c n4b screw clip clamp seal bolt nut; do
  {
    cat six
    stock N2C $n2c N4B $n4b SCREW $screw CLIP $clip CLAMP $clamp SEAL $seal BOLT $bolt NUT $nut
    printf 'only N0B for ..4\nreplace P5 -> N5B + 6 x BOLT for 8..\n'
  } > catalog
  answer job catalog P0:$p0 P2:$p2 P3:$p3 P4:$p4 P5:$p5 P6:$p6 --serial ..
done < rows

draws 300 "1 1 1 10 1000 1000000" "5000 3000 90000 90000 9000 90000 900000" > rows
while read -r p0 p1 p3 p6 p2 p5 p7; do
  { cat two; stock P3 $p3 P6 $p6; } > catalog
  answer job catalog P0:$p0 P1:$p1 --serial 1

  { stock P2 $p2 P5 $p5 P7 $p7; echo 'only P2 for ..4'; } >> catalog
  answer job catalog P0:$p0 P1:$p1 --serial ..
done < rows

# The 36 parts have a route from 54 of each kind of hardware up.
for count in $(seq 20 66); do
  { cat hardware; stock H0 $count H1 $count H2 $count H3 $count H4 $count H5 $count; } > catalog
  answer show catalog A
  expect_equal "no route with $count of each" "$(grep -c 'No route to stock' out)" $((count < 54))
done

draws 30 1 "23 23 23 23 23 23" > rows
while read -r a b c d e f; do
  {
    cat hardware
    stock H0 $((43 + a)) H1 $((43 + b)) H2 $((43 + c)) H3 $((43 + d)) H4 $((43 + e)) H5 $((43 + f))
  } > catalog
  answer show catalog A
done < rows

# Other kits, with one or two of each part. The stock is just what each part's smallest line needs,
# so there's a route. With one piece fewer there's none.
for size in 20 28 36 44 52 60; do
  for short in 0 1; do
    draws $size 1 "2 6 5 14 8 6 5 14 8 6 5 14 8" | awk -v short=$short '
      {
        kit = kit (NR > 1 ? " + " : "") $1 " x P" NR
        best = 2
        for (at = 2; at < NF; at += 4) {
          print "replace P" NR " -> " $(at + 2) " x H" $at % 6 " + " $(at + 3) " x H" ($at + $(at + 1)) % 6
          if ($(at + 2) + $(at + 3) < $(best + 2) + $(best + 3)) best = at
        }
        stock[$best % 6] += $1 * $(best + 2)
        stock[($best + $(best + 1)) % 6] += $1 * $(best + 3)
      }
      END {
        print "replace A -> " kit
        for (h = 0; h < 6; h++) print "stock H" h, stock[h] - (h == 0) * short
      }' > catalog
    answer show catalog A
    expect_equal "no route for $size parts" "$(grep -c 'No route to stock' out)" $short
  done
done
