#!/bin/sh
# Runs the built program, $PROGRAM, on small catalogs whose branches compete for scarce stock.
# Each command has to answer within 10 seconds, and should take well under one.
set -eu

# Saves what the command prints in the file out.
answer() {
  timeout 10 "$PROGRAM" "$@" > out || { echo "no answer to $*, with"; grep '^stock' "$2"; exit 1; }
}

expect_equal() {
  [ "$2" = "$3" ] || { echo "$1: expected $3, but got $2"; exit 1; }
}

pieces_ordered() { awk '$1 == "Order" { sum += $2 } END { printf "%.0f", sum }' out; }

# Prints a stock line for each part and count.
stock() { printf 'stock %s %s\n' "$@"; }

cat > six <<'END'
replace P0 -> N0A + 8 x BOLT + 8 x NUT
replace P0 -> N0B + 4 x BOLT + 16 x SEAL
replace P0 -> N0C + 12 x NUT
replace P2 -> N2A + 10 x SCREW + 24 x SEAL
replace P2 -> N2B + 16 x SCREW
replace P2 -> N2C + 6 x SEAL + 24 x CLAMP
replace P3 -> N3A + 2 x NUT + 24 x SCREW
replace P3 -> N3B + 12 x NUT + 1 x SEAL
replace P4 -> N4A + 6 x BOLT + 1 x CLIP
replace P4 -> N4B + 10 x NUT + 1 x SEAL
replace P5 -> N5A + 2 x SEAL + 10 x CLIP
replace P6 -> N6A + 8 x CLAMP
replace P6 -> N6B + 4 x NUT + 12 x BOLT
replace CLIP -> 2 x CLIP0 + 2 x CLAMP
END

cat > two <<'END'
replace P0 -> 100 x P2 + 1 x P8
replace P0 -> 100 x P6
replace P6 -> 100 x P7 + 1 x P8
replace P0 -> 4 x P6 + 1 x P8 + 100 x P5
kit P1 = 1 x P5
replace P1 -> 24 x P3
replace P7 -> 24 x P8
replace P2 -> 250 x P3
replace P5 -> 1 x P7 + 50 x P8
END

{ cat six; stock N2C 6 N4B 1 SCREW 22 CLIP 11 CLAMP 45 SEAL 21 BOLT 20 NUT 39; } > catalog
answer job catalog P0:2 P2:2 P3 P4:3 P5:2 P6 --serial 1
expect_equal "six parts" "$(pieces_ordered)" 43

printf 'replace P5 -> OLD for 42000..44999\nonly OLD for 0\n' >> catalog
answer job catalog P0:2 P2:2 P3 P4:3 P5:2 P6 --serial 40000..49999
expect_equal "six parts for a range" "$(pieces_ordered)" 43

{ cat two; stock P3 42482 P6 44204; } > catalog
answer job catalog P0:2934 P1:1007 --serial 1
expect_equal "two parts" "$(pieces_ordered)" 19212282
