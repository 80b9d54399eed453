# The job P0:2 P2:2 P3 P4:3 P5:2 P6 once took over a minute.
replace P0 -> N0A + 8 x BOLT + 8 x NUT
replace P0 -> N0B + 4 x BOLT + 16 x SEAL
replace P0 -> N0C + 12 x NUT
replace P2 -> N2A + 10 x SCREW + 24 x SEAL
replace P2 -> N2B + 16 x SCREW
replace P2 -> N2C + 6 x SEAL + 24 x CLAMP
replace P3 -> N3A + 2 x NUT + 24 x SCREW
replace P3 -> N3B + 12 x NUT + 1 x SEAL
replace P4 -> N4A + 6 x BOLT + 1 x CLIP
replace P4 -> N4B + 10 x NUT + 1 x SEAL
replace P5 -> N5A + 2 x SEAL + 10 x CLIP
replace P6 -> N6A + 8 x CLAMP
replace P6 -> N6B + 4 x NUT + 12 x BOLT
replace CLIP -> 2 x CLIP0 + 2 x CLAMP
stock N2C 6
stock N4B 1
stock SCREW 22
stock CLIP 11
stock CLAMP 45
stock SEAL 21
stock BOLT 20
stock NUT 39
