# A made-up washing machine. The part numbers aren't any maker's.

part 3363394   Drain pump, two-port
part 8054968   Drain pump, revised impeller
part W1013091  Drain pump, sealed motor
part AP601512  Drain pump, aftermarket
part W1053630  Drain pump, direct drive
part KIT-280   Pump conversion kit
part KIT-MT4   Mounting foot set
part HOSE-22   Adapter hose, 22 mm
part HOSE-19   Adapter hose, 19 mm
part CLAMP-S   Spring clamp
part FOOT-R    Rubber isolator
part SCREW-8   Screw, #8 x 12 mm
part HARN-3    Three-pin harness

replace 3363394 -> 8054968 for ..49999
replace 3363394 -> KIT-280 for 20000..
replace 8054968 -> W1013091
pair W1013091 <-> AP601512 for ..34999

kit KIT-280 = W1053630 + 2 x HOSE-22 + 3 x KIT-MT4 for ..79999
kit KIT-280 = W1053630 + HARN-3 + 3 x KIT-MT4 for 80000..
kit KIT-MT4 = FOOT-R + 4 x SCREW-8
replace HOSE-22 -> HOSE-19 + 2 x CLAMP-S

stock AP601512 6
stock W1053630 3
stock HOSE-22  1
stock HOSE-19  9
stock CLAMP-S  40
stock FOOT-R   14
stock SCREW-8  250
stock HARN-3   0

part 661600    Timer, mechanical
part 661649    Timer, mechanical, quiet
part W1024397  Control board
part W1024398  Control board, universal
part KNOB-D    Knob for a D shaft

replace 661600 -> 661649
replace 661600 -> W1024397 + KNOB-D
replace 661600 -> W1024398 + KNOB-D + 4 x SCREW-8
only W1024397 for 30000..59999

stock W1024397 2
stock W1024398 5
stock KNOB-D   11
