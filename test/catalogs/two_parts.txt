# The job P0:2934 P1:1007 once took seven minutes.
replace P0 -> 100 x P2 + 1 x P8
replace P0 -> 100 x P6
replace P6 -> 100 x P7 + 1 x P8
replace P0 -> 4 x P6 + 1 x P8 + 100 x P5
kit P1 = 1 x P5
replace P1 -> 24 x P3
replace P7 -> 24 x P8
replace P2 -> 250 x P3
replace P5 -> 1 x P7 + 50 x P8
stock P3 42482
stock P6 44204
