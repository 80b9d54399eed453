# The forks loop, and the search and the solver find different routes for A.
# The first to end is the solver.
replace A -> 2 x P0 + 2 x P1 + P2 + 2 x P3 + 2 x P4 + P5 + 2 x P6 + P7 + P8 + 2 x P9
replace P0 -> P3 + H0
replace P0 -> 3 x H0 + 6 x H3
replace P3 -> P4 + H3
replace P4 -> P3 + H0
replace P0 -> P1 + H1
replace P1 -> P0 + H3
replace P0 -> H1 + 2 x H3
replace P3 -> P0 + H1
replace P0 -> 5 x H1 + 2 x H3
replace P1 -> 3 x H3 + 4 x H0
replace P8 -> P7 + H3
replace P7 -> P6 + H2
replace P1 -> 4 x H3 + 3 x H3
replace P1 -> 8 x H3 + 4 x H3
replace P2 -> 7 x H3 + 3 x H1
replace P2 -> 4 x H1 + 6 x H2
replace P2 -> 2 x H2 + 4 x H1
replace P3 -> 3 x H0 + 4 x H2
replace P6 -> P7 + H0
replace P3 -> 5 x H1 + 4 x H3
replace P4 -> 4 x H2 + 5 x H3
replace P4 -> 7 x H0 + 4 x H3
replace P7 -> P8 + H2
replace P4 -> 6 x H1 + 6 x H0
replace P5 -> 7 x H1 + 2 x H2
replace P0 -> P8 + H0
replace P5 -> 4 x H2 + 3 x H2
replace P6 -> 6 x H0 + H3
replace P6 -> H0 + 2 x H1
replace P7 -> 2 x H0 + 2 x H3
replace P7 -> 7 x H1 + 6 x H2
replace P8 -> H1 + 3 x H0
replace P8 -> 6 x H3 + 5 x H1
replace P8 -> P0 + H2
replace P9 -> 9 x H2 + H3
replace P9 -> 8 x H0 + 5 x H3
replace P9 -> 2 x H3 + 3 x H0
stock H0 20
stock H1 22
stock H2 26
stock H3 24
