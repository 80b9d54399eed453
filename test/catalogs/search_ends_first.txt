# The forks loop, and the search and the solver find different routes for A.
# The first to end is the search, in a later turn.
replace A -> 2 x P0 + P1 + P2 + 2 x P3 + 2 x P4 + P5 + 2 x P6 + 2 x P7 + 2 x P8 + 2 x P9 + P10 + 2 x P11
replace P11 -> P3 + H0
replace P3 -> P11 + H3
replace P4 -> P9 + H0
replace P0 -> 2 x H2 + 5 x H2
replace P1 -> P0 + H3
replace P1 -> P4 + H3
replace P11 -> P10 + H2
replace P0 -> 7 x H2 + 2 x H3
replace P5 -> P0 + H3
replace P10 -> P11 + H3
replace P9 -> P4 + H3
replace P0 -> P1 + H3
replace P0 -> 2 x H3 + 4 x H1
replace P1 -> H2 + 5 x H0
replace P4 -> P1 + H2
replace P1 -> 3 x H1 + 4 x H0
replace P2 -> 5 x H3 + 6 x H0
replace P2 -> 3 x H3 + 2 x H3
replace P2 -> P4 + H2
replace P2 -> 7 x H2 + 2 x H2
replace P3 -> 9 x H0 + 4 x H2
replace P4 -> P2 + H3
replace P3 -> 6 x H2 + 3 x H1
replace P0 -> P5 + H2
replace P4 -> 9 x H0 + 2 x H0
replace P4 -> 8 x H2 + 2 x H2
replace P5 -> 6 x H3 + 3 x H0
replace P2 -> P6 + H1
replace P5 -> 8 x H2 + 4 x H1
replace P6 -> 6 x H2 + 6 x H2
replace P6 -> 6 x H0 + 2 x H3
replace P6 -> P2 + H3
replace P7 -> 2 x H0 + 6 x H1
replace P7 -> 3 x H3 + 6 x H3
replace P7 -> 7 x H0 + 6 x H2
replace P8 -> 6 x H1 + 4 x H1
replace P8 -> 8 x H0 + 6 x H3
replace P9 -> 3 x H0 + 6 x H0
replace P9 -> H1 + 3 x H2
replace P9 -> H3 + H2
replace P10 -> 2 x H3 + 3 x H2
replace P10 -> 4 x H3 + H3
replace P11 -> 8 x H3 + 3 x H0
replace P11 -> 6 x H2 + 2 x H0
stock H0 43
stock H1 36
stock H2 31
stock H3 41
