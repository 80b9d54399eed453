# A is replaced by 36 parts, which each have three lines for two of six kinds of hardware. They need
# at least 302 pieces. Tests add the stock, and with 48 of each kind, A's card once took minutes.
replace A -> P0 + P1 + P2 + P3 + P4 + P5 + P6 + P7 + P8 + P9 + P10 + P11 + P12 + P13 + P14 + P15 + P16 + P17 + P18 + P19 + P20 + P21 + P22 + P23 + P24 + P25 + P26 + P27 + P28 + P29 + P30 + P31 + P32 + P33 + P34 + P35
replace P0 -> 2 x H0 + 2 x H1
replace P0 -> 12 x H1 + 6 x H3
replace P0 -> 8 x H2 + 2 x H5
replace P1 -> 8 x H1 + 4 x H3
replace P1 -> 4 x H2 + 8 x H5
replace P1 -> 14 x H3 + 4 x H1
replace P2 -> 14 x H2 + 6 x H1
replace P2 -> 10 x H3 + 2 x H4
replace P2 -> 6 x H4 + 6 x H0
replace P3 -> 6 x H3 + 8 x H2
replace P3 -> 2 x H4 + 4 x H5
replace P3 -> 12 x H5 + 8 x H1
replace P4 -> 12 x H4 + 2 x H0
replace P4 -> 8 x H5 + 6 x H2
replace P4 -> 4 x H0 + 2 x H4
replace P5 -> 4 x H5 + 4 x H0
replace P5 -> 14 x H0 + 8 x H2
replace P5 -> 10 x H1 + 4 x H4
replace P6 -> 10 x H0 + 6 x H2
replace P6 -> 6 x H1 + 2 x H4
replace P6 -> 2 x H2 + 6 x H0
replace P7 -> 2 x H1 + 8 x H0
replace P7 -> 12 x H2 + 4 x H3
replace P7 -> 8 x H3 + 8 x H5
replace P8 -> 8 x H2 + 2 x H1
replace P8 -> 4 x H3 + 6 x H4
replace P8 -> 14 x H4 + 2 x H0
replace P9 -> 14 x H3 + 4 x H5
replace P9 -> 10 x H4 + 8 x H1
replace P9 -> 6 x H5 + 4 x H3
replace P10 -> 6 x H4 + 6 x H5
replace P10 -> 2 x H5 + 2 x H1
replace P10 -> 12 x H0 + 6 x H3
replace P11 -> 12 x H5 + 8 x H1
replace P11 -> 8 x H0 + 4 x H3
replace P11 -> 4 x H1 + 8 x H5
replace P12 -> 4 x H0 + 2 x H5
replace P12 -> 14 x H1 + 6 x H2
replace P12 -> 10 x H2 + 2 x H4
replace P13 -> 10 x H1 + 4 x H0
replace P13 -> 6 x H2 + 8 x H3
replace P13 -> 2 x H3 + 4 x H5
replace P14 -> 2 x H2 + 6 x H4
replace P14 -> 12 x H3 + 2 x H0
replace P14 -> 8 x H4 + 6 x H2
replace P15 -> 8 x H3 + 8 x H4
replace P15 -> 4 x H4 + 4 x H0
replace P15 -> 14 x H5 + 8 x H2
replace P16 -> 14 x H4 + 2 x H0
replace P16 -> 10 x H5 + 6 x H2
replace P16 -> 6 x H0 + 2 x H4
replace P17 -> 6 x H5 + 4 x H4
replace P17 -> 2 x H0 + 8 x H1
replace P17 -> 12 x H1 + 4 x H3
replace P18 -> 12 x H0 + 6 x H5
replace P18 -> 8 x H1 + 2 x H2
replace P18 -> 4 x H2 + 6 x H4
replace P19 -> 4 x H1 + 8 x H3
replace P19 -> 14 x H2 + 4 x H5
replace P19 -> 10 x H3 + 8 x H1
replace P20 -> 10 x H2 + 2 x H3
replace P20 -> 6 x H3 + 6 x H5
replace P20 -> 2 x H4 + 2 x H1
replace P21 -> 2 x H3 + 4 x H5
replace P21 -> 12 x H4 + 8 x H1
replace P21 -> 8 x H5 + 4 x H3
replace P22 -> 8 x H4 + 6 x H3
replace P22 -> 4 x H5 + 2 x H0
replace P22 -> 14 x H0 + 6 x H2
replace P23 -> 14 x H5 + 8 x H4
replace P23 -> 10 x H0 + 4 x H1
replace P23 -> 6 x H1 + 8 x H3
replace P24 -> 6 x H0 + 2 x H2
replace P24 -> 2 x H1 + 6 x H4
replace P24 -> 12 x H2 + 2 x H0
replace P25 -> 12 x H1 + 4 x H2
replace P25 -> 8 x H2 + 8 x H4
replace P25 -> 4 x H3 + 4 x H0
replace P26 -> 4 x H2 + 6 x H4
replace P26 -> 14 x H3 + 2 x H0
replace P26 -> 10 x H4 + 6 x H2
replace P27 -> 10 x H3 + 8 x H2
replace P27 -> 6 x H4 + 4 x H5
replace P27 -> 2 x H5 + 8 x H1
replace P28 -> 2 x H4 + 2 x H3
replace P28 -> 12 x H5 + 6 x H0
replace P28 -> 8 x H0 + 2 x H2
replace P29 -> 8 x H5 + 4 x H1
replace P29 -> 4 x H0 + 8 x H3
replace P29 -> 14 x H1 + 4 x H5
replace P30 -> 14 x H0 + 6 x H1
replace P30 -> 10 x H1 + 2 x H3
replace P30 -> 6 x H2 + 6 x H5
replace P31 -> 6 x H1 + 8 x H3
replace P31 -> 2 x H2 + 4 x H5
replace P31 -> 12 x H3 + 8 x H1
replace P32 -> 12 x H2 + 2 x H1
replace P32 -> 8 x H3 + 6 x H4
replace P32 -> 4 x H4 + 2 x H0
replace P33 -> 4 x H3 + 4 x H2
replace P33 -> 14 x H4 + 8 x H5
replace P33 -> 10 x H5 + 4 x H1
replace P34 -> 10 x H4 + 6 x H0
replace P34 -> 6 x H5 + 2 x H2
replace P34 -> 2 x H0 + 6 x H4
replace P35 -> 2 x H5 + 8 x H0
replace P35 -> 12 x H0 + 4 x H2
replace P35 -> 8 x H1 + 8 x H4
