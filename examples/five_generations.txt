# One couple and five generations of their descendants. It's made up, and is the tree to time.
man P0, born 1850
woman P1, born 1852
man P2, born 1877, child of P0 and P1
woman P3, born 1880, child of P0 and P1
man P4, born 1874, child of P0 and P1
woman P5, born 1881, child of P0 and P1
woman P6, born 1873
woman P7, born 1880
man P8, born 1879
man P9, born 1883
man P10, born 1899, child of P4 and P6
man P11, born 1901, child of P2 and P7
woman P12, born 1906, child of P5 and P8
man P13, born 1906, child of P3 and P9
woman P14, born 1912, child of P5 and P8
man P15, born 1911, child of P5 and P8
woman P16, born 1910, child of P5 and P8
man P17, born 1904, child of P2 and P7
woman P18, born 1905, child of P3 and P9
man P19, born 1905
man P20, born 1912
woman P21, born 1900
man P22, born 1905
woman P23, born 1904
woman P24, born 1911
woman P25, born 1904
man P26, born 1908
woman P27, born 1930, child of P18 and P19
man P28, born 1934, child of P14 and P20
man P29, born 1928, child of P10 and P21
woman P30, born 1935, child of P12 and P22
woman P31, born 1936, child of P17 and P23
woman P32, born 1934, child of P15 and P24
man P33, born 1928, child of P13 and P25
woman P34, born 1934, child of P16 and P26
woman P35, born 1933, child of P16 and P26
woman P36, born 1943, child of P15 and P24
man P37, born 1937, child of P15 and P24
man P38, born 1944, child of P14 and P20
woman P39, born 1936, child of P12 and P22
man P40, born 1932, child of P12 and P22
woman P41, born 1928, child of P10 and P21
man P42, born 1931, child of P18 and P19
woman P43, born 1944, child of P14 and P20
woman P44, born 1936
man P45, born 1930
man P46, born 1935
man P47, born 1934
man P48, born 1927
woman P49, born 1929
man P50, born 1941
woman P51, born 1927
woman P52, born 1931
woman P53, born 1932
man P54, born 1932
man P55, born 1932
man P56, born 1938
woman P57, born 1947
woman P58, born 1930
woman P59, born 1967, child of P37 and P44, living
man P60, born 1958, child of P27 and P45, living
man P61, born 1962, child of P32 and P46, living
man P62, born 1958, child of P31 and P47
man P63, born 1949, child of P41 and P48, shares 88, living
man P64, born 1961, child of P29 and P49, shares 90
man P65, born 1974, child of P43 and P50
man P66, born 1958, child of P33 and P51, living
man P67, born 1963, child of P28 and P52, living
woman P68, born 1962, child of P40 and P53, living
man P69, born 1960, child of P34 and P54
man P70, born 1955, child of P35 and P55, living
woman P71, born 1965, child of P30 and P56, living
man P72, born 1975, child of P38 and P57
man P73, born 1955, child of P42 and P58, living
woman P74, born 1956, child of P33 and P51, living
man P75, born 1964, child of P37 and P44, living
man P76, born 1959, child of P33 and P51
woman P77, born 1955, child of P42 and P58, shares 15, living
man P78, born 1949, child of P33 and P51, living
woman P79, born 1962, child of P37 and P44, living
man P80, born 1960, child of P31 and P47
woman P81, born 1967, child of P43 and P50, shares 234, living
man P82, born 1955, child of P29 and P49, living
man P83, born 1962, child of P40 and P53, living
man P84, born 1972, child of P43 and P50, shares 226, living
man P85, born 1971, child of P43 and P50, living
man P86, born 1962, child of P31 and P47
woman P87, born 1959, child of P41 and P48, living
woman P88, born 1961, living
woman P89, born 1971, living
woman P90, born 1977
woman P91, born 1964, living
woman P92, born 1974, living
man P93, born 1960, living
woman P94, born 1963, living
woman P95, born 1960
man P96, born 1957, living
man P97, born 1963, living
man P98, born 1953
woman P99, born 1963, living
man P100, born 1966, living
woman P101, born 1959, living
man P102, born 1967
man P103, born 1958
man P104, born 1965, living
woman P105, born 1962
woman P106, born 1949, living
woman P107, born 1953
woman P108, born 1956, living
woman P109, born 1955, living
man P110, born 1984, child of P69 and P88, living
woman P111, born 2000, child of P85 and P89, living
woman P112, born 2006, child of P72 and P90, living
woman P113, born 1985, child of P75 and P91, living
man P114, born 1995, child of P65 and P92
man P115, born 1990, child of P79 and P93, living
woman P116, born 1993, child of P80 and P94, living
man P117, born 1984, child of P67 and P95, shares 33, living
woman P118, born 1981, child of P87 and P96
man P119, born 1990, child of P71 and P97
woman P120, born 1978, child of P74 and P98, shares 0, living
man P121, born 1992, child of P61 and P99, living
woman P122, born 1994, child of P81 and P100, living
man P123, born 1987, child of P83 and P101, living
woman P124, born 1991, child of P59 and P102, shares 132, living
woman P125, born 1985, child of P77 and P103, shares 0, living
man P126, born 1987, child of P68 and P104, living
man P127, born 1992, child of P76 and P105, living
woman P128, born 1978, child of P63 and P106, shares 16, living
woman P129, born 1982, child of P73 and P107
woman P130, born 1978, child of P70 and P108, living
man P131, born 1989, child of P66 and P109, living
woman P132, born 1992, child of P71 and P97, living
man P133, born 1990, child of P75 and P91, living
man P134, born 1994, child of P79 and P93, living
woman P135, born 2002, child of P65 and P92
woman P136, born 1985, child of P74 and P98, living
man P137, born 1982, child of P69 and P88, shares 358, living
woman P138, born 1978, child of P70 and P108
man P139, born 1990, child of P76 and P105, living
woman P140, born 1984, child of P73 and P107, living
man P141, born 2004, child of P72 and P90, living
woman P142, born 1989, child of P71 and P97, living
man P143, born 1993, child of P79 and P93, living
woman P144, born 2000, child of P85 and P89, living
woman P145, born 1996, child of P59 and P102, shares 131, living
woman P146, born 1994, child of P59 and P102, living
woman P147, born 2004, child of P65 and P92, living
woman P148, born 1986, child of P61 and P99, living
man P149, born 1992, child of P83 and P101, living
match Robin, born 1975-1990
place child of P37
place child of P66 and P109
place grandchild of P39
place grandchild of P33
place child of P29 and P49
place child of P34 and P54
place child of P67
place child of P32
place child of P62
place child of P65 and P92
place grandchild of P42
place grandchild of P12 and P22
place child of P63
place grandchild of P34 and P54
place grandchild of P40
place child of P85
place child of P30
place grandchild of P31 and P47
place grandchild of P28 and P52
place child of P38
place child of P59
place child of P82
place child of P64
place grandchild of P41 and P48
place grandchild of P36
place child of P39
place grandchild of P18
place grandchild of P11
place grandchild of P13
place child of P68
place child of P35 and P55
place grandchild of P10
place grandchild of P37
place child of P28
place child of P81 and P100
place grandchild of P14 and P20
place child of P42
place grandchild of P32
place grandchild of P30
place child of P72 and P90
