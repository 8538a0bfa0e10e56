Where Robin fits (50,001 trials, seed 1)

Rank  Chance      Placement
   1     98%  AE  child of P35 and P55       tied with Q, Z and AD
   1     <1%  Q   child of P30               tied with C, H, L, N, O, Y, Z, AB, AD, AE, AL and AM
   1     <1%  Z   child of P39               tied with C, H, L, N, O, Q, Y, AB, AD, AE, AL and AM
   1     <1%  AD  child of P68               tied with C, H, L, N, O, Q, R, Y, Z, AB, AE, AG, AL, AM and AN
   2     <1%  L   grandchild of P12 and P22  tied with H, N, Q, Y, Z, AD, AL and AM
   2     <1%  N   grandchild of P34 and P54  tied with C, H, L, O, Q, R, Y, Z, AB, AD, AL and AM
   2     <1%  AM  grandchild of P30          tied with C, H, L, N, O, Q, R, Y, Z, AB, AD, AG, AL and AN
   2     <1%  H   child of P32               tied with C, L, N, O, Q, R, Y, Z, AB, AD, AG, AL, AM and AN
   2     <1%  AL  grandchild of P32          tied with C, H, L, N, O, Q, R, Y, Z, AB, AD, AM and AN
   2     <1%  Y   grandchild of P36          tied with C, H, L, N, O, Q, R, Z, AB, AD, AL, AM and AN
   3     <1%  O   grandchild of P40          tied with C, H, N, Q, R, Y, Z, AB, AD, AL, AM and AN
   3     <1%  C   grandchild of P39          tied with H, N, O, Q, R, Y, Z, AB, AD, AL, AM and AN
   3     <1%  AB  grandchild of P11          tied with A, C, H, I, N, O, Q, R, T, Y, Z, AD, AF, AG, AJ, AL, AM and AN
   5     <1%  R   grandchild of P31 and P47  tied with A, C, D, F, H, I, N, O, S, T, Y, AB, AC, AD, AF, AG, AH, AJ, AL, AM and AN
   6     <1%  AN  child of P72 and P90       tied with C, H, I, O, R, Y, AB, AD, AF, AG, AL and AM
  10     <1%  AG  grandchild of P37          tied with H, I, R, AB, AD, AF, AM and AN
  13     <1%  I   child of P62               tied with A, D, F, R, S, T, AA, AB, AC, AF, AG, AH, AJ and AN
  13     <1%  AF  grandchild of P10          tied with A, D, F, I, R, S, T, AA, AB, AC, AG, AH, AJ and AN
  15     <1%  A   child of P37               tied with D, F, I, R, S, T, AA, AB, AC, AF, AH and AJ
  15     <1%  T   child of P38               tied with A, D, F, I, R, S, AA, AB, AC, AF, AH and AJ
  15     <1%  AJ  grandchild of P14 and P20  tied with A, D, F, I, R, S, T, AA, AB, AC, AF and AH
  16     <1%  F   child of P34 and P54       tied with A, D, I, R, S, T, AA, AC, AF, AH and AJ
  16     <1%  AC  grandchild of P13          tied with A, D, F, I, R, S, T, AA, AF, AH and AJ
  16     <1%  S   grandchild of P28 and P52  tied with A, D, F, I, R, T, AA, AC, AF, AH and AJ
  16     <1%  AH  child of P28               tied with A, D, F, I, R, S, T, AA, AC, AF and AJ
  16     <1%  D   grandchild of P33          tied with A, B, F, I, R, S, T, AA, AC, AF, AH and AJ
  17     <1%  AA  grandchild of P18          tied with A, D, F, I, S, T, AC, AF, AH and AJ
  27     <1%  B   child of P66 and P109      tied with D, G, J, K, P and V
  28     <1%  K   grandchild of P42          tied with B, G, J, P and V
  28     <1%  G   child of P67               tied with B, J, K, P and V
  28     <1%  J   child of P65 and P92       tied with B, G, K, P, U, V, X and AK
  28     <1%  V   child of P82               tied with B, G, J, K, P, U, X and AK
  28     <1%  P   child of P85               tied with B, G, J, K, U, V, X and AK
  31     <1%  U   child of P59               tied with J, P, V, X and AK
  31     <1%  X   grandchild of P41 and P48  tied with J, P, U, V and AK
  31     <1%  AK  child of P42               tied with E, J, P, U, V and X
  36     <1%  E   child of P29 and P49       tied with AK
  38     <1%  AI  child of P81 and P100
  39     <1%  W   child of P64
  40     <1%  M   child of P63
The trials can't separate placements that are tied.

Test P71 next, to separate Q, Z, AD and AE.
That result would point to the right one 92% of the time, against 25% for a guess.

Expected cM: the median, and the range of 99% of the trials
Relative  Shares  AE             Q             Z             AD
P63           88  43 (0-174)     43 (0-173)    43 (0-172)    18 (0-114)
P64           90  43 (0-173)     44 (0-172)    43 (0-176)    18 (0-116)
P77           15  43 (0-173)     43 (0-173)    44 (0-173)    18 (0-113)
P81          234  200 (41-450)   200 (42-449)  200 (42-444)  94 (0-273)
P84          226  199 (42-445)   200 (42-443)  199 (41-447)  94 (0-272)
P117          33  95 (0-269)     95 (0-274)    95 (0-276)    43 (0-173)
P120           0  18 (0-114)     18 (0-113)    18 (0-114)    7 (0-79)
P124         132  94 (0-273)     95 (0-275)    95 (0-273)    43 (0-174)
P125           0  18 (0-115)     18 (0-114)    18 (0-112)    7 (0-80)
P128          16  18 (0-114)     18 (0-113)    18 (0-112)    7 (0-78)
P137         358  415 (166-741)  94 (0-272) *  95 (0-275) *  43 (0-175) *
P145         131  94 (0-275)     94 (0-274)    95 (0-275)    43 (0-173)

Relative  Shares  L             N                 AM            H
P63           88  43 (0-171)    18 (0-114)        18 (0-114)    43 (0-172)
P64           90  43 (0-173)    18 (0-117)        19 (0-112)    43 (0-177)
P77           15  43 (0-175)    18 (0-114)        18 (0-115)    43 (0-176)
P81          234  199 (43-448)  94 (0-272)        95 (0-274)    199 (43-448)
P84          226  199 (42-444)  94 (0-271)        94 (0-274)    200 (42-447)
P117          33  94 (0-274)    43 (0-173)        43 (0-173)    95 (0-272)
P120           0  18 (0-113)    7 (0-80)          7 (0-77)      18 (0-114)
P124         132  94 (0-274)    43 (0-173)        44 (0-172)    414 (166-739) *
P125           0  18 (0-115)    7 (0-77)          7 (0-78)      18 (0-115)
P128          16  18 (0-113)    7 (0-78)          7 (0-76)      18 (0-114)
P137         358  94 (0-274) *  851 (501-1253) *  43 (0-174) *  95 (0-275) *
P145         131  94 (0-275)    43 (0-172)        43 (0-171)    414 (168-741) *

Relative  Shares  AL            Y             O             C
P63           88  18 (0-114)    18 (0-114)    18 (0-114)    18 (0-114)
P64           90  18 (0-115)    18 (0-115)    18 (0-112)    18 (0-112)
P77           15  18 (0-114)    18 (0-115)    18 (0-115)    18 (0-115)
P81          234  94 (0-276)    94 (0-274)    95 (0-272)    94 (0-275)
P84          226  95 (0-276)    94 (0-277)    94 (0-274)    94 (0-273)
P117          33  43 (0-172)    43 (0-174)    43 (0-175)    43 (0-173)
P120           0  7 (0-78)      7 (0-80)      7 (0-78)      7 (0-79)
P124         132  200 (42-446)  199 (42-447)  43 (0-176)    43 (0-176)
P125           0  7 (0-79)      7 (0-79)      7 (0-78)      7 (0-78)
P128          16  7 (0-77)      7 (0-78)      7 (0-77)      7 (0-78)
P137         358  43 (0-173) *  44 (0-171) *  43 (0-174) *  43 (0-174) *
P145         131  199 (41-447)  200 (42-448)  43 (0-175)    43 (0-173)

Relative  Shares  AB            R             AN             AG
P63           88  43 (0-174)    18 (0-115)    18 (0-116)     19 (0-114)
P64           90  43 (0-174)    18 (0-113)    19 (0-114)     18 (0-115)
P77           15  43 (0-172)    18 (0-115)    18 (0-116)     18 (0-114)
P81          234  43 (0-174) *  18 (0-115) *  414 (166-737)  94 (0-272)
P84          226  43 (0-175) *  18 (0-114) *  413 (163-742)  94 (0-270)
P117          33  18 (0-114)    7 (0-78)      200 (43-446)   43 (0-173)
P120           0  18 (0-114)    7 (0-77)      7 (0-77)       7 (0-80)
P124         132  18 (0-113)    7 (0-78) *    43 (0-172)     419 (152-785)
P125           0  18 (0-114)    7 (0-79)      7 (0-78)       7 (0-79)
P128          16  18 (0-114)    7 (0-79)      7 (0-78)       7 (0-79)
P137         358  18 (0-115) *  7 (0-77) *    43 (0-174) *   43 (0-173) *
P145         131  18 (0-116)    7 (0-78) *    43 (0-172)     419 (147-785)

Relative  Shares  I             AF               A                 T
P63           88  18 (0-116)    420 (149-782) *  43 (0-174)        43 (0-174)
P64           90  19 (0-114)    419 (150-784) *  43 (0-172)        43 (0-172)
P77           15  18 (0-114)    43 (0-173)       44 (0-172)        43 (0-176)
P81          234  18 (0-114) *  43 (0-172) *     200 (43-446)      850 (499-1254) *
P84          226  18 (0-114) *  43 (0-171) *     200 (41-447)      849 (498-1247) *
P117          33  7 (0-76)      18 (0-112)       95 (0-274)        414 (165-744) *
P120           0  7 (0-77)      18 (0-114)       18 (0-115)        18 (0-115)
P124         132  7 (0-78) *    18 (0-114)       861 (456-1326) *  95 (0-273)
P125           0  7 (0-78)      18 (0-113)       19 (0-113)        18 (0-116)
P128          16  7 (0-80)      202 (36-476) *   18 (0-114)        18 (0-114)
P137         358  7 (0-80) *    18 (0-114) *     95 (0-275) *      94 (0-272) *
P145         131  7 (0-76) *    18 (0-114)       860 (455-1324) *  94 (0-273)

Relative  Shares  AJ                F                   AC              S
P63           88  43 (0-173)        43 (0-175)          43 (0-175)      18 (0-113)
P64           90  44 (0-174)        43 (0-175)          43 (0-172)      18 (0-112)
P77           15  43 (0-174)        43 (0-172)          200 (42-444) *  18 (0-116)
P81          234  851 (500-1252) *  199 (42-449)        43 (0-175) *    414 (167-740)
P84          226  851 (501-1256) *  200 (42-449)        43 (0-175) *    414 (165-740)
P117          33  414 (167-735) *   95 (0-275)          18 (0-116)      852 (504-1253) *
P120           0  18 (0-115)        18 (0-115)          203 (35-469) *  7 (0-78)
P124         132  95 (0-276)        94 (0-272)          18 (0-115)      43 (0-176)
P125           0  19 (0-114)        18 (0-115)          95 (0-269)      7 (0-79)
P128          16  18 (0-114)        18 (0-114)          18 (0-114)      7 (0-77)
P137         358  94 (0-275) *      1741 (1295-2187) *  19 (0-113) *    44 (0-175) *
P145         131  94 (0-274)        95 (0-275)          18 (0-115)      43 (0-176)

Relative  Shares  AH                D                AA               B
P63           88  44 (0-172)        19 (0-113)       43 (0-177)       18 (0-115)
P64           90  44 (0-175)        18 (0-113)       43 (0-173)       18 (0-117)
P77           15  43 (0-174)        95 (0-274)       421 (149-791) *  95 (0-273)
P81          234  851 (499-1246) *  18 (0-114) *     44 (0-175) *     18 (0-114) *
P84          226  850 (499-1260) *  18 (0-114) *     44 (0-173) *     19 (0-113) *
P117          33  859 (454-1326) *  7 (0-78)         18 (0-113)       7 (0-78)
P120           0  18 (0-115)        421 (147-787) *  95 (0-274)       849 (496-1256) *
P124         132  94 (0-273)        7 (0-77) *       18 (0-114)       7 (0-80) *
P125           0  18 (0-116)        43 (0-173)       203 (36-470) *   43 (0-175)
P128          16  18 (0-115)        7 (0-77)         18 (0-115)       7 (0-80)
P137         358  95 (0-271) *      7 (0-78) *       19 (0-115) *     7 (0-78) *
P145         131  94 (0-274)        7 (0-78) *       19 (0-113)       7 (0-77) *

Relative  Shares  K                 G                   J                   V
P63           88  18 (0-115)        18 (0-114)          18 (0-114)          413 (166-742) *
P64           90  18 (0-112)        18 (0-115)          18 (0-115)          1741 (1298-2186) *
P77           15  860 (458-1339) *  18 (0-114)          18 (0-114)          18 (0-115)
P81          234  18 (0-116) *      415 (164-746)       1741 (1294-2187) *  18 (0-114) *
P84          226  18 (0-113) *      415 (162-743)       1740 (1293-2187) *  18 (0-115) *
P117          33  7 (0-77)          1748 (1271-2227) *  200 (41-443)        7 (0-76)
P120           0  43 (0-172)        7 (0-78)            7 (0-78)            7 (0-79)
P124         132  7 (0-79) *        43 (0-175)          43 (0-175)          7 (0-78) *
P125           0  419 (147-791) *   7 (0-77)            7 (0-79)            7 (0-79)
P128          16  7 (0-79)          7 (0-79)            7 (0-80)            199 (43-445) *
P137         358  7 (0-79) *        43 (0-175) *        43 (0-174) *        7 (0-77) *
P145         131  7 (0-78) *        43 (0-174)          43 (0-172)          7 (0-77) *

Relative  Shares  P                   U                   X                   AK
P63           88  18 (0-115)          18 (0-113)          1740 (1289-2185) *  43 (0-173)
P64           90  18 (0-114)          18 (0-114)          415 (165-742) *     43 (0-171)
P77           15  18 (0-115)          18 (0-114)          18 (0-113)          1752 (1270-2226) *
P81          234  1741 (1297-2190) *  94 (0-275)          18 (0-114) *        43 (0-173) *
P84          226  1742 (1291-2187) *  95 (0-271)          18 (0-114) *        43 (0-174) *
P117          33  199 (43-446)        43 (0-176)          7 (0-80)            19 (0-112)
P120           0  7 (0-79)            7 (0-81)            7 (0-79)            94 (0-274)
P124         132  43 (0-176)          1748 (1278-2235) *  7 (0-77) *          18 (0-114)
P125           0  7 (0-79)            7 (0-77)            7 (0-77)            859 (461-1333) *
P128          16  7 (0-78)            7 (0-78)            849 (496-1257) *    18 (0-113)
P137         358  43 (0-175) *        43 (0-175) *        7 (0-77) *          18 (0-115) *
P145         131  43 (0-173)          1750 (1272-2224) *  7 (0-78) *          18 (0-115)

Relative  Shares  E                   AI                  W                M
P63           88  850 (499-1251) *    18 (0-113)          414 (165-743) *  3538 *
P64           90  2639 (2231-2998) *  18 (0-114)          3538 *           414 (165-739) *
P77           15  43 (0-173)          18 (0-115)          18 (0-114)       18 (0-114)
P81          234  43 (0-172) *        3538 *              19 (0-113) *     18 (0-114) *
P84          226  43 (0-172) *        1740 (1301-2184) *  19 (0-112) *     18 (0-114) *
P117          33  18 (0-115)          200 (40-445)        7 (0-78)         7 (0-79)
P120           0  18 (0-115)          7 (0-77)            7 (0-79)         7 (0-79)
P124         132  18 (0-115)          43 (0-172)          7 (0-78) *       7 (0-80) *
P125           0  18 (0-116)          7 (0-79)            7 (0-79)         7 (0-78)
P128          16  414 (163-750) *     7 (0-79)            198 (41-444) *   1749 (1269-2230) *
P137         358  18 (0-113) *        43 (0-171) *        7 (0-80) *       7 (0-78) *
P145         131  18 (0-115)          43 (0-173)          7 (0-79) *       7 (0-78) *
* The shared amount is well outside this range.
