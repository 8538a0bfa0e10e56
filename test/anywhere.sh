#!/bin/sh
# Whole reports for `place anywhere`, most of them at the default number of trials.
set -eu
hales=$(dirname "$0")/../examples/hales.txt

# The Hales, with nothing written out and nobody marked as living.
{
  sed '/^place/d; s/, living//' "$hales"
  echo 'place anywhere'
} | "$PROGRAM" - > out

diff - out <<'END'
Where Robin fits (200,000 trials, seed 1)
Placements: 56. Rejected by birth years: 27. Groups: 27.

Rank  Chance     Placement
   1     68%  A  grandchild of Dan
                 or child of Gus
   2     10%  B  great-grandchild of Ada Hale and Bert Hale  tied with C and D
   2     10%  C  grandchild of Ada Hale                      tied with B and D
   2      9%  D  grandchild of Bert Hale                     tied with B and C
   5      1%  E  great-grandchild of Dan
                 or grandchild of Gus
Groups not shown: 22, with <1% between them.
The trials can't separate placements that are tied.

To see whose test would separate the 5 placements in A, B, C and D, mark untested relatives as 'living'.

Expected cM: the median, and the range of 99% of the trials
Relative  Shares  A              B              C              D
Fay          455  415 (166-741)  414 (164-743)  420 (149-786)  420 (150-788)
Ivy          390  414 (166-743)  414 (165-742)  419 (150-787)  421 (149-786)
Jon          240  200 (43-445)   200 (43-446)   203 (35-471)   203 (36-473)
Max          205  202 (35-469)   94 (0-274)     95 (0-287)     96 (0-290)

Relative  Shares  E
Fay          455  200 (42-447)
Ivy          390  200 (42-447)
Jon          240  94 (0-274)
Max          205  96 (0-290)
END

# A group that's far ahead can still be split by a test.
"$PROGRAM" - > out <<'END'
woman Ada, born 1900, died 1950
man Bert, born 1898, died 1950
woman Cora, born 1925, child of Ada and Bert
man Dan, born 1927, child of Ada and Bert, shares 1750
man Gus, born 1952, child of Dan, living
woman Ivy, born 1954, child of Dan, shares 880
woman Eve, born 1950, child of Cora, shares 210
match Robin, born 1982
place anywhere
END

diff - out <<'END'
Where Robin fits (200,000 trials, seed 1)
Placements: 32. Rejected by birth years: 9. Groups: 21.

Rank  Chance     Placement
   1    >99%  A  grandchild of Dan
                 or child of Gus
   2     <1%  B  great-grandchild of Dan  tied with 4 not shown
                 or grandchild of Gus
Groups not shown: 19, with <1% between them.
The trials can't separate placements that are tied.

Test Gus next, to separate the 2 placements in A.
That result would point to the right one >99% of the time, against 50% for a guess.

Expected cM: the median, and the range of 99% of the trials
Relative  Shares  A                 B
Dan         1750  1763 (1143-2374)  868 (417-1404) *
Ivy          880  862 (458-1331)    420 (149-785) *
Eve          210  414 (165-740)     200 (41-443)
* The shared amount is well outside this range.
END

# Written placements come first and always get a row, and a duplicate is dropped.
"$PROGRAM" - > out <<'END'
woman Ada, born 1900, died 1950
man Bert, born 1898, died 1950
woman Cora, born 1925, child of Ada and Bert, shares 860
man Dan, born 1927, child of Ada and Bert
man Ed, born 1929, died 1951, child of Ada and Bert
man Gus, born 1952, child of Dan
person Baby, born 1975-1990, child of Gus
man Zed
match Robin, born 1982
place child of Ed
place child of Zed
place anywhere
place as Baby
place great-grandchild of Bert and Ada
END

diff - out <<'END'
Where Robin fits (200,000 trials, seed 1)
Placements: 34. Rejected by birth years: 10. Groups: 15.

Rejected by birth years
A  child of Ed
   Robin was born in 1982, but Ed died in 1951

Rank  Chance     Placement
   1     63%  B  as Baby
                 or great-grandchild of Bert and Ada
                 or grandchild of Dan
                 or grandchild of Ed
                 or child of Gus
   2     12%  C  grandchild of Ada                    tied with D
   2     12%  D  grandchild of Bert                   tied with C
   4     11%  E  great-grandchild of Cora
  14     <1%  F  child of Zed
Groups not shown: 10, with 2% between them.
The trials can't separate placements that are tied.

To see whose test would separate the 8 placements in B, C, D and E, mark untested relatives as 'living'.

Expected cM: the median, and the range of 99% of the trials
Relative  Shares  B               C               D               E
Cora         860  856 (462-1306)  861 (458-1328)  860 (458-1331)  868 (415-1408)

Relative  Shares  F
Cora         860  0 *
* The shared amount is well outside this range.
END

# Takes Eve's amount and Fay's.
eve_and_fay() {
  cat <<END
woman Ada, born 1900, died 1950
man Bert, born 1898, died 1950
woman Cora, born 1925, child of Ada and Bert
man Dan, born 1927, child of Ada and Bert
woman Una, born 1930
man Gus, born 1952, child of Dan and Una
man Hal, born 1954, child of Dan and Una
woman Eve, born 1950, child of Cora, shares $1
woman Fay, born 1953, child of Cora, shares $2
match Robin, born 1982
place anywhere
END
}

# A worse rank can have a higher chance, and Una makes no difference.
eve_and_fay 700 600 | "$PROGRAM" - --trials 4000 > out
diff - out <<'END'
Where Robin fits (4,000 trials, seed 1)
Placements: 40. Rejected by birth years: 11. Groups: 18.

Rank  Chance     Placement
   1     34%  A  child of Dan                         tied with B, C and D
                 or grandchild of Ada and Bert
                 or child of Dan and Una
   1     13%  B  grandchild of Cora                   tied with A and C
   1      8%  C  great-grandchild of Cora             tied with A, B, D, E and F
   2      7%  D  grandchild of Ada                    tied with A, C, E and F
   3     30%  E  grandchild of Dan                    tied with C, D and F
                 or child of Gus
                 or child of Hal
                 or great-grandchild of Ada and Bert
                 or grandchild of Dan and Una
   3      7%  F  grandchild of Bert                   tied with C, D and E
Groups not shown: 12, with <1% between them.
The trials can't separate placements that are tied.

To see whose test would separate the 12 placements in A, B, C, D, E and F, mark untested relatives as 'living'.

Expected cM: the median, and the range of 99% of the trials
Relative  Shares  A               B               C              D
Eve          700  849 (493-1257)  860 (451-1309)  421 (159-786)  418 (151-777)
Fay          600  850 (497-1248)  856 (469-1325)  423 (160-778)  420 (138-795)

Relative  Shares  E              F
Eve          700  408 (161-741)  422 (145-774)
Fay          600  408 (168-761)  421 (155-810)
END

# Ties with groups that have no row are counted.
eve_and_fay 1250 640 | "$PROGRAM" - --trials 4000 > out
diff - out <<'END'
Where Robin fits (4,000 trials, seed 1)
Placements: 40. Rejected by birth years: 11. Groups: 18.

Rank  Chance     Placement
   1     67%  A  child of Dan                   tied with B, C and 5 not shown
                 or grandchild of Ada and Bert
                 or child of Dan and Una
   1     31%  B  grandchild of Cora             tied with A, C and 5 not shown
   1      2%  C  grandchild of Eve              tied with A, B and 5 not shown
Groups not shown: 15, with <1% between them.
The trials can't separate placements that are tied.

To see whose test would separate the 5 placements in A, B and C, mark untested relatives as 'living'.

Expected cM: the median, and the range of 99% of the trials
Relative  Shares  A               B               C
Eve         1250  849 (493-1257)  860 (451-1309)  1760 (1132-2360)
Fay          640  850 (497-1248)  856 (469-1325)  419 (152-798)
END

# Two separate lines stand alone, and nothing is proposed for those who are only related to Hal.
"$PROGRAM" - > out <<'END'
woman Ada, born 1900, died 1940
man Bo, born 1925, died 1960, child of Ada
woman Cy, born 1927, child of Ada, shares 860
man Di, born 1900, died 1940
woman Eve, born 1930, child of Di
man Kit, born 1952, child of Bo and Eve
man Flo, born 1932, child of Di, shares 880
woman Gil, born 1900
man Hal, born 1930, child of Gil, shares 0
match Robin, born 1955
place anywhere
END

diff - out <<'END'
Where Robin fits (200,000 trials, seed 1)
Placements: 32. Rejected by birth years: 17. Groups: 11.

Rank  Chance     Placement
   1    >99%  A  child of Bo and Eve
   2     <1%  B  grandchild of Bo and Eve
Groups not shown: 9, with <1% between them.

A is far ahead of the other placements, so no test is suggested.

Expected cM: the median, and the range of 99% of the trials
Relative  Shares  A               B
Cy           860  861 (459-1330)  420 (149-786) *
Flo          880  861 (459-1331)  420 (150-786) *
Hal            0  0               0
* The shared amount is well outside this range.
END

# A parent shares as much as a child does, but is never proposed.
"$PROGRAM" - --year 2027 > out <<'END'
man Abe
man Ben, child of Abe, shares 3538
match Robin
place anywhere
END

diff - out <<'END'
Where Robin fits (200,000 trials, seed 1)
Placements: 8. Rejected by birth years: 0. Groups: 8.

Rank  Chance     Placement
   1    >99%  A  child of Ben
   2     <1%  B  grandchild of Ben  tied with 1 not shown
Groups not shown: 6, with <1% between them.
The trials can't separate placements that are tied.
Ben shares enough to be Robin's child, which only 'place as' can try.

A is far ahead of the other placements, so no test is suggested.

Expected cM: the median, and the range of 99% of the trials
Relative  Shares  A     B
Ben         3538  3538  1761 (1148-2373) *
* The shared amount is well outside this range.
END

# That's said even if nothing is ranked, unless the match is too young.
"$PROGRAM" - --year 2027 > out <<'END'
man Ben, born 1980, shares 3480
woman Cat, born 1960-1967, shares 3300
woman Dot, born 1966, shares 3500
man Eli, born 1990, shares 3299
match Robin, born 1955-1960
place anywhere
END

diff - out <<'END'
Where Robin fits (200,000 trials, seed 1)
Placements: 16. Rejected by birth years: 16. Groups: 0.

No placement is left to rank.
Ben shares enough to be Robin's child, which only 'place as' can try.
Cat shares enough to be Robin's child, which only 'place as' can try.
END

# It isn't said once a written placement tries the parent.
"$PROGRAM" - --year 2027 --seed 7 --trials 10001 > out <<'END'
man Abe, born 1920
man Ben, born 1950, child of Abe, shares 3480
match Robin
place anywhere
place as Abe
END

diff - out <<'END'
Where Robin fits (10,001 trials, seed 7)
Placements: 9. Rejected by birth years: 0. Groups: 9.

Rank  Chance     Placement
   1     50%  A  as Abe        tied with B
   1     50%  B  child of Ben  tied with A
Groups not shown: 7, with <1% between them.
The trials can't separate placements that are tied.

To see whose test would separate A and B, mark untested relatives as 'living'.

Expected cM: the median, and the range of 99% of the trials
Relative  Shares  A     B
Ben         3480  3538  3538
END
