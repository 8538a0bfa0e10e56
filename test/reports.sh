#!/bin/sh
# Whole reports at the default number of trials, which would be slow in a test.
set -eu

# A small match, alone and then with 19 half siblings who fit both placements alike.
unknown_father() {
  cat <<END
woman Ada
man Cy, child of Ada
man Di, child of Cy
man Bo, child of Ada
man Al, child of Bo
man Zed
woman Mum
woman Eve, child of Di, shares 15
END
  awk -v n="$1" 'BEGIN { for (i = 1; i <= n; i++) print "person H" i ", child of Mum, shares 1750" }'
  cat <<END
match Robin
place child of Zed and Mum
place child of Al and Mum
END
}

unknown_father 0 | "$PROGRAM" - > out
diff - out <<'END'
Where Robin fits (200,000 trials, seed 1)

Rank  Chance     Placement
   1     99%  B  child of Al and Mum
   2      1%  A  child of Zed and Mum

To see whose test would separate A and B, mark untested relatives as 'living'.

Expected cM: the median, and the range of 99% of the trials
Relative  Shares  B           A
Eve           15  96 (0-290)  0 *
* The shared amount is well outside this range.
END

unknown_father 19 | "$PROGRAM" - > out
diff - out <<'END'
Where Robin fits (200,000 trials, seed 1)

Rank  Chance     Placement
   1    >99%  B  child of Al and Mum
   2     <1%  A  child of Zed and Mum

B is far ahead of the other placements, so no test is suggested.

Expected cM: the median, and the range of 99% of the trials
Relative  Shares  B                 A
Eve           15  96 (0-291)        0 *
H1          1750  1750 (1270-2224)  1750 (1274-2227)
H2          1750  1750 (1270-2227)  1750 (1272-2231)
H3          1750  1750 (1270-2228)  1749 (1269-2227)
H4          1750  1750 (1270-2229)  1750 (1273-2230)
H5          1750  1750 (1273-2227)  1751 (1273-2228)
H6          1750  1750 (1270-2230)  1749 (1269-2228)
H7          1750  1749 (1273-2228)  1749 (1270-2228)
H8          1750  1749 (1275-2226)  1750 (1274-2229)
H9          1750  1750 (1273-2231)  1750 (1269-2229)
H10         1750  1749 (1269-2228)  1750 (1272-2227)
H11         1750  1751 (1273-2228)  1750 (1271-2227)
H12         1750  1749 (1271-2230)  1750 (1268-2226)
H13         1750  1750 (1273-2230)  1750 (1273-2228)
H14         1750  1749 (1273-2229)  1750 (1270-2228)
H15         1750  1751 (1272-2225)  1748 (1272-2229)
H16         1750  1751 (1268-2224)  1750 (1273-2230)
H17         1750  1749 (1271-2228)  1749 (1276-2224)
H18         1750  1749 (1270-2228)  1751 (1271-2229)
H19         1750  1750 (1272-2225)  1750 (1269-2229)
* The shared amount is well outside this range.
END

# Bo's grandchild can't be born before 2044.
cat > young.txt <<END
woman Ada, born 1990
man Bo, born 2020, child of Ada, shares 1700
match Robin
place child of Ada
place grandchild of Bo
END

"$PROGRAM" young.txt --year 2043 > out
diff - out <<'END'
Where Robin fits (200,000 trials, seed 1)

Rejected by birth years
B  grandchild of Bo
   a child of Robin's parent would be born in 2044 or later, but it's only 2043

Rank  Chance     Placement
   1    >99%  A  child of Ada

Expected cM: the median, and the range of 99% of the trials
Relative  Shares  A
Bo          1700  1750 (1271-2230)
END

"$PROGRAM" young.txt --year 2044 > out
diff - out <<'END'
Where Robin fits (200,000 trials, seed 1)

Rank  Chance     Placement
   1     56%  A  child of Ada
   2     44%  B  grandchild of Bo

To see whose test would separate A and B, mark untested relatives as 'living'.

Expected cM: the median, and the range of 99% of the trials
Relative  Shares  A                 B
Bo          1700  1750 (1271-2230)  1763 (1149-2379)
END

# Comments, and names that only look like details.
"$PROGRAM" - --year 2027 > out <<'END'
#man Old, shares 10
man Max Born  # Wife #2 isn't known, yet.
woman Living Hale, child of Max Born, shares 600 #
person Second Child of Max, child of Max Born, living
match Robin Shares
place grandchild of Max Born
place child of Second Child of Max
END

diff - out <<'END'
Where Robin Shares fits (200,000 trials, seed 1)

Rank  Chance     Placement
   1     50%  B  child of Second Child of Max  tied with A
   1     50%  A  grandchild of Max Born        tied with B
The trials can't separate placements that are tied.

Test Second Child of Max next, to separate A and B.
That result would point to the right one >99% of the time, against 50% for a guess.

Expected cM: the median, and the range of 99% of the trials
Relative     Shares  B               A
Living Hale     600  860 (457-1333)  861 (458-1331)
END

# A tested person's child tells a full sibling from a three-quarter one.
"$PROGRAM" - --year 2027 > out <<'END'
man Abe
woman Eve
woman Mum, child of Abe and Eve
woman Aunt, child of Abe and Eve
man Dad
woman Sis, child of Dad and Mum, shares 2430
man Kit, child of Sis, living
match Robin
place child of Dad and Mum
place child of Dad and Aunt
END

diff - out <<'END'
Where Robin fits (200,000 trials, seed 1)

Rank  Chance     Placement
   1     55%  A  child of Dad and Mum
   2     45%  B  child of Dad and Aunt

Test Kit next, to separate A and B.
That result would point to the right one 69% of the time, against 50% for a guess.

Expected cM: the median, and the range of 99% of the trials
Relative  Shares  A                 B
Sis         2430  2639 (2229-2998)  2186 (1738-2607)
END

# And is a better test than a distant relative's of whether the match's parents were related.
"$PROGRAM" - --year 2027 > out <<'END'
man Abe
woman Eve
woman Mum, child of Abe and Eve, shares 3538
man Kit, child of Mum, living
person Uma, child of Abe
person Val, child of Uma
person Wes, child of Val
person Xan, child of Wes
person Yul, child of Xan, living
match Robin
place child of Mum
place child of Mum and Abe
END

diff - out <<'END'
Where Robin fits (200,000 trials, seed 1)

Rank  Chance     Placement
   1     50%  A  child of Mum          tied with B
   1     50%  B  child of Mum and Abe  tied with A
The trials can't separate placements that are tied.

Test Kit next, to separate A and B.
That result would point to the right one 88% of the time, against 50% for a guess.

Expected cM: the median, and the range of 99% of the trials
Relative  Shares  A     B
Mum         3538  3538  3538
END

# A lone placement shows >99%, however badly it fits.
"$PROGRAM" - --year 2027 > out <<'END'
woman Eve, born 1950, shares 850
man Kit, child of Eve, living
man Zed
match Robin, born 1985
place child of Zed
END

diff - out <<'END'
Where Robin fits (200,000 trials, seed 1)

Rank  Chance     Placement
   1    >99%  A  child of Zed
No placement explains every amount, so the right one may not be listed.

Expected cM: the median, and the range of 99% of the trials
Relative  Shares  A
Eve          850  0 *
* The shared amount is well outside this range.
END

# A parent whose sex isn't given has a mother's limits only beside a man.
"$PROGRAM" - --year 2027 > out <<'END'
woman Ada, born 1900
man Al
person Pat, born 1900
man Cy, child of Al and Pat, shares 1750
match Robin, born 1985
place child of Pat
place child of Al and Pat
place as Ada
place child of Al
END

diff - out <<'END'
Where Robin fits (200,000 trials, seed 1)

Rejected by birth years
B  child of Al and Pat
   a parent of Robin would be born in 1925 or later, but Pat was born in 1900
C  as Ada
   Robin was born in 1985, but Ada was born in 1900

Rank  Chance     Placement
   1     50%  A  child of Pat  tied with D
   1     50%  D  child of Al   tied with A
The trials can't separate placements that are tied.

To see whose test would separate A and D, mark untested relatives as 'living'.

Expected cM: the median, and the range of 99% of the trials
Relative  Shares  A                 D
Cy          1750  1750 (1268-2226)  1750 (1270-2228)
END

# Without `place anywhere`, a placement that's written twice counts twice.
"$PROGRAM" - --year 2027 > out <<'END'
man Abe
man Ben, child of Abe, shares 600
match Robin
place grandchild of Abe
place great-grandchild of Abe
place grandchild of Abe
END

diff - out <<'END'
Where Robin fits (200,000 trials, seed 1)

Rank  Chance     Placement
   1     43%  B  great-grandchild of Abe
   2     29%  C  grandchild of Abe        tied with A
   2     28%  A  grandchild of Abe        tied with C
The trials can't separate placements that are tied.

To see whose test would separate A, B and C, mark untested relatives as 'living'.

Expected cM: the median, and the range of 99% of the trials
Relative  Shares  B              C               A
Ben          600  419 (149-786)  861 (459-1331)  862 (456-1334)
END

# A tested person's child would only repeat her amount.
"$PROGRAM" - --year 2027 > out <<'END'
woman Ada
man Bert
woman Cora, child of Ada and Bert
man Dan, child of Ada and Bert
woman Eve, child of Cora, shares 620
man Kit, child of Eve, living
match Robin
place child of Dan
place grandchild of Ada
END

diff - out <<'END'
Where Robin fits (200,000 trials, seed 1)

Rank  Chance     Placement
   1     53%  B  grandchild of Ada
   2     47%  A  child of Dan

No living relative's test would clearly separate A and B.

Expected cM: the median, and the range of 99% of the trials
Relative  Shares  B              A
Eve          620  420 (149-785)  850 (500-1252)
END
