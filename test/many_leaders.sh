#!/bin/sh
# Past 300 leading placements, no test is suggested, whoever is living.
set -eu

# The match is a child of any of Abe's other children, and one of those isn't in the tree.
children() {
  echo 'man Abe, born 1900, died 1945'
  echo 'man Ben, born 1925, died 1945, child of Abe, shares 850'
  awk -v n="$1" 'BEGIN {
    for (i = 1; i <= n; i++) print "person C" i ", born 1935, child of Abe" (i <= 3 ? ", living" : "")
  }'
  echo 'match Robin, born 1957'
  echo 'place anywhere'
}

{
  cat <<'END'
Where Robin fits (200,000 trials, seed 1)
Placements: 1208. Rejected by birth years: 904. Groups: 4.

Rank  Chance     Placement
   1    >99%  A  grandchild of Abe
END
  awk 'BEGIN { for (i = 1; i <= 300; i++) print "                 or child of C" i }'
  cat <<'END'
   2     <1%  B  great-grandchild of Abe
Groups not shown: 2, with <1% between them.

The 301 placements in A are too many for one test to separate.

Expected cM: the median, and the range of 99% of the trials
Relative  Shares  A               B
Ben          850  861 (458-1334)  420 (149-788) *
* The shared amount is well outside this range.
END
} > expected

children 300 | "$PROGRAM" - --year 2027 > out
diff expected out

children 299 | "$PROGRAM" - --year 2027 > out
grep -q '^Test C[1-3] next, to separate the 300 placements in A\.$' out

# Weighing these 464 living relatives would take minutes.
awk 'BEGIN {
  print "woman P0"
  for (i = 1; i < 1500; i++)
    print "person P" i ", child of P" int((i - 1) / 3) \
      (i == 1499 ? ", shares 20" : i >= 1035 ? ", living" : "")
  print "match Robin\nplace anywhere"
}' > tree.txt

"$PROGRAM" tree.txt > out
grep -q '^The [0-9]* placements in .* are too many for one test to separate\.$' out
sed 's/, living//' tree.txt | "$PROGRAM" - | diff out -
