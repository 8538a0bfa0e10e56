#!/bin/sh
# A tree of 5,000 people, with 50 who have tested, 100 placements and 1,500 living relatives.
set -eu

awk 'BEGIN {
  print "woman P0"
  for (i = 1; i < 5000; i++) {
    line = "person P" i ", child of P" int((i - 1) / 3)
    if (i == 3001) line = line ", shares 1750"
    else if (i % 60 == 0 && i >= 2040 && i != 3000) line = line ", shares 0"
    else if (i >= 3450) line = line ", living"
    print line
  }
  print "match Robin"
  for (i = 950; i < 1050; i++) print "place child of P" i
}' > tree.txt

# P3001 is a child of P1000, so the match is a half sibling there, and only there.
"$PROGRAM" tree.txt --trials 20000 > out
grep -Eq '^ +1 +>99% +AY +child of P1000$' out
grep -q '^AY is far ahead of the other placements' out

# A tie makes it look through the living relatives, though none can separate the same placement.
echo 'place child of P1000' >> tree.txt
"$PROGRAM" tree.txt --trials 4000 > out
grep -q "^No living relative's test would clearly separate AY and CW\.$" out

# 150 people with 12 tested, and no placements written out.
grep -v '^place' "$(dirname "$0")/../examples/five_generations.txt" > tree.txt
echo 'place anywhere' >> tree.txt
"$PROGRAM" tree.txt --year 2027 > out
grep -q '^Placements: 680\. Rejected by birth years: 307\. Groups: 229\.$' out
grep -Eq '^ +1 +80% +A +child of P35 +tied with B and 1 not shown$' out
grep -q '^Test P70 next, to separate the 4 placements in A and B\.$' out

# With all but the first amount left out, the report is that of a file that only has the first.
# That file's report doesn't suggest testing any of the eleven.
set -- $(awk -F '[ ,]' '/shares/ && seen++ { print "--without", $2 }' tree.txt)
"$PROGRAM" tree.txt --year 2027 "$@" > out
[ "$(sed -n 2p out | grep -o 'P[0-9]*' | wc -l)" -eq 11 ]
awk '/shares/ && seen++ { sub(/, shares [0-9.]*( cM)?/, "") } 1' tree.txt > deleted.txt
"$PROGRAM" deleted.txt --year 2027 > expected
sed 2d out | diff expected -
