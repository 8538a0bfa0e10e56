#!/bin/sh
# Whole reports for `--without`, at the default number of trials, and the ways to get it wrong.
set -eu
hales=$(dirname "$0")/../examples/hales.txt

# Takes the exit code, a part of the message, and the arguments.
is_refused() {
  wanted=$1 part=$2 code=0
  shift 2
  "$PROGRAM" "$@" > out 2> error || code=$?
  [ "$code" = "$wanted" ]
  [ ! -s out ]
  grep -qF -e "$part" error
}

# Only Max's amount separated A, B and D.
"$PROGRAM" "$hales" --year 2027 --without Max > out
diff - out <<'END'
Where Robin fits (200,000 trials, seed 1)
Left out: Max.

Rejected by birth years
E  child of Ed
   Robin was born in 1982, but Ed died in 1951
F  child of Kim
   a child of Kim would be born in 1986 or later, but Robin was born in 1982

Rank  Chance     Placement
   1     33%  D  great-grandchild of Ada Hale and Bert Hale  tied with A and B
   1     33%  A  child of Gus                                tied with B and D
   1     33%  B  child of Hal                                tied with A and D
   4      1%  C  grandchild of Cora
The trials can't separate placements that are tied.

Test Gus next, to separate A, B and D.
That result would point to the right one 97% of the time, against 33% for a guess.

Expected cM: the median, and the range of 99% of the trials
Relative  Shares  D              A              B              C
Fay          455  415 (166-740)  415 (165-743)  414 (167-741)  861 (460-1331)
Ivy          390  414 (166-745)  414 (165-742)  413 (164-741)  414 (165-745)
Jon          240  200 (42-446)   200 (42-447)   200 (42-444)   420 (151-787)
END

# The groups go by the amounts that are left.
grep -v '^place' "$hales" > anywhere.txt
echo 'place anywhere' >> anywhere.txt
"$PROGRAM" anywhere.txt --year 2027 --without Max --without Jon --without Max > out
diff - out <<'END'
Where Robin fits (200,000 trials, seed 1)
Left out: Jon and Max.
Placements: 56. Rejected by birth years: 27. Groups: 21.

Rank  Chance     Placement
   1     66%  A  grandchild of Dan
                 or child of Gus
                 or child of Hal
                 or great-grandchild of Ada Hale and Bert Hale
   2     14%  B  grandchild of Ada Hale                               tied with C
   2     14%  C  grandchild of Bert Hale                              tied with B
   4      2%  D  great-grandchild of Cora
   8      2%  E  great-grandchild of Dan
                 or grandchild of Gus
                 or grandchild of Hal
                 or great-great-grandchild of Ada Hale and Bert Hale
Groups not shown: 16, with 2% between them.
The trials can't separate placements that are tied.

Test Gus next, to separate the 6 placements in A, B and C.
That result would point to the right one 49% of the time, against 17% for a guess.

Expected cM: the median, and the range of 99% of the trials
Relative  Shares  A              B              C              D
Fay          455  415 (166-741)  420 (149-786)  420 (150-788)  420 (149-788)
Ivy          390  414 (166-743)  419 (150-787)  421 (149-786)  200 (42-444)

Relative  Shares  E
Fay          455  200 (42-447)
Ivy          390  200 (42-447)
END

# One amount is far higher than her brother's.
cat > ross.txt <<'END'
woman Ada
man Bert
woman Cora, child of Ada and Bert
man Dan, child of Ada and Bert
man Ed, child of Ada and Bert
woman Fay, child of Cora, shares 230
man Gil, child of Cora, shares 190
man Hal, child of Dan, shares 470
woman Ivy Ross, child of Ed, shares 560
man Jon, child of Ed, shares 175
woman Kay, child of Dan, living
match Robin
place great-grandchild of Dan
place great-grandchild of Ed
place grandchild of Dan
place grandchild of Ed
END

"$PROGRAM" ross.txt --year 2027 --without 'Ivy Ross' > out
diff - out <<'END'
Where Robin fits (200,000 trials, seed 1)
Left out: Ivy Ross.

Rank  Chance     Placement
   1    >99%  A  great-grandchild of Dan
   2     <1%  C  grandchild of Dan
   3     <1%  B  great-grandchild of Ed   tied with D
   3     <1%  D  grandchild of Ed         tied with B
The trials can't separate placements that are tied.

A is far ahead of the other placements, so no test is suggested.

Expected cM: the median, and the range of 99% of the trials
Relative  Shares  A              C               B              D
Fay          230  200 (43-445)   414 (166-744)   200 (42-445)   415 (164-743)
Gil          190  200 (42-447)   414 (166-746)   200 (42-446)   414 (166-744)
Hal          470  420 (150-786)  861 (456-1333)  200 (42-445)   414 (165-743)
Jon          175  200 (41-445)   415 (166-741)   420 (151-790)  861 (457-1331) *
* The shared amount is well outside this range.
END

# The names are in the file's order, and 0 cM can be left out.
cat > abe.txt <<'END'
man Abe
man Ben, child of Abe, shares 840
woman Cat, child of Abe
woman Dot, child of Cat, shares 0
man Eli, child of Cat, shares 420
woman Flo, child of Abe, shares 905
match Robin
place grandchild of Abe
place great-grandchild of Abe
END

"$PROGRAM" abe.txt --year 2027 --without Flo --without Dot --without Eli > out
diff - out <<'END'
Where Robin fits (200,000 trials, seed 1)
Left out: Dot, Eli and Flo.

Rank  Chance     Placement
   1     98%  A  grandchild of Abe
   2      2%  B  great-grandchild of Abe

To see whose test would separate A and B, mark untested relatives as 'living'.

Expected cM: the median, and the range of 99% of the trials
Relative  Shares  A               B
Ben          840  861 (456-1331)  420 (149-785)
END

# Dot's would be the best test, but she has tested. Her child can still be suggested.
cat > dot.txt <<'END'
man Abe
man Ben, child of Abe, shares 850
woman Cat, child of Abe
woman Dot, child of Cat, living, shares 1700
man Eli, child of Dot, living
match Robin
place child of Cat
place grandchild of Abe
END

"$PROGRAM" dot.txt --year 2027 --without Dot > out
diff - out <<'END'
Where Robin fits (200,000 trials, seed 1)
Left out: Dot.

Rank  Chance     Placement
   1     50%  B  grandchild of Abe  tied with A
   1     50%  A  child of Cat       tied with B
The trials can't separate placements that are tied.

Test Eli next, to separate A and B.
That result would point to the right one >99% of the time, against 50% for a guess.

Expected cM: the median, and the range of 99% of the trials
Relative  Shares  B               A
Ben          850  861 (456-1331)  860 (457-1333)
END

# With no child, there's nobody left to ask.
grep -v Eli dot.txt | "$PROGRAM" - --year 2027 --without Dot > out
diff - out <<'END'
Where Robin fits (200,000 trials, seed 1)
Left out: Dot.

Rank  Chance     Placement
   1     50%  A  child of Cat       tied with B
   1     50%  B  grandchild of Abe  tied with A
The trials can't separate placements that are tied.

To see whose test would separate A and B, mark untested relatives as 'living'.

Expected cM: the median, and the range of 99% of the trials
Relative  Shares  A               B
Ben          850  861 (456-1331)  861 (455-1332)
END

is_refused 2 Zed "$hales" --year 2027 --without Max --without Zed
is_refused 2 Hal "$hales" --year 2027 --without Hal
is_refused 2 --without abe.txt --year 2027 --without Ben --without Dot --without Eli --without Flo

# A mistake in the file comes first.
cat > mistake.txt <<'END'
man Abe
man Ben, child of Abe, shares 840
man Cy, child of Abe, shares lots
match Robin
place child of Abe
END

is_refused 1 'line 3' mistake.txt --year 2027 --without Zed
