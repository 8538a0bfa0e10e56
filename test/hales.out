Where Robin fits (4,001 trials, seed 1)

Rejected by birth years
E  child of Ed
   Robin was born in 1982, but Ed died in 1951
F  child of Kim
   a child of Kim would be born in 1986 or later, but Robin was born in 1982

Rank  Chance     Placement
   1     74%  A  child of Gus
   2     25%  D  great-grandchild of Ada Hale and Bert Hale
   3     <1%  C  grandchild of Cora                          tied with B
   3     <1%  B  child of Hal                                tied with C
The trials can't separate placements that are tied.

Test Gus next, to separate A and D.
That result would point to the right one >99% of the time, against 50% for a guess.

Expected cM: the median, and the range of 99% of the trials
Relative  Shares  A              D              C               B
Fay          455  413 (167-741)  416 (175-736)  856 (458-1322)  412 (172-750)
Ivy          390  420 (158-726)  415 (170-742)  415 (167-757)   411 (168-734)
Jon          240  198 (40-449)   201 (36-440)   419 (159-782)   199 (41-435)
Max          205  203 (37-480)   93 (7-278)     93 (0-273)      855 (458-1321) *
* The shared amount is well outside this range.
