# Reviews

## 2027-01-09, at 9e128c5

One bug was found, and it's about time. No panic was seen, and no wrong answer outside the gaps that
README.md and NOTES.md name. Times are from one run each, on four cores.

### Bug: `place anywhere` takes minutes when the amounts are small and relatives are `living`

This tree has 1,500 people. One shares 20 cM, and 464 are `living`.

```sh
awk -v n=1500 'BEGIN {
  print "woman P0"
  for (i = 1; i < n; i++)
    print "person P" i ", child of P" int((i - 1) / 3) \
      (i == n - 1 ? ", shares 20" : i >= 0.69 * n ? ", living" : "")
  print "match Robin\nplace anywhere"
}' | tmp/main -
```

**The right answer** is a report in seconds. README.md says that "the time depends on the number of
groups", and gives 37 s for 5,000 people in 1,487 groups. This tree has 56 groups, and the same
ranking takes 0.9 s if nobody is `living`.

**The program** printed nothing for 193 s, and used 622 MB. The wait only bought a test that "would
point to the right one <1% of the time, against <1% for a guess".

| Tree | Groups | Nobody `living` | As given |
|-|-|-|-|
| n=1500 | 56 | 0.9 s | 193 s |
| n=1500, with only P1495 `living` | 56 | 0.9 s | 43 s |
| n=5000 | 67 | 7 s | stopped at 400 s, with no output |
| 1,500 people with spouses and birth years, and amounts of 22, 15 and 0 cM | 74 | 1.7 s | 136 s |

### Known gaps that could hurt a user, for the owner to decide

Each is named in README.md or NOTES.md, or could fairly be wanted. A `/` separates a file's lines.

1. **A match who is someone's parent is called their child, with no warning.**
   `man Abe / man Ben, child of Abe, shares 3538 / match Robin / place anywhere` gives `child of Ben`
   over 99%, "far ahead". Ben's parent fits just as well, but ancestors are never proposed, and the
   report doesn't say so.
2. **A `#` in a name drops the rest of the line, and isn't refused.** In examples/hales.txt, write
   `man Max #2,` for `man Max,`. His amount is lost, and `child of Hal` goes from last, at <1%, to
   tied for first, at 33%.
3. **A missing comma isn't caught before a capital.** With `match Robin Born 1982` in the same file,
   nothing is rejected, and `child of Kim`, who was 8, ranks third. `man Cy Shares 200, child of Abe`
   loses the amount, and nothing in the report shows it.
4. **It can tell you to buy a kit for the match.** `man Abe / man Ben, child of Abe, shares 850 /
   woman Cat, child of Abe / woman Dot, child of Cat, living / match Robin / place as Dot /
   place grandchild of Abe` says "Test Dot next", though at 50% Dot is Robin.
5. **Without `place anywhere`, a placement that's written twice counts twice.**
   `man Abe / man Ben, child of Abe, shares 600 / match Robin / place grandchild of Abe /
   place great-grandchild of Abe` gives the second 60%. Repeat the first `place` line, and it's 43%.
6. **A tied placement can show >99% by luck.** On one drawn tree, the true placement had <1% at 4,000
   trials and a wrong one had >99%. At 200,000 trials, the true one led by 56% to 44%. Both reports
   showed the tie, but a reader may go by the percentages.
7. **A very distant placement can rank below a worse one, with no tie.** Take
   `woman Eve, shares 40 / woman Fay, shares 8 / match Robin`, and place a grandchild of Eve with 20
   "great-"s and one of Fay with 6. With `--trials 4000 --seed 4`, Fay's is first at 91%. Seeds 1 to 3
   give Eve's >99%. The report does warn that no placement explains every amount.
8. **An intermarried tree of 150 people takes minutes.** With eight generations from one couple and
   12 tested, `place anywhere` took 164 s. README.md gives 107 s for such a tree, and the ticket for
   `place anywhere` asked for seconds at that size.

### What else was tried

- 13,145 drawn trees of up to 22 people with `place anywhere`, with amounts from a separately written
  simulator. The counts of placements and rejections all matched a separate model of the list and the
  years, and only living, untested people were suggested. Of 3,789 leaders with >99% at 4,000 trials,
  14 weren't the true placement's group.
- `--without` on 11,195 of those, against the file with the amounts deleted. Apart from the
  "Left out" line, the reports differed only where someone left out would have been suggested. That's
  the open question in NOTES.md, and it came up 1,635 times.
- 550 trees of about 80 people, with 6 to 35 tested. The true placement always ranked first or had
  at least 1%.
- 134 reports at 200,000 trials against the same at 10,000,000. No two ranks were reversed. With the
  same leaders, a suggested relative only changed to another whose test was also 99% right or more.
- CRLF, a byte order mark, tabs, UTF-16, an empty file, a file given twice over, the report as input,
  odd numbers, names in other scripts, wrong `--without` names, 20,000 "great-"s, a full disk, and
  one core against four.
- The blur from 19 half siblings, which moved a small match's 72% to 63%, and a 59% to a tie.
