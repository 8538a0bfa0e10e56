# Reviews

## 2027-01-09, at 9e128c5

One bug was found, and it's about time. No panic was seen, and no wrong answer outside the gaps that
README.md and NOTES.md name. Times are from one run each, on four cores.

### Bug: `place anywhere` takes minutes when the amounts are small and relatives are `living`

This tree has 1,500 people. One shares 20 cM, and 464 are `living`.

```sh
awk -v n=1500 'BEGIN {
  print "woman P0"
  for (i = 1; i < n; i++)
    print "person P" i ", child of P" int((i - 1) / 3) \
      (i == n - 1 ? ", shares 20" : i >= 0.69 * n ? ", living" : "")
  print "match Robin\nplace anywhere"
}' | tmp/main -
```

**The right answer** is a report in seconds. README.md says that "the time depends on the number of
groups", and gives 37 s for 5,000 people in 1,487 groups. This tree has 56 groups, and the same
ranking takes 0.9 s if nobody is `living`.

**The program** printed nothing for 193 s, and used 622 MB. The wait only bought a test that "would
point to the right one <1% of the time, against <1% for a guess".

| Tree | Groups | Nobody `living` | As given |
|-|-|-|-|
| n=1500 | 56 | 0.9 s | 193 s |
| n=1500, with only P1495 `living` | 56 | 0.9 s | 43 s |
| n=5000 | 67 | 7 s | stopped at 400 s, with no output |
| 1,500 people with spouses and birth years, and amounts of 22, 15 and 0 cM | 74 | 1.7 s | 136 s |

### Known gaps that could hurt a user, for the owner to decide

Each is named in README.md or NOTES.md, or could fairly be wanted. A `/` separates a file's lines.

1. **A match who is someone's parent is called their child, with no warning.**
   `man Abe / man Ben, child of Abe, shares 3538 / match Robin / place anywhere` gives `child of Ben`
   over 99%, "far ahead". Ben's parent fits just as well, but ancestors are never proposed, and the
   report doesn't say so.
2. **A `#` in a name drops the rest of the line, and isn't refused.** In examples/hales.txt, write
   `man Max #2,` for `man Max,`. His amount is lost, and `child of Hal` goes from last, at <1%, to
   tied for first, at 33%.
3. **A missing comma isn't caught before a capital.** With `match Robin Born 1982` in the same file,
   nothing is rejected, and `child of Kim`, who was 8, ranks third. `man Cy Shares 200, child of Abe`
   loses the amount, and nothing in the report shows it.
4. **It can tell you to buy a kit for the match.** `man Abe / man Ben, child of Abe, shares 850 /
   woman Cat, child of Abe / woman Dot, child of Cat, living / match Robin / place as Dot /
   place grandchild of Abe` says "Test Dot next", though at 50% Dot is Robin.
5. **Without `place anywhere`, a placement that's written twice counts twice.**
   `man Abe / man Ben, child of Abe, shares 600 / match Robin / place grandchild of Abe /
   place great-grandchild of Abe` gives the second 60%. Repeat the first `place` line, and it's 43%.
6. **A tied placement can show >99% by luck.** On one drawn tree, the true placement had <1% at 4,000
   trials and a wrong one had >99%. At 200,000 trials, the true one led by 56% to 44%. Both reports
   showed the tie, but a reader may go by the percentages.
7. **A very distant placement can rank below a worse one, with no tie.** Take
   `woman Eve, shares 40 / woman Fay, shares 8 / match Robin`, and place a grandchild of Eve with 20
   "great-"s and one of Fay with 6. With `--trials 4000 --seed 4`, Fay's is first at 91%. Seeds 1 to 3
   give Eve's >99%. The report does warn that no placement explains every amount.
8. **An intermarried tree of 150 people takes minutes.** With eight generations from one couple and
   12 tested, `place anywhere` took 164 s. README.md gives 107 s for such a tree, and the ticket for
   `place anywhere` asked for seconds at that size.

### What else was tried

- 13,145 drawn trees of up to 22 people with `place anywhere`, with amounts from a separately written
  simulator. The counts of placements and rejections all matched a separate model of the list and the
  years, and only living, untested people were suggested. Of 3,789 leaders with >99% at 4,000 trials,
  14 weren't the true placement's group.
- `--without` on 11,195 of those, against the file with the amounts deleted. Apart from the
  "Left out" line, the reports differed only where someone left out would have been suggested. That's
  the open question in NOTES.md, and it came up 1,635 times.
- 550 trees of about 80 people, with 6 to 35 tested. The true placement always ranked first or had
  at least 1%.
- 134 reports at 200,000 trials against the same at 10,000,000. No two ranks were reversed. With the
  same leaders, a suggested relative only changed to another whose test was also 99% right or more.
- CRLF, a byte order mark, tabs, UTF-16, an empty file, a file given twice over, the report as input,
  odd numbers, names in other scripts, wrong `--without` names, 20,000 "great-"s, a full disk, and
  one core against four.
- The blur from 19 half siblings, which moved a small match's 72% to 63%, and a 59% to a tie.

## 2027-01-09, at 0d24c93

This review looked where the one above didn't, and the code is the same. One more bug was found, in
the advice. No panic was seen. A `/` separates a file's lines.

### Bug: it says that no test would help, when a tested person's child would

```text
man Abe
woman Eve
woman Mum, child of Abe and Eve
woman Aunt, child of Abe and Eve
man Dad
woman Sis, child of Dad and Mum, shares 2430
man Kit, child of Sis, living
match Robin
place child of Dad and Mum
place child of Dad and Aunt
```

**The right answer** is "Test Kit next". SPEC.md asks for the relative whose test would best separate
the leaders. In a separately written simulator, among trials in which Sis shares 2400 to 2460 cM, Kit's
result points to the right placement 69% of the time, against 50% for a guess. The program's own
ranking agrees that it matters. With `shares 1800` for `living`, A has 92%, and with `shares 1350`,
23%. README.md's example suggests a test that's right 58% of the time.

**The program** gave A 55% and B 45%, and said "No living relative's test would clearly separate A
and B."

It's worse where the question is whether the match's parents were related:

```text
man Abe
woman Eve
woman Mum, child of Abe and Eve, shares 3538
man Kit, child of Mum, living
match Robin
place child of Mum
place child of Mum and Abe
```

Kit's test is right 87% of the time in the separate simulator, and the program again says that
nobody's would help. Add `person Uma, child of Abe / person Val, child of Uma / person Wes, child of
Val / person Xan, child of Wes / person Yul, child of Xan, living`, and it says to test Yul, at 77%,
which is the worse of the two kits to buy.

NOTES.md does say that nobody is suggested whose only links come down from a tested person. But
README.md explains that as leaving out those "who could only repeat a known result", and Kit's result
is no repeat. So this is counted as a bug, since SPEC.md rules the answer out and the report's
sentence is false.

### More gaps that could hurt a user, for the owner to decide

Each follows README.md or NOTES.md, or could fairly be wanted. The numbers go on from the list above.

9. **Large amounts blur too, so a placement that one amount rules out can be a leader.** Take
   `man Abe / man Dad, child of Abe / woman Mum / woman Sis, child of Dad and Mum, shares 2500 /
   match Robin / place child of Dad and Mum / place child of Dad`. The full sibling has >99%, and is
   far ahead. Add 40 half siblings of Dad, each a `child of Abe, shares 850`, who are related to both
   placements alike. Now the half sibling has 10%, and the report asks for another test.
10. **With `place anywhere`, the placements that fit best may not be shown.** It happened on 2 of 56
    drawn trees of 40 to 150 people. One table began at rank 8 and the other at rank 20, since each
    better group had under 1%. The report doesn't name them, or point out that they fit better.
11. **Amounts that can't both be true get no warning.** In `man Abe / woman Fay, child of Abe,
    shares 200 / man Jon, child of Fay, shares 440 / man Gus, child of Abe / match Robin /
    place grandchild of Gus`, Jon can only share what Fay does, and shares over twice as much. Each
    amount is inside its own range, so there's no `*`. That's the sign of being related twice over,
    which `--without` is for.
12. **A `person` who is known to be a mother can still have a child at 85.** With `man Al / person Pat,
    born 1900 / man Cy, child of Al and Pat, shares 1750 / match Robin, born 1985 / place child of Pat /
    place child of Al`, the two tie at 50%. With `woman Pat`, the first is rejected.

### What else was tried

- The advice, followed through on 2,768 drawn trees. The suggested relative's simulated result was
  added to the file, and the program was run again. In 205 trees, a test was promised 95% or more and
  the true placement was a leader. In 202 of them, no other leader was likelier afterward. Of 1,337
  placements that were called far ahead, one was wrong, after a very unlikely draw.
- 584 expected ranges on intermarried trees, with `place as` and couples, against a separate simulator
  with continuous crossovers. They agree, though up to about 0.9% of its trials fell below a range,
  and not 0.5%.
- 200 trees with 40 to 120 tested. The true placement ranked first in 197, and had at least 6% in
  the rest. "No placement explains every amount" showed in 7 of the first 60, at 20,000 trials,
  though the true one was listed.
- 2^32 trials, which took 267 s on a tree of one person. Eight alike placements stayed tied at
  400,000,000 trials.
- Large trees with nobody `living` and `place anywhere`: 10,000 people with birth years took 32 s, and
  1,000 people with 100 tested took 63 s. With 20 written placements, 4,800 people who marry each
  other for 11 generations took 64 s.
- 20,000 random edits of examples/hales.txt, and that file cut short at every byte. Each gave a report
  or exit code 1.
- A file reached through links, a named pipe, /dev/stdin, a folder, closed standard input, a file name
  that isn't UTF-8, options before the file, and the largest and smallest seeds.
