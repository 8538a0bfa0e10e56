# Notes

## Rules that must always hold
1. Each child takes exactly one copy from each parent at every position.
2. The shared totals match the plain version's for the same seed.
3. A placement is rejected, before any trial, just when no birth years up to this year could work.
4. Placements that the trials can't separate are shown as tied, and no placement is ranked below one
   that clearly fits worse. README.md gives the limit, for placements too distant for the trials.
5. Only a living relative who hasn't tested is suggested, and only if the test would help. Someone
   whose amount is left out has still tested. Nobody is suggested who could only repeat a known
   result.
6. The same file, options and year give the same report on any number of cores.
7. Other results never weaken what an unrelated relative's amount says against a placement.
8. Placements share a group only if no amounts from the tested relatives could tell them apart,
   other than those that are left out.
9. Every placement in the list that the years allow is in exactly one group, and none that they rule
   out is in any.
10. The groups' ranks, ties and ranges are just those of a file that writes out the first placement
    of each, in the list's order.
11. Changing an amount that's left out changes nothing in the report.
12. Leaving an amount out never changes whether the birth years allow a placement.
13. Past 300 leading placements, marking people `living` changes nothing in the report, and makes it
    no slower.

## Other rules
- A parent is at least 12, a mother at most 60 and a father at most 90. The limits are wide, since
  rejecting the true placement is worse than keeping an unlikely one.
- A child can be born in the year of the mother's death, or up to the year after the father's.
- A parent whose sex isn't given has a father's limits, unless the child's other parent is a man. So
  two `person`s born in 1900 can have a child in 1985, and one `person` can have children with both a
  woman and a man.
- The match may be someone long dead, since remains are tested too.
- A birth can be in this year, and a range can run past it, but not start after it. Years of death
  aren't checked against it. A reason ends "but it's only 2043" only if neither the person's own
  dates nor a parent's death sets the same limit.
- Years run from 1 to 9999. If the tree's own years are impossible, that's a mistake in the file.
  The match isn't part of the tree, so a match born after this year has every placement rejected.
- If every placement is rejected, the report says so and the exit code is 0.
- Placements are listed by rank and then by chance. They're lettered in the file's order, or with
  `place anywhere` in the order printed, starting with the rejected ones.
- `place anywhere` can be on any line, and covers the people below it too. A second one is a mistake.
  The list has the other `place` lines, then the child to the great-great-grandchild of each person,
  and then of each couple, in the order of their first child and named as on that child's line.
- The list drops duplicates, even written ones and whichever way round a couple is named, and
  proposals that are unrelated to everyone who shares over 0 cM. So it can be empty, and then no
  placement is left to rank.
- With `place anywhere`, placements are grouped if they'd be written the same using only the names of
  tested people and their ancestors, ignoring a parent who is unrelated to every tested person.
  Someone who shares 0 cM has tested. A placement stands alone if it's unrelated to all of them, or
  related through two separate lines, even if another is just like it.
- The line that says a relative could be the match's child goes only by those two people's own
  `born`, and `born 1-9999` counts as none. So it's printed even if other years rule that out, or
  both parents have tested. A `place as` for a parent stops it even if the years reject that one.
- A group's chance is for all of its placements. It gets a row if it has 1% or more before rounding,
  is one of the two likeliest, or holds a written placement. Of groups with exactly the same chance,
  the likelier is the one with the better rank, and then the one that's earlier in the list.
- Groups with no row still count in the ranks, ties and chances. Rejected proposals are only counted.
- A rank is 1 more than the number of placements that are clearly better. A tie isn't passed along,
  so two tied placements can have different ranks. A margin is three standard errors each way.
  It also reaches down to the ninth best of 32 piles of trials, so that a few lucky trials can't
  break a tie.
- With many tested relatives, few trials come close and the estimates run low, so the true likelihood
  is above the margin more often than 3 times in 1,000. For the best placement in
  examples/five_generations.txt, that's 7% of runs at 4,000 trials and 1% at 32,000. For a hopeless one
  it can be over a quarter, even then. All placements run low together, and the margins only decide
  ties, so they aren't widened.
- Shared DNA is counted one way, though testing companies differ. A position counts once even if both
  copies match, the X chromosome is left out, and stretches under 7 cM are dropped.
- A reported amount is allowed an error of about twice its square root, such as 30 cM in 225, and
  more if over four relatives share DNA with the match. It gets a `*` if it's further than that first
  allowance outside its range, and the report warns if every row that's shown has a `*`.
- An amount always has the first allowance against a placement that's unrelated to that relative.
  They're unrelated if they have no ancestor in common, and neither is the other or descends from the
  other. The relative still counts as one of those who share DNA, for the other amounts' allowance.
- The leaders are the rows that rank first, have a tenth of the best chance, or have half of the
  second best. No test is suggested if only one placement is left.
- A row with >99% and no tie of its own is far ahead, even if others are tied with each other. A tie
  with a group that has no row counts. A group that's far ahead, or is the only one, is the only
  leader, and a test is still chosen if it has from 2 to 300 placements.
- The limit of 300 applies without `place anywhere` too, and the line then gives the count as well.
- If a leader seldom gives the known amounts, a relative gets some credit for repeating them, so the
  test's percentage can be too high.
- Only someone marked `living` is suggested, so never someone born in 1850 with no recorded death.
  That may be the X of `place as X`, though X may be the match.
- A relative's test is judged by what it adds to the known amounts, with all of the leaders'
  placements taken as equally likely. It has to beat a guess by five standard errors.
- Apart from README.md's two cases, nobody is suggested whose only links to the leaders come down from
  a tested person, or go through a tested ancestor of every leader. Neither case applies to someone
  who shares 0 cM, and each takes a difference of five standard errors. The first is judged on 4,000
  drawn positions. In the second, repeating could explain as much as the two leaders' closest trials
  differ in all of the known amounts together.
- A result that differs between the leaders only in its spread, and not in its average, counts as a
  repeat.
- In these other rules, someone whose amount is left out counts as untested. So their child can be
  suggested, and with `place anywhere` the list can be shorter, with fewer rejected proposals to count.
- Where the report would have suggested someone whose amount is left out, it names the best of the
  others who would help, or says that none would, or asks for untested relatives to be marked
  `living` if there are none.
- `place as X` is a mistake in the file if X has an amount, even one that's left out.
- If `--without` has several wrong names, the message gives them all, sorted. A wrong name is reported
  before it's checked that an amount is left.
- The blank that makes a `#` a comment can be a tab or any Unicode space.
- The digit that makes `Born`, `Died` or `Shares` a missing comma can be in any script.
