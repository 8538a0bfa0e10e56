# Notes

## Rules that must always hold
1. Each child takes exactly one copy from each parent at every position.
2. The shared totals match the plain version's for the same seed.
3. A placement is rejected, before any trial, just when no birth years up to this year could work.
4. Placements that the trials can't separate are shown as tied, and no placement is ranked below one
   that clearly fits worse. README.md gives the limit, for placements too distant for the trials.
5. Only a living relative who hasn't tested is suggested, and only if the test would help. Someone
   whose amount is left out has still tested. Nobody is suggested who could only repeat a known
   result.
6. The same file, options and year give the same report on any number of cores.
7. Other results never weaken what an unrelated relative's amount says against a placement.
8. Every listed placement that the years allow is in exactly one group, and no other is in any.
   Placements share a group only if no amounts from the tested relatives, other than those left out,
   could tell them apart. The groups' ranks, ties and ranges are just those of a file that writes
   out the first placement of each, in the list's order.
9. Changing an amount that's left out changes nothing in the report, and leaving it out never
   changes whether the birth years allow a placement.
10. Past 300 leading placements, marking people `living` changes nothing in the report, and makes it
    no slower.

## Other rules

### The file
- A name can't have a comma, a `#` or the word "and" in it. An amount is at most 4000 cM, and may
  end in `cM`. The match's line can only have `born`. A child's parents can't be two women or two
  men.
- A name is refused as a missing comma if it has `born`, `died`, `child of`, `shares` or `living` in
  lower case. In any mix of capitals, it's refused if it has `child of`, or has `born`, `died` or
  `shares` with a digit of any script later in the name. It's allowed if the line gives that detail
  too.
- A `#` starts a comment if it's first on its line, blanks aside, or has a blank or the line's end
  after it. Any other `#` outside a comment is a mistake. A blank can be a tab or any Unicode space.
- A placement can have any number of "great-"s, and anyone in between is a new person. `place as`
  can't name someone with an amount.

### Birth years
- A parent is at least 12, a mother at most 60 and a father at most 90. The limits are wide, since
  rejecting the true placement is worse than keeping an unlikely one. A child can be born in the
  year of the mother's death, or up to the year after the father's.
- A parent whose sex isn't given has a father's limits, unless the child's other parent is a man. So
  two `person`s born in 1900 can have a child in 1985, and one `person` can have children with both
  a woman and a man.
- Years run from 1 to 9999, in `--year` too. A birth can be in this year, and a range can run past
  it, but not start after it. A death can be in any year, and the match may be long dead. A reason
  ends "but it's only 2043" only if neither the person's own dates nor a parent's death sets the
  same limit.
- If the tree's own years are impossible, that's a mistake in the file. The match isn't part of the
  tree, so a match born after this year has every placement rejected. When no placement is left, the
  report says so and the exit code is 0.

### Amounts and ranks
- The 22 autosomes are 3538 positions of 1 cM, with one crossover in 100 cM on average. A position
  counts once even if both copies match, and stretches under 7 cM are dropped.
- A reported amount is allowed an error of about twice its square root, such as 30 cM in 225. It
  gets a `*` if it's further than that outside its range, and the report warns if every row has a
  `*`.
- The allowance is wider if over four relatives share DNA with the match, but never against a
  placement that's unrelated to that relative, who still counts toward the four. Two people are
  unrelated if they have no ancestor in common, and neither is the other or descends from the other.
- A margin is three standard errors each way. It also reaches down to the ninth best of 32 piles of
  trials, so that a few lucky trials can't break a tie. It isn't widened when few trials come close,
  since all placements' estimates then run low together.
- A rank is 1 more than the number of groups that are clearly better. A tie isn't passed along, so
  two tied groups can have different ranks.
- Rows are listed by rank and then by chance. They're lettered in the file's order, or with
  `place anywhere` in the order printed, starting with the rejected ones.

### `place anywhere`
- It can be on any line, and covers the people below it too. A second one is a mistake. The list has
  the other `place` lines, then each person's descendants, and then each couple's, in the order of
  their first child and named as on that child's line. Duplicates are dropped, even written ones and
  whichever way round a couple is named. The list can be empty.
- Placements are grouped if they'd be written the same using only the names of tested people and
  their ancestors, ignoring a parent who is unrelated to every tested person. A placement stands
  alone if it's unrelated to all of them, or related through two separate lines, even if another is
  just like it.
- A group gets a row if it has 1% or more before rounding, is one of the two likeliest, or holds a
  written placement. Of groups with exactly the same chance, the likelier has the better rank, or
  else is earlier in the list. The other groups are only counted, as rejected proposals are. They
  take part in the ranks, ties and chances, but not in the ranges or the notes below the tables.
- Each relative who shares 3300 cM or more gets a line saying that they could be the match's child.
  There's none if a `place as` names either of their parents, even one that the years reject, or if
  both they and the match have a `born` and the match can't be at least 12 years older. Nothing else
  in the tree is considered, and `born 1-9999` counts as none.

### The next test
- The leaders are all the placements in the rows that rank first, have a tenth of the best chance,
  or have half of the second best. But a row with >99% and no tie of its own, even with a group that
  has no row, leads alone. A test is chosen for 2 to 300 leaders, even if they're all in one group.
  For more, the report gives their count, with or without `place anywhere`.
- A test is judged by what it adds to the known amounts, with all of the leaders taken as equally
  likely. It has to beat a guess by five standard errors.
- A relative's result counts as a repeat if their only links to the leaders come down from a tested
  person, or go through a tested ancestor of every leader. There are two exceptions. Neither applies
  to a tested person who shares 0 cM, and each takes a difference of five standard errors.
  - The leaders differ in how much the tested person shares on both copies at once, judged on 4,000
    drawn positions. That person's descendants, parents and parents' families are then weighed. This
    doesn't apply below a tested ancestor whose own amount depends on the leader.
  - A descendant's average result differs between two leaders by more than those leaders' closest
    trials differ in all of the known amounts together.
- A result that differs only in its spread counts as a repeat.

### `--without`
- The report is that of the file with those amounts deleted, with a line under the title that names
  the people in the file's order. So they count as untested in these other rules, and their child
  can be suggested. But where that report would suggest one of them, this one names the best of the
  others who would help, or says that none would, or asks for relatives to be marked `living` if
  there are no others.
- A name has to be just as the report prints it. The order makes no difference, a name that's given
  twice counts once, and an amount of 0 cM can be left out.
- The file is checked first, as it's written, so `place as` still can't name someone who is left
  out. Then it's a bad option if any names have no amount, and the message gives them all, sorted.
  Last, it's a bad option if no amount is left.
