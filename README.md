# Where the Cousin Fits

A command that passes simulated chromosomes down a family tree many times, and ranks where an
unplaced DNA match could belong. It shows the amounts that each placement would lead you to expect,
and names the relative whose test would best separate the leaders.

    stet build -o tmp/cousin
    tmp/cousin examples/hales.txt

```text
Where Robin fits (200,000 trials, seed 1)

Rejected by birth years
E  child of Ed
   Robin was born in 1982, but Ed died in 1951
F  child of Kim
   a child of Kim would be born in 1986 or later, but Robin was born in 1982

Rank  Chance     Placement
   1     76%  A  child of Gus
   2     24%  D  great-grandchild of Ada Hale and Bert Hale
   3     <1%  C  grandchild of Cora
   4     <1%  B  child of Hal

Test Gus next, to separate A and D.
That result would point to the right one >99% of the time, against 50% for a guess.

Expected cM: the median, and the range of 99% of the trials
Relative  Shares  A              D              C               B
Fay          455  415 (165-743)  415 (166-740)  861 (460-1331)  414 (167-741)
Ivy          390  414 (165-742)  414 (166-745)  414 (165-745)   413 (164-741)
Jon          240  200 (42-447)   200 (42-446)   420 (151-787)   200 (42-444)
Max          205  202 (35-471)   95 (0-273)     95 (0-273)      860 (454-1332) *
* The shared amount is well outside this range.
```

`--trials N` sets the number of trials, from 4,000 to 2^32, and more of them can break a tie.
`--seed N` picks other random numbers, and `-` reads the tree from standard input. The exit code is 1
for a mistake in the file, 2 for a bad option or a file that can't be read, and 3 if output was lost.

Nobody can have been born after this year: not the match, anyone in the tree or anyone in between.
The year is the clock's, in UTC. `--year N` sets it, from 1 to 9999, so that a report can be made
again later.

## The file

```text
woman Ada Hale, born 1898, died 1975
man Bert Hale
woman Cora, born 1920, child of Ada Hale and Bert Hale
man Dan, child of Ada Hale and Bert Hale
person Fay, child of Cora, shares 455 cM  # Fay has tested.
man Gus, born 1948, child of Dan, living  # Gus could be asked to.
person Baby, born 1975-1990, child of Gus

match Robin, born 1980-1989

place child of Gus
place great-grandchild of Ada Hale and Bert Hale
place as Baby
```

- Each person is a `woman`, a `man` or a `person`, with a name and any of the details above. List
  parents before their children. A name can't have a comma, a `#` or the word "and" in it.
- A name is refused as a missing comma if it has `born`, `died`, `child of`, `shares` or `living` in
  lower case. In any mix of capitals, it's refused if it has `child of`, or has `born`, `died` or
  `shares` with a digit later in the name. Either way, it's allowed if the line gives that detail
  too. "Max Born" and "Living Hale" are names, so `man Gus Living` isn't caught, and nor is a
  misspelled detail, as in `man Cy Share 200`.
- A `#` starts a comment if it's first on its line, blanks aside, or has a blank or the line's end
  after it. Any other `#` outside a comment is a mistake, as in `man Max #2`. But `man Max # 2` and
  `man Max# 2` do start a comment, so any details after them are lost with no warning.
- **A parent who isn't named is a stranger to everyone else.** So two people who are each just a
  `child of Cora` are half siblings. For full siblings, name both parents, even with a made-up name.
- `shares` is the cM shared with the match, up to 4000. Give `shares 0` for someone who has tested
  and doesn't match. Use a total that counts each position once, where full siblings share about
  2600 cM.
- `place` takes `child of`, `grandchild of`, `great-grandchild of`, `great-great-grandchild of` and
  so on, with one ancestor or a couple. Anyone in between is a new person who isn't in the tree.
  `place as` says that the match is an untested person in the tree, such as someone's unknown
  father. `place anywhere` proposes the placements for you, as below.

A chance assumes that one of the placements is right, and that all were equally likely beforehand.
Between tied placements, a difference in chance may be only noise, however large it is.
If one placement has >99% and no tie, the report says that it's far ahead, and suggests no test.

Once more than four relatives share DNA with the match, each amount is allowed a larger error, or too
few trials would come close to them all. So **amounts blur as more relatives share DNA,** and a small
one says less about how closely a placement is related. The exception is a placement that the tree
makes unrelated to a relative. That amount counts against it in full, however many others have tested.

**A very distant placement can be ranked too low.** If none of its trials shares anything with a
relative who matches, it can come below a worse placement, with no tie. At 4,000 trials, that happened
in 65% of runs for a placement 22 births from the relative, in 4% for one 19 away, and in none of 200
for one 18 away. Each such report warned that no placement explains every amount. More trials reach
further: at 32,000, it was 10% of runs for 22 births.

## The next test

The report names the untested relative marked `living` whose result would most often point to the
right one of the leading placements. Nobody is suggested who could only repeat a known result. That's
usually so of a tested person's descendant with no other link to the match, who just gets a part of
what that person shares. But such a descendant is weighed like anyone else in two cases:
- **The leaders differ in how much the tested person would share on both copies at once,** as a full
  and a three-quarter sibling do. An amount counts that DNA once, but a child gets all of it and only
  half of the rest. The tested person's parents and their families are then weighed too. This case
  doesn't apply below a tested ancestor whose own amount depends on the leader.
- **The descendant's average result differs between two leaders by more than repeating could
  explain,** as it may for the child of two tested parents.

**It still misses some tests that would help.** A result whose average is the same under each leader,
and whose spread differs, is taken for a repeat. So a tested person's child isn't suggested to tell
that person's parent from their child, though the test is right 56% of the time, against 50% for a
guess. The second case can be missed if a leader seldom gives the known amounts, which is likelier
with few trials or many tested relatives. On 400 small drawn trees, most of them intermarried, 112
descendants' tests were right over 60% of the time at 10,000,000 trials. At 200,000, 7 of those were
missed, of which the best was right 75% of the time. Of 141 that didn't beat a guess, 3 were
suggested.

If the leaders hold more than 300 placements, no test is suggested, whether or not anyone is `living`.
The report says instead, "The 301 placements in A and B are too many for one test to separate." That
goes only by the count. So a test that would narrow them down isn't named, and with 300 or fewer, one
can still be suggested that's seldom right.

## Letting it propose the placements

With `place anywhere` instead of its `place` lines, examples/hales.txt gives a report that begins:

```text
Where Robin fits (200,000 trials, seed 1)
Placements: 56. Rejected by birth years: 27. Groups: 27.

Rank  Chance     Placement
   1     68%  A  grandchild of Dan
                 or child of Gus
   2     10%  B  great-grandchild of Ada Hale and Bert Hale  tied with C and D
   2     10%  C  grandchild of Ada Hale                      tied with B and D
   2      9%  D  grandchild of Bert Hale                     tied with B and C
   5      1%  E  great-grandchild of Dan
                 or grandchild of Gus
Groups not shown: 22, with <1% between them.
The trials can't separate placements that are tied.

Test Gus next, to separate the 5 placements in A, B, C and D.
That result would point to the right one 58% of the time, against 20% for a guess.
```

It proposes the child, grandchild, great-grandchild and great-great-grandchild of each person, and
of each couple who have a child in the tree. Any other `place` lines come first, and nothing is
listed twice. **These are never proposed,** so write them yourself if they could be right:
- `as` someone who is already in the tree. So the match is never proposed as anyone's ancestor.
- A descendant further down than a great-great-grandchild.
- A descendant of two people who have no child together in the tree.
- A placement that's unrelated to everyone who shares over 0 cM.
- A descendant of someone who isn't in the file. For a sibling or a cousin of someone at the top of
  the tree, add their parents or grandparents, even with made-up names.

A parent shares as much as a child does, so `child of Ben` can be far ahead when the match is Ben's
parent. For each relative who shares 3300 cM or more, the notes under the ranks end with a line such
as "Ben shares enough to be Robin's child, which only 'place as' can try." To try it, give Ben a
parent, even with a made-up name, and `place as` them. A relative gets no line if their amount is
left out, if a `place as` names either of their parents, or if both they and the match have a `born`
and the match can't be at least 12 years older. **There's no such hint of a grandparent** or an
earlier ancestor, and none without `place anywhere`.

Placements are grouped if they'd be written the same using only the names of tested people and their
ancestors, since no amounts could then tell them apart. Above, nobody in Gus's line has tested, so
his child is just a grandchild of Dan. A parent who is unrelated to every tested person is ignored.
A placement that can't be written so, such as one that's related through two separate lines, stands
alone.

A group takes its rank, ties and ranges from its first placement. Its chance is for all of its
placements together, each as likely beforehand as any other in the list. So **a worse rank can have
a higher chance:** the rank says how well one placement fits, and five that fit fairly well can add
up to more than one that fits best. Naming more untested people, or their partners, can make a group
larger and so raise its chance.

A group gets a row if it has 1% or more, is one of the two likeliest, or holds a placement that you
wrote. The others are only counted, and so are rejected proposals. The ranges and the notes below
the tables cover only the rows. A new test can split a group, so it's chosen to separate all of the
leaders' placements, up to 300, even when one group is far ahead.

## Leaving out an amount that you doubt

A relative may be related to the match twice over, or their number may have come second hand.
`--without NAME` works the report out as if that person's line had no `shares`. They stay in the
tree, with their dates and their family, but get no row in the table of expected cM. With
`place anywhere`, the proposals and the groups go by the amounts that are left.

    tmp/cousin examples/hales.txt --without Max --without Jon

A line under the title names them, in the file's order:

```text
Where Robin fits (200,000 trials, seed 1)
Left out: Jon and Max.
```

- Give a name just as the report prints it, in quotes if it has a space. The order makes no
  difference, a name that's given twice counts once, and an amount of 0 cM can be left out too.
- **Someone who is left out has still tested,** so they're never suggested for the next test. That's
  the one way in which the results can differ from those of a file with the amount deleted.
- The file is checked first, as it's written, so `place as` still can't name them. After that, it's
  a bad option if a name isn't that of someone in the tree with an amount, or if no amount is left.

## How it works

The 22 autosomes are 3538 positions of 1 cM, with one crossover in 100 cM on average. Each of 16 SIMD
lanes is one trial, and walks along them 32 positions at a time. Shared stretches count from 7 cM. A
trial is weighted by how close it came to all of the reported amounts at once, and the scatter of
those weights gives each placement a margin of error. Placements whose margins overlap are tied.

The tree is first turned into a circuit that says where each pair shares DNA (src/circuit.stet).
Most pairs split into a line of descent on each side and the place where the lines meet, and other
pairs have the same parts (src/routes.stet). So the lanes find each part's runs of 7 cM once, and a
pair only has to count the runs that its parts have in common (src/plan.stet and src/walk.stet).
src/contents.stet says what makes a plan right, and src/proofs/ has the lemmas.

These times are from four shared cores with AVX-512. With only AVX2, the second takes about four
times as long.

| Tree | Trials | Time | Memory |
|-|-|-|-|
| examples/hales.txt | 200,000 | 0.1 s | 3 MB |
| examples/five_generations.txt, with 150 people, 12 tested and 40 placements | 1,000,000 | 7 s | 9 MB |
| 5,000 people, with 50 tested and 100 placements | 200,000 | 8 s | 38 MB |

The time has three parts:
- **Checking the years** takes the number of placements times the number of people. With
  `place anywhere` both grow with the tree, so twice the people take about four times as long.
- **Ranking** takes the trials times the groups times the tested relatives, since only the first
  placement of each group is simulated. It's much slower if the tree is intermarried.
- **Choosing the next test** depends on the leaders' placements, and not on their groups. Each one
  that isn't first in its group takes as long as ranking another group. Then every one runs up to
  4,000 trials again for each `living` relative who may help. All of that is skipped if nobody
  untested is `living`, or the leaders hold more than 300 placements.

These times with `place anywhere` are from a machine that runs the second tree above in 2 s, and are
for 200,000 trials.

| Tree | Placements | Groups | Time | Memory |
|-|-|-|-|-|
| examples/five_generations.txt | 680 | 229 | 2 s | 30 MB |
| 150 people in five generations who marry each other at random, with 12 tested | 1,044 | 937 | 21 s | 130 MB |
| 150 people in eight generations who all descend from one couple on both sides, with 12 tested | 1,068 | 1,059 | 107 s | 230 MB |
| 5,000 people, with 50 tested | 20,000 | 1,487 | 37 s | 300 MB |
| 1,500 people, with 1 tested and 4,357 leading placements, whether 464 or none are `living` | 6,000 | 56 | 0.4 s | 8 MB |
| 301 people, with 1 tested, 300 leading placements and nobody `living` | 1,204 | 4 | 0.02 s | 4 MB |
| The same, with 299 `living` | 1,204 | 4 | 3 s | 46 MB |

## What's proved, and what's tested

The proofs are about working out the answer. Reading the file, the options and the clock is only
tested, and so is printing the answer, except where a rule below says otherwise. That the program
doesn't crash or run forever is only tested too.

A *group* is the placements that share a row. Without `place anywhere`, it's proved that each
placement is a group of its own. With it, which placements are proposed, and which are grouped
together, is only tested.

Proved:
- **Inheritance and totals.** In every trial, a child takes exactly one of each parent's two copies
  at every position, and two people's total is the length of their shared stretches of 7 cM or more
  (src/inheritance.stet and src/model.stet). For any tree and seed, the SIMD lanes and the plain
  version (src/plain.stet) both give that total. This covers each round of up to 1,024 trials.
  Putting the rounds together, and giving each placement its own totals, are only tested.
- **Birth years.** A placement is rejected just when no birth years up to this year could meet the
  limits in NOTES.md, for the whole tree with the match in it. A rejected placement is never
  simulated or ranked. Every other one is in exactly one ranked group, which is simulated with a
  match at its first placement. That a simulated descendant and those in between are new people, and
  not ones already in the tree, is only tested.
- **Ties.** Two groups are tied just when their margins of error overlap. Otherwise, the one whose
  margin lies higher ranks above the other and is listed before it. A group ranks first unless
  another's margin is wholly above its own. Working out the margins and the chances, and rounding
  them, is only tested. So **it isn't proved that the likelier placement ranks higher,** and a very
  distant one may not, as above.
- **The table of ranks.** Each group with a chance of 1% or more gets a row, and so does each whose
  first placement was read from a `place` line of its own. The row has the group's rank, and says
  "tied with" just when it has a tie. That the row names the right placement, with the right chance
  and the right letters after "tied with", is only tested.
- **The next test.** The relative who is chosen is marked as living and hasn't tested, and so isn't
  someone whose amount is left out. That anyone is chosen, that their test would help and that it's
  the best one are only tested. A placement is called far ahead, with no test suggested, just when
  several groups are ranked and it has over 99%, no tie and a group to itself. Otherwise, the leaders
  are called too many just when they hold over 300 placements, whoever is living, and then no more
  trials are run. Finding the leaders is only tested.
- **Leaving amounts out.** The names are accepted just when each is that of someone with an amount,
  and some amount is left. Those people lose their amounts, and nothing else in the tree changes.
  What the amounts were makes no difference to the tree or the placements that are left. Leaving
  them out never changes whether the birth years allow a placement. That your own placements are
  kept, and that the report uses only what's left, are only tested.

Checked on every run, which crashes if it's ever false: no step of the simulation uses a result
before it's been worked out. The build checks how the genome is cut into pieces (src/layout.stet).

Only tested:
- The model's crossovers give the textbook averages and spreads. The model shares the chromosomes'
  lengths and the random generator with the code.
- Placements with the same relationships come out tied, even distant ones that few trials reach.
- On one small tree, a placement up to 17 births from a relative isn't ranked below a worse one at
  4,000 trials.
- On two trees with 12 tested relatives, the leading placements' margins hold the true likelihood at
  least 9 times in 10 overall, though one of them only does 3 times in 4. That's at 500 and 1,000
  trials, which is fewer than the command allows. It's less often than three standard errors would
  suggest, and NOTES.md has more measurements. The true values are from 100,000,000 of the program's
  own trials.
- A result of 0 cM never makes a placement fit better, and a stranger's changes nothing.
- Other results never weaken what an unrelated relative's amount says against a placement.
- A relative who could only repeat a known result isn't suggested, and a tested person's descendant
  who can add to the known amounts is. On drawn trees where the one tested person is the match's
  parent or child, nobody is overlooked whose test is right 60% of the time or more.
- The list of proposals and the groups match plain models, on drawn trees of nine people. On such
  trees, a group's placements also give the same averages and spreads in simulated trials.
- The groups' ranks, ties and ranges are those of a file that writes out the first placement of
  each.
- With `--without`, the report is that of the file with those amounts deleted, apart from the line
  under the title and never suggesting those people.
- The line that says a relative could be the match's child is printed just when the rule above says.
- The file format, the chances, the expected ranges and the rest of the report, which is the same on
  one core as on several.

The model has no X chromosome, no difference between mothers' and fathers' crossovers, and no
distant shared ancestors beyond those in the tree. It hasn't been compared with real families' tests.
