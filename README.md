# Where the Cousin Fits

You have a DNA match, and you know how much DNA they share with several relatives, but not where
they belong in the family. This command passes simulated chromosomes down your tree many times,
ranks the places where the match could fit, and names the relative whose test would best separate
the leaders.

## Running it

Write the tree, the shared amounts and the placements to try in a file. This is examples/hales.txt:

```text
# Robin matches four descendants of Ada and Bert Hale.
woman Ada Hale, born 1898, died 1975
man Bert Hale, born 1895, died 1961

woman Cora, born 1920, died 2004, child of Ada Hale and Bert Hale
man Dan, born 1923, died 1990, child of Ada Hale and Bert Hale
man Ed, born 1927, died 1951, child of Ada Hale and Bert Hale

woman Fay, born 1944, child of Cora, shares 455
man Gus, born 1948, child of Dan, living
man Hal, born 1951, died 2019, child of Dan
woman Ivy, born 1950, child of Ed, shares 390

man Jon, born 1970, child of Fay, shares 240
woman Kim, born 1974, child of Gus, living
woman Lea, born 1979, child of Hal, living
man Max, born 2001, child of Lea, shares 205

match Robin, born 1982

place child of Gus
place child of Hal
place grandchild of Cora
place great-grandchild of Ada Hale and Bert Hale
place child of Ed
place child of Kim
```

- Each person is a `woman`, a `man` or a `person`, and comes after their parents. Commas separate
  the details, which are all optional. A birth can be a range, as in `born 1980-1989`.
- `shares` is the DNA that someone shares with the match, in centimorgans (cM). Write `shares 0` if
  they've tested and don't match. Use a total in which full siblings share about 2600 cM.
- `living` marks someone who could be asked to test.
- A parent who isn't named is a stranger to everyone else. **For full siblings, name both parents,**
  even with a made-up name.
- Each `place` line is a placement to try. `place as Gus` would say that the match is Gus himself.

Then build the command and run it:

    stet build -o tmp/cousin
    tmp/cousin examples/hales.txt

```text
Where Robin fits (200,000 trials, seed 1)

Rejected by birth years
E  child of Ed
   Robin was born in 1982, but Ed died in 1951
F  child of Kim
   a child of Kim would be born in 1986 or later, but Robin was born in 1982

Rank  Chance     Placement
   1     76%  A  child of Gus
   2     24%  D  great-grandchild of Ada Hale and Bert Hale
   3     <1%  C  grandchild of Cora
   4     <1%  B  child of Hal

Test Gus next, to separate A and D.
That result would point to the right one >99% of the time, against 50% for a guess.

Expected cM: the median, and the range of 99% of the trials
Relative  Shares  A              D              C               B
Fay          455  415 (165-743)  415 (166-740)  861 (460-1331)  414 (167-741)
Ivy          390  414 (165-742)  414 (166-745)  414 (165-745)   413 (164-741)
Jon          240  200 (42-447)   200 (42-446)   420 (151-787)   200 (42-444)
Max          205  202 (35-471)   95 (0-273)     95 (0-273)      860 (454-1332) *
* The shared amount is well outside this range.
```

If you don't know what to try, write `place anywhere`. It proposes the child, grandchild,
great-grandchild and great-great-grandchild of each person, and of each couple with a child.

| Option | What it does |
|-|-|
| `--without NAME` | Leaves out an amount that you doubt. Give it once for each person. |
| `--trials N` | Sets the number of trials, from 4,000 to 2^32. More of them can break a tie. |
| `--seed N` | Picks other random numbers. |
| `--year N` | Sets this year, after which nobody can be born. It's otherwise the clock's, in UTC. |

A `-` in place of the file reads standard input. The exit code is 1 for a mistake in the file, 2 for
a bad option or a file that can't be read, and 3 if output was lost.

## Reading the report

- **Rejected** placements have impossible birth years, and aren't simulated.
- **The rank** says how well a placement fits the amounts. Those that the trials can't separate are
  marked as tied.
- **The chance** assumes that one of the placements is right, and that all were equally likely
  beforehand.
- **The next test** is that of the living, untested relative whose result would most often point to
  the right leader. None is suggested if one placement is far ahead, with over 99% and no tie.
- **Expected cM** shows what each relative would share if that placement were right.

With `place anywhere`, placements that no amounts could tell apart form a *group*, which has one row
and one chance for all of them. So a large group can have a worse rank and a higher chance.

## Limits

- The model has no X chromosome, no difference between mothers' and fathers' crossovers, and no
  shared ancestors beyond the tree. It hasn't been compared with real families' tests.
- Amounts that contradict each other may get no warning.
- Small amounts blur once more than four relatives share DNA with the match. Large amounts blur too,
  when dozens do.
- A very distant placement can rank below a worse one, with no tie. More trials reach further.
- With many tested relatives, few trials come close to all of the amounts. The true fit is then more
  often outside the margin of error that decides ties.
- Between tied placements, even a large difference in chance may be noise.
- A placement under 1% can rank first by a tie, and a lone placement shows >99% however badly it
  fits.
- Without `place anywhere`, a placement that's written twice counts twice.
- With `place anywhere`, the placement that fits best may get no row. Naming more untested people
  can also enlarge a group, and so raise its chance.
- `place anywhere` never proposes that the match is someone in the tree, so a parent can be called a
  child. The report hints at a possible parent only with `place anywhere`, and never at a
  grandparent.
- Nor does it propose anyone below a great-great-grandchild, a descendant of someone who isn't in
  the file or of two people with no child together, or a placement that's unrelated to everyone who
  shares DNA. Write those yourself, adding made-up ancestors if you need them.
- The relative who is suggested may be the match, if a `place as` names them.
- A helpful test of a tested person's descendant can be missed, as when only the spread of its
  result depends on the leader. A useless one is occasionally suggested.
- If a leader seldom gives the known amounts, the test's percentage can be too high.
- No test is suggested for more than 300 leading placements, even one that would narrow them down.
  With fewer, the suggested test may still seldom be right.
- Some typing slips lose details with no warning. `man Gus Living` and `man Cy Share 200` are read
  as names, and in `man Max # 2` the `#` starts a comment.
- Most trees take seconds, but `place anywhere` can take minutes on one that's intermarried or has
  thousands of people. Many `living` relatives slow the choice of a test.

## What's proved, and what's only tested

These rules are proved. Without `place anywhere`, each placement is a group of its own.
- **Inheritance.** A child takes exactly one of each parent's two copies at every position. For any
  tree and seed, the fast SIMD code and the plain version both give the length of two people's
  shared stretches of 7 cM or more. Putting the rounds of trials together, and giving each placement
  its own totals, are only tested.
- **Birth years.** A placement is rejected just when no birth years up to this year could meet the
  limits in NOTES.md, and is then never simulated. Every other one is in exactly one ranked group.
- **Ties.** Two groups are tied just when their margins of error overlap, and otherwise the higher
  one ranks above the other. Working out the margins and the chances is only tested, so it isn't
  proved that the likelier placement ranks higher.
- **Rows.** Each group with a chance of 1% or more, or that starts with a placement you wrote, gets
  a row that has its rank and says whether it's tied. The rest of the row is only tested.
- **The next test.** Whoever is chosen is marked as living and hasn't tested. A placement is called
  far ahead just when it has rivals, over 99%, no tie and a group to itself. Otherwise, the leaders
  are called too many just when they hold over 300 placements. Finding the leaders, and choosing a
  test that helps most or at all, are only tested.
- **`--without`.** It's accepted just when each name has an amount and some amount is left. What
  those amounts were makes no difference to the tree and the placements that are analyzed, and
  leaving them out never changes whether the birth years allow a placement.

Every run checks that no step of the simulation uses a result before it's ready. Everything else is
only tested: reading the file and the options, the proposals and their grouping, adding the match's
line to the tree as new people, the crossovers' averages and spreads, the expected ranges, the rest
of the report, and that the program doesn't crash or run forever.

## Finding your way in the code

src/main.stet reads the file, leaves amounts out and adds the proposals. src/analysis.stet then
rejects and ranks the placements, src/next_test.stet chooses the test, and src/report.stet writes
the answer. The simulation turns the tree into a circuit (src/circuit.stet) and then a plan
(src/plan.stet), which 16 SIMD lanes run with a trial each (src/walk.stet). NOTES.md has the finer
rules.
