# Notes

## Open questions about the spec
- **Which birth years are impossible?** The spec doesn't say. Rejecting the true placement is worse
  than keeping an unlikely one, so the limits are wide: a parent is at least 12, a mother at most 60
  and a father at most 90.
- **Whose way of counting shared DNA?** Testing companies differ. This program counts a position
  once even if both copies match, leaves out the X chromosome, and drops stretches under 7 cM.

## Rules that must always hold
1. Each child takes exactly one copy from each parent at every position.
2. The shared totals match the plain version's for the same seed.
3. A placement with impossible birth years is rejected before any trial, and a placement whose years
   could work is never rejected.
4. Placements that the trials can't separate are shown as tied, and no placement is ranked below one
   that clearly fits worse.
5. Only a living relative who hasn't tested is suggested, and only if the test would help.
6. The same file, seed and number of trials give the same report on any number of cores.
