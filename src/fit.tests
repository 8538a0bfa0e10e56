import ./helpers { first_trials, simulated }
import ./parse
import ./plain

const cousins = """
  woman Ada
  man Bert
  woman Cora, child of Ada and Bert
  man Dan, child of Ada and Bert
  woman Eve, child of Cora, shares 850
  man Finn, child of Dan, shares 1800
  match Robin
  place child of Dan
  place grandchild of Ada and Bert
  """

fn fits_for(text: Str, seed: Int, trials: TrialCount) -> List<Fit> {
  given = parse.puzzle_from(text)
  (family, matches) = given.with_matches(given.placements.map(placement => placement.position))
  measure(family, matches, given.testers(), seed, trials)
}

test "the fits follow from the plain version's totals" {
  given = parse.puzzle_from(cousins)
  (family, _) = given.with_matches(given.placements.map(placement => placement.position))
  pairs: List<Pair> = [(6, 4), (6, 5), (8, 4), (8, 5)]
  rows = List.filled_by(288, trial => plain.totals(family, pairs, 5, u32(trial)))

  for index, found in fits_for(cousins, 5, 288) {
    for tester, range in found.ranges {
      sorted = rows.map(row => row[2 * index + tester]).sorted()
      expect range == Range { low: sorted[1], median: sorted[144], high: sorted[286] }
    }

    weights = rows.map(row => {
      eve = F64(row[2 * index]).sqrt() - F64(850).sqrt()
      finn = F64(row[2 * index + 1]).sqrt() - F64(1800).sqrt()
      (-(eve * eve + finn * finn) / 2.0).exp()
    })

    expect (found.estimate.log - (weights.sum() / 288.0).ln()).abs() < 1e-9
    expect found.closest
      == List
        .filled_by(288, trial => Trial(trial))
        .sorted_by(trial => -weights[trial])
        .first_items(36)
  }
}

test "each trial is counted once, across jobs and rounds" {
  text = "woman A\nman B, child of A, shares 1700\nmatch M\nplace child of A"
  trials = 8480  // several rounds and a part of one, with the same number in each group
  (family, _) = parse.puzzle_from(text).with_matches([:below([0, none], 0)])
  totals = simulated(family, [(2, 1)], 3, first_trials(trials))[0]
  average =
    totals.sum(cm => (-(F64(cm).sqrt() - F64(1700).sqrt()).powi(2) / 2.0).exp()) / F64(trials)
  expect (fits_for(text, 3, trials)[0].estimate.log - average.ln()).abs() < 1e-9
}

// A first cousin may share 650 cM, and so may a cousin's child. But the child only has a part of
// the cousin's DNA, so both at once is far less likely than the two alone would suggest.
test "relatives are judged together" {
  tree = "woman A\nman B\nwoman C, child of A and B\nmatch M\nplace grandchild of A and B\n"
  logs = [(", shares 650", ""), ("", ", shares 650"), (", shares 650", ", shares 650")].map(
    ((cousin, child)) => {
      lines = "woman Eve, child of C{cousin}\nman Kid, child of Eve{child}"
      fits_for(tree + lines, 1, 2000)[0].estimate.log
    }
  )

  expect logs[2] < logs[0] + logs[1] - 1.0
}
