import ./helpers { family_of, first_trials, puzzle_in, self_and_ancestors, simulated }
import ./plain

const cousins = """
  woman Ada
  man Bert
  woman Cora, child of Ada and Bert
  man Dan, child of Ada and Bert
  woman Eve, child of Cora, shares 850
  man Finn, child of Dan, shares 1800
  match Robin
  place child of Dan
  place grandchild of Ada and Bert
  """

fn fits_for(text: Str, seed: Int, trials: TrialCount) -> List<Fit> {
  given = puzzle_in(text)
  (family, matches) = given.with_matches(given.placements.map(placement => placement.position))
  measure(family, matches, given.testers(), seed, trials)
}

test "the fits follow from the plain version's totals" {
  given = puzzle_in(cousins)
  (family, _) = given.with_matches(given.placements.map(placement => placement.position))
  pairs: List<Pair> = [(6, 4), (6, 5), (8, 4), (8, 5)]
  rows = List.filled_by(288, trial => plain.totals(family, pairs, 5, u32(trial)))

  for index, found in fits_for(cousins, 5, 288) {
    for tester, range in found.ranges {
      sorted = rows.map(row => row[2 * index + tester]).sorted()
      expect range == Range { low: sorted[1], median: sorted[144], high: sorted[286] }
    }

    weights = rows.map(row => {
      eve = F64(row[2 * index]).sqrt() - F64(850).sqrt()
      finn = F64(row[2 * index + 1]).sqrt() - F64(1800).sqrt()
      (-(eve * eve + finn * finn) / 2.0).exp()
    })

    expect (found.estimate.log - (weights.sum() / 288.0).ln()).abs() < 1e-9
    expect found.closest
      == List
        .filled_by(288, trial => Trial(trial))
        .sorted_by(trial => -weights[trial])
        .first_items(36)
  }
}

test "each trial is counted once, across jobs and rounds" {
  text = "woman A\nman B, child of A, shares 1700\nmatch M\nplace child of A"
  trials = 8480  // several rounds and a part of one, with the same number in each pile
  (family, _) = puzzle_in(text).with_matches([:below([0, none], 0)])
  totals = simulated(family, [(2, 1)], 3, first_trials(trials))[0]
  average =
    totals.sum(cm => (-(F64(cm).sqrt() - F64(1700).sqrt()).powi(2) / 2.0).exp()) / F64(trials)
  expect (fits_for(text, 3, trials)[0].estimate.log - average.ln()).abs() < 1e-9
}

// A first cousin may share 650 cM, and so may a cousin's child. But the child only has a part of
// the cousin's DNA, so both at once is far less likely than the two alone would suggest.
test "relatives are judged together" {
  tree = "woman A\nman B\nwoman C, child of A and B\nmatch M\nplace grandchild of A and B\n"
  logs = [(", shares 650", ""), ("", ", shares 650"), (", shares 650", ", shares 650")].map(
    ((cousin, child)) => {
      lines = "woman Eve, child of C{cousin}\nman Kid, child of Eve{child}"
      fits_for(tree + lines, 1, 2000)[0].estimate.log
    }
  )

  expect logs[2] < logs[0] + logs[1] - 1.0
}

// Each of the others is a stranger or a distant cousin. They're in both trees, so that both have
// the same trials.
test "sharing nothing never helps a placement, and a stranger's test changes nothing" (
  amounts: [u8?; 8],
  are_cousins: [Bool; 12],
) {
  are_all_strangers = each(true, false)
  var tree = cousins + "\nman Far, child of Ada\nman Farther, child of Far\n"
  for at, amount in amounts {
    if amount is some(cm) { tree += "person T{at}, child of Eve, shares {cm}\n" }
  }

  [before, after] = ["", ", shares 0"].map(result => {
    var text = copy tree
    for at, is_cousin in are_cousins {
      parent = if is_cousin and not are_all_strangers { ", child of Farther" } else { "" }
      text += "person U{at}{parent}{result}\n"
    }

    fits_for(text, 1, 64).map(each => each.estimate.log)
  }) else panic("there are two files")

  for placement, log in after { expect log <= before[placement] }
  if are_all_strangers { expect after == before }
}

// A family of 16, of whom four stand for placements and the rest have tested.
data Drawn { parents: [(u8, u8); 16], amounts: [u8; 16], first_match: u8 }

// About half of the parents are unknown, so that some people are related and some aren't.
fn Drawn.family(self) -> Pedigree {
  family_of(List.filled_by(16, id => {
    (first, second) = (Size(@parents[id].0) % (2 * id + 1), Size(@parents[id].1) % (2 * id + 1))
    [
      if first < id { first } else { none },
      if second < id and second != first { second } else { none },
    ]
  }))
}

fn Drawn.matches(self) -> List<PersonId> { List.filled_by(4, at => 4 * at + @first_match % 4) }

fn Drawn.testers(self) -> List<Tester> {
  all = List.filled_by(16, id => Tester { id, shares: F64((Int(@amounts[id]) + id) % 64) })
  all.filter(tester => not @matches().has(tester.id))
}

fn are_unrelated(family: Pedigree, a: PersonId, b: PersonId) -> Bool {
  not self_and_ancestors(family, a).has_any(self_and_ancestors(family, b))
}

test "an unrelated relative's amount has the first allowance, and the others have the wider one" (
  drawn: Drawn,
) {
  (family, matches, testers) = (drawn.family(), drawn.matches(), drawn.testers())
  wider = max(1.0, F64(testers.count(tester => tester.shares > 0.0)) / 4.0)
  for at, found in measure(family, matches, testers, 1, 32) {
    pairs: List<Pair> = testers.map(tester => (matches[at], tester.id))
    var logs = [0.0; 32]
    for index, totals in simulated(family, pairs, 1, first_trials(32)) {
      allowance = if are_unrelated(family, matches[at], testers[index].id) { 1.0 } else { wider }
      for trial, cm in totals {
        logs[trial] -= (F64(cm).sqrt() - testers[index].shares.sqrt()).powi(2) / (2.0 * allowance)
      }
    }

    peak = logs.max() else panic("there are trials")
    average = peak + (logs.sum(log => (log - peak).exp()) / 32.0).ln()
    expect (found.estimate.log - average).abs() < 1e-6
  }
}

test "other results never weaken what an unrelated relative's amount says" (
  drawn: Drawn,
  chosen: u8,
) {
  (family, matches, testers) = (drawn.family(), drawn.matches(), drawn.testers())
  id = testers[chosen % testers.size].id

  // How much worse each placement fits if that relative shares 40 cM, and not 10.
  [alone, with_others] = [0, testers.size].map(count => {
    others = testers[..count].filter(tester => tester.id != id)
    [small, large] = [10.0, 40.0].map(shares => {
      measure(family, matches, others + [Tester { id, shares }], 1, 32)
    }) else panic("there are two amounts")

    List.filled_by(matches.size, at => small[at].estimate.log - large[at].estimate.log)
  }) else panic("there are two sets of results")

  for at, newcomer in matches {
    if are_unrelated(family, newcomer, id) {
      expect alone[at] > 0.0 and with_others[at] > alone[at] - 1e-6
    }
  }
}

const five_generations: [u8] = embed "../examples/five_generations.txt"

// Returns the placements' estimates for each seed from 1 to `runs`.
fn estimates_for(text: Str, runs: Size, trials: TrialCount) -> List<List<Estimate>> {
  List.filled_by(runs, run => fits_for(text, run + 1, trials).map(each => each.estimate))
}

// The true values in these two tests are from 100,000,000 trials with seed 0.
test "with 12 tested cousins, the true likelihood is nearly always within the margin" {
  set_time_limit(120s)
  var text = "woman A\nman B\nmatch M\nplace grandchild of A and B\n"
  for at, cm in [880, 790, 960, 850, 910, 700, 1010, 870, 820, 930, 760, 890] {
    if at < 4 { text += "person C{at}, child of A and B\n" }
    text += "person T{at}, child of C{at % 4}, shares {cm}\n"
  }

  estimates = estimates_for(text, 100, 500).map(run => run[0])
  expect estimates.count(each => each.low <= -8.084 <= each.high) >= 98

  // A margin could also be right by being so wide that everything ties.
  expect estimates.sum(each => each.high - each.low) / 100.0 < 4.0
}

// Few trials come close to these 12 amounts, so the estimates tend to be low, and all by about as
// much. README.md lists that among its limits.
test "on the tree of 150 people, margins hold 9 in 10 true likelihoods, and none is out of order" {
  set_time_limit(120s)
  best_four = [
    ("child of P35 and P55", -11.61),
    ("child of P39", -15.92),
    ("child of P30", -15.87),
    ("grandchild of P12 and P22", -15.93),
  ]
  text = five_generations.utf8_lossy().cut_text("\nplace ").0
    + best_four.map(((place, _)) => "\nplace {place}").join("")
  truths = best_four.map(((_, truth)) => truth)

  var within = 0
  for run in estimates_for(text, 60, 1000) {
    for at, estimate in run {
      if estimate.low <= truths[at] <= estimate.high { within += 1 }
      expect estimate.low <= truths[at]

      // The last three are too close for even those trials to separate.
      if at > 0 { expect run.all(other => estimate.low <= other.high) }
    }
  }

  expect within >= 216
}
