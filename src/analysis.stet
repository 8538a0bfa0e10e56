// Answers a puzzle: rejects the impossible placements, and then simulates and ranks the rest.
import ./births
import ./fit { Fit, TrialCount }
import ./likelihood { Estimate }
import ./next_test { Advice, Leader }
import ./puzzle { Position, Puzzle }
import ./ranks { Score }

// A placement is given by its position in the puzzle's list.
pub data Rejection { placement: Size, reason: Text }

pub data Standing {
  placement: Size,
  rank: Int,
  tied_with: List<Size>,
  chance: F64,  // if one of the placements is right, and all were equally likely beforehand
  fit: Fit,
}

pub data NextTest { leaders: List<Size>, advice: Advice }

pub data Analysis {
  rejections: List<Rejection>,
  standings: List<Standing>,    // by rank, and then by chance
  next_test: NextTest? = none,  // if there are at least two standings
}

pub spec fn is_ranked(standings: [Standing], placement: Int) -> Bool {
  any standing in standings { standing.placement == placement }
}

pub spec fn is_rejected(rejections: [Rejection], placement: Int) -> Bool {
  any rejection in rejections { rejection.placement == placement }
}

// Scores are in millionths, and are rounded outward so that rounding never breaks a tie.
fn score_of(estimate: Estimate) -> Score {
  Score {
    low: (estimate.low * 1e6).floor().to_int() else panic("an estimate is finite"),
    high: (estimate.high * 1e6).ceil().to_int() else panic("an estimate is finite"),
  }
}

fn standings_of(placements: [Size], fits: [Fit]) -> List<Standing> {
  require placements.size == fits.size
  claim every placement: Size { is_ranked(result, placement) == placements.has(placement) }

  best = fits.map(each => each.estimate.log).max() else return []
  odds = fits.map(each => (each.estimate.log - best).exp())
  total = odds.sum()
  places = ranks.places_of(fits.map(each => score_of(each.estimate)))

  var standings = List.filled_by(fits.size, at => {
    Standing {
      placement: placements[at],
      rank: places[at].rank,
      tied_with: places[at].tied_with.map(other => placements[other]),
      chance: odds[at] / total,
      fit: fits[at],
    }
  })

  standings.sort_by(standing => (standing.rank, -standing.fit.estimate.log))
  standings
}

// The leaders are all that rank first, have a tenth of the best chance, or have half of the second
// best. So there are at least two.
fn leaders_among(standings: [Standing]) -> List<Standing> {
  require standings.size >= 2

  logs = standings.map(each => each.fit.estimate.log).sorted_by(log => -log)
  lowest = min(logs[0] - F64(10).ln(), logs[1] - F64(2).ln())
  standings.filter(each => each.rank == 1 or each.fit.estimate.log >= lowest)
}

// births.stet proves that this is true just when some birth years could work.
fn is_possible(given: Puzzle, position: Position) -> Bool {
  births.placement_conflict(given, position) is none
}

// Returns the placements whose years are impossible, and the rest.
fn split_by_years(given: Puzzle) -> (List<Rejection>, List<Size>) {
  claim every at, placement in given.placements {
    is_rejected(result.0, at) != is_possible(given, placement.position)
      and result.1.has(at) == is_possible(given, placement.position)
  }

  claim every at in result.1 { at < given.placements.size }

  var rejections = List<Rejection>(), possible = List<Size>()
  for index, placement in given.placements {
    invariant every at in possible { at < index }
    invariant every rejection in rejections { rejection.placement < index }
    invariant every at in 0..index {
      is_rejected(rejections, at) != is_possible(given, given.placements[at].position)
        and possible.has(at) == is_possible(given, given.placements[at].position)
    }

    match births.placement_conflict(given, placement.position) {
      some(reason) => rejections.push(Rejection { placement: index, reason })
      none => possible.push(index)
    }
  }

  (rejections, possible)
}

pub fn analyze(given: Puzzle, seed: Int, trials: TrialCount) -> Analysis {
  // A placement is ranked if its years could work, and otherwise it's rejected.
  claim every at, placement in given.placements {
    is_ranked(result.standings, at) == is_possible(given, placement.position)
      and is_rejected(result.rejections, at) != is_possible(given, placement.position)
  }

  // Trials only run on a family that has no match at an impossible position.
  claim before Puzzle.with_matches(_, positions) {
    every position in positions { is_possible(given, position) }
  }

  claim before fit.measure(simulated, newcomers, _, _, _) {
    last Puzzle.with_matches returned made and identical(made.0, simulated) and made.1 == newcomers
  }

  claim before next_test.advise(_, simulated, _, _) {
    last Puzzle.with_matches returned made and identical(made.0, simulated)
  }

  (rejections, possible) = split_by_years(given)
  if possible.is_empty() { return Analysis { rejections, standings: [] } }

  (family, matches) = given.with_matches(possible.map(at => given.placements[at].position))
  standings = standings_of(possible, fit.measure(family, matches, given.testers(), seed, trials))
  if standings.size < 2 { return Analysis { rejections, standings } }

  leading = leaders_among(standings)
  leaders = leading.map(standing => {
    at = possible.find(standing.placement) else panic("only possible placements are ranked")
    Leader { newcomer: matches[at], trials: standing.fit.closest }
  })

  next = NextTest {
    leaders: leading.map(standing => standing.placement),
    advice: next_test.advise(given.people, family, leaders, seed),
  }

  Analysis { rejections, standings, next_test: next }
}
