// Answers a puzzle: rejects the impossible placements, and then simulates and ranks the rest.
import ./births
import ./fit { Fit, TrialCount }
import ./likelihood { Estimate }
import ./next_test { Advice, Leader }
import ./puzzle { Puzzle }
import ./ranks { Score }

// A placement is given by its position in the puzzle's list.
pub data Rejection { placement: Size, reason: Text }

pub data Standing {
  placement: Size,
  rank: Int,
  chance: F64,  // if one of the placements is right, and all were equally likely beforehand
  fit: Fit,
}

// The leaders are the first of the standings.
pub data NextTest { leader_count: Size, advice: Advice }

pub data Analysis {
  rejections: List<Rejection>,
  standings: List<Standing>,    // by rank, and within a tie in the puzzle's order
  next_test: NextTest? = none,  // if there are at least two standings
}

// Scores are in millionths, and are rounded outward so that rounding never breaks a tie.
fn score_of(estimate: Estimate) -> Score {
  Score {
    low: (estimate.low * 1e6).floor().to_int() else panic("an estimate is finite"),
    high: (estimate.high * 1e6).ceil().to_int() else panic("an estimate is finite"),
  }
}

fn standings_of(placements: [Size], fits: [Fit]) -> List<Standing> {
  best = fits.map(each => each.estimate.log).max() else return []
  odds = fits.map(each => (each.estimate.log - best).exp())
  total = odds.sum()
  places = ranks.ranks_of(fits.map(each => score_of(each.estimate)))

  var standings = List.filled_by(fits.size, at => {
    Standing {
      placement: placements[at],
      rank: places[at],
      chance: odds[at] / total,
      fit: fits[at],
    }
  })

  standings.sort_by(standing => standing.rank)
  standings
}

// The leaders are the first two, any others with a tenth of the best chance, and all that tie with
// those.
fn count_leaders(standings: [Standing]) -> Size {
  require standings.size >= 2

  best = standings.map(each => each.chance).max() else panic("there are standings")
  var last_rank = standings[1].rank
  for each in standings {
    if each.chance >= best / 10.0 { last_rank = max(last_rank, each.rank) }
  }

  standings.count(each => each.rank <= last_rank)
}

pub fn analyze(given: Puzzle, seed: Int, trials: TrialCount) -> Analysis {
  var rejections = List<Rejection>(), possible = List<Size>()
  for index, placement in given.placements {
    match births.placement_conflict(given, placement.position) {
      some(reason) => rejections.push(Rejection { placement: index, reason })
      none => possible.push(index)
    }
  }

  if possible.is_empty() { return Analysis { rejections, standings: [] } }

  (family, matches) = given.with_matches(possible.map(at => given.placements[at].position))
  standings = standings_of(possible, fit.measure(family, matches, given.testers(), seed, trials))
  if standings.size < 2 { return Analysis { rejections, standings } }

  leaders = standings[..count_leaders(standings)].map(standing => {
    at = possible.find(standing.placement) else panic("only possible placements are ranked")
    Leader { newcomer: matches[at], trials: standing.fit.closest }
  })

  advice = next_test.advise(given.people, family, leaders, seed)
  Analysis { rejections, standings, next_test: NextTest { leader_count: leaders.size, advice } }
}
