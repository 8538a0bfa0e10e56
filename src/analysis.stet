// Answers a puzzle: rejects the impossible placements, and then simulates and ranks the rest.
import ./births
import ./fit { Fit, TrialCount }
import ./likelihood { Estimate }
import ./puzzle { Puzzle }
import ./ranks { Score }

// A placement is given by its position in the puzzle's list.
pub data Rejection { placement: Size, reason: Text }

pub data Standing {
  placement: Size,
  rank: Int,
  chance: F64,  // if one of the placements is right, and all were equally likely beforehand
  fit: Fit,
}

pub data Analysis {
  rejections: List<Rejection>,
  standings: List<Standing>,  // by rank, and within a tie in the puzzle's order
}

// Scores are in millionths, and are rounded outward so that rounding never breaks a tie.
fn score_of(estimate: Estimate) -> Score {
  Score {
    low: (estimate.low * 1e6).floor().to_int() else panic("an estimate is finite"),
    high: (estimate.high * 1e6).ceil().to_int() else panic("an estimate is finite"),
  }
}

fn standings_of(placements: [Size], fits: [Fit]) -> List<Standing> {
  best = fits.map(each => each.estimate.log).max() else return []
  odds = fits.map(each => (each.estimate.log - best).exp())
  total = odds.sum()
  places = ranks.ranks_of(fits.map(each => score_of(each.estimate)))

  var standings = List.filled_by(fits.size, at => {
    Standing {
      placement: placements[at],
      rank: places[at],
      chance: odds[at] / total,
      fit: fits[at],
    }
  })

  standings.sort_by(standing => standing.rank)
  standings
}

pub fn analyze(given: Puzzle, seed: Int, trials: TrialCount) -> Analysis {
  var rejections = List<Rejection>(), possible = List<Size>()
  for index, placement in given.placements {
    match births.placement_conflict(given, placement.position) {
      some(reason) => rejections.push(Rejection { placement: index, reason })
      none => possible.push(index)
    }
  }

  if possible.is_empty() { return Analysis { rejections, standings: [] } }

  fits = fit.measure(given, possible.map(at => given.placements[at].position), seed, trials)
  Analysis { rejections, standings: standings_of(possible, fits) }
}
