// Turns the fits of the groups into ranks, ties and chances, and says which groups get a row.
import ./fit { Fit }
import ./groups { Group }
import ./likelihood { Estimate }
import ./puzzle { Puzzle }
import ./ranks { Score }

// A group's rank, ties and fit are those of its first placement.
pub data Standing {
  group: Group,
  rank: Int,
  tied_with: List<Size>,  // the first placement of each group
  chance: F64,  // if one of the placements is right, and all were equally likely beforehand
  fit: Fit,
}

// A chance above this is shown as ">99%".
pub const nearly_certain = 0.99

pub spec fn is_ranked(standings: [Standing], placement: Int) -> Bool {
  any standing in standings { standing.group.first == placement }
}

pub spec fn times_grouped(standings: [Standing], placement: Int) -> Int {
  standings.sum(standing => standing.group.count_of(placement))
}

// Whether all of a's margin is above all of b's.
spec fn is_clearly_better(a: Standing, b: Standing) -> Bool {
  score_of(a.fit.estimate).low > score_of(b.fit.estimate).high
}

// The rules for ties and ranks.
pub spec fn is_fair(standings: [Standing]) -> Bool {
  every a in standings {
    (a.rank == 1) == (every b in standings { not is_clearly_better(b, a) })
      and (every other in a.tied_with { is_ranked(standings, other) })
      and every b in standings { compares_fairly(a, b) }
  }
}

spec fn compares_fairly(a: Standing, b: Standing) -> Bool {
  overlaps = not is_clearly_better(a, b) and not is_clearly_better(b, a)
  a.tied_with.has(b.group.first) == (overlaps and a.group.first != b.group.first)
    and if is_clearly_better(a, b) { a.rank < b.rank }
}

pub spec fn is_by_rank(standings: [Standing]) -> Bool {
  every at, standing in standings {
    every earlier in standings[..at] { earlier.rank <= standing.rank }
  }
}

// Scores are in millionths, and are rounded outward so that rounding never breaks a tie.
fn score_of(estimate: Estimate) -> Score {
  Score {
    low: (estimate.low * 1e6).floor().to_int() else panic("an estimate is finite"),
    high: (estimate.high * 1e6).ceil().to_int() else panic("an estimate is finite"),
  }
}

// The logarithm of the likelihoods of a group's placements, added up. Unlike a chance, this can't
// round to 0.
pub fn log_total(group: Group, fit: Fit) -> F64 { fit.estimate.log + F64(group.size()).ln() }

// The ranks get a sort of their own, so that no float can put them out of order.
fn sort_standings(edit standings: List<Standing>) {
  claim is_by_rank(standings)
  claim every standing in standings {
    any was in old standings { identical(was, standing) }
  }

  claim every was in old standings {
    any standing in standings { identical(was, standing) }
  }

  claim every placement: Size {
    times_grouped(standings, placement) == times_grouped(old standings, placement)
  }

  standings.sort_by(standing => -log_total(standing.group, standing.fit))
  standings.sort_by(standing => standing.rank)
}

pub fn standings_of(ranked: [Group], fits: [Fit]) -> List<Standing> {
  require ranked.size == fits.size
  proved require every i, group in ranked {
    every earlier in ranked[..i] { earlier.first != group.first }
  }

  claim is_fair(result) and is_by_rank(result)
  claim every standing in result {
    any at, own in ranked { own == standing.group and identical(fits[at], standing.fit) }
  }

  claim every placement: Size {
    times_grouped(result, placement) == ranked.sum(group => group.count_of(placement))
  }

  logs = List.filled_by(fits.size, at => log_total(ranked[at], fits[at]))
  best = logs.max() else return []
  odds = logs.map(log => (log - best).exp())
  total = odds.sum()
  scores = fits.map(each => score_of(each.estimate))
  places = ranks.places_of(scores)

  var standings = List.filled_by(fits.size, at => {
    Standing {
      group: ranked[at],
      rank: places[at].rank,
      tied_with: places[at].tied_with.map(other => ranked[other].first),
      chance: odds[at] / total,
      fit: fits[at],
    }
  })

  prove every i, a in standings { score_of(a.fit.estimate) == scores[i] }
  prove every i, a in standings {
    every j, b in standings { a.tied_with.has(b.group.first) == places[i].tied_with.has(j) }
  }

  prove every a in standings {
    every b in standings { compares_fairly(a, b) }
  }

  prove every a in standings {
    every other in a.tied_with { is_ranked(standings, other) }
  }

  prove is_fair(standings)
  sort_standings(edit standings)
  standings
}

// Returns the standings that get a row in the report, and the rest. Written placements come first
// in the list, so a group that holds one starts with one.
pub fn split_by_row(given: Puzzle, standings: [Standing]) -> (List<Standing>, List<Standing>) {
  // Without `place anywhere`, every placement is written.
  claim if every standing in standings { given.is_written(standing.group.first) } {
    identical(result.0, standings)
  }

  claim every standing in standings {
    if standing.chance >= 0.01 or given.is_written(standing.group.first) {
      any row in result.0 { identical(row, standing) }
    }
  }

  claim every row in result.0 {
    any standing in standings { identical(row, standing) }
  }

  claim if is_by_rank(standings) { is_by_rank(result.0) }
  claim result.0.size + result.1.size == standings.size

  likeliest = standings
    .sorted_by(each => -log_total(each.group, each.fit))
    .first_items(2)
    .map(each => each.group.first)

  var shown = List<Standing>(), hidden = List<Standing>()
  for standing in standings {
    first = standing.group.first
    if standing.chance >= 0.01 or likeliest.has(first) or given.is_written(first) {
      shown.push(standing)
    } else {
      hidden.push(standing)
    }
  }

  (shown, hidden)
}
