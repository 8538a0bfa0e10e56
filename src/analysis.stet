// Answers a puzzle: rejects the impossible placements, simulates and ranks the rest, and then has
// next_test.stet say whom to test.
import ./births
import ./fit { TrialCount }
import ./groups
import ./next_test { NextTest }
import ./puzzle { Position, Puzzle, Year }
import ./standings { Standing, is_by_rank, is_fair, standings_of, times_grouped }

// A placement is given by its position in the puzzle's list.
pub data Rejection { placement: Size, reason: Text }

pub data Analysis {
  rejections: List<Rejection>,
  standings: List<Standing>,    // by rank, and then by chance
  next_test: NextTest? = none,  // if at least two placements are left
}

pub spec fn is_rejected(rejections: [Rejection], placement: Int) -> Bool {
  any rejection in rejections { rejection.placement == placement }
}

spec fn is_settled(standing: Standing) -> Bool {
  standing.chance > 0.99 and standing.tied_with.size == 0 and standing.group.others.size == 0
}

// births.stet proves that this is true just when some birth years could work.
fn is_possible(given: Puzzle, position: Position, this_year: Year) -> Bool {
  births.placement_conflict(given, position, this_year) is none
}

// Returns the placements whose years are impossible, and the rest.
fn split_by_years(given: Puzzle, this_year: Year) -> (List<Rejection>, List<Size>) {
  claim every at, placement in given.placements {
    is_rejected(result.0, at) != is_possible(given, placement.position, this_year)
      and result.1.has(at) == is_possible(given, placement.position, this_year)
  }

  claim every i, at in result.1 { at < given.placements.size and not result.1[..i].has(at) }

  var rejections = List<Rejection>(), possible = List<Size>()
  for index, placement in given.placements {
    invariant every i, at in possible { at < index and not possible[..i].has(at) }
    invariant every rejection in rejections { rejection.placement < index }

    match births.placement_conflict(given, placement.position, this_year) {
      some(reason) => rejections.push(Rejection { placement: index, reason })
      none => possible.push(index)
    }
  }

  (rejections, possible)
}

pub fn analyze(given: Puzzle, seed: Int, trials: TrialCount, this_year: Year) -> Analysis {
  // A placement is in just one ranked group if its years could work. Otherwise it's in none, and is
  // rejected.
  claim every at, placement in given.placements {
    times_grouped(result.standings, at) == Int(is_possible(given, placement.position, this_year))
      and is_rejected(result.rejections, at) != is_possible(given, placement.position, this_year)
  }

  claim if not given.is_anywhere {
    every standing in result.standings { standing.group.others.size == 0 }
  }

  claim is_fair(result.standings) and is_by_rank(result.standings)

  // Something is far ahead just when one of several groups has over 99%, no tie and one placement.
  claim (result.next_test is some(:far_ahead(_)))
    == (result.standings.size >= 2 and any standing in result.standings { is_settled(standing) })

  claim if result.next_test is some(:far_ahead(placement)) {
    any standing in result.standings { standing.group.first == placement and is_settled(standing) }
  }

  // Trials only run on a family that has no match at an impossible position.
  claim before Puzzle.with_matches(_, positions) {
    every position in positions { is_possible(given, position, this_year) }
  }

  claim before fit.measure(simulated, newcomers, _, _, _) {
    last Puzzle.with_matches returned made
      and identical(made.0, simulated)
      and made.1.last_items(newcomers.size) == newcomers
  }

  claim before next_test.helpful_tests(contest) {
    last Puzzle.with_matches returned made and identical(made.0, contest.family)
  }

  // The fits that are ranked were measured at the groups' first placements, in the same order.
  claim before standings_of(ranked, fits) {
    (last fit.measure(_, newcomers, _, _, _) returned measured
        and identical(measured, fits)
        and last Puzzle.with_matches returned made
        and made.1 == newcomers)
      and last Puzzle.with_matches(_, positions) returned _
      and positions.size == ranked.size
      and every at, group in ranked {
        given.placements.get(group.first) is some(own) and own.position == positions[at]
      }
  }

  (rejections, possible) = split_by_years(given, this_year)
  if possible.is_empty() { return Analysis { rejections, standings: [] } }

  ranked = groups.among(given, possible)
  (family, matches) = given.with_matches(ranked.map(each => given.placements[each.first].position))
  standings = standings_of(ranked, fit.measure(family, matches, given.testers(), seed, trials))
  next = next_test.choose(given, ranked, standings, seed, trials)
  Analysis { rejections, standings, next_test: next }
}
