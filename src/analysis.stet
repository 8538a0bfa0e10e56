// Answers a puzzle: rejects the impossible placements, and then simulates and ranks the rest.
import ./births
import ./contest { Contest }
import ./fit { TrialCount }
import ./groups { Group }
import ./next_test { Advice }
import ./puzzle { Position, Puzzle, Year }
import ./standings {
  Standing, is_by_rank, is_fair, is_settled, log_total, nearly_certain, split_by_row, standings_of,
  times_grouped,
}

// A placement is given by its position in the puzzle's list.
pub data Rejection { placement: Size, reason: Text }

// One test can't separate more placements than this, and each of them takes time to simulate.
const max_to_separate = 300

pub type NextTest =
  | far_ahead(Size)  // this placement is, so no test is needed
  | too_many(leaders: List<Group>)
  | separate(leaders: List<Group>, advice: Advice)

pub data Analysis {
  rejections: List<Rejection>,
  standings: List<Standing>,    // by rank, and then by chance
  next_test: NextTest? = none,  // if at least two placements are left
}

pub spec fn is_rejected(rejections: [Rejection], placement: Int) -> Bool {
  any rejection in rejections { rejection.placement == placement }
}

// The leaders are all that rank first, have a tenth of the best chance, or have half of the second
// best. So there are at least two.
fn leaders_among(standings: [Standing]) -> List<Standing> {
  require standings.size >= 2

  logs = standings.map(each => log_total(each.group, each.fit)).sorted_by(log => -log)
  lowest = min(logs[0] - F64(10).ln(), logs[1] - F64(2).ln())
  standings.filter(each => each.rank == 1 or log_total(each.group, each.fit) >= lowest)
}

fn is_far_ahead(standing: Standing) -> Bool {
  standing.chance > nearly_certain and standing.tied_with.is_empty()
}

// Returns the placement that's far ahead in a group of its own, if there is one.
fn far_ahead_among(standings: [Standing]) -> Size? {
  standings.first_where(each => is_far_ahead(each) and each.group.others.is_empty())?.group.first
}

// A group that's far ahead is the only leader. Otherwise they're among the rows that are shown.
fn groups_to_separate(given: Puzzle, standings: [Standing]) -> List<Standing> {
  if standings.first_where(each => is_far_ahead(each)) is some(only) { return [only] }
  leaders_among(split_by_row(given, standings).0)
}

// Finds whose test would separate all of the placements in the leading groups.
fn test_to_separate(
  given: Puzzle,
  ranked: [Group],
  leading: [Standing],
  seed: Int,
  trials: TrialCount,
) -> NextTest {
  // Over 300 placements are too many, whoever is living, and then no more trials are run.
  claim (result is :too_many(_)) == (leading.sum(standing => 1 + standing.group.others.size) > 300)
  claim if result is :too_many(_) { fit.measure never called and next_test.advise never called }

  separated = leading.map(standing => standing.group)
  if separated.sum(group => group.size()) > max_to_separate { return :too_many(separated) }
  if not given.people.any(person => next_test.is_candidate(person)) {
    return :separate(separated, :nobody_to_ask)
  }

  :separate(separated, next_test.advise(Contest(given, ranked, leading, seed, trials)))
}

// births.stet proves that this is true just when some birth years could work.
fn is_possible(given: Puzzle, position: Position, this_year: Year) -> Bool {
  births.placement_conflict(given, position, this_year) is none
}

// Returns the placements whose years are impossible, and the rest.
fn split_by_years(given: Puzzle, this_year: Year) -> (List<Rejection>, List<Size>) {
  claim every at, placement in given.placements {
    is_rejected(result.0, at) != is_possible(given, placement.position, this_year)
      and result.1.has(at) == is_possible(given, placement.position, this_year)
  }

  claim every i, at in result.1 { at < given.placements.size and not result.1[..i].has(at) }

  var rejections = List<Rejection>(), possible = List<Size>()
  for index, placement in given.placements {
    invariant every i, at in possible { at < index and not possible[..i].has(at) }
    invariant every rejection in rejections { rejection.placement < index }

    match births.placement_conflict(given, placement.position, this_year) {
      some(reason) => rejections.push(Rejection { placement: index, reason })
      none => possible.push(index)
    }
  }

  (rejections, possible)
}

pub fn analyze(given: Puzzle, seed: Int, trials: TrialCount, this_year: Year) -> Analysis {
  // A placement is in just one ranked group if its years could work. Otherwise it's in none, and is
  // rejected.
  claim every at, placement in given.placements {
    times_grouped(result.standings, at) == Int(is_possible(given, placement.position, this_year))
      and is_rejected(result.rejections, at) != is_possible(given, placement.position, this_year)
  }

  claim if given.first_proposal is none {
    every standing in result.standings { standing.group.others.size == 0 }
  }

  claim is_fair(result.standings) and is_by_rank(result.standings)

  // The advice is left out just when one of several groups has over 99%, no tie and one placement.
  claim (result.next_test is some(:far_ahead(_)))
    == (result.standings.size >= 2 and any standing in result.standings { is_settled(standing) })

  claim if result.next_test is some(:far_ahead(placement)) {
    any standing in result.standings { standing.group.first == placement and is_settled(standing) }
  }

  // Trials only run on a family that has no match at an impossible position.
  claim before Puzzle.with_matches(_, positions) {
    every position in positions { is_possible(given, position, this_year) }
  }

  claim before fit.measure(simulated, newcomers, _, _, _) {
    last Puzzle.with_matches returned made
      and identical(made.0, simulated)
      and made.1.last_items(newcomers.size) == newcomers
  }

  claim before next_test.advise(contest) {
    last Puzzle.with_matches returned made and identical(made.0, contest.family)
  }

  // The fits that are ranked were measured at the groups' first placements, in the same order.
  claim before standings_of(ranked, fits) {
    (last fit.measure(_, newcomers, _, _, _) returned measured
        and identical(measured, fits)
        and last Puzzle.with_matches returned made
        and made.1 == newcomers)
      and last Puzzle.with_matches(_, positions) returned _
      and positions.size == ranked.size
      and every at, group in ranked {
        given.placements.get(group.first) is some(own) and own.position == positions[at]
      }
  }

  (rejections, possible) = split_by_years(given, this_year)
  if possible.is_empty() { return Analysis { rejections, standings: [] } }

  ranked = groups.among(given, possible)
  (family, matches) = given.with_matches(ranked.map(each => given.placements[each.first].position))
  standings = standings_of(ranked, fit.measure(family, matches, given.testers(), seed, trials))
  if standings is [only] and only.group.others.is_empty() {
    return Analysis { rejections, standings }
  }

  next: NextTest = match far_ahead_among(standings) {
    some(placement) => :far_ahead(placement)
    none => test_to_separate(given, ranked, groups_to_separate(given, standings), seed, trials)
  }

  Analysis { rejections, standings, next_test: next }
}
