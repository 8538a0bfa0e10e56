// Chooses the relative whose test would best separate the leading placements.
//
// It goes from top to bottom: whether a test is needed, which groups lead, whether they hold too
// many placements, whose tests would help, and which of those people to ask.
import ./accuracy { RatedTest }
import ./contest { Contest }
import ./fit { TrialCount }
import ./groups { Group }
import ./pedigree { PersonId }
import ./puzzle { Person, Puzzle }
import ./repeats
import ./standings { Standing, log_total, nearly_certain, split_by_row }

// One test can't separate more placements than this, and each of them takes time to simulate.
const max_to_separate = 300

pub type NextTest =
  | far_ahead(Size)  // this placement is, so no test is needed
  | too_many(leading: List<Group>)
  | separate(leading: List<Group>, advice: Advice)

pub type Advice =
  | ask(PersonId, F64)  // with how often the result would point to the right leader
  | nobody_to_ask
  | nobody_would_help

// Returns none if only one placement is left. `ranked` has the standings' groups, in the order that
// they were simulated.
pub fn choose(
  given: Puzzle,
  ranked: [Group],
  standings: [Standing],
  seed: Int,
  trials: TrialCount,
) -> NextTest? {
  if standings is [only] and only.group.others.is_empty() { return none }
  if far_ahead_among(standings) is some(placement) { return :far_ahead(placement) }
  test_to_separate(given, ranked, groups_to_separate(given, standings), seed, trials)
}

fn is_far_ahead(standing: Standing) -> Bool {
  standing.chance > nearly_certain and standing.tied_with.is_empty()
}

// Returns the placement that's far ahead in a group of its own, if there is one.
fn far_ahead_among(standings: [Standing]) -> Size? {
  standings.first_where(each => is_far_ahead(each) and each.group.others.is_empty())?.group.first
}

// A group that's far ahead leads alone, since a test can still split it. Otherwise the leading
// groups are among the rows that are shown.
fn groups_to_separate(given: Puzzle, standings: [Standing]) -> List<Standing> {
  if standings.first_where(each => is_far_ahead(each)) is some(only) { return [only] }
  leaders_among(split_by_row(given, standings).0)
}

// Returns all that rank first, have a tenth of the best chance, or have half of the second best. So
// there are at least two.
fn leaders_among(standings: [Standing]) -> List<Standing> {
  require standings.size >= 2

  logs = standings.map(each => log_total(each.group, each.fit)).sorted_by(log => -log)
  lowest = min(logs[0] - F64(10).ln(), logs[1] - F64(2).ln())
  standings.filter(each => each.rank == 1 or log_total(each.group, each.fit) >= lowest)
}

// Finds whose test would separate all of the placements in the leading groups.
fn test_to_separate(
  given: Puzzle,
  ranked: [Group],
  leading: [Standing],
  seed: Int,
  trials: TrialCount,
) -> NextTest {
  // Over 300 placements are too many, whoever is living, and then no more trials are run.
  claim (result is :too_many(_)) == (leading.sum(standing => 1 + standing.group.others.size) > 300)
  claim if result is :too_many(_) { fit.measure never called and helpful_tests never called }

  separated = leading.map(standing => standing.group)
  if separated.sum(group => group.size()) > max_to_separate { return :too_many(separated) }

  // A contest takes more trials, so there's none without a candidate.
  var helpful = List<RatedTest>()
  if given.people.any(person => is_candidate(person)) {
    helpful = helpful_tests(Contest(given, ranked, leading, seed, trials))
  }

  :separate(separated, advise(given.people, helpful))
}

// Someone whose amount is left out is a candidate too, though they're never asked. The advice has
// to be that of a file with the amount deleted, unless that would name them, and only weighing
// their test shows whether it would.
fn is_candidate(person: Person) -> Bool { person.is_living and person.shares is none }

// Returns the candidates' tests that would beat a guess. A poor leader's closest trials are still
// far from the known amounts, so anyone who just repeats one would seem to. They're dropped first.
fn helpful_tests(contest: Contest) -> List<RatedTest> {
  var candidates = List<PersonId>()
  for id, person in contest.given.people {
    if is_candidate(person) { candidates.push(id) }
  }

  rated = accuracy.of_tests(contest, repeats.who_could_tell_more(contest, candidates))
  rated.filter(each => each.beats_a_guess(contest.leaders))
}

// Someone whose amount is left out has still tested.
fn can_be_asked(person: Person) -> Bool { is_candidate(person) and not person.is_left_out }

// Names the best of the helpful tests that can be asked for, or says why there's none.
fn advise(people: [Person], helpful: [RatedTest]) -> Advice {
  claim if result is :ask(id, _) {
    people[id].is_living and people[id].shares is none and not people[id].is_left_out
  }

  available = helpful.filter(each => can_be_asked(people[each.relative]))
  if available.max_by(each => each.accuracy) is some(best) {
    return :ask(best.relative, best.accuracy)
  }

  // A candidate who is left out only counts here if no test at all would help.
  has_anyone = people.any(person => {
    if helpful.is_empty() { is_candidate(person) } else { can_be_asked(person) }
  })

  if has_anyone { :nobody_would_help } else { :nobody_to_ask }
}
