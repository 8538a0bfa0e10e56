// Finds the relative whose test would best separate the leading placements.
//
// It reruns only the trials that came closest to the amounts that are already known, so that a
// relative gets credit for what their test would add. But a poor leader's closest trials are still
// far from those amounts, and anyone who just repeats one would seem to help. They're left out.
import ./accuracy
import ./contest { Contest }
import ./pedigree { PersonId }
import ./puzzle { Person }
import ./repeats

pub type Advice =
  | ask(PersonId, F64)  // with how often the result would point to the right leader
  | nobody_to_ask
  | nobody_would_help

pub fn is_candidate(person: Person) -> Bool { person.is_living and person.shares is none }

// Someone whose amount is left out is weighed like anyone else with no amount, but has tested.
fn can_be_asked(person: Person) -> Bool { is_candidate(person) and not person.is_left_out }

pub fn advise(contest: Contest) -> Advice {
  claim if result is :ask(id, _) {
    person = contest.given.people[id]
    person.is_living and person.shares is none and not person.is_left_out
  }

  (people, leaders) = (contest.given.people[..], contest.leaders[..])
  var candidates = List<PersonId>()
  for id, person in people {
    if is_candidate(person) { candidates.push(id) }
  }

  helpful = accuracy.of_tests(contest, repeats.who_could_tell_more(contest, candidates))
    .filter(each => each.beats_a_guess(leaders))
  if helpful.is_empty() { return :nobody_would_help }

  best = helpful
      .filter(each => can_be_asked(people[each.relative]))
      .max_by(each => each.accuracy) else {
    return if people.any(person => can_be_asked(person)) {
      :nobody_would_help
    } else {
      :nobody_to_ask
    }
  }

  :ask(best.relative, best.accuracy)
}
