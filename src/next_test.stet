// Finds the relative whose test would best separate the leading placements.
//
// It reruns only the trials that came closest to the amounts that are already known, so that a
// relative gets credit for what their test would add. But a poor leader's closest trials are still
// far from those amounts, and anyone who just repeats one would seem to help. They're left out.
import parallel
import ./contest { Contest, Leader }
import ./pedigree { PersonId }
import ./puzzle { Person }
import ./repeats

pub type Advice =
  | ask(PersonId, F64)  // with how often the result would point to the right leader
  | nobody_to_ask
  | nobody_would_help

// Totals are grouped by their square roots, and the genome's is under 60.
const bin_count = 60

// How many trials fell in each bin, for the even trials and for the odd ones. A leader has at most
// a few thousand.
type Halves = [[u16; bin_count]; 2]

// The first of the totals has to be an even trial's.
fn add_to_bins(totals: [u16], edit halves: Halves) {
  for at, total in totals { halves[at % 2][Int(total).isqrt()] += 1 }
}

// Returns how often a result would point to the leader that it came from. Half of the trials decide
// where each result points, and the other half are scored, or else noise would look like a signal.
fn accuracy(leaders: [Halves]) -> F64 {
  var right = 0.0, all = 0
  for half in 0..2 {
    for bin in 0..bin_count {
      most = leaders.map(counts => counts[half][bin]).max() else panic("there are leaders")
      chosen = leaders.filter(counts => counts[half][bin] == most)
      right += F64(chosen.sum(counts => Int(counts[1 - half][bin]))) / F64(chosen.size)
      all += leaders.sum(counts => Int(counts[1 - half][bin]))
    }
  }

  right / F64(all)
}

// A test has to beat a guess by five standard errors, since it's the best of many that were tried.
fn beats_a_guess(rate: F64, leaders: [Leader]) -> Bool {
  guess = 1.0 / F64(leaders.size)
  trials = F64(leaders.sum(leader => leader.trials.size))
  rate > guess + 5.0 * (guess * (1.0 - guess) / trials).sqrt()
}

// Returns the bins of each candidate's results, if this leader is right.
fn bins_for(contest: Contest, leader: Leader, candidates: [PersonId]) -> List<Halves> {
  var bins = List<Halves>.filled(candidates.size, [[0; bin_count]; 2])
  contest.rerun(leader, candidates, (at, totals) => add_to_bins(totals, edit bins[at]))
  bins
}

// Returns the accuracy of each candidate's test.
fn accuracies(contest: Contest, candidates: [PersonId]) -> List<F64> {
  by_leader = parallel.map(contest.leaders, leader => bins_for(contest, leader, candidates))
  List.filled_by(candidates.size, at => accuracy(by_leader.map(bins => bins[at])))
}

pub fn is_candidate(person: Person) -> Bool { person.is_living and person.shares is none }

// Someone whose amount is left out is weighed like anyone else with no amount, but has tested.
fn can_be_asked(person: Person) -> Bool { is_candidate(person) and not person.is_left_out }

pub fn advise(contest: Contest) -> Advice {
  claim if result is :ask(id, _) {
    person = contest.given.people[id]
    person.is_living and person.shares is none and not person.is_left_out
  }

  (people, leaders) = (contest.given.people[..], contest.leaders[..])
  var candidates = List<PersonId>()
  for id, person in people {
    if is_candidate(person) { candidates.push(id) }
  }

  candidates = repeats.who_could_tell_more(contest, candidates)
  rates = accuracies(contest, candidates)
  helpful = List.filled_by(rates.size, at => at).filter(at => beats_a_guess(rates[at], leaders))
  if helpful.is_empty() { return :nobody_would_help }

  best = helpful.filter(at => can_be_asked(people[candidates[at]])).max_by(at => rates[at]) else {
    return if people.any(person => can_be_asked(person)) {
      :nobody_would_help
    } else {
      :nobody_to_ask
    }
  }

  :ask(candidates[best], rates[best])
}
