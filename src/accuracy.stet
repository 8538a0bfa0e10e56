// Measures how often a relative's result would point to the right one of the leaders.
import parallel
import ./contest { Contest, Leader }
import ./pedigree { PersonId }

// A test of this relative, and how often its result would point to the right leader.
pub data RatedTest { relative: PersonId, accuracy: F64 }

// Totals are put in bins by their square roots, and the genome's is under 60.
const bin_count = 60

// How many trials fell in each bin, for the even trials and for the odd ones. A leader has at most
// a few thousand.
type Halves = [[u16; bin_count]; 2]

// The first of the totals has to be an even trial's.
fn add_to_bins(totals: [u16], edit halves: Halves) {
  for at, total in totals { halves[at % 2][Int(total).isqrt()] += 1 }
}

// Returns how often a result would point to the leader that it came from. Half of the trials decide
// where each result points, and the other half are scored, or else noise would look like a signal.
fn accuracy_of(leaders: [Halves]) -> F64 {
  var right = 0.0, all = 0
  for half in 0..2 {
    for bin in 0..bin_count {
      most = leaders.map(counts => counts[half][bin]).max() else panic("there are leaders")
      chosen = leaders.filter(counts => counts[half][bin] == most)
      right += F64(chosen.sum(counts => Int(counts[1 - half][bin]))) / F64(chosen.size)
      all += leaders.sum(counts => Int(counts[1 - half][bin]))
    }
  }

  right / F64(all)
}

// A test has to beat a guess by five standard errors, since it's the best of many that were tried.
pub fn RatedTest.beats_a_guess(self, leaders: [Leader]) -> Bool {
  guess = 1.0 / F64(leaders.size)
  trials = F64(leaders.sum(leader => leader.trials.size))
  @accuracy > guess + 5.0 * (guess * (1.0 - guess) / trials).sqrt()
}

// Returns the bins of each relative's results, if this leader is right.
fn bins_for(contest: Contest, leader: Leader, relatives: [PersonId]) -> List<Halves> {
  var bins = List<Halves>.filled(relatives.size, [[0; bin_count]; 2])
  contest.rerun(leader, relatives, (at, totals) => add_to_bins(totals, edit bins[at]))
  bins
}

// Rates a test of each of the relatives, in the same order.
pub fn of_tests(contest: Contest, relatives: [PersonId]) -> List<RatedTest> {
  by_leader = parallel.map(contest.leaders, leader => bins_for(contest, leader, relatives))
  List.filled_by(relatives.size, at => RatedTest {
    relative: relatives[at],
    accuracy: accuracy_of(by_leader.map(bins => bins[at])),
  })
}
