// Runs the trials on all cores, and sums up how well each placement fits.
import parallel
import ./likelihood { Estimate, Weights }
import ./pedigree { Pair, Pedigree, PersonId }
import ./puzzle { Tester }
import ./walk { Simulator, Trial }

// Each of the likelihood's groups needs a trial, and a trial's number has 32 bits.
pub type TrialCount = Int
  where likelihood.group_count <= it <= 1 << 32, "has to be from 32 to 4294967296"

// The cM that one relative shared in the middle 99% of the trials.
pub data Range { low: Int, median: Int, high: Int }

pub data Fit {
  estimate: Estimate,
  ranges: List<Range>,   // one for each tester
  closest: List<Trial>,  // the trials that came closest to the reported amounts, best first
}

// This many trials measure a test's worth to about 1%.
const max_closest = 4000

// Memory holds the totals of one round at a time.
const job_size = 256
const round_size = 32 * job_size

// The trials with the smallest distances so far. The list grows to twice its size between sorts.
type Closest { size: Size, kept: List<(F64, Trial)> = [], cutoff: F64 = F64.infinity() }

fn Closest.best(self) -> List<(F64, Trial)> {
  copy @kept.sorted_by(((distance, _)) => distance).first_items(@size)
}

fn Closest.add(edit self, trial: Trial, distance: F64) {
  if distance >= @cutoff { return }
  @kept.push((distance, trial))
  if @kept.size == 2 * @size {
    @kept = @best()
    @cutoff = @kept[@size - 1].0
  }
}

type Tally {
  closest: Closest,
  weights: Weights = Weights(),
  counts: List<List<Int>>,  // for each tester, how many trials shared each number of cM
}

// There's a list of totals for each tester, starting with trial number `first`.
fn Tally.add(edit self, testers: [Tester], first: Size, totals: [List<u16>]) {
  var distances = List.filled(totals[0].size, 0.0)
  for index, tester in testers {
    edit counts = @counts[index]
    for at, total in totals[index] {
      if total >= counts.size { counts.grow_to(Int(total) + 1, 0) }
      counts[total] += 1
      distances[at] += likelihood.miss(F64(total), tester.shares).powi(2)
    }
  }

  for at, distance in distances {
    @weights.add(Trial(first + at), likelihood.log_weight(distance, testers.size))
    @closest.add(Trial(first + at), distance)
  }
}

// Returns the total at this index of the sorted totals.
fn nth_smallest(counts: [Int], index: Int) -> Int {
  var seen = 0
  for total, count in counts {
    seen += count
    if seen > index { return total }
  }

  panic("the index is less than the number of trials")
}

fn range_of(counts: [Int]) -> Range {
  trials = counts.sum()
  tail = trials / 200
  Range {
    low: nth_smallest(counts, tail),
    median: nth_smallest(counts, trials / 2),
    high: nth_smallest(counts, trials - 1 - tail),
  }
}

// Returns a fit for each of the matches, who stand for one placement each.
pub fn measure(
  family: Pedigree,
  matches: [PersonId],
  testers: [Tester],
  seed: Int,
  trials: TrialCount,
) -> List<Fit> {
  pairs: List<Pair> = matches.flat_map(id => testers.map(tester => (id, tester.id)))
  simulator = Simulator(family, pairs, seed)

  empty = Tally {
    closest: Closest { size: min(trials / 8, max_closest) },
    counts: List.filled(testers.size, []),
  }

  var tallies = List.filled(matches.size, empty)
  for start in 0..trials by round_size {
    numbers = List.filled_by(min(round_size, trials - start), at => Trial(start + at))
    jobs = parallel.filled_by(numbers.size.ceil_div(job_size), job => {
      simulator.run(numbers[job * job_size..].first_items(job_size))
    })

    // Each tally takes its trials in order, so the number of cores can't change a sum.
    tallies.parallel_each((index, edit tally) => {
      for job, totals in jobs {
        own = totals[index * testers.size..(index + 1) * testers.size]
        tally.add(testers, start + job * job_size, own)
      }
    })
  }

  best = tallies.map(tally => tally.weights.best()).max() else return []
  tallies.map(tally => Fit {
    estimate: tally.weights.estimate(best),
    ranges: tally.counts.map(counts => range_of(counts)),
    closest: tally.closest.best().map(((_, trial)) => trial),
  })
}
