// Runs the trials on all cores, and sums up how well each placement fits.
import ./closest { Closest }
import ./genome
import ./histogram { Histogram, Range }
import ./likelihood { Estimate, Weights }
import ./pedigree { Pair, Pedigree, PersonId }
import ./puzzle { Tester }
import ./walk { Round, Simulator, Totals, Trial, lanes }

// Each of the likelihood's piles needs a trial, and a trial's number has 32 bits.
pub type TrialCount = Int where likelihood.pile_count <= it <= 1 << 32

pub data Fit {
  estimate: Estimate,
  ranges: List<Range>,   // one for each tester
  closest: List<Trial>,  // the trials that came closest to the reported amounts, best first
}

// This many trials measure a test's worth to about 1%.
const max_closest = 4000

type Tally {
  relatives: Size,  // how many of the testers share any DNA with the match
  unrelated: F64,   // the cM of those who aren't related to this placement, added up
  closest: Closest,
  weights: Weights = Weights(),
  histograms: List<Histogram>,  // one for each tester
}

// Totals are prefetched this many batches before they're needed.
const batches_ahead = 3

// Looking up a square root is quicker than working it out.
const roots: List<F64> = List.filled_by(genome.length + 1, total => F64(total).sqrt())

// Adds a batch that starts with trial number `first`. The totals and the square roots of the
// reported amounts have an item for each tester.
inline fn Tally.add_batch(edit self, first: Size, used: Size, totals: [Totals], reported: [F64]) {
  require used <= lanes, totals.size == reported.size

  for tester, row in totals { @histograms[tester].add(row, used) }

  var distances = [0.0; lanes], logs = [0.0; lanes]
  for tester, row in totals {
    for k in 0..lanes { distances[k] += (roots[row[k]] - reported[tester]).powi(2) }
  }

  for k in 0..lanes {
    logs[k] = likelihood.log_weight(distances[k], @unrelated, @relatives)
  }

  @weights.add(logs[..used])
  for k, distance in distances[..used] { @closest.add(Trial(first + k), distance) }
}

simd fn Tally.add(edit self, round: Round, placement: Size, reported: [F64]) {
  for batch in 0..round.batch_count() {
    // Other cores wrote these, so they take a while to arrive.
    if batch + batches_ahead < round.batch_count() {
      later = round.batch(batch + batches_ahead).chunk(placement, reported.size)
      for tester in 0..later.size { later.prefetch(tester) }
    }

    totals = round.batch(batch).chunk(placement, reported.size)
    @add_batch(round.first + batch * lanes, round.lanes_used(batch), totals, reported)
  }
}

// An unrelated tester shares nothing in any trial, so their squared miss is just their amount.
fn unrelated_total(family: Pedigree, newcomer: PersonId, testers: [Tester]) -> F64 {
  is_related = family.related_to([newcomer])
  testers.filter(tester => not is_related[tester.id]).sum(tester => tester.shares)
}

// Returns a fit for each of the matches, who stand for one placement each.
pub fn measure(
  family: Pedigree,
  matches: [PersonId],
  testers: [Tester],
  seed: Int,
  trials: TrialCount,
) -> List<Fit> {
  pairs: List<Pair> = matches.flat_map(id => testers.map(tester => (id, tester.id)))
  simulator = Simulator(family, pairs, seed)

  relatives = testers.count(tester => tester.shares_dna())
  var tallies = matches.map(id => Tally {
    relatives,
    unrelated: unrelated_total(family, id, testers),
    closest: Closest(min(trials / 8, max_closest)),
    histograms: List.filled(testers.size, Histogram()),
  })

  reported = testers.map(tester => tester.shares.sqrt())
  simulator.run(
    trials,
    at => Trial(at),
    round => {
      // Each tally takes its trials in order, so the number of cores can't change a sum.
      tallies.parallel_each((placement, edit tally) => tally.add(round, placement, reported))
    },
  )

  best = tallies.map(tally => tally.weights.best()).max() else return []
  var fits = List<Fit>()
  for tally in take tallies {
    fits.push(Fit {
      estimate: tally.weights.estimate(best),
      ranges: tally.histograms.map(histogram => histogram.range(trials)),
      closest: tally.closest.into_trials(),
    })
  }

  fits
}
