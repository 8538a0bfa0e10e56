// Estimates how likely the reported amounts are under one placement, and how sure that estimate is.
//
// Each trial gets a weight for how close it came to all of the amounts at once, and the likelihood
// is the average weight. Multiplying a separate likelihood for each relative would count the same
// evidence twice, since close relatives share much of the same DNA with the match.

// Trials are dealt into this many piles, and the scatter of the piles' answers gives the error.
pub const pile_count = 32

const standard_errors = 3.0

// If two placements are alike, this many of the best piles are all one's about once in 1,000 runs.
const lucky_piles = 9

// Amounts are compared by their square roots, where every relationship has about the same spread.
pub fn miss(simulated: F64, reported: F64) -> F64 { simulated.sqrt() - reported.sqrt() }

// The logarithm of a trial's weight, from the sum of its squared misses. With more relatives, fewer
// trials come close to all of them, so the tolerance widens to keep enough trials in the average.
// Someone who shares nothing doesn't count, since trials often match that exactly.
//
// `unrelated` is the part of the sum that's from testers who aren't related to the placement. Every
// trial misses those alike, so widening would only lose evidence, and it's undone for that part.
pub fn log_weight(distance: F64, unrelated: F64, relatives: Size) -> F64 {
  widening = max(1.0, F64(relatives) / 4.0)
  -(distance + (widening - 1.0) * unrelated) / (2.0 * widening)
}

// A pile's sum of weights is `scaled` times e to the `peak`, so that tiny weights don't round
// to 0.
pub type Weights {
  peaks: [F64; pile_count] = [-F64.infinity(); pile_count],
  scaled: [F64; pile_count] = [0.0; pile_count],
  trials: Size = 0,
}

// The logarithm of a likelihood, and the range that the true value may be in.
pub data Estimate { low: F64, log: F64, high: F64 }

pub fn Weights.new() -> Weights { Weights {} }

// A weight this far below another is lost when they're added. Stopping here changes no sum, and
// keeps clear of subnormal numbers, which are slow.
const negligible = -100.0

// Adds the next trials, given the logarithms of their weights. They mustn't run past the last
// pile.
pub simd fn Weights.add(edit self, logs: [F64]) {
  require @trials % pile_count + logs.size <= pile_count

  first = @trials % pile_count
  edit peaks = @peaks[first..first + logs.size]
  edit scaled = @scaled[first..first + logs.size]
  for at, log in logs {
    ratio = max(-(log - peaks[at]).abs(), negligible).exp()
    scaled[at] = if log > peaks[at] { scaled[at] * ratio + 1.0 } else { scaled[at] + ratio }
    peaks[at] = if log > peaks[at] { log } else { peaks[at] }
  }

  @trials += logs.size
}

// The logarithm of the largest weight.
pub fn Weights.best(self) -> F64 { @peaks.max() else panic("there are piles") }

// `best` is the logarithm of the largest weight in any placement's trials.
pub fn Weights.estimate(self, best: F64) -> Estimate {
  require @trials >= pile_count

  logs = List.filled_by(pile_count, pile => {
    count = (@trials - pile).ceil_div(pile_count)
    @peaks[pile] + (@scaled[pile] / F64(count)).ln()
  })

  peak = logs.max() else panic("there are piles")
  means = logs.map(log => (log - peak).exp())

  center = logs.sum() / F64(pile_count)
  variance = logs.sum(log => (log - center).powi(2)) / F64(pile_count - 1)

  // If one lucky trial outweighs the rest, the estimate is no surer than a single pile's.
  piles_that_count = means.sum().powi(2) / means.sum(mean => mean * mean)
  margin = standard_errors * (variance / piles_that_count).sqrt()
  log = peak + (means.sum() / F64(pile_count)).ln()
  trials = F64(@trials)
  Estimate {
    low: min(log - margin, without_luck(logs)),
    log,
    high: min(log + margin, best + ceiling(log - best, trials)),
  }
}

// A distant relative usually shares nothing, so a placement's piles can all be equal, and leave it
// no margin. A few lucky piles mustn't rank another placement above it.
fn without_luck(logs: [F64]) -> F64 {
  require logs.size == pile_count

  logs.sorted_by(log => -log)[lucky_piles - 1]
}

// The piles of a hopeless placement scatter so widely that its margin could reach the leader's.
// But taking the best trial of all as 1, no trial weighs more, so a total weight is at least as
// steady as a count of rare events. This is the highest likelihood that such a count would allow.
fn ceiling(log: F64, trials: F64) -> F64 {
  half = standard_errors / 2.0
  total = log.exp() * trials
  ((half + (total + half * half).sqrt()).powi(2) / trials).ln()
}
