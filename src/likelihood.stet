// Estimates how likely the reported amounts are under one placement, and how sure that estimate is.
//
// Each trial gets a weight for how close it came to all of the amounts at once, and the likelihood
// is the average weight. Multiplying a separate likelihood for each relative would count the same
// evidence twice, since close relatives share much of the same DNA with the match.

// Trials are dealt into this many groups, and the scatter of the groups' answers gives the error.
pub const group_count = 32

const standard_errors = 3.0

// Amounts are compared by their square roots, where every relationship has about the same spread.
pub fn miss(simulated: F64, reported: F64) -> F64 { simulated.sqrt() - reported.sqrt() }

// The logarithm of a trial's weight, from the sum of its squared misses. With more relatives, fewer
// trials come close to all of them, so the tolerance widens to keep enough trials in the average.
pub fn log_weight(distance: F64, relatives: Size) -> F64 {
  -distance / (2.0 * max(1.0, F64(relatives) / 4.0))
}

// A sum of weights, which is `scaled` times e to the `peak`, so that tiny weights don't round to 0.
type Group { peak: F64 = 0.0, scaled: F64 = 0.0, count: Size = 0 }

fn Group.add(edit self, log: F64) {
  if @count == 0 {
    (@peak, @scaled) = (log, 1.0)
  } else if log > @peak {
    (@peak, @scaled) = (log, @scaled * (@peak - log).exp() + 1.0)
  } else {
    @scaled += (log - @peak).exp()
  }

  @count += 1
}

pub type Weights { groups: [Group; group_count] = [Group {}; group_count] }

// The logarithm of a likelihood, and the range that the true value may be in.
pub data Estimate { low: F64, log: F64, high: F64 }

pub fn Weights.new() -> Weights { Weights {} }

pub fn Weights.add(edit self, trial: u32, log: F64) { @groups[trial % group_count].add(log) }

// The logarithm of the largest weight.
pub fn Weights.best(self) -> F64 {
  @groups.map(group => group.peak).max() else panic("there are groups")
}

// `best` is the logarithm of the largest weight in any placement's trials.
pub fn Weights.estimate(self, best: F64) -> Estimate {
  require @groups.all(group => group.count > 0)

  logs = @groups.map(group => group.peak + (group.scaled / F64(group.count)).ln())
  peak = logs.max() else panic("there are groups")
  means = logs.map(log => (log - peak).exp())

  center = logs.sum() / F64(group_count)
  variance = logs.sum(log => (log - center).powi(2)) / F64(group_count - 1)

  // If one lucky trial outweighs the rest, the estimate is no surer than a single group's.
  groups_that_count = means.sum().powi(2) / means.sum(mean => mean * mean)
  margin = standard_errors * (variance / groups_that_count).sqrt()
  log = peak + (means.sum() / F64(group_count)).ln()
  trials = F64(@groups.sum(group => group.count))
  Estimate { low: log - margin, log, high: min(log + margin, best + ceiling(log - best, trials)) }
}

// The groups of a hopeless placement scatter so widely that its margin could reach the leader's.
// But taking the best trial of all as 1, no trial weighs more, so a total weight is at least as
// steady as a count of rare events. This is the highest likelihood that such a count would allow.
fn ceiling(log: F64, trials: F64) -> F64 {
  half = standard_errors / 2.0
  total = log.exp() * trials
  ((half + (total + half * half).sqrt()).powi(2) / trials).ln()
}
