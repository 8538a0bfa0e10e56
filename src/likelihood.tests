fn estimate_of(count: u32, log: fn(u32) -> F64, best: F64 = 0.0) -> Estimate {
  var weights = Weights()
  for trial in 0..count { weights.add([log(u32(trial))]) }
  weights.estimate(best)
}

test "equal weights give an exact answer, however small they are" {
  log = each(0.0, -3.0, -50_000.0)
  expect estimate_of(100, _ => log) == Estimate { low: log, log, high: log }
}

test "the estimate is the average weight" (tenths: [u8; 64]) {
  logs = tenths.map(n => -F64(n) / 10.0)
  average = logs.sum(log => log.exp()) / 64.0
  expect (estimate_of(64, trial => logs[trial]).log - average.ln()).abs() < 1e-9
}

test "one lucky trial gives a wide margin" {
  estimate = estimate_of(3200, trial => if trial == 7 { 0.0 } else { -20.0 })
  expect estimate.log - estimate.low > 8.0
}

test "it takes nine lucky piles to be clearly better than trials that all miss alike" {
  lucky = each<u32>(1, 8, 9)
  estimate = estimate_of(3200, trial => if trial < lucky { 0.0 } else { -20.0 })
  expect (estimate.low > estimate_of(3200, _ => -20.0).high) == (lucky == 9)
}

test "trials that all miss can't hide more than a few as good as the best of any placement" {
  best = each(0.0, -5.0)
  estimate = estimate_of(3200, trial => -30.0 - 5.0 * F64(trial % 32), best)
  expect ((estimate.high - best).exp() * 3200.0 - 9.0).abs() < 0.001
}

test "the tolerance widens after four relatives" {
  expect [1, 4, 16].map(relatives => log_weight(8.0, 0.0, relatives)) == [-4.0, -4.0, -1.0]
}

test "the tolerance never widens for someone who's unrelated" {
  expect [1, 4, 16].map(relatives => log_weight(8.0, 8.0, relatives)) == [-4.0, -4.0, -4.0]
}

// The plain version of one pile's sum, which takes every ratio as it is.
fn plain_sum(logs: [F64]) -> (F64, F64) {
  var peak = logs[0], scaled = 1.0
  for log in logs[1..] {
    if log > peak {
      (peak, scaled) = (log, scaled * (peak - log).exp() + 1.0)
    } else {
      scaled += (log - peak).exp()
    }
  }

  (peak, scaled)
}

test "each pile's sum is the plain version's, to the last bit" (drawn: [u16; 150]) {
  scale = each(7.0, 300.0, 9000.0)
  logs = drawn.map(n => -F64(n) / scale)
  var weights = Weights()
  for batch in logs.chunks(16) { weights.add(batch) }
  for pile in 0..pile_count {
    own = logs.chunks(pile_count).filter_map(round => round.get(pile))
    expect (weights.peaks[pile], weights.scaled[pile]) == plain_sum(own)
  }
}
