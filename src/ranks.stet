// Ranks scores that are only known to lie in a range. Two that overlap are tied. If one overlaps
// two others, all three are tied, since any order among them would split a pair that can't be
// separated.

// A higher score is better.
pub data Score { low: Int, high: Int } where low <= high

// No score reaches this level from below it, so the ones from here up are clear of all the rest.
fn is_break(scores: [Score], level: Int) -> Bool {
  not scores.any(score => score.low < level <= score.high)
}

// Returns each score's rank. After two that are tied for 1st, the next is 3rd.
pub fn ranks_of(scores: [Score]) -> List<Int> {
  claim result.size == scores.size

  // Scores that overlap are tied.
  claim every i, a in scores {
    every j, b in scores {
      if a.low <= b.high and b.low <= a.high { result[i] == result[j] }
    }
  }

  // A score is never ranked below one that's clearly worse.
  claim every i, a in scores {
    every j, b in scores {
      if a.low > b.high { result[i] <= result[j] }
    }
  }

  // It's ranked above that one, unless some score bridges the gap just below it.
  claim every i, a in scores {
    every j, b in scores {
      if a.low > b.high and (every other in scores { other.low >= a.low or other.high < a.low }) {
        result[i] < result[j]
      }
    }
  }

  floors = scores.map(score => floor_of(scores, score))
  floors.map(floor => 1 + floors.count(other => other > floor))
}

// Returns the lowest level that a chain of overlaps leads down to.
fn floor_of(scores: [Score], score: Score) -> Int {
  claim result <= score.low and is_break(scores, result)
  claim every level: Int {
    if level <= score.low and is_break(scores, level) { level <= result }
  }

  var floor = score.low
  while scores.first_where(other => other.low < floor <= other.high) is some(lower) {
    invariant floor <= score.low
    invariant every level: Int {
      if level <= score.low and is_break(scores, level) { level <= floor }
    }

    floor = lower.low
  }

  floor
}
