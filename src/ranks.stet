// Ranks scores that are only known to lie in a range. Two that overlap are tied.
//
// A tie isn't passed along. One wide score can overlap both the best and the worst, and that
// mustn't hide the difference between those two.

// A higher score is better.
pub data Score { low: Int, high: Int } where low <= high

// The rank is 1 more than the number of scores that are clearly better.
pub data Place { rank: Int, tied_with: List<Size> }

fn ties_of(scores: [Score], own: Size) -> List<Size> {
  var ties = List<Size>()
  for at, other in scores {
    if at != own and max(other.low, scores[own].low) <= min(other.high, scores[own].high) {
      ties.push(at)
    }
  }

  ties
}

pub fn places_of(scores: [Score]) -> List<Place> {
  claim result.size == scores.size

  // Two scores are tied just when neither is clearly better.
  claim every i, a in scores {
    every j, b in scores {
      result[i].tied_with.has(j) == (i != j and a.low <= b.high and b.low <= a.high)
    }
  }

  // A score is ranked above every one that's clearly worse.
  claim every i, a in scores {
    every j, b in scores {
      if a.low > b.high { result[i].rank < result[j].rank }
    }
  }

  // A score is first unless another is clearly better.
  claim every i, a in scores {
    (result[i].rank == 1) == (every b in scores { b.low <= a.high })
  }

  List.filled_by(scores.size, at => Place {
    rank: 1 + scores.count(other => other.low > scores[at].high),
    tied_with: ties_of(scores, at),
  })
}
