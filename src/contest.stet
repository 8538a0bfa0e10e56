// The leading placements, with all that it takes to see what a new test would show under each.
//
// Only the trials that came closest to the known amounts are run again, so that a relative gets
// credit for what their test would add to those.
import ./fit { TrialCount }
import ./groups { Group }
import ./pedigree { Pair, Pedigree, PersonId }
import ./puzzle { Puzzle }
import ./standings { Standing }
import ./walk { Simulator, Trial }

// The match at one of the leading placements. All leaders have the same number of trials.
pub data Leader { newcomer: PersonId, trials: List<Trial> }

pub data Contest {
  given: read Puzzle,
  family: Pedigree,  // the puzzle's people and then the matches, as the leaders' trials had them
  leaders: List<Leader>,
  seed: Int,
} where leaders.size >= 2

// Returns the first placement of every group, and then the others of the chosen groups.
fn firsts_and_others(ranked: [Group], chosen: [Int]) -> List<Size> {
  claim every at in result {
    any group in ranked { group.first == at or group.others.has(at) }
  }

  ranked.map(group => group.first) + chosen.flat_map(at => ranked[at].others)
}

// Makes a leader of each placement in the leading groups. `ranked` has all of the groups, in the
// order that they were simulated.
pub fn Contest.new(
  given: Puzzle,
  ranked: [Group],
  leading: [Standing],
  seed: Int,
  trials: TrialCount,
) -> Contest {
  leading_at = leading.map(each => ranked.find(each.group) else panic("a leading group is ranked"))

  // The first placements keep their places in the family, so their closest trials still hold.
  placements = firsts_and_others(ranked, leading_at)
  (family, matches) = given.with_matches(placements.map(at => given.placements[at].position))
  var leaders = List.filled_by(leading.size, at => {
    Leader { newcomer: matches[leading_at[at]], trials: leading[at].fit.closest }
  })

  // The others have the same odds, but come close in different trials.
  others = matches[ranked.size..]
  for at, own in fit.measure(family, others, given.testers(), seed, trials) {
    leaders.push(Leader { newcomer: others[at], trials: own.closest })
  }

  Contest { given, family, leaders, seed }
}

pub fn Contest.matches(self) -> List<PersonId> { @leaders.map(leader => leader.newcomer) }

// Passes `use` each relative's results if this leader is right, a batch of trials at a time.
pub fn Contest.rerun(self, leader: Leader, relatives: [PersonId], use: fn(Int, [u16])) {
  pairs: List<Pair> = relatives.map(id => (leader.newcomer, id))
  Simulator(@family, pairs, @seed).run(
    leader.trials.size,
    at => leader.trials[at],
    round => {
      for batch in 0..round.batch_count() {
        for at, totals in round.batch(batch) { use(at, totals[..round.lanes_used(batch)]) }
      }
    },
  )
}
