import ./pedigree { Pair, Parents, Pedigree }
import ./walk { Simulator, Trial }

pub fn family_of(all: [Parents]) -> Pedigree {
  var family = Pedigree()
  for parents in all { _ = family.add(parents) }
  family
}

pub fn first_trials(count: Size) -> List<Trial> { List.filled_by(count, trial => Trial(trial)) }

// Returns a list for each pair, with the cM that the lanes say it shared in each of the trials.
pub fn simulated(family: Pedigree, pairs: [Pair], seed: Int, trials: [Trial]) -> List<List<u16>> {
  var totals = List.filled(pairs.size, List<u16>())
  Simulator(family, pairs, seed).run(
    trials.size,
    at => trials[at],
    round => {
      for batch in 0..round.batch_count() {
        for pair, row in round.batch(batch) { totals[pair].extend(row[..round.lanes_used(batch)]) }
      }
    },
  )

  totals
}
