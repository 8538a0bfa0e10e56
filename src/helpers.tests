import ./pedigree { Pair, Parents, Pedigree }
import ./walk { Simulator, Trial }

pub fn family_of(all: [Parents]) -> Pedigree {
  var family = Pedigree()
  for parents in all { _ = family.add(parents) }
  family
}

// One couple, and eleven generations of 20 descendants who only marry each other.
pub fn intermarried() -> Pedigree {
  var family = family_of([[none, none], [none, none]])
  for _ in 0..20 { _ = family.add([0, 1]) }
  for at in 0..200 {
    start = 2 + at / 20 * 20
    _ = family.add([start + at % 20, start + (7 * at + 3) % 20])
  }

  family
}

pub fn first_trials(count: Size) -> List<Trial> { List.filled_by(count, trial => Trial(trial)) }

// Returns a list for each pair, with the cM that the lanes say it shared in each of the trials.
pub fn simulated(family: Pedigree, pairs: [Pair], seed: Int, trials: [Trial]) -> List<List<u16>> {
  var totals = List.filled(pairs.size, List<u16>())
  Simulator(family, pairs, seed).run(
    trials.size,
    at => trials[at],
    round => {
      for batch in 0..round.batch_count() {
        for pair, row in round.batch(batch) { totals[pair].extend(row[..round.lanes_used(batch)]) }
      }
    },
  )

  totals
}
