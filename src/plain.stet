// The plain version of the simulation, which says what the right totals are for a seed. It runs one
// trial at a time, for everyone in the tree, and looks at one position at a time.
//
// Only tests run it.
part proofs/plain

import random
import ./genome
import ./inheritance { source_of }
import ./model { Trial, first_word, length_of }
import ./pedigree { Pair, Pedigree }

// One copy of the genome. Each position has the number of the founder's copy that it came from.
type Strand = List<Int>

fn scramble(number: u32) -> u32 {
  claim result == model.hash(number)

  var x = number
  x = (x ^ (x >> 16)) *% 0x21f0_aaad
  x = (x ^ (x >> 15)) *% 0x735a_2d97
  x ^ (x >> 15)
}

// Makes a child's copy from a parent's two. Each 32 cM gets one random number. Its top bit picks
// the copy that a chromosome starts on, and each of its halves picks a spot among the next 200 cM,
// which is a crossover if it's within the 32. That makes one crossover in 100 cM on average.
fn pass_down(parent: [Strand], strand: Size, trial: Trial) -> Strand {
  claim result.size == start_of(22)
  claim every chromosome in 0..22 {
    is_passed_down(result, parent, strand, trial, chromosome, length_of(chromosome))
  }

  var salts = random.stream(trial.seed, strand), child = List<Int>(), side = 0, spots = [0, 0]
  for chromosome, length in genome.chromosome_lengths {
    invariant child.size == start_of(chromosome)
    invariant identical(salts, model.generator(trial.seed, strand, first_word(chromosome)))
    invariant every done in 0..chromosome {
      is_passed_down(child, parent, strand, trial, done, length_of(done))
    }

    for position in 0..length {
      invariant child.size == start_of(chromosome) + position
      invariant identical(
        salts,
        model.generator(trial.seed, strand, first_word(chromosome) + (position + 31) / 32),
      )
      invariant every done in 0..chromosome {
        is_passed_down(child, parent, strand, trial, done, length_of(done))
      }

      invariant is_passed_down(child, parent, strand, trial, chromosome, position)
      invariant position == 0 or side == Int(trial.took_second(strand, chromosome, position - 1))
      invariant position % 32 == 0
        or are_spots(spots, trial.draw(strand, first_word(chromosome) + position / 32))

      if position % 32 == 0 {
        draw = Int(scramble(scramble(trial.number) ^ u32.wrap(salts.next())))
        prove draw == trial.draw(strand, first_word(chromosome) + position / 32)
        if position == 0 { side = draw / 0x8000_0000 }
        spots = [draw % 32_768 * 200 / 32_768, draw / 65_536 % 32_768 * 200 / 32_768]
      }

      spec before = side
      prove before == Int(trial.took_second(strand, chromosome, position - 1))
      prove are_spots(spots, trial.draw(strand, first_word(chromosome) + position / 32))
      for done, spot in spots {
        invariant side
          == if (done > 0 and spots[0] == position % 32)
              != (done > 1 and spots[1] == position % 32) {
                1 - before
              } else {
                before
              }

        if spot == position % 32 { side = 1 - side }
      }

      prove side == Int(trial.took_second(strand, chromosome, position))
      child.push(parent[side][child.size])
    }
  }

  child
}

// Returns each person's two copies.
fn inherit(family: Pedigree, trial: Trial) -> List<List<Strand>> {
  claim result.size == family.parents.size
  claim every person, strands in result {
    strands.size == 2 and are_strands(strands, family, trial, person)
  }

  var people = List<List<Strand>>()
  for person, parents in family.parents {
    invariant people.size == person
    invariant every done, strands in people {
      strands.size == 2 and are_strands(strands, family, trial, done)
    }

    var strands = List<Strand>()
    for side, parent in parents {
      invariant strands.size == side and are_strands(strands, family, trial, person)

      proof starts_are_in_order()
      number = 2 * person + side
      strands.push(match parent {
        some(id) => pass_down(people[id], number, trial)
        none => List.filled(genome.length, number)
      })
    }

    people.push(strands)
  }

  people
}

// Adds up the stretches of 7 cM or more where either of a's copies matches either of b's.
fn shared(a: [Strand], b: [Strand]) -> Int {
  claim result == matched_on(a, b, 22)

  var total = 0, start = 0
  for chromosome, length in genome.chromosome_lengths {
    invariant start == start_of(chromosome) and total == matched_on(a, b, chromosome)

    spec matched = matches(a, b, chromosome)
    var stretch = 0
    for at in start..start + length {
      invariant stretch == model.stretch_before(matched, at - start)
      invariant total
        == matched_on(a, b, chromosome) + model.length_before(matched, at - start - stretch - 1)

      if a.any(mine => b.any(theirs => mine[at] == theirs[at])) {
        stretch += 1
      } else {
        if stretch >= 7 { total += stretch }
        stretch = 0
      }
    }

    if stretch >= 7 { total += stretch }
    start += length
  }

  total
}

pub fn totals(family: Pedigree, pairs: [Pair], seed: Int, trial: u32) -> List<Int> {
  claim result.size == pairs.size
  claim every at, pair in pairs {
    result[at] == Trial { seed, number: trial }.total(family, pair)
  }

  people = inherit(family, Trial { seed, number: trial })
  prove every pair in pairs {
    if pair.0 < people.size and pair.1 < people.size {
      matched_on(people[pair.0], people[pair.1], 22)
        == Trial { seed, number: trial }.total(family, pair)
    }
  } by {
    matches_are_shared(
      people[pair.0],
      people[pair.1],
      family,
      Trial { seed, number: trial },
      pair,
      22,
    )
  }

  pairs.map(((a, b)) => shared(people[a], people[b]))
}
