// The plain version of the simulation, which says what the right totals are for a seed. It runs one
// trial at a time, for everyone in the tree, and looks at one position at a time.
import random
import ./genome
import ./pedigree { Pair, Pedigree }

// One copy of the genome. Each position has the number of the founder's copy that it came from.
type Strand = List<Int>

fn scramble(number: u32) -> u32 {
  var x = number
  x = (x ^ (x >> 16)) *% 0x21f0_aaad
  x = (x ^ (x >> 15)) *% 0x735a_2d97
  x ^ (x >> 15)
}

// Makes a child's copy from a parent's two. Each 32 cM gets one random number. Its top bit picks
// the copy that a chromosome starts on, and each of its halves picks a spot among the next 200 cM,
// which is a crossover if it's within the 32. That makes one crossover in 100 cM on average.
fn pass_down(parent: [Strand], take salts: random.Rng, trial: u32) -> Strand {
  var child = List<Int>(), side = 0, spots = [0, 0]
  for length in genome.chromosome_lengths {
    for position in 0..length {
      if position % 32 == 0 {
        draw = Int(scramble(scramble(trial) ^ u32.wrap(salts.next())))
        if position == 0 { side = draw / 0x8000_0000 }
        spots = [draw % 32_768 * 200 / 32_768, draw / 65_536 % 32_768 * 200 / 32_768]
      }

      for spot in spots {
        if spot == position % 32 { side = 1 - side }
      }

      child.push(parent[side][child.size])
    }
  }

  child
}

// Returns each person's two copies.
fn inherit(family: Pedigree, seed: Int, trial: u32) -> List<List<Strand>> {
  var people = List<List<Strand>>()
  for person, parents in family.parents {
    var strands = List<Strand>()
    for side, parent in parents {
      number = 2 * person + side
      strands.push(match parent {
        some(id) => pass_down(people[id], random.stream(seed, number), trial)
        none => List.filled(genome.length, number)
      })
    }

    people.push(strands)
  }

  people
}

// Adds up the stretches of 7 cM or more where either of a's copies matches either of b's.
fn shared(a: [Strand], b: [Strand]) -> Int {
  var total = 0, start = 0
  for length in genome.chromosome_lengths {
    var stretch = 0
    for at in start..start + length {
      if a.any(mine => b.any(theirs => mine[at] == theirs[at])) {
        stretch += 1
      } else {
        if stretch >= 7 { total += stretch }
        stretch = 0
      }
    }

    if stretch >= 7 { total += stretch }
    start += length
  }

  total
}

pub fn totals(family: Pedigree, pairs: [Pair], seed: Int, trial: u32) -> List<Int> {
  people = inherit(family, seed, trial)
  pairs.map(((a, b)) => shared(people[a], people[b]))
}

test "a child has one of each parent's two copies at every position" (seed: Int, trial: u32) {
  var family = Pedigree()
  founders = [family.add([none, none]), family.add([none, none])]
  siblings = [family.add([founders[0], founders[1]]), family.add([founders[0], founders[1]])]
  child = family.add([siblings[0], siblings[1]])

  people = inherit(family, seed, trial)
  for side, parent in siblings {
    expect people[child][side].size == genome.length
    for at, source in people[child][side] {
      expect source == people[parent][0][at] or source == people[parent][1][at]
    }
  }
}

test "a parent shares everything with a child, and nothing with a stranger" {
  var family = Pedigree()
  parent = family.add([none, none])
  stranger = family.add([none, none])
  child = family.add([parent, none])
  expect totals(family, [(parent, child), (parent, stranger)], 1, 0) == [3538, 0]
}

test "a stretch counts from 7 cM, and ends with its chromosome" {
  (from, to, expected) = each((10, 16, 0), (10, 17, 7), (278, 290, 0), (277, 290, 7))
  mine = List.filled_by(genome.length, at => if from <= at < to { 1 } else { 2 })
  expect shared([mine], [List.filled(genome.length, 1)]) == expected
}
