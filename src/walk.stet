// The fast simulation. Each SIMD lane is one trial, and walks along the chromosomes 32 cM at a
// time, with a bit for each cM. plain.tests has the plain version, which has to give the same
// totals.
//
// A random number depends only on the seed, the trial, the strand and the position. So trials can
// be run in any order, any trial can be run again, and strands that don't matter can be left out.
import random
import ./genome
import ./pedigree { Pair, Pedigree }
import ./plan { Overlap, Pick, Plan }

// The number of a trial.
pub type Trial = u32

const lanes = 16
const word_length = 32    // cM
const max_words = 9       // in the longest chromosome
const genome_words = 120  // each chromosome starts a new word

// A word for each lane.
type Row = [u32; lanes]

// One track of one chromosome.
type TrackRows = [Row; max_words]

pub type Simulator {
  plan: Plan,
  salts: List<[u32; genome_words]>,  // for each of the plan's meioses
}

pub fn Simulator.new(family: Pedigree, pairs: [Pair], seed: Int) -> Simulator {
  steps = Plan(family, pairs)
  salts = steps.meioses.map(meiosis => {
    var rng = random.stream(seed, meiosis.strand), words = [u32(0); genome_words]
    for edit word in words { word = u32.wrap(rng.next()) }
    words
  })

  Simulator { plan: steps, salts }
}

// A 32-bit hash, with constants from the Hash Prospector's search.
inline fn mix(x: u32) -> u32 {
  a = (x ^ (x >> 16)) *% 0x21f0_aaad
  b = (a ^ (a >> 15)) *% 0x735a_2d97
  b ^ (b >> 15)
}

// Picks one of the next 200 cM from 15 random bits. If it's in this word, it's a crossover, and the
// result has the bits from there on. Two of these for each word make one crossover in 100 cM.
inline fn after_crossover(draw: u32) -> u32 {
  at = ((draw & 0x7fff) * 200) >> 15
  if at < word_length { u32.max_value() <<% Int(at) } else { 0 }
}

// Takes each position from the parent's second strand if its bit of `sides` is set, or else from
// the first.
inline fn inherit(first: u32, second: u32, sides: u32) -> u32 {
  claim every at in 0..32 {
    (result >> at) & 1
      == if (sides >> at) & 1 == 1 { (second >> at) & 1 } else { (first >> at) & 1 }
  }

  (first & ~sides) | (second & sides)
}

// Makes one strand of a chromosome of n words.
inline fn pass_down<n>(keys: Row, salts: [u32], picks: [Pick], edit tracks: [TrackRows]) {
  require n <= max_words, salts.size == n

  var sides = [[u32(0); lanes]; n], last = [u32(0); lanes]
  for word in 0..n {
    salt = salts[word]
    for k in 0..lanes {
      draw = mix(keys[k] ^ salt)

      // A chromosome starts on a random side, and each later word on the side where the last ended.
      start = 0 -% ((if word == 0 { draw } else { last[k] }) >> 31)
      last[k] = start ^ after_crossover(draw) ^ after_crossover(draw >> 16)
      sides[word][k] = last[k]
    }
  }

  for pick in picks {
    for word in 0..n {
      first = tracks[pick.first][word]
      second = tracks[pick.second][word]
      var child = [u32(0); lanes]
      for k in 0..lanes { child[k] = inherit(first[k], second[k], sides[word][k]) }
      tracks[pick.child][word] = child
    }
  }
}

// Moves a word's bits along by `count` positions, and brings in the end of the word before it.
inline fn shifted(word: u32, before: u32, count: Int) -> u32 {
  require 0 < count < word_length

  (word <<% count) | (before >> (word_length - count))
}

// Adds up the stretches of 7 cM or more that two people share on a chromosome of n words.
inline fn add_shared<n>(overlaps: [Overlap], tracks: [TrackRows], edit totals: Row) {
  require n <= max_words

  var shared = [[u32(0); lanes]; n]
  for overlap in overlaps {
    for word in 0..n {
      for k in 0..lanes {
        shared[word][k] |= tracks[overlap.a][word][k] & tracks[overlap.b][word][k]
      }
    }
  }

  var sums = totals, last1 = [u32(0); lanes], last2 = [u32(0); lanes], last4 = [u32(0); lanes]
  for word in 0..n {
    for k in 0..lanes {
      // A bit of runN is set if it ends N shared positions in a row.
      run1 = shared[word][k]
      run2 = run1 & shifted(run1, last1[k], 1)
      run4 = run2 & shifted(run2, last2[k], 2)
      run7 = run4 & shifted(run4, last4[k], 3)
      run8 = run4 & shifted(run4, last4[k], 4)
      (last1[k], last2[k], last4[k]) = (run1, run2, run4)

      // A stretch's seventh position also counts for the six before it. A total is at most the
      // genome's length, so it never wraps.
      sums[k] = sums[k] +% u32(run7.count_ones()) +% 6 * u32((run7 & ~run8).count_ones())
    }
  }

  totals = sums
}

simd fn walk_chromosome<n>(
  simulator: Simulator,
  keys: Row,
  first_word: Size,
  length: Int,
  edit tracks: [TrackRows],
  edit totals: [Row],
) {
  require 1 <= n <= max_words, length.ceil_div(word_length) == n

  // The bits past the chromosome's end are clear in every source, and so in every track.
  for word in 0..n { tracks[plan.full_track][word] = [u32.max_value(); lanes] }
  tracks[plan.full_track][n - 1] = [u32.max_value() >> (n * word_length - length); lanes]

  for index, meiosis in simulator.plan.meioses {
    salts = simulator.salts[index][first_word..first_word + n]
    pass_down<n>(keys, salts, meiosis.picks, edit tracks)
  }

  for pair, overlaps in simulator.plan.comparisons {
    if not overlaps.is_empty() { add_shared<n>(overlaps, tracks, edit totals[pair]) }
  }
}

// Runs a trial in each lane, and leaves each pair's totals in its row.
fn Simulator.walk(self, keys: Row, edit tracks: [TrackRows], edit totals: [Row]) {
  totals.fill([0; lanes])
  var first_word: Size = 0
  for length in genome.chromosome_lengths {
    // With a copy of the code for each size, a whole chromosome stays in registers.
    words = length.ceil_div(word_length)
    match words {
      2 => walk_chromosome<2>(self, keys, first_word, length, edit tracks, edit totals)
      3 => walk_chromosome<3>(self, keys, first_word, length, edit tracks, edit totals)
      4 => walk_chromosome<4>(self, keys, first_word, length, edit tracks, edit totals)
      5 => walk_chromosome<5>(self, keys, first_word, length, edit tracks, edit totals)
      6 => walk_chromosome<6>(self, keys, first_word, length, edit tracks, edit totals)
      7 => walk_chromosome<7>(self, keys, first_word, length, edit tracks, edit totals)
      9 => walk_chromosome<9>(self, keys, first_word, length, edit tracks, edit totals)
      else => panic("no chromosome has this many words")
    }

    first_word += words
  }
}

// Returns a list for each pair, with the cM that it shared in each of the trials.
pub fn Simulator.run(self, trials: [Trial]) -> List<List<u16>> {
  var tracks = List.filled(@plan.track_count, [[u32(0); lanes]; max_words])
  var rows = List.filled(@plan.comparisons.size, [u32(0); lanes])
  var totals = List.filled(rows.size, List.filled(trials.size, u16(0)))
  for start in 0..trials.size by lanes {
    used = min(lanes, trials.size - start)
    var keys = [u32(0); lanes]
    for k in 0..used { keys[k] = mix(trials[start + k]) }

    @walk(keys, edit tracks, edit rows)
    for pair, row in rows {
      for k, edit total in totals[pair][start..start + used] { total = u16(row[k]) }
    }
  }

  totals
}
