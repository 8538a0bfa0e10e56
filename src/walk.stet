// The fast simulation. Each SIMD lane is one trial, and walks along the chromosomes 32 cM at a
// time, with a bit for each cM. plain.tests has the plain version, which has to give the same
// totals.
//
// A random number depends only on the seed, the trial, the strand and the position. So trials can
// be run in any order, any trial can be run again, and strands that don't matter can be left out.
import random
import ./pedigree { Pair, Pedigree }
import ./pieces { Piece, genome_words, piece_words, window_words, word_length }
import ./plan { Aligned, Pick, Plan, Stage, Step }

// The number of a trial.
pub type Trial = u32

const lanes = 16

// A word for each lane.
type Row = [u32; lanes]

// One signal along one piece.
type SignalRows = [Row; piece_words]

// A signal leaves the last rows of its track unused.
type TrackRows = [Row; window_words]

// A pair's total so far, in two parts for each lane.
type Sums = [u16; 32]

type Salts = [u32; piece_words]

pub type Simulator {
  plan: Plan,
  salts: List<List<Salts>>,  // for each piece, and each of the plan's meioses
}

// A 32-bit hash, with constants from the Hash Prospector's search, is `fold` and then `stir`.
inline fn fold(x: u32) -> u32 { x ^ (x >> 16) }
inline fn stir(x: u32) -> u32 { spread(spread(x *% 0x21f0_aaad) *% 0x735a_2d97) }
inline fn spread(x: u32) -> u32 { x ^ (x >> 15) }

// A draw is the hash of `key ^ salt`. Folding each of those beforehand folds that too.
fn key_of(trial: Trial) -> u32 { fold(stir(fold(trial))) }

pub fn Simulator.new(family: Pedigree, pairs: [Pair], seed: Int) -> Simulator {
  steps = Plan(family, pairs)
  var salts =
    List.filled(pieces.piece_count, List.filled(steps.meioses.size, [u32(0); piece_words]))
  for meiosis, strand in steps.meioses {
    var rng = random.stream(seed, strand), words = [u32(0); genome_words]
    for edit word in words { word = fold(u32.wrap(rng.next())) }
    for index, piece in pieces.all {
      for at, word in piece.words { salts[index][meiosis][at] = words[word] }
    }
  }

  Simulator { plan: steps, salts }
}

// Picks one of the next 200 cM from 15 random bits. If it's in this word, it's a crossover. Two of
// these for each word make one crossover in 100 cM.
inline fn spot(draw: u16) -> u16 { u16((u32(draw) * 400) >> 16) }

// Returns the bits from the spot on.
inline fn after_crossover(at: u32) -> u32 {
  if at < word_length { u32.max_value() <<% Int(at) } else { 0 }
}

// Returns the positions at which each half of a draw has switched sides.
inline fn switches(draws: Row) -> Row {
  var halves = [u16(0); 32], row = draws
  for k in 0..lanes { row[k] &= 0x7fff_7fff }
  for k in 0..32 { halves[k] = u16.wrap(row[k / 2] >> (16 * (k % 2))) }
  for k in 0..32 { halves[k] = spot(halves[k]) }
  for k in 0..lanes { row[k] = u32(halves[2 * k]) | (u32(halves[2 * k + 1]) << 16) }
  for k in 0..lanes {
    row[k] = after_crossover(row[k] & 0xffff) ^ after_crossover(row[k] >> 16)
  }

  row
}

// Returns the sides that one strand takes.
inline fn meiosis(keys: Row, salts: Salts, piece: Piece) -> SignalRows {
  // This is `stir`, with a loop for each multiplication so that the processor can overlap them.
  var rows = [[u32(0); lanes]; piece_words]
  for word in 0..piece_words {
    for k in 0..lanes { rows[word][k] = (keys[k] ^ salts[word]) *% 0x21f0_aaad }
  }

  for word in 0..piece_words {
    for k in 0..lanes { rows[word][k] = spread(rows[word][k]) *% 0x735a_2d97 }
  }

  // A chromosome starts on a random side, and each later word on the side where the last ended.
  var last = [u32(0); lanes]
  for word in 0..piece_words {
    if word == 0 or piece.is_first[word] { last = rows[word] }
    var draws = [u32(0); lanes]
    for k in 0..lanes { draws[k] = spread(rows[word][k]) }
    switched = switches(draws)
    for k in 0..lanes { last[k] = u32.wrap(i32.wrap(last[k]) >> 31) ^ switched[k] }
    rows[word] = last
  }

  rows
}

// Takes each position from the parent's second strand if its bit of `sides` is set, or else from
// the first.
inline fn inherit(first: u32, second: u32, sides: u32) -> u32 {
  claim every at in 0..32 {
    (result >> at) & 1
      == if (sides >> at) & 1 == 1 { (second >> at) & 1 } else { (first >> at) & 1 }
  }

  (first & ~sides) | (second & sides)
}

inline fn picked(pick: Pick, tracks: [TrackRows]) -> SignalRows {
  first = tracks[pick.first]
  second = tracks[pick.second]
  sides = tracks[pick.sides]
  var rows = [[u32(0); lanes]; piece_words]
  for word in 0..piece_words {
    for k in 0..lanes {
      rows[word][k] = inherit(first[word][k], second[word][k], sides[word][k])
    }
  }

  rows
}

inline fn aligned(gate: Aligned, flip: u32, tracks: [TrackRows]) -> SignalRows {
  var rows = picked(gate.pick, tracks)
  sides = tracks[gate.pick.sides]
  other = tracks[gate.other]
  for word in 0..piece_words {
    for k in 0..lanes { rows[word][k] &= sides[word][k] ^ other[word][k] ^ flip }
  }

  rows
}

inline fn store(rows: SignalRows, edit track: TrackRows) {
  for word in 0..piece_words { track[word] = rows[word] }
}

inline fn load(track: TrackRows) -> SignalRows {
  var rows = [[u32(0); lanes]; piece_words]
  for word in 0..piece_words { rows[word] = track[word] }
  rows
}

// Moves a word's bits along by `count` positions, and brings in the end of the word before it.
inline fn shifted(word: u32, before: u32, count: Int) -> u32 {
  require 0 < count < word_length

  (word <<% count) | (before >> (word_length - count))
}

// Stores a signal's windows and links. Those that aren't inside one chromosome mean nothing.
inline fn store_windows(rows: SignalRows, edit track: TrackRows) {
  var last1 = [u32(0); lanes], last3 = [u32(0); lanes], last7 = [u32(0); lanes]
  var edges = [[u32(0); lanes]; 4]
  for word in 0..piece_words {
    for k in 0..lanes {
      // A bit of runN is set if it ends N set positions in a row.
      run1 = rows[word][k]
      run3 = run1 & shifted(run1, last1[k], 1) & shifted(run1, last1[k], 2)
      run7 = run3 & shifted(run3, last3[k], 2) & shifted(run3, last3[k], 4)

      // Four words share a row of edges, with two bits for each place where bytes meet.
      bit = 2 * (word % 4)
      moved = shifted(run7, last7[k], bit + 1)
      edges[word / 4][k] = if bit == 0 {
        moved
      } else {
        inherit(edges[word / 4][k], moved, u32(0x0303_0303) << bit)
      }

      (last1[k], last3[k], last7[k]) = (run1, run3, run7)
    }

    track[word] = last7
  }

  for half in 0..2 {
    var links = [u32(0); lanes]
    for k in 0..lanes {
      (even, odd) = (edges[2 * half][k], edges[2 * half + 1][k])
      links[k] = inherit(even & (even >> 1), odd & (odd <<% 1), 0xaaaa_aaaa)
    }

    track[piece_words + half] = links
  }
}

// Two stretches' windows are at least 8 positions apart, so those in one byte belong to a single
// stretch, which is 6 cM longer than their number. Each link takes back one such 6.
const length_by_windows: [u8; 64] = lookup(count => if count == 0 { 0 } else { count + 6 })
const length_by_links: [u8; 64] = lookup(count => -6 * count)

// With 64 items, looking up a row of bytes takes one instruction.
fn lookup(item: fn(Int) -> Int) -> [u8; 64] {
  var items = [u8(0); 64]
  for count in 0..=8 { items[count] = u8.wrap(item(count)) }
  items
}

// Adds up the stretches of 7 cM or more.
inline fn add_shared(mine: TrackRows, meeting: TrackRows, theirs: TrackRows, edit sums: Sums) {
  // A byte gets at most 14 from each of 15 words, so only the links wrap, which subtracts them.
  var lengths = [u8(0); 64]
  for word in 0..window_words {
    var row = [u32(0); lanes], bytes = [u8(0); 64]
    for k in 0..lanes { row[k] = mine[word][k] & meeting[word][k] & theirs[word][k] }
    for k in 0..64 { bytes[k] = u8.wrap(row[k / 4] >> (8 * (k % 4))) }
    for k in 0..64 {
      count = bytes[k].count_ones()
      lengths[k] = lengths[k]
        +% (if word < piece_words { length_by_windows[count] } else { length_by_links[count] })
    }
  }

  // A total is at most the genome's length, so it never wraps.
  var next = sums
  for k in 0..32 {
    next[k] = next[k] +% (u16(lengths[2 * k]) + u16(lengths[2 * k + 1]))
  }

  sums = next
}

inline fn both(a: TrackRows, b: TrackRows) -> TrackRows {
  var rows = [[u32(0); lanes]; window_words]
  for word in 0..window_words {
    for k in 0..lanes { rows[word][k] = a[word][k] & b[word][k] }
  }

  rows
}

// The first person's line stays in registers for all of its pairs.
inline fn climb(stages: [Stage], piece: Piece, tracks: [TrackRows], edit sums: [Sums]) {
  var mine = [[u32(0); lanes]; window_words]
  for word in 0..window_words {
    for k in 0..lanes { mine[word][k] = piece.inside[word] }
  }

  for stage in stages {
    leg = tracks[stage.leg]
    for word in 0..window_words {
      for k in 0..lanes { mine[word][k] &= leg[word][k] }
    }

    for count in stage.counts {
      add_shared(mine, tracks[count.meeting], tracks[count.theirs], edit sums[count.pair])
    }
  }
}

simd fn walk_piece(
  steps: [Step],
  salts: [Salts],
  piece: Piece,
  keys: Row,
  edit tracks: [TrackRows],
  edit sums: [Sums],
) {
  for step in steps {
    match step {
      :make(output, :meiosis(at)) => store(meiosis(keys, salts[at], piece), edit tracks[output])
      :make(output, :pick(pick)) => {
        rows = picked(pick, tracks)
        store(rows, edit tracks[output])
      }
      :make(output, :aligned(gate)) => {
        rows = aligned(gate, if gate.is_crossed { 0 } else { u32.max_value() }, tracks)
        store(rows, edit tracks[output])
      }
      :make(output, :windows(input)) => {
        rows = load(tracks[input])
        store_windows(rows, edit tracks[output])
      }
      :make(output, :both(a, b)) => {
        rows = both(tracks[a], tracks[b])
        edit track = tracks[output]
        for word in 0..window_words { track[word] = rows[word] }
      }
      :climb(stages) => climb(stages, piece, tracks, edit sums)
    }
  }
}

// Returns a list for each pair, with the cM that it shared in each of the trials.
pub fn Simulator.run(self, trials: [Trial]) -> List<List<u16>> {
  var tracks = List.filled(@plan.track_count, [[u32(0); lanes]; window_words])
  tracks[plan.full_track] = [[u32.max_value(); lanes]; window_words]
  var sums = List.filled(@plan.pair_count, [u16(0); 32])
  var totals = List.filled(sums.size, List.filled(trials.size, u16(0)))
  for start in 0..trials.size by lanes {
    used = min(lanes, trials.size - start)
    var keys = [u32(0); lanes]
    for k in 0..used { keys[k] = key_of(trials[start + k]) }

    sums.fill([0; 32])
    for index, piece in pieces.all {
      walk_piece(@plan.steps, @salts[index], piece, keys, edit tracks, edit sums)
    }

    for pair, row in sums {
      for k, edit total in totals[pair][start..start + used] { total = row[2 * k] + row[2 * k + 1] }
    }
  }

  totals
}
