// The fast simulation. Each SIMD lane is one trial, and walks along the chromosomes 32 cM at a
// time, with a bit for each cM. plain.stet has the plain version, which has to give the same
// totals.
//
// A random number depends only on the seed, the trial, the strand and the position. So trials can
// be run in any order, any trial can be run again, and strands that don't matter can be skipped.
part proofs/rows, proofs/windows, proofs/counting, proofs/meiosis, proofs/steps, proofs/totals

import random
import ./circuit { Spot }
import ./contents { Bank, Contents, times_counted, times_in_climb, times_in_stage, times_in_step }
import ./inheritance
import ./layout
import ./model
import ./pedigree { Pair, Pedigree }
import ./pieces { Piece, genome_words, piece_length, piece_words, window_words, word_length }
import ./plan { Formula, Pick, Plan, Stage, Step }

// The number of a trial.
pub type Trial = u32

pub const lanes = 16

// The cM that one pair shared in a *batch* of trials, which has one for each lane.
pub type Totals = [u16; lanes]

// Memory holds the totals of this many trials at a time.
const round_size = 1024

// A word for each lane.
type Row = [u32; lanes]

// One signal along one piece.
type SignalRows = [Row; piece_words]

// A signal's windows and links along one piece.
type WindowRows = [Row; window_words]

// A pair's total so far in each lane.
type Sums = [i32; lanes]

type Word = Int where 0 <= it < piece_words

type Salts = [u32; piece_words]

pub type Simulator {
  plan: Plan,
  salts: List<List<Salts>>,  // for each piece, and each of the plan's meioses
  seed: ProofOnly<Int>,
}
  claim @plan.is_right() and @salts.size == pieces.piece_count
  claim every index, salts in @salts { are_salts(salts, @seed, @plan.meioses, index) }

// A 32-bit hash, with constants from the Hash Prospector's search, is `fold` and then `stir`.
inline fn fold(x: u32) -> u32 { x ^ (x >> 16) }
inline fn stir(x: u32) -> u32 { spread(spread(x *% 0x21f0_aaad) *% 0x735a_2d97) }
inline fn spread(x: u32) -> u32 { x ^ (x >> 15) }

// A draw is the hash of `key ^ salt`. Folding each of those beforehand folds that too.
fn key_of(trial: Trial) -> u32 { fold(stir(fold(trial))) }

fn salts_of(seed: Int, strand: Size) -> [u32; genome_words] {
  claim every word, salt in result { salt == fold(model.salt(seed, strand, word)) }

  var rng = random.stream(seed, strand), words = [u32(0); genome_words]
  for word in 0..genome_words {
    invariant identical(rng, model.generator(seed, strand, word))

    words[word] = fold(u32.wrap(rng.next()))
  }

  words
}

pub fn Simulator.new(family: Pedigree, pairs: [Pair], seed: Int) -> Simulator {
  claim result.compares(family, pairs, seed)

  steps = Plan(family, pairs)
  by_strand = steps.meioses.map(strand => salts_of(seed, strand))
  salts = pieces.all.map(piece => by_strand.map(words => salts_in(piece, words)))
  Simulator { plan: steps, salts, seed: proof_only(seed) }
}

pub spec fn Simulator.compares(self, family: Pedigree, pairs: [Pair], seed: Int) -> Bool {
  identical(@plan.goal.family, family) and @plan.goal.pairs == pairs and @seed == seed
}

// The model's total for one of the pairs.
pub spec fn Simulator.total(self, pair: Int, number: Trial) -> Int {
  people = @plan.goal.pairs.get(pair) else return 0
  model.Trial { seed: @seed, number }.total(@plan.goal.family, people)
}

fn salts_in(piece: Piece, words: [u32; genome_words]) -> Salts {
  claim every at, word in piece.words { word < genome_words and result[at] == words[word] }

  var salts = [u32(0); piece_words]
  for at, word in piece.words { salts[at] = words[word] }
  salts
}

// Picks one of the next 200 cM from 15 random bits. If it's in this word, it's a crossover. Two of
// these for each word make one crossover in 100 cM.
inline fn spot(draw: u16) -> u16 { u16((u32(draw) * 400) >> 16) }

// Returns the bits from the spot on.
inline fn after_crossover(at: u32) -> u32 {
  if at < word_length { u32.max_value() <<% Int(at) } else { 0 }
}

// Finishes the draws, and returns the positions where their two halves leave the sides switched.
inline fn switches(unfinished: Row) -> Row {
  claim every k in 0..lanes { result[k] == switches_of(spread(unfinished[k])) }

  var halves = [u16(0); 32], row = [u32(0); lanes]

  // This is `spread` and a mask. Masking both of its terms lets the compiler fuse them.
  for k in 0..lanes {
    row[k] = (unfinished[k] & 0x7fff_7fff) ^ ((unfinished[k] >> 15) & 0x7fff_7fff)
  }

  for k in 0..32 { halves[k] = u16.wrap(row[k / 2] >> (16 * (k % 2))) }
  prove every k in 0..lanes { halves[2 * k] == u16(spread(unfinished[k]) & 0x7fff) }
  prove every k in 0..lanes {
    halves[2 * k + 1] == u16((spread(unfinished[k]) >> 16) & 0x7fff)
  }

  spec drawn = halves
  for k in 0..32 { halves[k] = spot(halves[k]) }
  prove every k in 0..32 { halves[k] == spot(drawn[k]) }
  for k in 0..lanes { row[k] = u32(halves[2 * k]) | (u32(halves[2 * k + 1]) << 16) }
  prove every k in 0..lanes {
    row[k] & 0xffff == halves[2 * k] and row[k] >> 16 == halves[2 * k + 1]
  }

  for k in 0..lanes {
    row[k] = after_crossover(row[k] & 0xffff) ^ after_crossover(row[k] >> 16)
  }

  row
}

// This is most of `stir`, with a loop for each multiplication so that the processor can overlap
// them.
inline fn unfinished_draws(keys: Row, salts: Salts) -> SignalRows {
  claim every word in 0..piece_words {
    every k in 0..lanes { result[word][k] == unfinished_draw(keys[k], salts[word]) }
  }

  var rows = [[u32(0); lanes]; piece_words]
  for word in 0..piece_words {
    for k in 0..lanes { rows[word][k] = (keys[k] ^ salts[word]) *% 0x21f0_aaad }
  }

  for word in 0..piece_words {
    for k in 0..lanes { rows[word][k] = spread(rows[word][k]) *% 0x735a_2d97 }
  }

  rows
}

// Returns the sides along a word, which start on the side that's in the top bit of `before`.
inline fn next_sides(before: Row, unfinished: Row) -> Row {
  claim every k in 0..lanes {
    result[k] == sides_after(before[k] >= 0x8000_0000, spread(unfinished[k]))
  }

  var sides = switches(unfinished)
  for k in 0..lanes { sides[k] ^= u32.wrap(i32.wrap(before[k]) >> 31) }
  sides
}

// Returns the sides that one strand takes.
inline fn meiosis(keys: Row, salts: Salts, piece: Piece) -> SignalRows {
  claim every k in 0..lanes {
    every word in 0..piece_words { is_drawn(result, k, word, keys[k], salts, piece) }
  }

  // A chromosome starts on a random side, and each later word on the side where the last ended.
  var rows = unfinished_draws(keys, salts), last = [u32(0); lanes]
  for word in 0..piece_words {
    invariant word == 0 or last == rows[word - 1]
    invariant every k in 0..lanes {
      every done in 0..word { is_drawn(rows, k, done, keys[k], salts, piece) }
    }

    if word == 0 or piece.is_first[word] { last = rows[word] }
    last = next_sides(last, rows[word])
    rows[word] = last
  }

  rows
}

// Takes each position from the parent's second strand if its bit of `sides` is set, or else from
// the first.
inline fn inherit(first: u32, second: u32, sides: u32) -> u32 {
  claim every at in 0..32 {
    (result >> at) & 1
      == if (sides >> at) & 1 == 1 { (second >> at) & 1 } else { (first >> at) & 1 }
  }

  (first & ~sides) | (second & sides)
}

// Passes each word's number and row to `use`, and says whether the row still has to be inverted.
inline fn each_row(formula: Formula, signals: [SignalRows], use: fn(Word, Row, Bool)) {
  match formula {
    :itself(track) => {
      rows = signals[track]
      for word in 0..piece_words { use(word, rows[word], false) }
    }
    :opposite(track) => {
      rows = signals[track]
      for word in 0..piece_words { use(word, rows[word], true) }
    }
    :same(a, b) => {
      mine = signals[a]
      theirs = signals[b]
      for word in 0..piece_words {
        var row = [u32(0); lanes]
        for k in 0..lanes { row[k] = mine[word][k] ^ theirs[word][k] }
        use(word, row, true)
      }
    }
    :pick(pick) => each_picked_row(pick, pick.sides, signals, (_, _) => u32.max_value(), use)
    :aligned(pick, other) => each_picked_row(pick, other, signals, (a, b) => ~(a ^ b), use)
    :crossed(pick, other) => each_picked_row(pick, other, signals, (a, b) => a ^ b, use)
  }
}

// `keep` says which positions to keep, from the pick's sides and the other ones.
inline fn each_picked_row(
  pick: Pick,
  other: plan.Track,
  signals: [SignalRows],
  keep: fn(u32, u32) -> u32,
  use: fn(Word, Row, Bool),
) {
  first = signals[pick.first]
  second = signals[pick.second]
  sides = signals[pick.sides]
  others = signals[other]
  for word in 0..piece_words {
    var row = [u32(0); lanes]
    for k in 0..lanes {
      row[k] = inherit(first[word][k], second[word][k], sides[word][k])
    }

    for k in 0..lanes { row[k] &= keep(sides[word][k], others[word][k]) }
    use(word, row, false)
  }
}

inline fn signal_of(formula: Formula, signals: [SignalRows]) -> SignalRows {
  claim every k in 0..lanes {
    every at in 0..piece_length { is_set(result, k, at) == output(formula, signals, k, at) }
  }

  var rows = [[u32(0); lanes]; piece_words]
  spec var done = 0
  each_row(formula, signals, (word, row, is_inverted) => {
    invariant every earlier in 0..done {
      every k in 0..lanes {
        rows[earlier][k] == output_word(formula, signals, k, earlier)
      }
    }

    prove done == word
    spec done += 1
    for k in 0..lanes {
      rows[word][k] = if is_inverted { ~row[k] } else { row[k] }
    }
  })

  proof output_words_are_right(formula, signals)
  rows
}

inline fn store<n>(rows: [Row; n], edit track: [Row; n]) {
  claim track == rows

  for word in 0..n { track[word] = rows[word] }
}

// Moves a word's bits along by `count` positions, and brings in the end of the word before it.
inline fn shifted(word: u32, before: u32, count: Int) -> u32 {
  require 0 < count < word_length

  (word <<% count) | (before >> (word_length - count))
}

// Finds a signal's windows a word at a time. A bit of runN is set if it ends N set positions in a
// row, and each row is for the latest word.
type Runs {
  run1: Row = [0; lanes],  // this may still have to be inverted
  run2: Row = [0; lanes],
  run4: Row = [0; lanes],
  run7: Row = [0; lanes],
  edges: [Row; 4] = [[0; lanes]; 4],
}

// Four words share a row of edges, with two bits for each place where bytes meet.
inline fn with_edges(edges: u32, slot: Int, windows: u32, before: u32) -> u32 {
  require 0 <= slot < 4
  claim has_edges(result, windows, before, slot)
  claim every earlier in 0..slot { in_slot(result, earlier) == in_slot(edges, earlier) }

  moved = shifted(windows, before, 2 * slot + 1)
  if slot == 0 { moved } else { inherit(edges, moved, u32(0x0303_0303) << (2 * slot)) }
}

inline fn Runs.add(edit self, word: Word, row: Row, is_inverted: Bool) {
  claim every k in 0..lanes { @follows(old self, k, word, row[k], is_inverted) }

  for k in 0..lanes {
    before = shifted(row[k], @run1[k], 1)
    run2 = if is_inverted { ~(row[k] | before) } else { row[k] & before }
    run4 = run2 & shifted(run2, @run2[k], 2)
    run7 = run4 & shifted(run4, @run4[k], 3)

    @edges[word / 4][k] = with_edges(@edges[word / 4][k], word % 4, run7, @run7[k])
    (@run1[k], @run2[k], @run4[k], @run7[k]) = (row[k], run2, run4, run7)
  }
}

inline fn links_from(even: Row, odd: Row) -> Row {
  claim every k in 0..lanes { result[k] == links_of(even[k], odd[k]) }

  var links = [u32(0); lanes]
  for k in 0..lanes {
    links[k] = inherit(even[k] & (even[k] >> 1), odd[k] & (odd[k] <<% 1), 0xaaaa_aaaa)
  }

  links
}

// Stores a signal's windows and links. Those that aren't inside one chromosome mean nothing.
inline fn store_windows(formula: Formula, signals: [SignalRows], edit track: WindowRows) {
  claim every k in 0..lanes { are_windows(track, k, outputs(formula, signals, k)) }

  var runs = Runs {}
  spec words = range_list(0, lanes).map(k => words_of(formula, signals, k))
  spec var done = 0
  each_row(formula, signals, (word, row, is_inverted) => {
    invariant runs.has_reached(words, done, track)

    prove done == word and every k in 0..lanes {
      words[k].raw(word) == row[k] and words[k].is_inverted == is_inverted
    }

    spec (before, stored) = (runs, track)
    runs.add(word, row, is_inverted)
    track[word] = runs.run7
    proof reaches_next_word(runs, before, words, word, track, stored)
    spec done += 1
  })

  spec stored = track
  for half in 0..2 {
    track[piece_words + half] = links_from(runs.edges[2 * half], runs.edges[2 * half + 1])
  }

  proof ends_with_windows(runs, formula, signals, stored, track)
}

// Two stretches' windows are at least 8 positions apart, so those in one byte belong to a single
// stretch, which is 6 cM longer than their number. Each link takes back one such 6.
const overhang = pieces.window_length - 1
const length_by_windows: [u8; 64] = lengths_table()

// With 64 items, looking up a row of bytes takes one instruction.
fn lengths_table() -> [u8; 64] {
  var lengths = [u8(0); 64]
  for count in 1..=8 { lengths[count] = u8(count + overhang) }
  lengths
}

inline fn sum_of_lane(bytes: [u8; 64], k: Int, weight: i32) -> i32 {
  require 0 <= k < lanes, -8 <= weight <= 8

  i32(bytes[4 * k]) * weight
    + i32(bytes[4 * k + 1]) * weight
    + i32(bytes[4 * k + 2]) * weight
    + i32(bytes[4 * k + 3]) * weight
}

inline fn common_bytes(a: Row, b: Row, c: Row) -> [u8; 64] {
  claim every at in 0..64 {
    result[at] == byte_of(a[at / 4] & b[at / 4] & c[at / 4], at % 4)
  }

  var row = [u32(0); lanes], bytes = [u8(0); 64]
  for k in 0..lanes { row[k] = a[k] & b[k] & c[k] }
  for k in 0..64 { bytes[k] = u8.wrap(row[k / 4] >> (8 * (k % 4))) }
  bytes
}

// Adds up the stretches of 7 cM or more. Its sums are exact, so none of them wraps.
inline fn add_shared(mine: WindowRows, meeting: WindowRows, theirs: WindowRows, edit sums: Sums) {
  claim every k in 0..lanes {
    if 0 <= (old sums)[k] <= u16.max_value() {
      sums[k] == (old sums)[k] + tally(both(both(mine, meeting), theirs), k)
    }
  }

  spec common = both(both(mine, meeting), theirs)
  var lengths = [u8(0); 64], links = [u8(0); 64]
  for word in 0..window_words {
    invariant every at in 0..64 {
      lengths[at] == lengths_in(common, at / 4, at % 4, min(word, piece_words))
    }

    invariant every at in 0..64 {
      links[at] == links_in(common, at / 4, at % 4, word - piece_words)
    }

    bytes = common_bytes(mine[word], meeting[word], theirs[word])
    if word < piece_words {
      proof the_table_is_right()
      for k in 0..64 {
        lengths[k] = lengths[k] +% length_by_windows[bytes[k].count_ones()]
      }
    } else {
      for k in 0..64 { links[k] = links[k] +% u8(bytes[k].count_ones()) }
    }
  }

  var next = sums
  for k in 0..lanes { next[k] = next[k] +% sum_of_lane(lengths, k, 1) }
  for k in 0..lanes { next[k] = next[k] +% sum_of_lane(links, k, -overhang) }
  sums = next
}

inline fn both(a: WindowRows, b: WindowRows) -> WindowRows {
  claim is_common(result, a, b)

  var rows = [[u32(0); lanes]; window_words]
  for word in 0..window_words {
    for k in 0..lanes { rows[word][k] = a[word][k] & b[word][k] }
  }

  rows
}

inline fn count_stage(stage: Stage, mine: WindowRows, tracks: [WindowRows], edit sums: [Sums]) {
  claim every lane: Lane {
    if lane.can_count(stage, mine, tracks) {
      lane.adds(sums, old sums, times_in_stage(stage, lane.pair))
    }
  }

  for done, count in stage.counts {
    invariant every lane: Lane {
      if lane.can_count(stage, mine, tracks) {
        lane.adds(sums, old sums, stage.counts[..done].count(each => each.pair == lane.pair))
      }
    }

    add_shared(mine, tracks[count.meeting], tracks[count.theirs], edit sums[count.pair])
  }
}

inline fn inside_of(piece: Piece) -> WindowRows {
  claim every word in 0..window_words {
    every k in 0..lanes { result[word][k] == piece.inside[word] }
  }

  var rows = [[u32(0); lanes]; window_words]
  for word in 0..window_words {
    for k in 0..lanes { rows[word][k] = piece.inside[word] }
  }

  rows
}

// The first person's line stays in registers for all of its pairs.
inline fn climb(stages: [Stage], piece: Piece, tracks: [WindowRows], edit sums: [Sums]) {
  claim every lane: Lane {
    every bank: Bank {
      if lane.can_climb(stages, piece, tracks, bank) {
        lane.adds(sums, old sums, times_in_climb(stages, lane.pair))
      }
    }
  }

  var mine = inside_of(piece)
  proof climb_starts(stages, piece, tracks, mine)
  for height, stage in stages {
    // `mine` has the windows that the legs so far have in common.
    invariant has_climbed(stages, height, piece, tracks, mine)
    invariant every lane: Lane {
      every bank: Bank {
        if lane.can_climb(stages, piece, tracks, bank) {
          lane.adds(sums, old sums, times_in_climb(stages[..height], lane.pair))
        }
      }
    }

    spec below = mine
    mine = both(mine, tracks[stage.leg])
    proof climb_goes_up(stages, height, piece, tracks, below, mine)
    count_stage(stage, mine, tracks, edit sums)
  }
}

inline fn take_step(
  step: Step,
  salts: [Salts],
  piece: Piece,
  keys: Row,
  edit signals: [SignalRows],
  edit windows: [WindowRows],
  edit sums: [Sums],
) {
  claim every lane: Lane {
    every at, own in lane.plan.steps {
      if identical(own, step)
          and lane.is_walk(salts, piece, keys)
          and lane.has(old signals, old windows, at) {
        lane.has(signals, windows, at + 1)
          and lane.adds(sums, old sums, times_in_step(step, lane.pair))
      }
    }
  }

  match step {
    :meiosis(output, at) => {
      rows = meiosis(keys, salts[at], piece)
      store(rows, edit signals[output])
      proof meiosis_is_right(output, at, salts, piece, keys, old signals, signals, windows)
    }
    :signal(output, formula) => {
      rows = signal_of(formula, signals)
      store(rows, edit signals[output])
      proof signal_is_right(output, formula, old signals, signals, windows)
    }
    :windows(output, formula) => {
      store_windows(formula, signals, edit windows[output])
      proof windows_are_right(output, formula, signals, old windows, windows)
    }
    :both(output, a, b) => {
      rows = both(windows[a], windows[b])
      store(rows, edit windows[output])
      proof both_is_right(output, a, b, signals, old windows, windows)
    }
    :climb(stages) => {
      proof climb_is_ready(stages, signals, windows)
      climb(stages, piece, windows, edit sums)
    }
  }
}

simd fn walk_piece(
  steps: [Step],
  salts: [Salts],
  piece: Piece,
  keys: Row,
  edit signals: [SignalRows],
  edit windows: [WindowRows],
  edit sums: [Sums],
) {
  claim every lane: Lane {
    if identical(lane.plan.steps, steps)
        and lane.is_walk(salts, piece, keys)
        and have_constants(old signals, old windows) {
      have_constants(signals, windows)
        and lane.adds(sums, old sums, times_counted(steps, lane.pair))
    }
  }

  proof walk_starts(signals, windows)
  for done, step in steps {
    invariant every lane: Lane {
      if identical(lane.plan.steps, steps)
          and lane.is_walk(salts, piece, keys)
          and have_constants(old signals, old windows) {
        lane.has(signals, windows, done)
          and lane.adds(sums, old sums, times_counted(steps[..done], lane.pair))
      }
    }

    take_step(step, salts, piece, keys, edit signals, edit windows, edit sums)
  }
}

fn new_tracks<n>(count: Size) -> List<[Row; n]> {
  claim has_constants(result)

  var tracks = List.filled(count, [[u32(0); lanes]; n])
  tracks[plan.full_track] = [[u32.max_value(); lanes]; n]
  tracks
}

// Runs a trial in each lane, and leaves each pair's totals.
fn Simulator.run_batch(self, trials: [Trial], edit totals: [Totals]) {
  claim totals.size == @plan.pair_count and trials.size <= lanes
  claim every pair, row in totals {
    every k, trial in trials { row[k] == @total(pair, trial) }
  }

  var signals = new_tracks<piece_words>(@plan.signal_tracks)
  var windows = new_tracks<window_words>(@plan.window_tracks)
  var sums = List.filled(@plan.pair_count, [i32(0); lanes]), keys = [u32(0); lanes]
  for k, trial in trials { keys[k] = key_of(trial) }
  for index, piece in pieces.all {
    invariant trials.size == 0 or sums.size == 0 or have_constants(signals, windows)

    // The sums are the model's for the pieces so far, which also keeps them far from wrapping.
    invariant @has_walked(sums, trials, index)

    spec before = sums
    walk_piece(@plan.steps, @salts[index], piece, keys, edit signals, edit windows, edit sums)
    prove every pair in 0..before.size {
      every k, trial in trials {
        have_constants(signals, windows)
          and @lane(pair, k, trial, piece).adds(sums, before, times_counted(@plan.steps, pair))
      }
    } by {
      lane_is_walk(self, pair, k, trial, index, keys)
    }

    proof walks_next_piece(self, sums, before, trials, index)
  }

  proof all_pieces_make_the_total(self, sums, trials)
  narrow(sums, edit totals)
}

simd fn narrow(sums: [Sums], edit totals: [Totals]) {
  require sums.size == totals.size
  claim every pair, row in totals {
    every k in 0..lanes { Int(row[k]) == sums[pair][k] }
  }

  for pair, wide in sums {
    var row = [u16(0); lanes]
    for k in 0..lanes { row[k] = u16(wide[k]) }
    totals[pair] = row
  }
}

// Runs the trials on all cores. Each batch gets a row of totals for each pair.
fn Simulator.run_round(self, trials: [Trial], edit totals: [Totals]) {
  require @plan.pair_count > 0, totals.size == trials.size.ceil_div(lanes) * @plan.pair_count
  claim every batch in 0..trials.size.ceil_div(lanes) { @has_batch(totals, trials, batch) }

  pair_count = @plan.pair_count
  totals.parallel_chunks(pair_count, (start, edit own) => {
    invariant every batch in 0..start / pair_count { @has_batch(totals, trials, batch) }

    @run_batch(trials.chunk_up_to(start / pair_count, lanes), edit own)
  })
}

spec fn Simulator.has_batch(self, totals: [Totals], trials: [Trial], batch: Int) -> Bool {
  every pair in 0..@plan.pair_count {
    every k in 0..lanes {
      if trials.get(lanes * batch + k) is some(trial) {
        totals.get(batch * @plan.pair_count + pair) is some(row) and row[k] == @total(pair, trial)
      }
    }
  }
}

// The totals of some trials in a row.
pub type Round {
  pub readonly first: Size,
  pub readonly size: Size,
  pair_count: Size,
  totals: [Totals],
}

pub fn Round.batch_count(self) -> Size { @size.ceil_div(lanes) }

// Only the last batch of all can have lanes that aren't used.
pub fn Round.lanes_used(self, batch: Size) -> Size { min(lanes, @size - batch * lanes) }

// Returns the totals of each pair.
pub fn Round.batch(self, batch: Size) -> [Totals] { @totals.chunk(batch, @pair_count) }

// Runs `count` trials on all cores, and passes them to `use` in order. `trial_at` says which they
// are.
pub fn Simulator.run(self, count: Size, trial_at: fn(Size) -> Trial, use: fn(Round)) {
  pair_count = @plan.pair_count
  if pair_count == 0 { return }

  var totals = List.filled(min(count, round_size).ceil_div(lanes) * pair_count, [u16(0); lanes])
  for first in 0..count by round_size {
    trials = List.filled_by(min(round_size, count - first), at => trial_at(first + at))
    totals.truncate(trials.size.ceil_div(lanes) * pair_count)
    @run_round(trials, edit totals)
    use(Round { first, size: trials.size, pair_count, totals })
  }
}
