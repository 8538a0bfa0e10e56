// Why the pieces add up to the model's total.
part of walk

// The bits that the first `count` gates give.
spec fn spot_for(gates: [circuit.Gate], sides: inheritance.Sides, count: Int) -> Spot {
  claim result.sides == sides and result.bits.size == count.clamp(0, gates.size)

  if count <= 0 { return Spot { sides, bits: [] } }
  before = spot_for(gates, sides, count - 1)
  if count > gates.size {
    before
  } else {
    Spot { sides, bits: before.bits + [before.output(gates[count - 1])] }
  }
}

proof fn spot_follows(gates: [circuit.Gate], sides: inheritance.Sides, count: Int) {
  require circuit.is_wired(gates), 0 <= count <= gates.size
  decreases count
  claim spot_for(gates, sides, count).follows(gates[..count])

  if count > 0 { spot_follows(gates, sides, count - 1) }
}

spec fn sides_in(piece: Piece, trial: model.Trial, at: Int) -> inheritance.Sides {
  place = place_in(piece, at.clamp(0, piece_length - 1))
  trial.sides(place.0, place.1)
}

spec fn Simulator.lane(self, pair: Int, k: Int, number: Trial, piece: Piece) -> Lane {
  (trial, gates) = (model.Trial { seed: @seed, number }, @plan.goal.gates)
  spots =
    range_list(0, piece_length).map(at => spot_for(gates, sides_in(piece, trial, at), gates.size))
  Lane { plan: @plan, pair, k, trial, piece, spots }
}

proof fn lane_is_valid(simulator: Simulator, pair: Int, k: Int, trial: Trial, index: Int) {
  require 0 <= pair < simulator.plan.pair_count, 0 <= k < lanes, 0 <= index < pieces.all.size
  claim simulator.lane(pair, k, trial, pieces.all[index]).is_valid()

  layout.is_right()
  (lane, gates) = (simulator.lane(pair, k, trial, pieces.all[index]), simulator.plan.goal.gates)
  prove every at, spot in lane.spots { spot.follows(gates) } by {
    spot_follows(gates, sides_in(lane.piece, lane.trial, at), gates.size)
  }
}

proof fn lane_is_walk(
  simulator: Simulator,
  pair: Int,
  k: Int,
  trial: Trial,
  index: Int,
  keys: Row,
) {
  require 0 <= pair < simulator.plan.pair_count, 0 <= k < lanes, 0 <= index < simulator.salts.size
  require keys[k] == key_of(trial)
  claim simulator.lane(pair, k, trial, pieces.all[index])
    .is_walk(simulator.salts[index], pieces.all[index], keys)

  lane_is_valid(simulator, pair, k, trial, index)
}

// Along a chromosome, windows give the same length as stretches.

spec fn gained(shared: [Bool], end: Int) -> Int {
  if end <= 0 { return 0 }
  gained(shared, end - 1) + gain(is_window(shared, end - 1), is_window(shared, end - 2))
}

proof fn gained_is_length(shared: [Bool], end: Int) {
  require end >= 0
  decreases end
  claim gained(shared, end) == model.length_before(shared, min(end, shared.size))

  if end > 0 { gained_is_length(shared, end - 1) }
}

// What one of the genome's words adds to a pair's total.
spec fn word_gain(trial: model.Trial, family: Pedigree, pair: Pair, word: Int) -> Int {
  opaque

  if not 0 <= word < genome_words { return 0 }
  (chromosome, start) = layout.place_of(word)
  shared = trial.shared(family, pair, chromosome)
  gained(shared, start + 32) - gained(shared, start)
}

spec fn words_gain(trial: model.Trial, family: Pedigree, pair: Pair, words: [Int]) -> Int {
  words.sum(word => word_gain(trial, family, pair, word))
}

proof fn words_make_chromosome(
  trial: model.Trial,
  family: Pedigree,
  pair: Pair,
  chromosome: Int,
  count: Int,
) {
  require layout.are_words_in_order(), 0 <= chromosome < 22
  require 0 <= count <= layout.first_words[chromosome + 1] - layout.first_words[chromosome]
  decreases count
  claim words_gain(trial, family, pair, range_list(0, layout.first_words[chromosome] + count))
    == words_gain(trial, family, pair, range_list(0, layout.first_words[chromosome]))
      + gained(trial.shared(family, pair, chromosome), 32 * count)

  if count > 0 {
    words_make_chromosome(trial, family, pair, chromosome, count - 1)
    prove layout.place_of(layout.first_words[chromosome] + count - 1)
      == (chromosome, 32 * (count - 1))
  }
}

proof fn words_make_total(trial: model.Trial, family: Pedigree, pair: Pair, count: Int) {
  require layout.are_words_in_order(), 0 <= count <= 22
  decreases count
  claim words_gain(trial, family, pair, range_list(0, layout.first_words[count]))
    == trial.total_on(family, pair, count)

  if count > 0 {
    words = layout.first_words[count] - layout.first_words[count - 1]
    words_make_total(trial, family, pair, count - 1)
    words_make_chromosome(trial, family, pair, count - 1, words)
    gained_is_length(trial.shared(family, pair, count - 1), 32 * words)
  }
}

// Along a piece, each word adds what it does in its chromosome.

spec fn Lane.shared_on(self, chromosome: Int) -> [Bool] {
  @trial.shared(@plan.goal.family, @plan.goal.pairs.get(@pair) else (0, 0), chromosome)
}

proof fn places_go_back(piece: Piece, at: Int, back: Int) {
  require layout.is_in_order(piece),
    0 <= at < piece_length,
    0 <= back <= 6,
    back <= place_in(piece, at).1
  claim back <= at
    and place_in(piece, at - back) == (place_in(piece, at).0, place_in(piece, at).1 - back)
}

proof fn counts_in_chromosome(lane: Lane, at: Int) {
  require lane.is_valid(), 0 <= at < piece_length
  claim counts(lane.piece, lane.shared(), at)
    == is_window(lane.shared_on(place_in(lane.piece, at).0), place_in(lane.piece, at).1)

  (chromosome, position) = place_in(lane.piece, at)
  prove layout.has_window(lane.piece, 32 * (at / 32) + at % 32)
    == (6 <= position < model.length_of(chromosome))
  if 6 <= position < model.length_of(chromosome) {
    prove every back in 0..7 {
      back <= at and lane.shared()[at - back] == lane.shared_on(chromosome)[position - back]
    }
  }
}

proof fn bits_add_their_gain(lane: Lane, word: Int, count: Int) {
  require lane.is_valid(), 0 <= word < piece_words, 0 <= count <= 32
  decreases count
  claim length_up_to(lane.piece, lane.shared(), 32 * word + count)
      - length_up_to(lane.piece, lane.shared(), 32 * word)
    == gained(
      lane.shared_on(place_in(lane.piece, 32 * word).0),
      place_in(lane.piece, 32 * word).1 + count,
    ) - gained(lane.shared_on(place_in(lane.piece, 32 * word).0), place_in(lane.piece, 32 * word).1)

  if count > 0 {
    at = 32 * word + count - 1
    bits_add_their_gain(lane, word, count - 1)
    counts_in_chromosome(lane, at)
    if place_in(lane.piece, at).1 > 0 {
      places_go_back(lane.piece, at, 1)
      counts_in_chromosome(lane, at - 1)
    }
  }
}

// What the first `count` words of the pieces add to a pair's total.
spec fn gain_up_to(trial: model.Trial, family: Pedigree, pair: Pair, count: Int) -> Int {
  words_gain(trial, family, pair, layout.order[..count.clamp(0, layout.order.size)])
}

spec fn Lane.gain_up_to(self, count: Int) -> Int {
  gain_up_to(@trial, @plan.goal.family, @plan.goal.pairs.get(@pair) else (0, 0), count)
}

proof fn piece_adds_its_words(lane: Lane, index: Int, words: Int) {
  require lane.is_valid(),
    0 <= index < pieces.all.size,
    lane.piece == pieces.all[index],
    0 <= words <= piece_words
  decreases words
  claim lane.gain_up_to(piece_words * index + words)
    == lane.gain_up_to(piece_words * index) + length_up_to(lane.piece, lane.shared(), 32 * words)

  if words > 0 {
    piece_adds_its_words(lane, index, words - 1)
    bits_add_their_gain(lane, words - 1, 32)
    prove layout.order[piece_words * index + (words - 1)] == lane.piece.words[words - 1]
  }
}

// Whether the sums are those of the first `count` pieces.
spec fn Simulator.has_walked(self, sums: [Sums], trials: [Trial], count: Int) -> Bool {
  sums.size == @plan.goal.pairs.size
    and trials.size <= lanes
    and every pair, people in @plan.goal.pairs {
      every k, number in trials {
        0 <= sums[pair][k] <= 7 * piece_length * count
          and sums[pair][k] == gain_up_to(
            model.Trial { seed: @seed, number },
            @plan.goal.family,
            people,
            piece_words * count,
          )
      }
    }
}

proof fn walks_next_piece(
  simulator: Simulator,
  sums: [Sums],
  before: [Sums],
  trials: [Trial],
  index: Int,
) {
  require simulator.has_walked(before, trials, index),
    0 <= index < pieces.all.size,
    sums.size == before.size
  require every pair in 0..before.size {
    every k, trial in trials {
      simulator.lane(pair, k, trial, pieces.all[index])
        .adds(sums, before, times_counted(simulator.plan.steps, pair))
    }
  }

  claim simulator.has_walked(sums, trials, index + 1)

  prove every pair in 0..before.size {
    every k, trial in trials {
      0 <= sums[pair][k] <= 7 * piece_length * (index + 1)
        and sums[pair][k]
          == simulator.lane(pair, k, trial, pieces.all[index]).gain_up_to(piece_words * (index + 1))
    }
  } by {
    lane = simulator.lane(pair, k, trial, pieces.all[index])
    lane_is_valid(simulator, pair, k, trial, index)
    piece_adds_its_words(lane, index, piece_words)
    if times_counted(simulator.plan.steps, pair) != 1 {
      prove every bit in lane.shared() { not bit }
      prove every end in 0..piece_length + 1 { length_up_to(lane.piece, lane.shared(), end) == 0 }
    }

    prove sums[pair][k] == before[pair][k] + length_up_to(lane.piece, lane.shared(), piece_length)
  }
}

proof fn all_pieces_make_the_total(simulator: Simulator, sums: [Sums], trials: [Trial]) {
  require simulator.has_walked(sums, trials, pieces.piece_count)
  claim every pair, row in sums {
    every k, number in trials { row[k] == simulator.total(pair, number) }
  } by {
    (trial, goal) = (model.Trial { seed: simulator.seed, number }, simulator.plan.goal)
    layout.is_right()
    words_make_total(trial, goal.family, goal.pairs[pair], 22)
    permutation_sum(
      layout.order,
      range_list(0, genome_words),
      word => word_gain(trial, goal.family, goal.pairs[pair], word),
    )
  }
}
