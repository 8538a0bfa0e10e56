import sim
import ./helpers { family_of, first_trials, intermarried, puzzle_in, simulated }
import ./pedigree { Parents, PersonId }
import ./plain

const five_generations: [u8] = embed "../examples/five_generations.txt"

fn expect_plain_totals(family: Pedigree, pairs: [Pair], seed: Int, trials: [Trial]) {
  totals = simulated(family, pairs, seed, trials)
  for index, trial in trials {
    expect totals.map(list => Int(list[index])) == plain.totals(family, pairs, seed, trial)
  }
}

// Three generations below the couple 0 and 1. 0 has a child with someone else too, which is 4.
// The cousins 5 and 6 are the parents of 8, and 9 is a child of 7.
fn large_family() -> Pedigree {
  family_of([
    [none, none],
    [none, none],
    [0, 1],
    [0, 1],
    [0, none],
    [2, none],
    [none, 3],
    [4, none],
    [5, 6],
    [none, 7],
  ])
}

test "every lane gives the plain version's totals, in a full batch and a partial one" {
  var pairs = List<Pair>()
  for a in [0, 2, 8] {
    for b in [3, 8, 9] { pairs.push((a, b)) }
  }

  expect_plain_totals(large_family(), pairs, 1, first_trials(lanes + 3))
}

test "trials keep their order from one round to the next" {
  (family, trials) = (large_family(), List.filled_by(2 * round_size + 3, at => Trial(7 * at)))
  pairs: List<Pair> = [(5, 6), (8, 9)]
  totals = simulated(family, pairs, 4, trials)
  expect totals.all(list => list.size == trials.size)
  for at in [0, round_size - 1, round_size, 2 * round_size - 1, 2 * round_size + 2] {
    expect totals.map(list => Int(list[at])) == plain.totals(family, pairs, 4, trials[at])
  }
}

// Any earlier people can be someone's parents, so these trees are full of loops.
test "any tree gives the plain version's totals" (
  choices: [(u8?, u8?); 7],
  compared: [(u8, u8); 3],
  seed: Int,
  trial: Trial,
) {
  var family = family_of([[none, none]])
  for (first, second) in choices {
    size = family.size()
    _ = family.add([first.map(n => Int(n) % size), second.map(n => Int(n) % size)])
  }

  pairs: List<Pair> = compared.map(((a, b)) => (7 - Int(a) % 8, 7 - Int(b) % 8))
  expect_plain_totals(family, pairs, seed, [trial])
}

// Most parents come from outside, so pairs share long lines. A few relatives marry each other.
fn any_descendants() -> Pedigree {
  var family =
    family_of([[none, none], [none, none], [0, 1], sim.one_of<Parents>([[0, 1], [1, 0]])])
  var line: List<PersonId> = [2, 3]
  for _ in 0..10 {
    parent = sim.one_of(line.last_items(5))
    other: PersonId? = match Sim.below(8) {
      0 => sim.one_of(line)
      1 | 2 => family.add([none, none])
      else => none
    }

    for _ in 0..1 + Sim.below(2) {
      line.push(family.add(if Sim.below(2) == 0 { [parent, other] } else { [other, parent] }))
    }
  }

  family
}

test "pairs that share their lines give the plain version's totals" (seed: Int, trial: Trial) {
  family = any_descendants()
  people = List.filled_by(4, _ => family.size() - 1 - Sim.below(family.size()))
  others = List.filled_by(5, _ => family.size() - 1 - Sim.below(family.size()))
  pairs: List<Pair> = people.flat_map(a => others.map(b => (Size(a), Size(b))))
  trace(family.parents)
  expect_plain_totals(family, pairs, seed, [trial])
}

// This is a family that the circuit compares by labels.
test "cousins who keep marrying give the plain version's totals" {
  expect_plain_totals(intermarried(), [(221, 220), (219, 218), (221, 221), (0, 219)], 3, [0, 9])
}

test "a tree of 150 people gives the plain version's totals for all 40 placements" {
  given = puzzle_in(five_generations.utf8_lossy())
  (family, matches) = given.with_matches(given.placements.map(placement => placement.position))
  pairs: List<Pair> = matches.flat_map(id => given.testers().map(tester => (id, tester.id)))
  expect_plain_totals(family, pairs, 1, [0, 999_999, u32.max_value()])
}

test "the lanes count a stretch of any length, wherever it starts" {
  (start, piece) = (each(0..64), pieces.all[0])

  // Each lane has two stretches of its own length, with one position between them.
  var signals = new_tracks<piece_words>(3), windows = new_tracks<window_words>(3)
  for k in 0..lanes {
    for at in start..=start + 2 * k {
      if at != start + k { signals[2][at / 32][k] |= u32(1) << (at % 32) }
    }
  }

  counts = [plan.Count { meeting: 2, theirs: plan.full_track, pair: 0 }]
  steps: List<Step> = [
    :windows(2, :itself(2)),
    :climb([Stage { leg: plan.full_track, counts: counts.list() }]),
  ]
  var sums: List<Sums> = [[0; lanes]]
  walk_piece(steps, [], piece, [0; lanes], edit signals, edit windows, edit sums)
  for k in 0..lanes {
    expect sums[0][k] == if k >= 7 { 2 * k } else { 0 }
  }
}

test "a child has one parent's strand or the other at each position, and never both" (seed: Int) {
  var rng = random.new(seed), salts = List.filled(3, [u32(0); piece_words]), keys = [u32(0); lanes]
  for edit words in salts {
    for edit word in words { word = u32.wrap(rng.next()) }
  }

  for k, edit key in keys { key = key_of(u32(k)) }

  // The grandchild's strand gets a track for each of the grandparents' four strands.
  var steps = List<Step>.filled_by(3, at => :meiosis(u32(2 + at), u32(at)))
  for source in 0..4 {
    (track, side) = (u32(5 + source), u32(source % 2))
    steps.push(:signal(track, :pick(Pick {
      sides: u32(2 + source / 2),
      first: 1 - side,
      second: side,
    })))

    (first, second) = if source < 2 { (track, u32(0)) } else { (u32(0), track) }
    steps.push(:signal(track, :pick(Pick { sides: 4, first, second })))
  }

  var tracks = new_tracks<piece_words>(9), windows = List<WindowRows>(), sums = List<Sums>()
  walk_piece(steps, salts, pieces.all[0], keys, edit tracks, edit windows, edit sums)
  for k in 0..lanes {
    for at in 0..piece_words * word_length {
      expect tracks[5..].count(track => (track[at / 32][k] >> (at % 32)) & 1 == 1) == 1
    }
  }
}

// Takes a real plan's steps on one piece, and returns where each pair shares DNA. It keeps the
// signals themselves in place of their windows, so that short stretches show too.
fn shared_positions(family: Pedigree, pairs: [Pair], seed: Int, index: Size) -> List<SignalRows> {
  Simulator { plan: made, salts, .. } = Simulator(family, pairs, seed)
  var signals = new_tracks<piece_words>(made.signal_tracks), keys = [u32(0); lanes]
  var kept = new_tracks<piece_words>(made.window_tracks), shared = List.filled(pairs.size, kept[0])
  var windows = List<WindowRows>(), sums = List<Sums>()
  for k, edit key in keys { key = key_of(u32(k)) }
  for step in made.steps {
    match step {
      :meiosis(_, _) | :signal(_, _) => walk_piece(
        [step],
        salts[index],
        pieces.all[index],
        keys,
        edit signals,
        edit windows,
        edit sums,
      )
      :windows(output, formula) => kept[output] = signal_of(formula, signals)
      :both(output, a, b) => kept[output] = overlap(kept[a], kept[b])
      :climb(stages) => {
        var line = kept[plan.full_track]
        for stage in stages {
          line = overlap(line, kept[stage.leg])
          for count in stage.counts {
            shared[count.pair] = overlap(line, overlap(kept[count.meeting], kept[count.theirs]))
          }
        }
      }
    }
  }

  shared
}

fn overlap(take a: SignalRows, b: SignalRows) -> SignalRows {
  for word, edit row in a {
    for k in 0..lanes { row[k] &= b[word][k] }
  }

  a
}

test "in a real plan, each position comes from just one great-grandparent on each side" (
  seed: Int,
) {
  // 0 to 7 are the great-grandparents of 14, and 0 to 3 are on one side.
  var family = family_of(List.filled(8, [none, none]))
  for child in 0..7 { _ = family.add([2 * child, 2 * child + 1]) }

  pairs =
    List<Pair>.filled_by(8, other => if Sim.below(2) == 0 { (14, other) } else { (other, 14) })
  for side in shared_positions(family, pairs, seed, Sim.below(pieces.piece_count)).chunks(4) {
    for word in 0..piece_words {
      for k in 0..lanes {
        words = side.map(rows => rows[word][k])
        expect (words[0] | words[1] | words[2] | words[3]) == u32.max_value()
        expect words.sum(bits => bits.count_ones()) == word_length
      }
    }
  }
}

// The plain version shares the way that crossovers are drawn, so check that against genetics. Each
// meiosis halves the expected share, and dropping short stretches takes a little more off.
test "averages and spreads are the textbook ones" {
  (pair, share, lowest_spread, highest_spread) = each(
    ((0, 2), 1.0, 0.0, 0.0),       // parent
    ((2, 3), 0.75, 110.0, 170.0),  // sibling
    ((0, 5), 0.5, 180.0, 260.0),   // grandparent
    ((2, 4), 0.5, 150.0, 210.0),   // half sibling
    ((3, 5), 0.5, 130.0, 190.0),   // aunt
    ((5, 6), 0.25, 120.0, 180.0),  // first cousin
    ((5, 7), 0.125, 90.0, 140.0),  // half first cousin
    ((1, 9), 0.0, 0.0, 0.0),       // no relation
  )

  totals = simulated(large_family(), [pair], 7, first_trials(1600))[0].map(cm => F64(cm))
  mean = totals.sum() / 1600.0
  spread = (totals.sum(cm => (cm - mean).powi(2)) / 1600.0).sqrt()
  expect 0.95 * share * 3538.0 <= mean <= 1.005 * share * 3538.0
  expect lowest_spread <= spread <= highest_spread
}

test "there's one crossover in 100 cM" {
  in_word =
    List.filled_by(1 << 15, draw => u32(spot(u16(draw)))).count(at => after_crossover(at) != 0)
  expect (2.0 * F64(in_word) / 32_768.0 / 32.0 - 0.01).abs() < 0.000_001
}
