// Why a walk that follows a plan adds what each pair shares on the piece.
part of walk

// One pair, in one lane of a walk along a piece. There's a spot for each of its positions.
spec data Lane {
  plan: Plan,
  pair: Int,
  k: Int,
  trial: model.Trial,
  piece: Piece,
  spots: List<Spot>,
}

spec fn Lane.is_valid(self) -> Bool {
  0 <= @k < lanes
    and 0 <= @pair < @plan.goal.pairs.size
    and @plan.is_right()
    and layout.is_countable(@piece)
    and layout.is_in_order(@piece)
    and @spots.size == piece_length
    and every at, spot in @spots {
      spot.follows(@plan.goal.gates)
        and spot.sides == @trial.sides(place_in(@piece, at).0, place_in(@piece, at).1)
    }
}

spec fn Lane.is_walk(self, salts: [Salts], piece: Piece, keys: Row) -> Bool {
  @is_valid()
    and @piece == piece
    and keys[@k] == key_of(@trial.number)
    and salts.size == @plan.meioses.size
    and every meiosis, strand in @plan.meioses {
      every at, word in piece.words {
        salts[meiosis][at] == fold(model.salt(@trial.seed, strand, word))
      }
    }
}

// For each position, whether the pair has DNA in common.
spec fn Lane.shared(self) -> [Bool] {
  pair = @plan.goal.pairs.get(@pair) else (0, 0)
  @spots.map(spot => inheritance.share(@plan.goal.family, spot.sides, pair))
}

spec fn Lane.length(self) -> Int {
  opaque

  length_up_to(@piece, @shared(), piece_length)
}

// Whether the pair's sum has gained its length, if it was counted once, or nothing, if it wasn't.
spec fn Lane.adds(self, sums: [Sums], before: [Sums], times: Int) -> Bool {
  sums.size == before.size
    and times >= 0
    and if 0 <= @k < lanes and 0 <= @pair < sums.size {
      (sum, was) = (sums[@pair][@k], before[@pair][@k])
      (if times == 0 { sum == was })
        and if times == 1 and 0 <= was <= u16.max_value() { sum == was + @length() }
    }
}

// What's in the tracks.

spec fn Lane.bits(self, bank: Bank, track: plan.Track) -> [Bool] {
  @spots.map(spot => bank.bit(track, spot))
}

spec fn Lane.has_signals(self, tracks: [SignalRows], bank: Bank) -> Bool {
  every track: plan.Track {
    if bank.has(track) {
      track < tracks.size
        and every at, spot in @spots { is_set(tracks[track], @k, at) == bank.bit(track, spot) }
    }
  }
}

spec fn Lane.has_windows(self, tracks: [WindowRows], bank: Bank) -> Bool {
  every track: plan.Track {
    if bank.has(track) {
      track < tracks.size and are_windows(tracks[track], @k, @bits(bank, track))
    }
  }
}

spec fn has_constants<n>(tracks: [[Row; n]]) -> Bool {
  tracks.size >= 2 and every word in 0..n {
    every k in 0..lanes {
      tracks[0][word][k] == 0 and tracks[1][word][k] == u32.max_value()
    }
  }
}

spec fn have_constants(signals: [SignalRows], windows: [WindowRows]) -> Bool {
  has_constants(signals) and has_constants(windows)
}

// Whether the tracks have what the plan says that they do after this many steps.
spec fn Lane.has(self, signals: [SignalRows], windows: [WindowRows], done: Int) -> Bool {
  opaque

  have_constants(signals, windows)
    and 0 <= done < @plan.contents.size
    and @has_signals(signals, @plan.contents[done].signals)
    and @has_windows(windows, @plan.contents[done].windows)
}

proof fn walk_starts(signals: [SignalRows], windows: [WindowRows]) {
  claim every lane: Lane {
    if lane.is_valid() and have_constants(signals, windows) { lane.has(signals, windows, 0) }
  } by {
    prove every spot in lane.spots { not spot.bit(circuit.nowhere) }
    prove lane.has_signals(signals, contents.constants())
    prove are_windows(windows[0], lane.k, lane.bits(contents.constants(), 0))
    prove are_windows(windows[1], lane.k, lane.bits(contents.constants(), 1))
    windows_stay(lane, windows, windows, contents.constants(), lane.plan.contents[0].windows, -1)
  }
}

// Tracks of windows that weren't written still have what they did.
proof fn windows_stay(
  lane: Lane,
  before: [WindowRows],
  after: [WindowRows],
  was: Bank,
  now: Bank,
  made: Int,
) {
  require lane.has_windows(before, was), after.size == before.size
  require every track in 0..after.size { track == made or after[track] == before[track] }
  require every track: plan.Track {
    if now.has(track) and track != made { was.get(track) == now.get(track) }
  }

  claim every track: plan.Track {
    if now.has(track) and track != made {
      track < after.size and are_windows(after[track], lane.k, lane.bits(now, track))
    }
  }
}

spec fn only_changes<n>(after: [[Row; n]], before: [[Row; n]], output: Int) -> Bool {
  after.size == before.size
    and 0 <= output < after.size
    and every track in 0..after.size { track == output or after[track] == before[track] }
}

// A step that makes a signal is right if that signal is.
proof fn makes_signal(
  lane: Lane,
  at: Int,
  output: plan.Track,
  before: [SignalRows],
  after: [SignalRows],
  windows: [WindowRows],
) {
  require lane.has(before, windows, at),
    at + 1 < lane.plan.contents.size,
    only_changes(after, before, output)
  require lane.plan.contents[at + 1].signals.keeps(lane.plan.contents[at].signals, output)
  require lane.plan.contents[at + 1].windows.is_within(lane.plan.contents[at].windows)
  require if lane.plan.contents[at + 1].signals.has(output) {
    every position, spot in lane.spots {
      is_set(after[output], lane.k, position)
        == lane.plan.contents[at + 1].signals.bit(output, spot)
    }
  }

  claim lane.has(after, windows, at + 1)

  windows_stay(
    lane,
    windows,
    windows,
    lane.plan.contents[at].windows,
    lane.plan.contents[at + 1].windows,
    -1,
  )
}

// The same goes for windows.
proof fn makes_windows(
  lane: Lane,
  at: Int,
  output: plan.Track,
  signals: [SignalRows],
  before: [WindowRows],
  after: [WindowRows],
) {
  require lane.has(signals, before, at),
    at + 1 < lane.plan.contents.size,
    only_changes(after, before, output)
  require lane.plan.contents[at + 1].windows.keeps(lane.plan.contents[at].windows, output)
  require lane.plan.contents[at + 1].signals.is_within(lane.plan.contents[at].signals)
  require if lane.plan.contents[at + 1].windows.has(output) {
    are_windows(after[output], lane.k, lane.bits(lane.plan.contents[at + 1].windows, output))
  }

  claim lane.has(signals, after, at + 1)

  windows_stay(
    lane,
    before,
    after,
    lane.plan.contents[at].windows,
    lane.plan.contents[at + 1].windows,
    output,
  )
}

proof fn meiosis_is_right(
  output: plan.Track,
  meiosis: u32,
  salts: [Salts],
  piece: Piece,
  keys: Row,
  before: [SignalRows],
  after: [SignalRows],
  windows: [WindowRows],
) {
  require only_changes(after, before, output), meiosis < salts.size
  require every k in 0..lanes {
    every word in 0..piece_words {
      is_drawn(after[output], k, word, keys[k], salts[meiosis], piece)
    }
  }

  claim every lane: Lane {
    every at, step in lane.plan.steps {
      if step == :meiosis(output, meiosis)
          and lane.is_walk(salts, piece, keys)
          and lane.has(before, windows, at) {
        lane.has(after, windows, at + 1)
      }
    }
  } by {
    strand = lane.plan.meioses[meiosis]
    prove every position, spot in lane.spots {
      is_set(after[output], lane.k, position) == spot.sides.of(strand)
    } by {
      sides_agree(after[output], lane.k, salts[meiosis], piece, lane.trial, strand, position)
    }

    makes_signal(lane, at, output, before, after, windows)
  }
}

proof fn formula_is_right(lane: Lane, formula: Formula, signals: [SignalRows], bank: Bank) {
  require lane.has_signals(signals, bank), bank.has_inputs(formula)
  claim every at, spot in lane.spots {
    output(formula, signals, lane.k, at) == bank.output(formula, spot)
  }
}

proof fn signal_is_right(
  track: plan.Track,
  formula: Formula,
  before: [SignalRows],
  after: [SignalRows],
  windows: [WindowRows],
) {
  require only_changes(after, before, track)
  require every k in 0..lanes {
    every at in 0..piece_length {
      is_set(after[track], k, at) == output(formula, before, k, at)
    }
  }

  claim every lane: Lane {
    every at, step in lane.plan.steps {
      if step == :signal(track, formula) and lane.is_valid() and lane.has(before, windows, at) {
        lane.has(after, windows, at + 1)
      }
    }
  } by {
    formula_is_right(lane, formula, before, lane.plan.contents[at].signals)
    makes_signal(lane, at, track, before, after, windows)
  }
}

proof fn windows_are_right(
  track: plan.Track,
  formula: Formula,
  signals: [SignalRows],
  before: [WindowRows],
  after: [WindowRows],
) {
  require only_changes(after, before, track)
  require every k in 0..lanes { are_windows(after[track], k, outputs(formula, signals, k)) }
  claim every lane: Lane {
    every at, step in lane.plan.steps {
      if step == :windows(track, formula) and lane.is_valid() and lane.has(signals, before, at) {
        lane.has(signals, after, at + 1)
      }
    }
  } by {
    formula_is_right(lane, formula, signals, lane.plan.contents[at].signals)
    made = lane.plan.contents[at + 1].windows
    if made.has(track) {
      prove outputs(formula, signals, lane.k) == lane.bits(made, track)
    }

    makes_windows(lane, at, track, signals, before, after)
  }
}

spec fn is_overlap(signal: [Bool], a: [Bool], b: [Bool]) -> Bool {
  a.size == signal.size
    and b.size == signal.size
    and every at, bit in signal { bit == (a[at] and b[at]) }
}

proof fn common_bits(rows: WindowRows, a: WindowRows, b: WindowRows, k: Int) {
  require is_common(rows, a, b)
  claim every at: Int {
    is_set(rows, k, at) == (is_set(a, k, at) and is_set(b, k, at))
  }

  claim every at: Int {
    is_linked(rows, k, at) == (is_linked(a, k, at) and is_linked(b, k, at))
  }
}

// The windows of an overlap are those that its parts have in common.
proof fn common_windows(signal: [Bool], a: [Bool], b: [Bool]) {
  require is_overlap(signal, a, b)
  claim every at: Int {
    is_window(signal, at) == (is_window(a, at) and is_window(b, at))
  }
}

proof fn both_is_right(
  track: plan.Track,
  a: plan.Track,
  b: plan.Track,
  signals: [SignalRows],
  before: [WindowRows],
  after: [WindowRows],
) {
  require only_changes(after, before, track),
    a < before.size,
    b < before.size,
    is_common(after[track], before[a], before[b])
  claim every lane: Lane {
    every at, step in lane.plan.steps {
      if step == :both(track, a, b) and lane.is_valid() and lane.has(signals, before, at) {
        lane.has(signals, after, at + 1)
      }
    }
  } by {
    (had, made) = (lane.plan.contents[at].windows, lane.plan.contents[at + 1].windows)
    if made.has(track) {
      common_bits(after[track], before[a], before[b], lane.k)
      common_windows(lane.bits(made, track), lane.bits(had, a), lane.bits(had, b))
    }

    makes_windows(lane, at, track, signals, before, after)
  }
}

// Climbing.

spec fn Lane.can_climb(
  self,
  stages: [Stage],
  piece: Piece,
  tracks: [WindowRows],
  bank: Bank,
) -> Bool {
  opaque

  @is_valid()
    and @piece == piece
    and @has_windows(tracks, bank)
    and @plan.goal.is_climb(stages, bank)
}

spec fn Lane.can_count(self, stage: Stage, mine: WindowRows, tracks: [WindowRows]) -> Bool {
  every count in stage.counts {
    if count.pair == @pair {
      count.meeting < tracks.size
        and count.theirs < tracks.size
        and tally(both(both(mine, tracks[count.meeting]), tracks[count.theirs]), @k) == @length()
    }
  }
}

spec fn Lane.line(self, stages: [Stage], height: Int, bank: Bank) -> [Bool] {
  @spots.map(spot => bank.reaches(stages, height, spot))
}

// Whether `mine` has the windows of the line up to this height.
spec fn has_climbed(
  stages: [Stage],
  height: Int,
  piece: Piece,
  tracks: [WindowRows],
  mine: WindowRows,
) -> Bool {
  opaque

  every lane: Lane {
    every bank: Bank {
      if lane.can_climb(stages, piece, tracks, bank) {
        are_counted(mine, lane.k, piece, lane.line(stages, height, bank))
      }
    }
  }
}

proof fn climb_is_ready(stages: [Stage], signals: [SignalRows], windows: [WindowRows]) {
  claim every lane: Lane {
    every at, step in lane.plan.steps {
      if step is :climb(own)
          and identical(own, stages)
          and lane.is_valid()
          and lane.has(signals, windows, at) {
        lane.can_climb(stages, lane.piece, windows, lane.plan.contents[at].windows)
          and lane.has(signals, windows, at + 1)
      }
    }
  } by {
    windows_stay(
      lane,
      windows,
      windows,
      lane.plan.contents[at].windows,
      lane.plan.contents[at + 1].windows,
      -1,
    )
  }
}

proof fn inside_counts_everything(mine: WindowRows, k: Int, piece: Piece, signal: [Bool]) {
  require 0 <= k < lanes,
    layout.is_countable(piece),
    signal.size == piece_length,
    every bit in signal { bit }
  require every word in 0..window_words { mine[word][k] == piece.inside[word] }
  claim are_counted(mine, k, piece, signal)
}

proof fn climb_starts(stages: [Stage], piece: Piece, tracks: [WindowRows], mine: WindowRows) {
  require every word in 0..window_words {
    every k in 0..lanes { mine[word][k] == piece.inside[word] }
  }

  claim has_climbed(stages, 0, piece, tracks, mine)

  prove every lane: Lane {
    every bank: Bank {
      if lane.can_climb(stages, piece, tracks, bank) {
        are_counted(mine, lane.k, piece, lane.line(stages, 0, bank))
      }
    }
  } by {
    inside_counts_everything(mine, lane.k, piece, lane.line(stages, 0, bank))
  }
}

proof fn narrows(
  rows: WindowRows,
  a: WindowRows,
  b: WindowRows,
  k: Int,
  piece: Piece,
  signal: [Bool],
  first: [Bool],
  second: [Bool],
) {
  require is_common(rows, a, b), is_overlap(signal, first, second), layout.is_countable(piece)
  require are_counted(a, k, piece, first), are_windows(b, k, second)
  claim are_counted(rows, k, piece, signal)

  common_bits(rows, a, b, k)
}

proof fn count_is_right(
  lane: Lane,
  stages: [Stage],
  height: Int,
  count: plan.Count,
  bank: Bank,
  tracks: [WindowRows],
  mine: WindowRows,
) {
  require lane.is_valid(), lane.has_windows(tracks, bank), count.pair == lane.pair
  require lane.plan.goal.is_met_by(count, stages, height, bank)
  require are_counted(mine, lane.k, lane.piece, lane.line(stages, height, bank))
  claim count.meeting < tracks.size
    and count.theirs < tracks.size
    and tally(both(both(mine, tracks[count.meeting]), tracks[count.theirs]), lane.k)
      == lane.length()

  met = both(mine, tracks[count.meeting])
  all = both(met, tracks[count.theirs])
  half =
    lane.spots.map(spot => bank.reaches(stages, height, spot) and bank.bit(count.meeting, spot))
  narrows(
    met,
    mine,
    tracks[count.meeting],
    lane.k,
    lane.piece,
    half,
    lane.line(stages, height, bank),
    lane.bits(bank, count.meeting),
  )
  narrows(
    all,
    met,
    tracks[count.theirs],
    lane.k,
    lane.piece,
    lane.shared(),
    half,
    lane.bits(bank, count.theirs),
  )
  tally_is_the_length(all, lane.k, lane.piece, lane.shared())
}

proof fn climb_goes_up(
  stages: [Stage],
  height: Int,
  piece: Piece,
  tracks: [WindowRows],
  below: WindowRows,
  mine: WindowRows,
) {
  require 0 <= height < stages.size, stages[height].leg < tracks.size
  require has_climbed(stages, height, piece, tracks, below),
    is_common(mine, below, tracks[stages[height].leg])
  claim has_climbed(stages, height + 1, piece, tracks, mine)
  claim every lane: Lane {
    every bank: Bank {
      if lane.can_climb(stages, piece, tracks, bank) {
        lane.can_count(stages[height], mine, tracks)
      }
    }
  }

  prove every lane: Lane {
    every bank: Bank {
      if lane.can_climb(stages, piece, tracks, bank) {
        are_counted(mine, lane.k, piece, lane.line(stages, height + 1, bank))
          and lane.can_count(stages[height], mine, tracks)
      }
    }
  } by {
    leg = stages[height].leg
    narrows(
      mine,
      below,
      tracks[leg],
      lane.k,
      piece,
      lane.line(stages, height + 1, bank),
      lane.line(stages, height, bank),
      lane.bits(bank, leg),
    )
    prove every count in stages[height].counts {
      if count.pair == lane.pair {
        count.meeting < tracks.size
          and count.theirs < tracks.size
          and tally(both(both(mine, tracks[count.meeting]), tracks[count.theirs]), lane.k)
            == lane.length()
      }
    } by {
      count_is_right(lane, stages, height + 1, count, bank, tracks, mine)
    }
  }
}
