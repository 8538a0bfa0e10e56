// Says what it means for a plan to be right. plan.stet proves that its plans are, and walk.stet
// that the lanes then give the right totals.
//
// Before each step, some tracks are known to hold some of the circuit's signals. A step may only
// read those, and has to leave the ones that later steps read.
import ./circuit { Gate, Signal, Spot }
import ./inheritance { share }
import ./pedigree { Pair, Pedigree }
import ./plan { Count, Formula, Pick, Stage, Step, Track, empty_track, full_track }
import ./routes { all_set }

// What some tracks of one kind hold. Each is set where all of its parts are.
pub spec data Bank { parts: List<List<Signal>?> }

pub spec data Contents { signals: Bank, windows: Bank }

// The pairs that a plan has to compare, and the circuit that it was made from.
pub spec data Goal { family: Pedigree, pairs: List<Pair>, gates: List<Gate> }

pub spec fn constants() -> Bank {
  Bank { parts: [] }.with_parts(empty_track, [circuit.nowhere]).with_parts(full_track, [])
}

pub spec fn Bank.get(self, track: Track) -> List<Signal>? {
  if track < @parts.size { @parts[track] } else { none }
}

pub spec fn Bank.has(self, track: Track) -> Bool { @get(track) is not none }

pub spec fn Bank.parts_of(self, track: Track) -> List<Signal> { @get(track) else [] }

pub spec fn Bank.with_parts(self, track: Track, signals: List<Signal>?) -> Bank {
  opaque

  claim every other: Track {
    result.get(other) == if other == track { signals } else { @get(other) }
  }

  all = range_list(0, max(@parts.size, track + 1))
  Bank {
    parts: all.map(at => if at == track {
      signals
    } else if 0 <= at < @parts.size {
      @parts[at]
    } else {
      none
    }),
  }
}

pub spec fn Bank.bit(self, track: Track, spot: Spot) -> Bool {
  @get(track) is some(signals) and all_set(spot, signals)
}

pub spec fn Bank.is_within(self, other: Bank) -> Bool {
  every track: Track {
    if @has(track) { other.get(track) == @get(track) }
  }
}

// Whether each track but this one holds what it did.
pub spec fn Bank.keeps(self, before: Bank, made: Track) -> Bool {
  made > full_track and every track: Track {
    if @has(track) and track != made { before.get(track) == @get(track) }
  }
}

pub spec fn Bank.has_pick(self, pick: Pick) -> Bool {
  @has(pick.sides) and @has(pick.first) and @has(pick.second)
}

pub spec fn Bank.has_inputs(self, formula: Formula) -> Bool {
  match formula {
    :itself(track) | :opposite(track) => @has(track)
    :same(a, b) => @has(a) and @has(b)
    :pick(pick) => @has_pick(pick)
    :aligned(pick, other) | :crossed(pick, other) => @has_pick(pick) and @has(other)
  }
}

pub spec fn Bank.picked(self, pick: Pick, spot: Spot) -> Bool {
  if @bit(pick.sides, spot) { @bit(pick.second, spot) } else { @bit(pick.first, spot) }
}

pub spec fn Bank.output(self, formula: Formula, spot: Spot) -> Bool {
  match formula {
    :itself(track) => @bit(track, spot)
    :opposite(track) => not @bit(track, spot)
    :same(a, b) => @bit(a, spot) == @bit(b, spot)
    :pick(pick) => @picked(pick, spot)
    :aligned(pick, other) => @picked(pick, spot) and @bit(pick.sides, spot) == @bit(other, spot)
    :crossed(pick, other) => @picked(pick, spot) and @bit(pick.sides, spot) != @bit(other, spot)
  }
}

// Whether the legs of the first `height` stages are all set.
pub spec fn Bank.reaches(self, stages: [Stage], height: Int, spot: Spot) -> Bool {
  every at, stage in stages {
    if at < height { @bit(stage.leg, spot) }
  }
}

// Whether the count's tracks, with the legs that lead up to it, say where its pair shares DNA.
pub spec fn Goal.is_met_by(
  self,
  count: Count,
  stages: [Stage],
  height: Int,
  windows: Bank,
) -> Bool {
  count.pair < @pairs.size
    and windows.has(count.meeting)
    and windows.has(count.theirs)
    and every spot: Spot {
      if spot.follows(@gates) {
        share(@family, spot.sides, @pairs[count.pair])
          == (windows.reaches(stages, height, spot)
            and windows.bit(count.meeting, spot)
            and windows.bit(count.theirs, spot))
      }
    }
}

pub spec fn Goal.is_climb(self, stages: [Stage], windows: Bank) -> Bool {
  every at, stage in stages {
    windows.has(stage.leg)
      and every count in stage.counts { @is_met_by(count, stages, at + 1, windows) }
  }
}

// Whether the formula makes what `made` says that the output holds, if it says.
pub spec fn Goal.is_formula_for(
  self,
  output: Track,
  made: Bank,
  formula: Formula,
  signals: Bank,
) -> Bool {
  signals.has_inputs(formula) and every spot: Spot {
    if made.has(output) and spot.follows(@gates) {
      made.bit(output, spot) == signals.output(formula, spot)
    }
  }
}

// Whether the step turns what's in its inputs before it into what's in its output after it.
pub spec fn Goal.is_right(
  self,
  step: Step,
  meioses: [Size],
  before: Contents,
  after: Contents,
) -> Bool {
  match step {
    :meiosis(output, at) => at < meioses.size and every spot: Spot {
      if after.signals.has(output) and spot.follows(@gates) {
        after.signals.bit(output, spot) == spot.sides.of(meioses[at])
      }
    }
    :signal(output, formula) => @is_formula_for(output, after.signals, formula, before.signals)
    :windows(output, formula) => @is_formula_for(output, after.windows, formula, before.signals)
    :both(output, a, b) => before.windows.has(a) and before.windows.has(b) and every spot: Spot {
      if after.windows.has(output) and spot.follows(@gates) {
        after.windows.bit(output, spot)
          == (before.windows.bit(a, spot) and before.windows.bit(b, spot))
      }
    }
    :climb(stages) => @is_climb(stages, before.windows)
  }
}

// Whether the step leaves every other track that's needed after it.
pub spec fn spares_the_rest(step: Step, before: Contents, after: Contents) -> Bool {
  match step {
    :meiosis(output, _) | :signal(output, _) =>
      after.signals.keeps(before.signals, output) and after.windows.is_within(before.windows)
    :windows(output, _) | :both(output, _, _) =>
      after.windows.keeps(before.windows, output) and after.signals.is_within(before.signals)
    :climb(_) => after.signals.is_within(before.signals) and after.windows.is_within(before.windows)
  }
}

// `contents` has an item before each step, and one after the last.
pub spec fn Goal.are_steps(self, steps: [Step], meioses: [Size], contents: [Contents]) -> Bool {
  contents.size == steps.size + 1 and every at, step in steps {
    @is_right(step, meioses, contents[at], contents[at + 1])
      and spares_the_rest(step, contents[at], contents[at + 1])
  }
}

pub spec fn times_in_stage(stage: Stage, pair: Int) -> Int {
  stage.counts.count(count => count.pair == pair)
}

pub spec fn times_in_climb(stages: [Stage], pair: Int) -> Int {
  stages.sum(stage => times_in_stage(stage, pair))
}

pub spec fn times_in_step(step: Step, pair: Int) -> Int {
  if step is :climb(stages) { times_in_climb(stages, pair) } else { 0 }
}

pub spec fn times_counted(steps: [Step], pair: Int) -> Int {
  steps.sum(step => times_in_step(step, pair))
}

// Each pair is counted once, though one that can't share anything may be skipped.
pub spec fn Goal.is_counted_by(self, steps: [Step]) -> Bool {
  every at, pair in @pairs {
    times_counted(steps, at) == 1
      or (times_counted(steps, at) == 0 and every spot: Spot {
        if spot.follows(@gates) { not share(@family, spot.sides, pair) }
      })
  }
}
