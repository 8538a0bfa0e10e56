// The terms and lemmas for the proof that a plan is right.
part of plan

// Renumbering.

// No two tracks that are needed have the same number, and a free number isn't needed.
spec fn Renumbering.is_sound(self) -> Bool {
  @count >= 2
    and constants().is_within(@drafted)
    and constants().is_within(@needed)
    and (every track, number in @numbers {
      if number is some(new) {
        full_track < new
          and track <= u32.max_value()
          and @renames(new, Track(track))
          and not @numbers[..track].has(new)
      }
    })
    and (every track: Track {
      if @needed.has(track) {
        track < @count and (track <= full_track or @numbers.has(track))
      }
    })
    and every at, track in @free {
      track < @count and not @needed.has(track) and not @free[..at].has(track)
    }
}

spec fn Renumbering.follows(self, before: Renumbering) -> Bool {
  identical(@drafted, before.drafted) and before.needed.is_within(@needed)
}

spec fn Renumbering.renames(self, track: Track, was: Track) -> Bool {
  @needed.has(track) and @needed.get(track) == @drafted.get(was)
}

spec fn Renumbering.renames_pick(self, pick: Pick, was: Pick) -> Bool {
  @renames(pick.sides, was.sides)
    and @renames(pick.first, was.first)
    and @renames(pick.second, was.second)
}

spec fn Renumbering.renames_count(self, count: Count, was: Count) -> Bool {
  count.pair == was.pair
    and @renames(count.meeting, was.meeting)
    and @renames(count.theirs, was.theirs)
}

spec fn Renumbering.renames_stage(self, stage: Stage, was: Stage) -> Bool {
  @renames(stage.leg, was.leg)
    and stage.counts.size == was.counts.size
    and every at, count in stage.counts { @renames_count(count, was.counts[at]) }
}

spec fn Renumbering.renames_climb(self, stages: [Stage], was: [Stage]) -> Bool {
  stages.size == was.size and every at, stage in stages { @renames_stage(stage, was[at]) }
}

spec fn has_stage(windows: Bank, stage: Stage) -> Bool {
  windows.has(stage.leg)
    and every count in stage.counts { windows.has(count.meeting) and windows.has(count.theirs) }
}

spec fn drafted_in(signals: Renumbering, windows: Renumbering) -> Contents {
  Contents { signals: signals.drafted, windows: windows.drafted }
}

spec fn needed_in(signals: Renumbering, windows: Renumbering) -> Contents {
  Contents { signals: signals.needed, windows: windows.needed }
}

proof fn renamed_climb_is_right(goal: Goal, windows: Renumbering, stages: [Stage], was: [Stage]) {
  require goal.is_climb(was, windows.drafted), windows.renames_climb(stages, was)
  claim goal.is_climb(stages, windows.needed)
  claim every pair: Int { times_in_climb(stages, pair) == times_in_climb(was, pair) }

  prove every pair: Int {
    every at, stage in stages { times_in_stage(stage, pair) == times_in_stage(was[at], pair) }
  }
}

// Drafting. No track is overwritten yet, so all of the steps have the same contents.

spec fn is_drafted(goal: Goal, step: Step, meioses: [Strand], made: Contents) -> Bool {
  goal.is_right(step, meioses, made, made) and match step {
    :meiosis(output, _) | :signal(output, _) => output > full_track and made.signals.has(output)
    :windows(output, _) | :both(output, _, _) => output > full_track and made.windows.has(output)
    :climb(_) => true
  }
}

spec fn has_room(bank: Bank, count: Int) -> Bool {
  constants().is_within(bank) and every track: Track {
    if bank.has(track) { track < count }
  }
}

spec fn Plan.is_draft(self, made: Contents) -> Bool {
  circuit.is_wired(@goal.gates)
    and @pair_count == @goal.pairs.size
    and has_room(made.signals, @signal_tracks)
    and has_room(made.windows, @window_tracks)
    and every step in @steps { is_drafted(@goal, step, @meioses, made) }
}

spec fn holds(bank: Bank, track: Track, signal: Signal, gates: [circuit.Gate]) -> Bool {
  bank.has(track) and every spot: Spot {
    if spot.follows(gates) { bank.bit(track, spot) == spot.bit(signal) }
  }
}

spec fn holds_both(bank: Bank, track: Track, a: Track, b: Track) -> Bool {
  bank.has(track) and bank.has(a) and bank.has(b) and every spot: Spot {
    bank.bit(track, spot) == (bank.bit(a, spot) and bank.bit(b, spot))
  }
}

spec fn Draft.has_signal(self, track: Track, signal: Signal) -> Bool {
  holds(@made.signals, track, signal, @circuit.gates)
}

spec fn Draft.has_line(self, track: Track, legs: [Signal]) -> Bool {
  @made.windows.has(track) and every spot: Spot {
    if spot.follows(@circuit.gates) { @made.windows.bit(track, spot) == all_set(spot, legs) }
  }
}

spec fn Draft.is_climb_up(self, stages: [Stage], legs: [Signal]) -> Bool {
  @plan.goal.is_climb(stages, @made.windows) and every spot: Spot {
    if spot.follows(@circuit.gates) {
      @made.windows.reaches(stages, stages.size, spot) == all_set(spot, legs)
    }
  }
}

spec fn Draft.adds_tracks_to(self, before: Draft) -> Bool {
  identical(@plan.goal, before.plan.goal)
    and identical(@circuit.gates, before.circuit.gates)
    and before.made.signals.is_within(@made.signals)
    and before.made.windows.is_within(@made.windows)
    and every pair: Int {
      times_counted(@plan.steps, pair) == times_counted(before.plan.steps, pair)
    }
}

spec fn are_routes(goal: Goal, all: [Route]) -> Bool {
  all.size == goal.pairs.size
    and every at, route in all { route.is_for(goal.gates, goal.family, goal.pairs[at]) }
}

// Whether each pair's first line starts with the one before it.
spec fn is_one_line(all: [Route], pairs: [Size]) -> Bool {
  (every pair in pairs { pair < all.size })
    and every at in 1..pairs.size { all[pairs[at - 1]].mine.is_prefix_of(all[pairs[at]].mine) }
}

spec fn times_listed(climbs: [List<Size>], pair: Int) -> Int {
  climbs.sum(climb => climb.count_of(pair))
}

proof fn climb_stays_right(goal: Goal, stages: [Stage], before: Bank, after: Bank) {
  require goal.is_climb(stages, before), before.is_within(after)
  claim goal.is_climb(stages, after)
  claim every spot: Spot {
    after.reaches(stages, stages.size, spot) == before.reaches(stages, stages.size, spot)
  }
}

proof fn climb_goes_on(goal: Goal, stages: [Stage], next: Stage, windows: Bank) {
  require goal.is_climb(stages, windows), windows.has(next.leg), next.counts.size == 0
  claim goal.is_climb(stages + [next], windows)
  claim every spot: Spot {
    windows.reaches(stages + [next], stages.size + 1, spot)
      == (windows.reaches(stages, stages.size, spot) and windows.bit(next.leg, spot))
  }
}

proof fn steps_stay_drafted(plan: Plan, meioses: [Strand], before: Contents, after: Contents) {
  require plan.is_draft(before), plan.meioses.is_prefix_of(meioses)
  require before.signals.is_within(after.signals), before.windows.is_within(after.windows)
  claim every step in plan.steps { is_drafted(plan.goal, step, meioses, after) } by {
    if step is :climb(stages) {
      climb_stays_right(plan.goal, stages, before.windows, after.windows)
    }
  }
}
