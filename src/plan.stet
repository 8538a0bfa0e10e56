// Works out, once for all trials, the steps that compare some pairs.
//
// A *track* is the space for one of the circuit's signals, or for its *windows*, which are the
// positions that end 7 set positions in a row. A pair's total follows from its windows alone, and
// those are the windows that all the parts of its route have in common. So each part's windows are
// found once, and each pair only has to count.
part proofs/plan

import ./ancestry { Strand }
import ./circuit { Circuit, Signal, Spot }
import ./contents {
  Bank, Contents, Goal, constants, spares_the_rest, times_counted, times_in_climb, times_in_stage,
  times_in_step,
}
import ./pedigree { Pair, Pedigree }
import ./routes { Route, all_set }

// The number of a track. Tracks of signals and tracks of windows are numbered separately.
pub type Track = u32

// These hold the two constant signals, which are their own windows.
pub const empty_track: Track = 0
pub const full_track: Track = 1

pub data Pick { sides: Track, first: Track, second: Track }

// The circuit's gates, with tracks in place of signals, and with shortcuts for the commonest.
pub type Formula =
  | itself(Track)
  | opposite(Track)
  | same(Track, Track)
  | pick(Pick)
  | aligned(Pick, Track)
  | crossed(Pick, Track)

// A pair, and the windows of its meeting and of the second person's whole line.
pub data Count { meeting: Track, theirs: Track, pair: u32 }

// Takes the first person's line up one more leg, and counts the pairs whose lines end there.
pub data Stage { leg: Track, counts: List<Count> }

// A step's first track is the one that it makes.
pub type Step =
  | meiosis(Track, u32)  // the sides that were taken by this item of the plan's `meioses`
  | signal(Track, Formula)
  | windows(Track, Formula)
  | both(Track, Track, Track)  // the windows that two tracks have in common
  | climb(List<Stage>)

pub data Plan {
  pair_count: Size,
  signal_tracks: Size = 2,
  window_tracks: Size = 2,
  meioses: List<Strand> = [],
  steps: List<Step> = [],
  goal: ProofOnly<Goal>,
  contents: ProofOnly<List<Contents>> = proof_only([]),  // before each step, and after the last
}

// Whether the steps count just where each pair shares DNA, starting from the constant tracks alone.
pub spec fn Plan.is_right(self) -> Bool {
  circuit.is_wired(@goal.gates)
    and @pair_count == @goal.pairs.size
    and @goal.are_steps(@steps, @meioses, @contents)
    and @contents[0].signals.is_within(constants())
    and @contents[0].windows.is_within(constants())
    and @goal.is_counted_by(@steps)
}

// Gives out new numbers for tracks, to a caller who goes through the steps from last to first.
type Renumbering {
  numbers: List<Track?>,
  free: List<Track> = [],
  count: Size = 2,
  drafted: ProofOnly<Bank>,  // by the old numbers
  needed: ProofOnly<Bank>,   // by the new ones, for the steps that have been passed
}
  claim @is_sound()

fn Renumbering.new(count: Size, drafted: ProofOnly<Bank>) -> Renumbering {
  proved require constants().is_within(drafted)
  claim identical(result.drafted, drafted)

  Renumbering { numbers: List.filled(count, none), drafted, needed: proof_only(constants()) }
}

fn Renumbering.use(edit self, edit track: Track) {
  proved require @drafted.has(track)
  claim @follows(old self) and @renames(track, old track)
  claim old track <= full_track or (old track < @numbers.size and @numbers[old track] == track)

  if track <= full_track { return }
  if @numbers[track] is none {
    number = if @free.pop() is some(unused) { unused } else { next_track(edit @count) }
    @numbers[track] = number
    @needed = proof_only(@needed.with_parts(number, @drafted.parts_of(track)))
  }

  track = @numbers[track] else panic("it has just been given a number")
}

// Earlier steps may use a track's number for something else.
fn Renumbering.make(edit self, edit track: Track) {
  proved require @drafted.has(track) and track > full_track
  claim identical(@drafted, old @drafted) and (old @needed).keeps(@needed, track)
  claim if (old @needed).has(track) { (old self).renames(track, old track) }

  before = track
  @use(edit track)
  @numbers[before] = none
  @free.push(track)
  @needed = proof_only(@needed.with_parts(track, none))
}

fn Renumbering.use_pick(edit self, edit pick: Pick) {
  proved require @drafted.has_pick(pick)
  claim @follows(old self) and @renames_pick(pick, old pick)

  @use(edit pick.sides)
  @use(edit pick.first)
  @use(edit pick.second)
}

fn Renumbering.use_formula(edit self, edit formula: Formula) {
  proved require @drafted.has_inputs(formula)
  claim @follows(old self) and @needed.has_inputs(formula)
  claim every spot: Spot {
    @needed.output(formula, spot) == @drafted.output(old formula, spot)
  }

  match edit formula {
    :itself(track) | :opposite(track) => @use(edit track)
    :same(a, b) => {
      @use(edit a)
      @use(edit b)
    }
    :pick(pick) => @use_pick(edit pick)
    :aligned(pick, other) | :crossed(pick, other) => {
      @use_pick(edit pick)
      @use(edit other)
    }
  }
}

fn Renumbering.use_stage(edit self, edit stage: Stage) {
  proved require has_stage(@drafted, stage)
  claim @follows(old self) and @renames_stage(stage, old stage)

  @use(edit stage.leg)
  for at in 0..stage.counts.size {
    invariant @follows(old self) and @renames(stage.leg, old stage.leg)
    invariant every i, count in stage.counts {
      if i < at {
        @renames_count(count, (old stage).counts[i])
      } else {
        count == (old stage).counts[i]
      }
    }

    @use(edit stage.counts[at].meeting)
    @use(edit stage.counts[at].theirs)
  }
}

fn Renumbering.use_climb(edit self, edit stages: [Stage]) {
  proved require every stage in stages { has_stage(@drafted, stage) }
  claim @follows(old self) and @renames_climb(stages, old stages)

  for at in 0..stages.size { @use_stage(edit stages[at]) }
}

fn renumber(
  edit step: Step,
  edit signals: Renumbering,
  edit windows: Renumbering,
  goal: ProofOnly<Goal>,
  meioses: ProofOnly<List<Strand>>,
) {
  proved require is_drafted(goal, step, meioses, drafted_in(signals, windows))
  claim identical(drafted_in(signals, windows), drafted_in(old signals, old windows))
  claim goal.is_right(
    step,
    meioses,
    needed_in(signals, windows),
    needed_in(old signals, old windows),
  )
  claim spares_the_rest(step, needed_in(signals, windows), needed_in(old signals, old windows))
  claim every pair: Int { times_in_step(step, pair) == times_in_step(old step, pair) }

  match edit step {
    :meiosis(output, _) => signals.make(edit output)
    :signal(output, formula) => {
      signals.make(edit output)
      signals.use_formula(edit formula)
    }
    :windows(output, formula) => {
      windows.make(edit output)
      signals.use_formula(edit formula)
    }
    :both(output, a, b) => {
      windows.make(edit output)
      windows.use(edit a)
      windows.use(edit b)
    }
    :climb(stages) => {
      spec before = stages
      windows.use_climb(edit stages)
      proof renamed_climb_is_right(goal, windows, stages, before)
    }
  }
}

// Lets a track be overwritten after its last use, so that the tracks stay in the fastest cache.
fn Plan.reuse_tracks(edit self, drafted: ProofOnly<Contents>) {
  proved require @is_draft(drafted) and @goal.is_counted_by(@steps)
  claim @is_right() and identical(@goal, old @goal)

  var signals = Renumbering(@signal_tracks, proof_only(drafted.signals))
  var windows = Renumbering(@window_tracks, proof_only(drafted.windows))
  @contents = proof_only([needed_in(signals, windows)])
  for at in reverse 0..@steps.size {
    invariant @goal.are_steps(@steps[at..], @meioses, @contents)
    invariant identical(@contents[0], needed_in(signals, windows))

    renumber(edit @steps[at], edit signals, edit windows, @goal, proof_only(@meioses))
    @contents = proof_only([needed_in(signals, windows)] + @contents)
  }

  if not (signals.is_done() and windows.is_done()) { panic("a track is made before it's read") }
  (@signal_tracks, @window_tracks) = (signals.count, windows.count)
}

fn Renumbering.is_done(self) -> Bool {
  claim if result { @needed.is_within(constants()) }

  @numbers.all(number => number is none)
}

// A plan in which each track is made once, just before it's first needed.
type Draft {
  plan: Plan,
  circuit: Circuit,
  signals: Map<Signal, Track> = constant_tracks(),
  windows: Map<Signal, Track> = constant_tracks(),
  lines: Map<(Track, Track), Track> = Map(),
  made: ProofOnly<Contents> = proof_only(Contents { signals: constants(), windows: constants() }),
}
  claim @plan.is_draft(@made) and identical(@plan.goal.gates, @circuit.gates)
  claim every signal, track in @signals { holds(@made.signals, track, signal, @circuit.gates) }
  claim every signal, track in @windows { holds(@made.windows, track, signal, @circuit.gates) }
  claim every inputs, track in @lines { holds_both(@made.windows, track, inputs.0, inputs.1) }

fn constant_tracks() -> Map<Signal, Track> {
  Map.of_pairs([(circuit.nowhere, empty_track), (circuit.everywhere, full_track)])
}

fn next_track(edit count: Size) -> Track {
  count += 1
  Track(count - 1)
}

fn Draft.pick_of(edit self, pick: circuit.Pick) -> Pick {
  claim @adds_tracks_to(old self)
  claim @has_signal(result.sides, pick.sides)
    and @has_signal(result.first, pick.first)
    and @has_signal(result.second, pick.second)

  first = @track_of(pick.first)
  second = @track_of(pick.second)
  Pick { sides: @track_of(pick.sides), first, second }
}

fn Draft.formula_of(edit self, signal: Signal) -> Formula {
  claim @adds_tracks_to(old self) and @made.signals.has_inputs(result)
  claim every spot: Spot {
    if spot.follows(@circuit.gates) { @made.signals.output(result, spot) == spot.bit(signal) }
  }

  match @circuit.gates[signal] {
    :constant(_) | :sides(_) => :itself(@track_of(signal))
    :pick(gate) => {
      pick = @pick_of(gate)
      if (pick.first, pick.second) == (empty_track, full_track) { return :itself(pick.sides) }
      if (pick.first, pick.second) == (full_track, empty_track) { return :opposite(pick.sides) }
      :pick(pick)
    }
    :aligned(gate) => {
      pick = @pick_of(gate.pick)
      other = @track_of(gate.other)
      if gate.is_crossed { return :crossed(pick, other) }
      if (pick.first, pick.second) == (full_track, full_track) { return :same(pick.sides, other) }
      :aligned(pick, other)
    }
  }
}

// Returns a new track, which the next step has to fill with this signal.
fn Draft.signal_track(edit self, signal: Signal) -> Track {
  claim @adds_tracks_to(old self) and result > full_track and @has_signal(result, signal)

  track = next_track(edit @plan.signal_tracks)
  @made = proof_only(Contents { ..@made, signals: @made.signals.with_parts(track, [signal]) })
  proof steps_stay_drafted(old @plan, @plan.meioses, old @made, @made)
  track
}

// Returns a new track, which the next step has to fill with the windows that these signals share.
fn Draft.window_track(edit self, parts: ProofOnly<List<Signal>>) -> Track {
  claim @adds_tracks_to(old self) and result > full_track and @made.windows.get(result) == parts

  track = next_track(edit @plan.window_tracks)
  @made = proof_only(Contents { ..@made, windows: @made.windows.with_parts(track, parts) })
  proof steps_stay_drafted(old @plan, @plan.meioses, old @made, @made)
  track
}

fn Draft.track_of(edit self, signal: Signal) -> Track {
  claim @adds_tracks_to(old self) and @has_signal(result, signal)

  if @signals.get(signal) is some(track) { return track }
  if @circuit.gates[signal] is :sides(strand) {
    track = @signal_track(signal)
    proof steps_stay_drafted(@plan, @plan.meioses + [strand], @made, @made)
    @plan.steps.push(:meiosis(track, u32(@plan.meioses.size)))
    @plan.meioses.push(strand)
    @signals[signal] = track
    return track
  }

  formula = @formula_of(signal)
  if formula is :itself(same) { return same }
  track = @signal_track(signal)
  @plan.steps.push(:signal(track, formula))
  @signals[signal] = track
  track
}

// The signal itself isn't stored, since that costs more than working it out again.
fn Draft.windows_of(edit self, signal: Signal) -> Track {
  claim @adds_tracks_to(old self) and holds(@made.windows, result, signal, @circuit.gates)

  if @windows.get(signal) is some(track) { return track }
  formula = @formula_of(signal)
  track = @window_track(proof_only([signal]))
  @plan.steps.push(:windows(track, formula))
  @windows[signal] = track
  track
}

fn Draft.both(edit self, a: Track, b: Track) -> Track {
  proved require @made.windows.has(a) and @made.windows.has(b)
  claim @adds_tracks_to(old self) and holds_both(@made.windows, result, a, b)

  if a == full_track { return b }
  if @lines.get((a, b)) is some(track) { return track }
  track = @window_track(proof_only(@made.windows.parts_of(a) + @made.windows.parts_of(b)))
  @plan.steps.push(:both(track, a, b))
  @lines[(a, b)] = track
  track
}

fn Draft.line_of(edit self, legs: [Signal]) -> Track {
  claim @adds_tracks_to(old self) and @has_line(result, legs)

  var line = full_track
  for at, leg in legs {
    invariant @adds_tracks_to(old self) and @has_line(line, legs[..at])

    windows = @windows_of(leg)
    line = @both(line, windows)
  }

  line
}

// Adds a stage for each leg of the line from `height` on.
fn Draft.go_up(edit self, edit stages: List<Stage>, line: [Signal], height: Size) {
  require height <= line.size
  proved require @is_climb_up(stages, line[..height])
  claim @adds_tracks_to(old self) and @is_climb_up(stages, line) and stages.size > 0
  claim every pair: Int {
    times_in_climb(stages, pair) == times_in_climb(old stages, pair)
  }

  for at in height..line.size {
    invariant @adds_tracks_to(old self) and @is_climb_up(stages, line[..at])
    invariant every pair: Int {
      times_in_climb(stages, pair) == times_in_climb(old stages, pair)
    }

    spec before = @made.windows
    leg = @windows_of(line[at])
    proof climb_stays_right(@plan.goal, stages, before, @made.windows)
    proof climb_goes_on(@plan.goal, stages, Stage { leg, counts: [] }, @made.windows)
    stages.push(Stage { leg, counts: [] })
  }

  if stages.is_empty() { stages.push(Stage { leg: full_track, counts: [] }) }
}

// Counts the pair at the last stage.
fn Draft.count(edit self, edit stages: [Stage], route: Route, pair: Size) {
  proved require @is_climb_up(stages, route.mine) and pair < @plan.goal.pairs.size
  proved require route.is_for(@circuit.gates, @plan.goal.family, @plan.goal.pairs[pair])
  claim @adds_tracks_to(old self) and @is_climb_up(stages, route.mine)
  claim every other: Int {
    times_in_climb(stages, other) == times_in_climb(old stages, other) + Int(other == pair)
  }

  meeting = @windows_of(route.meeting)
  count = Count { meeting, theirs: @line_of(route.theirs), pair: u32(pair) }
  proof climb_stays_right(@plan.goal, stages, old @made.windows, @made.windows)
  prove @plan.goal.is_met_by(count, stages, stages.size, @made.windows)
  stages[stages.size - 1].counts.push(count)
  prove every height: Int {
    every spot: Spot {
      @made.windows.reaches(stages, height, spot) == @made.windows.reaches(old stages, height, spot)
    }
  }
}

fn Draft.climb(edit self, all: [Route], pairs: [Size]) {
  proved require are_routes(@plan.goal, all) and is_one_line(all, pairs)
  claim identical(@plan.goal, old @plan.goal)
  claim every pair: Size {
    times_counted(@plan.steps, pair) == times_counted(old @plan.steps, pair) + pairs.count_of(pair)
  }

  var stages = List<Stage>(), height: Size = 0
  for at, pair in pairs {
    invariant @adds_tracks_to(old self)
    invariant if at == 0 {
      height == 0 and @is_climb_up(stages, [])
    } else {
      height == all[pairs[at - 1]].mine.size and @is_climb_up(stages, all[pairs[at - 1]].mine)
    }

    invariant every other: Size { times_in_climb(stages, other) == pairs[..at].count_of(other) }

    route = all[pair]
    @go_up(edit stages, route.mine, height)
    height = route.mine.size
    @count(edit stages, route, pair)
  }

  @plan.steps.push(:climb(stages))
}

// Groups the related pairs so that each group can be counted on the way up one line.
fn climbs_for(pairs: [Pair], all: [Route]) -> List<List<Size>> {
  require pairs.size == all.size
  claim every climb in result { is_one_line(all, climb) }
  claim every at in 0..all.size {
    times_listed(result, at) == Int(all[at].meeting != circuit.nowhere)
  }

  related =
    List.filled_by(pairs.size, at => Size(at)).filter(at => all[at].meeting != circuit.nowhere)
  var climbs = List<List<Size>>(), last: Size? = none
  in_order = related.sorted_by(at => (pairs[at].0, all[at].mine[..]))
  prove every at in 0..all.size {
    in_order.count_of(at) == Int(all[at].meeting != circuit.nowhere)
  }

  for done, at in in_order {
    invariant every climb in climbs { is_one_line(all, climb) }
    invariant if last is some(before) { climbs.last() is some(climb) and climb.last() == before }
    invariant every pair: Size {
      times_listed(climbs, pair) == in_order[..done].count_of(pair)
    }

    goes_on = last is some(before)
      and pairs[before].0 == pairs[at].0
      and all[at].mine.starts_with(all[before].mine)
    if not goes_on { climbs.push([]) }
    climbs[climbs.size - 1].push(at)
    last = at
  }

  // Lines with the same top use the same tracks, so they're climbed while those are in the cache.
  climbs.sorted_by(climb => {
    highest = all[climb[climb.size - 1]]
    (highest.meeting, highest.mine.reversed())
  })
}

pub fn Plan.new(family: Pedigree, pairs: [Pair]) -> Plan {
  claim result.is_right() and identical(result.goal.family, family) and result.goal.pairs == pairs

  (gates, all) = routes.find(family, pairs)
  spec goal = Goal { family, pairs, gates: gates.gates }
  var draft = Draft {
    plan: Plan { pair_count: pairs.size, goal: proof_only(goal) },
    circuit: gates,
  }

  climbs = climbs_for(pairs, all)
  for at, climb in climbs {
    invariant identical(draft.plan.goal, goal)
    invariant every pair: Size {
      times_counted(draft.plan.steps, pair) == times_listed(climbs[..at], pair)
    }

    draft.climb(all, climb)
  }

  Draft { plan: drafted, made, .. } = take draft
  var plan = drafted
  plan.reuse_tracks(made)
  plan
}
