// Works out, once for all trials, the steps that compare some pairs.
//
// A *track* is the space for one of the circuit's signals, or for its *windows*, which are the
// positions that end 7 set positions in a row. A pair's total follows from its windows alone, and
// those are the windows that all the parts of its route have in common. So each part's windows are
// found once, and each pair only has to count.
import ./ancestry { Strand }
import ./circuit { Circuit, Signal }
import ./pedigree { Pair, Pedigree }
import ./routes { Route }

// The number of a track. Tracks of signals and tracks of windows are numbered separately.
pub type Track = u32

// These hold the two constant signals, which are their own windows.
pub const empty_track: Track = 0
pub const full_track: Track = 1

pub data Pick { sides: Track, first: Track, second: Track }

// The circuit's gates, with tracks in place of signals, and with shortcuts for the commonest.
pub type Formula =
  | itself(Track)
  | opposite(Track)
  | same(Track, Track)
  | pick(Pick)
  | aligned(Pick, Track)
  | crossed(Pick, Track)

// A pair, and the windows of its meeting and of the second person's whole line.
pub data Count { meeting: Track, theirs: Track, pair: u32 }

// Takes the first person's line up one more leg, and counts the pairs whose lines end there.
pub data Stage { leg: Track, counts: List<Count> }

// A step's first track is the one that it makes.
pub type Step =
  | meiosis(Track, u32)  // the sides that were taken by this item of the plan's `meioses`
  | signal(Track, Formula)
  | windows(Track, Formula)
  | both(Track, Track, Track)  // the windows that two tracks have in common
  | climb(List<Stage>)

pub data Plan {
  pair_count: Size,
  signal_tracks: Size = 2,
  window_tracks: Size = 2,
  meioses: List<Strand> = [],
  steps: List<Step> = [],
}

// Gives out new numbers for tracks, to a caller who goes through the steps from last to first.
type Renumbering { numbers: List<Track?>, free: List<Track> = [], count: Size = 2 }

fn Renumbering.use(edit self, edit track: Track) {
  if track <= full_track { return }
  if @numbers[track] is none {
    if @free.is_empty() {
      @free.push(Track(@count))
      @count += 1
    }

    @numbers[track] = @free.pop()
  }

  track = @numbers[track] else panic("it has just been given a number")
}

// Earlier steps may use a track's number for something else.
fn Renumbering.make(edit self, edit track: Track) {
  @use(edit track)
  @free.push(track)
}

fn Renumbering.use_pick(edit self, edit pick: Pick) {
  @use(edit pick.sides)
  @use(edit pick.first)
  @use(edit pick.second)
}

fn Renumbering.use_formula(edit self, edit formula: Formula) {
  match edit formula {
    :itself(track) | :opposite(track) => @use(edit track)
    :same(a, b) => {
      @use(edit a)
      @use(edit b)
    }
    :pick(pick) => @use_pick(edit pick)
    :aligned(pick, other) | :crossed(pick, other) => {
      @use_pick(edit pick)
      @use(edit other)
    }
  }
}

fn Renumbering.use_stage(edit self, edit stage: Stage) {
  @use(edit stage.leg)
  for edit count in stage.counts {
    @use(edit count.meeting)
    @use(edit count.theirs)
  }
}

// Lets a track be overwritten after its last use, so that the tracks stay in the fastest cache.
fn Plan.reuse_tracks(edit self) {
  var signals = Renumbering { numbers: List.filled(@signal_tracks, none) }
  var windows = Renumbering { numbers: List.filled(@window_tracks, none) }
  for at in reverse 0..@steps.size {
    match edit @steps[at] {
      :meiosis(output, _) => signals.make(edit output)
      :signal(output, formula) => {
        signals.make(edit output)
        signals.use_formula(edit formula)
      }
      :windows(output, formula) => {
        windows.make(edit output)
        signals.use_formula(edit formula)
      }
      :both(output, a, b) => {
        windows.make(edit output)
        windows.use(edit a)
        windows.use(edit b)
      }
      :climb(stages) => for edit stage in stages { windows.use_stage(edit stage) }
    }
  }

  (@signal_tracks, @window_tracks) = (signals.count, windows.count)
}

// A plan in which each track is made once, just before it's first needed.
type Draft {
  plan: Plan,
  circuit: Circuit,
  signals: Map<Signal, Track> = constant_tracks(),
  windows: Map<Signal, Track> = constant_tracks(),
  lines: Map<(Track, Track), Track> = Map(),
}

fn constant_tracks() -> Map<Signal, Track> {
  Map.of_pairs([(circuit.nowhere, empty_track), (circuit.everywhere, full_track)])
}

fn next_track(edit count: Size) -> Track {
  count += 1
  Track(count - 1)
}

fn Draft.pick_of(edit self, pick: circuit.Pick) -> Pick {
  first = @track_of(pick.first)
  second = @track_of(pick.second)
  Pick { sides: @track_of(pick.sides), first, second }
}

fn Draft.formula_of(edit self, signal: Signal) -> Formula {
  match @circuit.gates[signal] {
    :constant(_) | :sides(_) => :itself(@track_of(signal))
    :pick(gate) => {
      pick = @pick_of(gate)
      if (pick.first, pick.second) == (empty_track, full_track) { return :itself(pick.sides) }
      if (pick.first, pick.second) == (full_track, empty_track) { return :opposite(pick.sides) }
      :pick(pick)
    }
    :aligned(gate) => {
      pick = @pick_of(gate.pick)
      other = @track_of(gate.other)
      if gate.is_crossed { return :crossed(pick, other) }
      if (pick.first, pick.second) == (full_track, full_track) { return :same(pick.sides, other) }
      :aligned(pick, other)
    }
  }
}

fn Draft.track_of(edit self, signal: Signal) -> Track {
  if @signals.get(signal) is some(track) { return track }
  track = next_track(edit @plan.signal_tracks)
  if @circuit.gates[signal] is :sides(strand) {
    @plan.steps.push(:meiosis(track, u32(@plan.meioses.size)))
    @plan.meioses.push(strand)
  } else {
    formula = @formula_of(signal)
    if formula is :itself(same) { return same }
    @plan.steps.push(:signal(track, formula))
  }

  @signals[signal] = track
  track
}

// The signal itself isn't stored, since that costs more than working it out again.
fn Draft.windows_of(edit self, signal: Signal) -> Track {
  if @windows.get(signal) is some(track) { return track }
  formula = @formula_of(signal)
  track = next_track(edit @plan.window_tracks)
  @plan.steps.push(:windows(track, formula))
  @windows[signal] = track
  track
}

fn Draft.both(edit self, a: Track, b: Track) -> Track {
  if a == full_track { return b }
  if @lines.get((a, b)) is some(track) { return track }
  track = next_track(edit @plan.window_tracks)
  @plan.steps.push(:both(track, a, b))
  @lines[(a, b)] = track
  track
}

fn Draft.line_of(edit self, legs: [Signal]) -> Track {
  var line = full_track
  for leg in legs {
    windows = @windows_of(leg)
    line = @both(line, windows)
  }

  line
}

// Each pair's first line has to start with the one before it.
fn Draft.climb(edit self, all: [Route], pairs: [Size]) {
  var stages = List<Stage>(), height: Size = 0
  for pair in pairs {
    route = all[pair]
    for leg in route.mine[height..] { stages.push(Stage { leg: @windows_of(leg), counts: [] }) }
    if stages.is_empty() { stages.push(Stage { leg: full_track, counts: [] }) }
    height = route.mine.size

    meeting = @windows_of(route.meeting)
    count = Count { meeting, theirs: @line_of(route.theirs), pair: u32(pair) }
    stages[stages.size - 1].counts.push(count)
  }

  @plan.steps.push(:climb(stages))
}

// Groups the related pairs so that each group can be counted on the way up one line.
fn climbs_for(pairs: [Pair], all: [Route]) -> List<List<Size>> {
  related =
    List.filled_by(pairs.size, at => Size(at)).filter(at => all[at].meeting != circuit.nowhere)
  var climbs = List<List<Size>>(), last: Size? = none
  for at in related.sorted_by(at => (pairs[at].0, all[at].mine[..])) {
    goes_on = last is some(before)
      and pairs[before].0 == pairs[at].0
      and all[at].mine.starts_with(all[before].mine)
    if not goes_on { climbs.push([]) }
    climbs[climbs.size - 1].push(at)
    last = at
  }

  // Lines with the same top use the same tracks, so they're climbed while those are in the cache.
  climbs.sorted_by(climb => {
    highest = all[climb[climb.size - 1]]
    (highest.meeting, highest.mine.reversed())
  })
}

pub fn Plan.new(family: Pedigree, pairs: [Pair]) -> Plan {
  (gates, all) = routes.find(family, pairs)
  var draft = Draft { plan: Plan { pair_count: pairs.size }, circuit: gates }
  for climb in climbs_for(pairs, all) { draft.climb(all, climb) }
  draft.plan.reuse_tracks()
  take draft.plan
}
