// Works out, once for all trials, the steps that compare some pairs.
//
// A *track* is the space for one of the circuit's signals, or for its *windows*, which are the
// positions that end 7 set positions in a row. A pair's total follows from its windows alone, and
// those are the windows that all the parts of its route have in common. So each part's windows are
// found once, and each pair only has to count.
import ./ancestry { Strand }
import ./circuit { Circuit, Signal }
import ./pedigree { Pair, Pedigree }
import ./routes { Route }

// The number of a track.
pub type Track = u32

// These hold the two constant signals, which are their own windows.
pub const empty_track: Track = 0
pub const full_track: Track = 1

// These two are the circuit's gates, with tracks in place of signals.
pub data Pick { sides: Track, first: Track, second: Track }
pub data Aligned { pick: Pick, other: Track, is_crossed: Bool }

pub type Work =
  | meiosis(u32)  // the sides that were taken by this item of the plan's `meioses`
  | pick(Pick)
  | aligned(Aligned)
  | windows(Track)
  | both(Track, Track)  // the windows that two tracks have in common

// A pair, and the windows of its meeting and of the second person's whole line.
pub data Count { meeting: Track, theirs: Track, pair: u32 }

// Takes the first person's line up one more leg, and counts the pairs whose lines end there.
pub data Stage { leg: Track, counts: List<Count> }

pub type Step = make(Track, Work) | climb(List<Stage>)

pub data Plan {
  pair_count: Size,
  track_count: Size = 2,
  meioses: List<Strand> = [],
  steps: List<Step> = [],
}

fn Pick.each_input(edit self, visit: fn(edit Track)) {
  visit(edit @sides)
  visit(edit @first)
  visit(edit @second)
}

fn Work.each_input(edit self, visit: fn(edit Track)) {
  match edit self {
    :meiosis(_) => {}
    :pick(pick) => pick.each_input(visit)
    :aligned(aligned) => {
      aligned.pick.each_input(visit)
      visit(edit aligned.other)
    }
    :windows(track) => visit(edit track)
    :both(a, b) => {
      visit(edit a)
      visit(edit b)
    }
  }
}

fn Stage.each_input(edit self, visit: fn(edit Track)) {
  visit(edit @leg)
  for edit count in @counts {
    visit(edit count.meeting)
    visit(edit count.theirs)
  }
}

// Gives out new numbers for tracks, to a caller who goes through the steps from last to first.
type Renumbering { numbers: List<Track?>, free: List<Track> = [], count: Size = 2 }

fn Renumbering.use(edit self, edit track: Track) {
  if track <= full_track { return }
  if @numbers[track] is none {
    if @free.is_empty() {
      @free.push(Track(@count))
      @count += 1
    }

    @numbers[track] = @free.pop()
  }

  track = @numbers[track] else panic("it has just been given a number")
}

// Lets a track be overwritten after its last use, so that the tracks stay in the fastest cache.
fn Plan.reuse_tracks(edit self) {
  var renumbering = Renumbering { numbers: List.filled(@track_count, none) }
  for at in reverse 0..@steps.size {
    match edit @steps[at] {
      :make(output, work) => {
        renumbering.use(edit output)
        renumbering.free.push(output)
        work.each_input((edit track) => renumbering.use(edit track))
      }
      :climb(stages) => for edit stage in stages {
        stage.each_input((edit track) => renumbering.use(edit track))
      }
    }
  }

  @track_count = renumbering.count
}

// A plan in which each track is made once, just before it's first needed.
type Draft {
  plan: Plan,
  circuit: Circuit,
  tracks: Map<Signal, Track> = Map(),
  made: Map<Work, Track> = Map(),
}

fn Draft.make(edit self, work: Work) -> Track {
  if @made.get(work) is some(track) { return track }
  track = Track(@plan.track_count)
  @made[work] = track
  @plan.track_count += 1
  @plan.steps.push(:make(track, work))
  track
}

fn Draft.pick_of(edit self, pick: circuit.Pick) -> Pick {
  first = @track_of(pick.first)
  second = @track_of(pick.second)
  Pick { sides: @track_of(pick.sides), first, second }
}

fn Draft.track_of(edit self, signal: Signal) -> Track {
  if @tracks.get(signal) is some(track) { return track }
  work: Work = match @circuit.gates[signal] {
    :constant(is_set) => return if is_set { full_track } else { empty_track }
    :sides(strand) => {
      @plan.meioses.push(strand)
      :meiosis(u32(@plan.meioses.size - 1))
    }
    :pick(pick) => :pick(@pick_of(pick))
    :aligned(gate) => {
      pick = @pick_of(gate.pick)
      :aligned(Aligned { pick, other: @track_of(gate.other), is_crossed: gate.is_crossed })
    }
  }

  track = @make(work)
  @tracks[signal] = track
  track
}

fn Draft.windows_of(edit self, signal: Signal) -> Track {
  track = @track_of(signal)
  if track <= full_track { track } else { @make(:windows(track)) }
}

fn Draft.line_of(edit self, legs: [Signal]) -> Track {
  var line = full_track
  for leg in legs {
    windows = @windows_of(leg)
    line = if line == full_track { windows } else { @make(:both(line, windows)) }
  }

  line
}

// Each pair's first line has to start with the one before it.
fn Draft.climb(edit self, all: [Route], pairs: [Size]) {
  var stages = List<Stage>(), height: Size = 0
  for pair in pairs {
    route = all[pair]
    for leg in route.mine[height..] { stages.push(Stage { leg: @windows_of(leg), counts: [] }) }
    if stages.is_empty() { stages.push(Stage { leg: full_track, counts: [] }) }
    height = route.mine.size

    meeting = @windows_of(route.meeting)
    count = Count { meeting, theirs: @line_of(route.theirs), pair: u32(pair) }
    stages[stages.size - 1].counts.push(count)
  }

  @plan.steps.push(:climb(stages))
}

// Groups the related pairs so that each group can be counted on the way up one line.
fn climbs_for(pairs: [Pair], all: [Route]) -> List<List<Size>> {
  related =
    List.filled_by(pairs.size, at => Size(at)).filter(at => all[at].meeting != circuit.nowhere)
  var climbs = List<List<Size>>(), last: Size? = none
  for at in related.sorted_by(at => (pairs[at].0, all[at].mine[..])) {
    goes_on = last is some(before)
      and pairs[before].0 == pairs[at].0
      and all[at].mine.starts_with(all[before].mine)
    if not goes_on { climbs.push([]) }
    climbs[climbs.size - 1].push(at)
    last = at
  }

  // Lines with the same top use the same tracks, so they're climbed while those are in the cache.
  climbs.sorted_by(climb => {
    highest = all[climb[climb.size - 1]]
    (highest.meeting, highest.mine.reversed())
  })
}

pub fn Plan.new(family: Pedigree, pairs: [Pair]) -> Plan {
  (gates, all) = routes.find(family, pairs)
  var draft = Draft { plan: Plan { pair_count: pairs.size }, circuit: gates }
  for climb in climbs_for(pairs, all) { draft.climb(all, climb) }
  draft.plan.reuse_tracks()
  take draft.plan
}
