// Works out, once for all trials, the steps that compare some pairs.
//
// A *track* is the space for one of the circuit's signals, or for its *windows*, which are the
// positions that end 7 set positions in a row. A pair's total follows from its windows alone.
import ./ancestry { Ancestry, Strand, strands }
import ./circuit { Circuit, Question, Signal }
import ./pedigree { Pair, Pedigree }

// The number of a track.
pub type Track = u32

// These hold the two constant signals, which are their own windows.
pub const empty_track: Track = 0
pub const full_track: Track = 1

// These two are the circuit's gates, with tracks in place of signals.
pub data Pick { sides: Track, first: Track, second: Track }
pub data Aligned { pick: Pick, other: Track, is_crossed: Bool }

pub type Work =
  | meiosis(u32)  // the sides that were taken by this item of the plan's `meioses`
  | pick(Pick)
  | aligned(Aligned)
  | windows(Track)

pub type Step =
  | make(Track, Work)
  | count(Track, u32)  // adds the stretches of these windows to a pair's total

pub data Plan {
  pair_count: Size,
  track_count: Size = 2,
  meioses: List<Strand> = [],
  steps: List<Step> = [],
}

fn Pick.each_input(edit self, visit: fn(edit Track)) {
  visit(edit @sides)
  visit(edit @first)
  visit(edit @second)
}

fn Work.each_input(edit self, visit: fn(edit Track)) {
  match edit self {
    :meiosis(_) => {}
    :pick(pick) => pick.each_input(visit)
    :aligned(aligned) => {
      aligned.pick.each_input(visit)
      visit(edit aligned.other)
    }
    :windows(track) => visit(edit track)
  }
}

// Gives out new numbers for tracks, to a caller who goes through the steps from last to first.
type Renumbering { numbers: List<Track?>, free: List<Track> = [], count: Size = 2 }

fn Renumbering.use(edit self, edit track: Track) {
  if track <= full_track { return }
  if @numbers[track] is none {
    if @free.is_empty() {
      @free.push(Track(@count))
      @count += 1
    }

    @numbers[track] = @free.pop()
  }

  track = @numbers[track] else panic("it has just been given a number")
}

// Lets a track be overwritten after its last use, so that the tracks stay in the fastest cache.
fn Plan.reuse_tracks(edit self) {
  var renumbering = Renumbering { numbers: List.filled(@track_count, none) }
  for at in reverse 0..@steps.size {
    match edit @steps[at] {
      :make(output, work) => {
        renumbering.use(edit output)
        renumbering.free.push(output)
        work.each_input((edit track) => renumbering.use(edit track))
      }
      :count(track, _) => renumbering.use(edit track)
    }
  }

  @track_count = renumbering.count
}

// A plan in which each track is made once, just before it's first needed.
type Draft { plan: Plan, circuit: Circuit, tracks: Map<Signal, Track> = Map() }

fn Draft.make(edit self, work: Work) -> Track {
  track = Track(@plan.track_count)
  @plan.track_count += 1
  @plan.steps.push(:make(track, work))
  track
}

fn Draft.pick_of(edit self, pick: circuit.Pick) -> Pick {
  first = @track_of(pick.first)
  second = @track_of(pick.second)
  Pick { sides: @track_of(pick.sides), first, second }
}

fn Draft.track_of(edit self, signal: Signal) -> Track {
  if @tracks.get(signal) is some(track) { return track }
  work: Work = match @circuit.gates[signal] {
    :constant(is_set) => return if is_set { full_track } else { empty_track }
    :sides(strand) => {
      @plan.meioses.push(strand)
      :meiosis(u32(@plan.meioses.size - 1))
    }
    :pick(pick) => :pick(@pick_of(pick))
    :aligned(gate) => {
      pick = @pick_of(gate.pick)
      :aligned(Aligned { pick, other: @track_of(gate.other), is_crossed: gate.is_crossed })
    }
  }

  track = @make(work)
  @tracks[signal] = track
  track
}

pub fn Plan.new(family: Pedigree, pairs: [Pair]) -> Plan {
  questions = pairs.map(((a, b)) => Question { mine: strands(a).list(), theirs: strands(b).list() })
  (gates, answers) = circuit.answering(Ancestry(family, pairs), questions)

  var draft = Draft { plan: Plan { pair_count: pairs.size }, circuit: gates }
  for pair, signal in answers {
    if signal == circuit.nowhere { continue }
    shared = draft.track_of(signal)
    windows = draft.make(:windows(shared))
    draft.plan.steps.push(:count(windows, u32(pair)))
  }

  draft.plan.reuse_tracks()
  take draft.plan
}
