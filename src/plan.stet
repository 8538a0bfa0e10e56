// Works out, once for all trials, the least that has to be simulated to compare some pairs.
//
// A person has two *strands*, one from each parent. A strand from an unknown parent is a *source*,
// and all other DNA descends from those. A *track* has a bit for each position, which is set where
// one strand carries one source's DNA. Two people share a position if they both carry the same
// source there, so only the tracks that lead from a source to both people of a pair are kept. Those
// are few: first cousins have four sources in common, however large the rest of the tree is.
import ./pedigree { Pair, Pedigree, PersonId }

// The number of a track.
pub type Track = u32

pub const empty_track: Track = 0  // for a strand that the source can't reach
pub const full_track: Track = 1   // for the source itself

// Makes a child's track from the tracks of the parent's two strands.
pub data Pick { first: Track, second: Track, child: Track }

// The making of one strand. All of its picks use the same crossovers.
pub data Meiosis { strand: Size, picks: List<Pick> }

// Two people share the positions that are set in both tracks.
pub data Overlap { a: Track, b: Track }

pub data Plan {
  track_count: Size,
  meioses: List<Meiosis>,            // parents come first
  comparisons: List<List<Overlap>>,  // one for each pair
}

fn strands(person: PersonId) -> [Size; 2] { [2 * person, 2 * person + 1] }

fn parent_behind(family: Pedigree, strand: Size) -> PersonId? {
  family.parents[strand / 2][strand % 2]
}

// Says which people could have inherited from the source.
fn carriers(family: Pedigree, source: Size) -> List<Bool> {
  var carries = List.filled(family.size(), false)
  carries[source / 2] = true
  for person in source / 2 + 1..family.size() {
    carries[person] = family.parents[person].any(parent => parent is some(id) and carries[id])
  }

  carries
}

// Says which people are in a pair of two carriers, or are ancestors of someone who is.
fn needed_people(family: Pedigree, pairs: [Pair], carries: [Bool]) -> List<Bool> {
  var is_needed = List.filled(family.size(), false)
  for (a, b) in pairs {
    if carries[a] and carries[b] { (is_needed[a], is_needed[b]) = (true, true) }
  }

  for person in reverse 0..family.size() {
    for parent in family.parents[person] {
      if is_needed[person] and parent is some(id) { is_needed[id] = true }
    }
  }

  is_needed
}

// Adds the tracks of one source. There's a meiosis for every strand at this point.
fn Plan.follow(edit self, family: Pedigree, pairs: [Pair], source: Size) {
  carries = carriers(family, source)
  is_needed = needed_people(family, pairs, carries)

  var tracks = List.filled(2 * family.size(), empty_track)
  tracks[source] = full_track
  for strand in source + 1..tracks.size {
    parent = parent_behind(family, strand) else continue
    if not (is_needed[strand / 2] and carries[parent]) { continue }

    [first, second] = strands(parent)
    child = Track(@track_count)
    @track_count += 1
    tracks[strand] = child
    @meioses[strand].picks.push(Pick { first: tracks[first], second: tracks[second], child })
  }

  for index, (a, b) in pairs {
    for mine in strands(a) {
      for theirs in strands(b) {
        if tracks[mine] != empty_track and tracks[theirs] != empty_track {
          @comparisons[index].push(Overlap { a: tracks[mine], b: tracks[theirs] })
        }
      }
    }
  }
}

pub fn Plan.new(family: Pedigree, pairs: [Pair]) -> Plan {
  var plan = Plan {
    track_count: 2,
    meioses: List.filled_by(2 * family.size(), strand => Meiosis { strand, picks: [] }),
    comparisons: List.filled(pairs.size, List<Overlap>()),
  }

  for strand in 0..2 * family.size() {
    if parent_behind(family, strand) is none { plan.follow(family, pairs, strand) }
  }

  plan.meioses.retain(meiosis => not meiosis.picks.is_empty())
  plan
}
