// Says where the DNA of the people in some pairs can have come from.
//
// A person has two *strands*, one from each parent. A strand from an unknown parent is a *source*,
// and all other DNA descends from those.
import ./pedigree { Pair, Pedigree, PersonId }

pub type Strand = Size

pub fn strands(person: PersonId) -> [Strand; 2] { [2 * person, 2 * person + 1] }

pub data Origin {
  parent: PersonId?,
  depth: Size = 0,          // the most generations between this strand and a source
  sources: List<u32> = [],  // in order, and empty if no pair descends from this strand
}

pub type Ancestry { pub readonly origins: List<Origin> }  // one for each strand

// Says which people are in a pair, or are ancestors of someone who is.
fn needed_people(family: Pedigree, pairs: [Pair]) -> List<Bool> {
  var is_needed = List.filled(family.size(), false)
  for (a, b) in pairs { (is_needed[a], is_needed[b]) = (true, true) }

  for person in reverse 0..family.size() {
    for parent in family.parents[person] {
      if is_needed[person] and parent is some(id) { is_needed[id] = true }
    }
  }

  is_needed
}

fn origin_below(parent: PersonId, first: Origin, second: Origin) -> Origin {
  var sources = (first.sources + second.sources).sorted()
  sources.dedup()
  Origin { parent, depth: 1 + max(first.depth, second.depth), sources }
}

pub fn Ancestry.new(family: Pedigree, pairs: [Pair]) -> Ancestry {
  is_needed = needed_people(family, pairs)
  var origins = List<Origin>()
  for person, parents in family.parents {
    for parent in parents {
      origin = match parent {
        _ if not is_needed[person] => Origin { parent }
        some(id) => origin_below(id, origins[2 * id], origins[2 * id + 1])
        none => Origin { parent, sources: [u32(origins.size)] }
      }

      origins.push(origin)
    }
  }

  Ancestry { origins }
}

// Returns the parent's two strands, which this one is a mix of, or none for a source.
pub fn Ancestry.above(self, strand: Strand) -> [Strand; 2]? {
  @origins[strand].parent.map(parent => strands(parent))
}

fn have_one_in_common(few: [u32], many: [u32]) -> Bool {
  few.any(source => many.get(many.partition_point(other => other < source)) == source)
}

// Says whether two strands could carry the same DNA.
pub fn Ancestry.are_related(self, a: Strand, b: Strand) -> Bool {
  mine = @origins[a].sources
  theirs = @origins[b].sources
  if mine.size <= theirs.size {
    have_one_in_common(mine, theirs)
  } else {
    have_one_in_common(theirs, mine)
  }
}

test "half siblings are related only through the parent that they share" {
  var family = Pedigree()
  mother = family.add([none, none])
  father = family.add([none, none])
  pair = (family.add([mother, father]), family.add([none, mother]))
  found = Ancestry(family, [pair])
  for a in strands(pair.0) {
    for b in strands(pair.1) { expect found.are_related(a, b) == ((a, b) == (4, 7)) }
  }
}
