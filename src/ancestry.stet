// Says where the DNA of the people in some pairs can have come from.
//
// inheritance.stet says what strands and sources are.
import ./inheritance { Sides, parent_of, source_of }
import ./pedigree { Pair, Pedigree, PersonId }

pub type Strand = Size

pub fn strands(person: PersonId) -> [Strand; 2] { [2 * person, 2 * person + 1] }

pub data Origin {
  parent: PersonId?,
  depth: Size = 0,          // the most generations between this strand and a source
  sources: List<u32> = [],  // in order, and empty if no pair descends from this strand
}

pub type Ancestry {
  pub readonly origins: List<Origin>,  // one for each strand
  pub readonly tree: ProofOnly<Pedigree>,
}
  claim @origins.size == 2 * @tree.parents.size
  claim every strand in 0..@origins.size { is_origin(@origins, @tree, strand) }

spec fn has_sources(origins: [Origin], strand: Int) -> Bool {
  0 <= strand < origins.size and origins[strand].sources.size > 0
}

spec fn is_increasing(sources: [u32]) -> Bool {
  every j in 0..sources.size {
    every i in 0..j { sources[i] < sources[j] }
  }
}

spec fn can_carry(origin: Origin, source: Int) -> Bool {
  any own in origin.sources { own == source }
}

spec fn is_origin(origins: [Origin], family: Pedigree, strand: Int) -> Bool {
  require 0 <= strand < origins.size

  origin = origins[strand]
  origin.parent == parent_of(family, strand)
    and if has_sources(origins, strand) {
      is_increasing(origin.sources)
        and (if origin.parent is some(id) {
          has_sources(origins, 2 * id) and has_sources(origins, 2 * id + 1)
        })
        and every sides: Sides { can_carry(origin, source_of(family, sides, strand)) }
    }
}

// Whether some pair descends from this strand. Nothing is known about the others.
pub spec fn Ancestry.knows(self, strand: Int) -> Bool { has_sources(@origins, strand) }

pub spec fn Ancestry.knows_person(self, person: Int) -> Bool {
  @knows(2 * person) and @knows(2 * person + 1)
}

pub spec fn Ancestry.source(self, sides: Sides, strand: Int) -> Int {
  source_of(@tree, sides, strand)
}

spec fn has_parents_too(is_needed: [Bool], family: Pedigree, person: Int) -> Bool {
  require 0 <= person < is_needed.size, is_needed.size == family.parents.size

  every parent in family.parents[person] {
    if is_needed[person] and parent is some(id) { is_needed[id] }
  }
}

// Says which people are in a pair, or are ancestors of someone who is.
fn needed_people(family: Pedigree, pairs: [Pair]) -> List<Bool> {
  claim result.size == family.parents.size
  claim every (a, b) in pairs {
    a < result.size and result[a] and b < result.size and result[b]
  }

  claim every person in 0..result.size { has_parents_too(result, family, person) }

  var is_needed = List.filled(family.size(), false)
  for (a, b) in pairs { (is_needed[a], is_needed[b]) = (true, true) }

  for person in reverse 0..family.size() {
    for parent in family.parents[person] {
      if is_needed[person] and parent is some(id) { is_needed[id] = true }
    }
  }

  is_needed
}

fn origin_below(parent: PersonId, first: Origin, second: Origin) -> Origin {
  claim result.parent == parent and is_increasing(result.sources)
  claim every source in first.sources { result.sources.has(source) }
  claim every source in second.sources { result.sources.has(source) }

  var sources = (first.sources + second.sources).sorted()
  sources.dedup()
  Origin { parent, depth: 1 + max(first.depth, second.depth), sources }
}

pub fn Ancestry.new(family: Pedigree, pairs: [Pair]) -> Ancestry {
  claim identical(result.tree, family)
  claim every (a, b) in pairs { result.knows_person(a) and result.knows_person(b) }

  is_needed = needed_people(family, pairs)
  var origins = List<Origin>()
  for person, parents in family.parents {
    invariant origins.size == 2 * person

    for parent in parents {
      invariant every strand in 0..origins.size {
        is_origin(origins, family, strand) and has_sources(origins, strand) == is_needed[strand / 2]
      }

      origin = match parent {
        _ if not is_needed[person] => Origin { parent }
        some(id) => origin_below(id, origins[2 * id], origins[2 * id + 1])
        none => Origin { parent, sources: [u32(origins.size)] }
      }

      origins.push(origin)
    }
  }

  Ancestry { origins, tree: proof_only(family) }
}

// Returns the parent's two strands, which this one is a mix of, or none for a source.
pub fn Ancestry.above(self, strand: Strand) -> [Strand; 2]? {
  @origins[strand].parent.map(parent => strands(parent))
}

fn have_one_in_common(few: [u32], many: [u32]) -> Bool {
  proved require is_increasing(many)
  claim result == any source in few { many.has(source) }

  few.any(source => many.get(many.partition_point(other => other < source)) == source)
}

// Says whether two strands could carry the same DNA.
pub fn Ancestry.are_related(self, a: Strand, b: Strand) -> Bool {
  claim if @knows(a) and @knows(b) and not result {
    every sides: Sides { @source(sides, a) != @source(sides, b) }
  }

  mine = @origins[a].sources
  theirs = @origins[b].sources
  if mine.size <= theirs.size {
    have_one_in_common(mine, theirs)
  } else {
    have_one_in_common(theirs, mine)
  }
}

test "half siblings are related only through the parent that they share" {
  var family = Pedigree()
  mother = family.add([none, none])
  father = family.add([none, none])
  pair = (family.add([mother, father]), family.add([none, mother]))
  found = Ancestry(family, [pair])
  for a in strands(pair.0) {
    for b in strands(pair.1) { expect found.are_related(a, b) == ((a, b) == (4, 7)) }
  }
}
