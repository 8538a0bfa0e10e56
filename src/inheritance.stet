// The model that the simulation is proved against. It's about one position in one trial.
//
// A person has two *strands*, one from each parent, which are numbered 2 * person and the next. A
// strand from an unknown parent is a *source*, and all other DNA descends from those.
import ./pedigree { Pair, Pedigree, PersonId }

// For each strand, whether it took the second of the parent's two strands, and not the first.
pub spec data Sides { took_second: [Bool] }

pub spec fn Sides.of(self, strand: Int) -> Bool { @took_second.get(strand) else false }

pub spec fn parent_of(family: Pedigree, strand: Int) -> PersonId? {
  claim if result is some(parent) { 2 * parent + 1 < strand }

  if 0 <= strand < 2 * family.parents.size { family.parents[strand / 2][strand % 2] } else { none }
}

// The source whose DNA a strand carries. A child takes exactly one of each parent's two strands.
pub spec fn source_of(family: Pedigree, sides: Sides, strand: Int) -> Int {
  decreases strand

  parent = parent_of(family, strand) else return strand
  source_of(family, sides, if sides.of(strand) { 2 * parent + 1 } else { 2 * parent })
}

pub spec fn carries(family: Pedigree, sides: Sides, person: Int, source: Int) -> Bool {
  source_of(family, sides, 2 * person) == source
    or source_of(family, sides, 2 * person + 1) == source
}

// Whether the two people have any DNA in common.
pub spec fn share(family: Pedigree, sides: Sides, pair: Pair) -> Bool {
  carries(family, sides, pair.1, source_of(family, sides, 2 * pair.0))
    or carries(family, sides, pair.1, source_of(family, sides, 2 * pair.0 + 1))
}

// Whichever sides are taken, a child has some of each parent's DNA.
pub proof fn a_child_shares_with_each_parent(family: Pedigree, sides: Sides, child: PersonId) {
  require child < family.parents.size

  claim every parent in family.parents[child] {
    if parent is some(id) { share(family, sides, (child, id)) }
  }
}
