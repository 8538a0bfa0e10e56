// Makes the list of placements for a file that says `place anywhere`.
import ./births
import ./pedigree { Parents }
import ./puzzle { Person, Placement, Position, Puzzle }

// Each kind has one more person in between than the last.
const kinds: List<Text> = ["child", "grandchild", "great-grandchild", "great-great-grandchild"]

// A parent and child share the whole genome, but some companies report a little less.
const least_for_a_parent = 3300.0

// Drops each placement that's already listed, whichever way round a couple is named.
fn without_duplicates(placements: [Placement]) -> List<Placement> {
  var kept = List<Placement>(), listed = Set<Position>()
  for placement in placements {
    position = placement.position.normalized()
    if not listed.has(position) { kept.push(placement) }
    listed.add(position)
  }

  kept
}

// Returns each person, and then each couple once for each of their children.
fn ancestors_in(people: [Person]) -> List<Parents> {
  alone: List<Parents> = List.filled_by(people.size, id => [id, none])
  alone + people.map(child => child.parents).filter(both => both.all(id => id is not none))
}

// Returns the descendants that would be related to someone who shares DNA with the match.
fn proposals_for(given: Puzzle) -> List<Placement> {
  is_related = puzzle.pedigree_of(given.people).related_to(given.who_shares_dna())
  var proposals = List<Placement>()
  for ancestors in ancestors_in(given.people) {
    ids = ancestors.filter_map(id => id)
    if not ids.any(id => is_related[id]) { continue }

    names = ids.map(id => given.people[id].name).join(" and ")
    for between, kind in kinds {
      position: Position = :below(ancestors, between)
      proposals.push(Placement { description: "{kind} of {names}", position })
    }
  }

  proposals
}

// With `place anywhere`, adds the proposals after the placements that were written.
pub fn added_to(take given: Puzzle) -> Puzzle {
  require given.proposal_count == 0
  claim identical(result.people, (old given).people)
    and identical(result.newcomer, (old given).newcomer)

  if not given.is_anywhere { return given }

  written = without_duplicates(given.placements)
  placements = without_duplicates(written + proposals_for(given))
  proposal_count = placements.size - written.size
  Puzzle { ..given, placements, proposal_count }
}

// The match is never proposed as anyone's ancestor. This returns the relatives who could be the
// match's child, unless a written placement tries one of their parents.
pub fn possible_children(given: Puzzle) -> List<Person> {
  given.people.filter(person => {
    (person.shares is some(shares) and shares >= least_for_a_parent)
      and not births.is_too_young(given.newcomer, person)
      and not given.placements.any(each => each.position is :same_as(id) and person.parents.has(id))
  })
}
