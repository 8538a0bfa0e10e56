// Takes the amounts that the volunteer doubts out of a puzzle, before anything is worked out.
import ./proposals
import ./puzzle { Person, Puzzle }

pub type Refusal =
  | no_amount_for(List<Text>)  // these names, sorted and without repeats
  | none_left

fn without_amount(take person: Person) -> Person {
  Person { ..person, shares: none, is_left_out: true }
}

// Returns the puzzle as if the lines of the people with these names had no `shares`.
pub fn amounts_of(names: [Text], take given: Puzzle) -> Puzzle {
  var wrong = names.filter(name => {
    not given.people.any(person => person.name == name and person.shares is not none)
  })

  wrong.sort()
  wrong.dedup()
  if not wrong.is_empty() { fail Refusal.no_amount_for(wrong) }

  people = given.people.map(each => if names.has(each.name) { without_amount(each) } else { each })
  if people.all(person => person.shares is none) { fail Refusal.none_left }

  // The proposals depend on who shares DNA, so they're made again.
  written = given.first_proposal else return Puzzle { ..given, people }
  proposals.added_to(Puzzle { ..given, people, placements: given.placements[..written] })
}
