// Takes the amounts that the volunteer doubts out of a puzzle, before anything is worked out.
import ./births
import ./puzzle { Person, Position, Puzzle, Year }

pub type Refusal =
  | no_amount_for(List<Text>)  // these names, sorted and without duplicates
  | none_left

fn without_amount(take person: Person) -> Person {
  Person { ..person, shares: none, is_left_out: true }
}

// Whether these are the same people, apart from the amounts of the ones with these names.
spec fn differ_only_in(names: [Text], a: [Person], b: [Person]) -> Bool {
  a.size == b.size and every id, person in a {
    if names.has(person.name) {
      identical(person, Person { ..b[id], shares: person.shares, is_left_out: person.is_left_out })
    } else {
      identical(person, b[id])
    }
  }
}

// Returns the puzzle as if the lines of the people with these names had no `shares`.
pub fn amounts_of(names: [Text], take given: Puzzle) -> Puzzle {
  claim succeeds
    == ((every name in names {
      any person in (old given).people { person.name == name and person.shares is not none }
    })
      and any person in (old given).people {
        person.shares is not none and not names.has(person.name)
      })

  claim if succeeds {
    differ_only_in(names, result.people, (old given).people)
      and identical(result.newcomer, (old given).newcomer)
      and every person in result.people {
        if names.has(person.name) { person.shares is none and person.is_left_out }
      }
  }

  var wrong = names.filter(name => {
    not given.people.any(person => person.name == name and person.shares is not none)
  })

  wrong.sort()
  wrong.dedup()
  if not wrong.is_empty() { fail Refusal.no_amount_for(wrong) }

  people = given.people.map(each => if names.has(each.name) { without_amount(each) } else { each })
  if people.all(person => person.shares is none) { fail Refusal.none_left }
  Puzzle { ..given, people }
}

// Other amounts for the people who are left out leave the very same puzzle.
pub proof fn amounts_left_out_are_ignored(names: [Text], a: Puzzle, b: Puzzle) {
  require differ_only_in(names, a.people, b.people)
  require identical(a, Puzzle { ..b, people: a.people })
  claim if amounts_of(names, a) returns from_a and amounts_of(names, b) returns from_b {
    identical(from_a, from_b)
  }
}

pub proof fn years_allow_the_same(
  names: [Text],
  given: Puzzle,
  position: Position,
  this_year: Year,
) {
  claim if amounts_of(names, given) returns left {
    births.is_judged_alike(left, given, position, this_year)
  }

  if amounts_of(names, given) returns left {
    births.only_dates_matter(left, given, position, this_year)
  }
}
