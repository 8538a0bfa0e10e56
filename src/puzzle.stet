// What the volunteer knows: a tree, the amounts shared with the match, and the placements to try.
import ./pedigree { Parents, Pedigree, PersonId }

pub type Year = Int where 1 <= it <= 9999, "has to be from 1 to 9999"

// The years in which someone may have been born, including both ends.
pub data Span { earliest: Year, latest: Year } where earliest <= latest

pub const any_year = Span { earliest: 1, latest: 9999 }

pub type Sex = woman | man

pub data Person {
  name: Text,
  sex: Sex? = none,
  born: Span = any_year,
  died: Year? = none,
  parents: Parents = [none, none],
  shares: F64? = none,        // cM shared with the match, if this person has tested
  is_left_out: Bool = false,  // whether they've tested, but their amount was taken out of `shares`
  is_living: Bool = false,
}

pub type Position =
  | below(Parents, Size)  // a descendant, with this many unknown people in between
  | same_as(PersonId)     // someone who is already in the tree

// Returns the same position, with a couple named in the tree's order.
pub fn Position.normalized(self) -> Position {
  match self {
    :below([some(a), some(b)], between) => :below([min(a, b), max(a, b)], between)
    else => self
  }
}

pub data Placement { description: Text, position: Position }

pub data Puzzle {
  people: List<Person>,  // parents come before their children
  newcomer: Person,
  placements: List<Placement>,  // those that were written, and then any proposals
  is_anywhere: Bool = false,    // whether the file says `place anywhere`
  proposal_count: Size = 0,     // 0 until `proposals.added_to` makes them
} where is_anywhere or proposal_count == 0

// Whether the placement at this position in the list is from a `place` line of its own.
pub fn Puzzle.is_written(self, placement: Size) -> Bool {
  placement < @placements.size - @proposal_count
}

pub fn pedigree_of(people: [Person]) -> Pedigree {
  claim result.parents == people.map(person => person.parents)

  var family = Pedigree()
  for person in people { _ = family.add(person.parents) }

  family
}

spec fn is_unknown(person: Person) -> Bool {
  person.sex is none and person.born == any_year and person.died is none
}

// Whether `tree` is these people and the match, who is number `id` and is at this position.
spec fn is_grafted(
  tree: [Person],
  id: Int,
  people: [Person],
  newcomer: Person,
  at: Position,
) -> Bool {
  match at {
    :same_as(person) => id == person and identical(tree, people)
    :below(ancestors, between) => id == people.size + between
      and tree.size == id + 1
      and identical(tree[..people.size], people)
      and tree[people.size].parents == ancestors
      and (every next in people.size..id {
        is_unknown(tree[next]) and has_one_parent(tree[next + 1], next)
      })
      and identical(tree[id], Person { ..newcomer, parents: tree[id].parents })
  }
}

spec fn has_one_parent(person: Person, parent: Int) -> Bool {
  person.parents[0] is some(first) and first == parent and person.parents[1] is none
}

// Adds the match to the tree, below any unknown people that the position needs, and returns who the
// match is.
fn graft(edit people: List<Person>, newcomer: Person, position: Position) -> PersonId {
  claim is_grafted(people, result, old people, newcomer, position)

  match position {
    :same_as(id) => id
    :below(ancestors, between) => {
      var parents = ancestors
      for generations in reverse 0..between {
        invariant if generations == between {
          parents == ancestors
        } else {
          people[(old people).size].parents == ancestors
            and parents[0] == people.size - 1
            and parents[1] is none
        }

        people.push(Person { name: "{newcomer.name}'s {ancestor_word(generations)}", parents })
        parents = [people.size - 1, none]
      }

      people.push(Person { ..newcomer, parents })
      people.size - 1
    }
  }
}

// Returns the tree with the match at this position, and who the match is.
pub fn Puzzle.with_match(self, position: Position) -> (List<Person>, PersonId) {
  claim is_grafted(result.0, result.1, @people, @newcomer, position)

  var people = copy @people
  id = graft(edit people, @newcomer, position)
  (people, id)
}

// Whether this person is at the position, in a tree whose people have these parents.
spec fn is_at(parents: [Parents], id: Int, position: Position) -> Bool {
  match position {
    :same_as(person) => id == person
    :below(ancestors, between) => between <= id < parents.size
      and parents[id - between] == ancestors
      and every child in id - between + 1..=id {
        parents[child][0] == child - 1 and parents[child][1] is none
      }
  }
}

// Returns one pedigree with a separate match at each of the positions, and who those matches are.
pub fn Puzzle.with_matches(self, positions: [Position]) -> (Pedigree, List<PersonId>) {
  claim every id, person in @people { result.0.parents.get(id) == person.parents }
  claim result.1.size == positions.size
  claim every at, id in result.1 { is_at(result.0.parents, id, positions[at]) }

  var people = copy @people, matches = List<PersonId>()
  for done, position in positions {
    invariant matches.size == done
    invariant every at, id in matches {
      is_at(people.map(person => person.parents), id, positions[at])
    }

    matches.push(graft(edit people, @newcomer, position))
  }

  (pedigree_of(people), matches)
}

pub data Tester { id: PersonId, shares: F64 }

// Someone who shares 0 cM has tested, but doesn't match.
pub fn Tester.shares_dna(self) -> Bool { @shares > 0.0 }

pub fn Puzzle.testers(self) -> List<Tester> {
  var found = List<Tester>()
  for id, person in @people {
    if person.shares is some(shares) { found.push(Tester { id, shares }) }
  }

  found
}

pub fn Puzzle.who_shares_dna(self) -> List<PersonId> {
  @testers().filter(tester => tester.shares_dna()).map(tester => tester.id)
}

fn ancestor_word(between: Size) -> Text {
  match between {
    0 => "parent"
    1 => "grandparent"
    2 => "great-grandparent"
    else => "{between - 1}x great-grandparent"
  }
}

expect ancestor_word(2) == "great-grandparent" and ancestor_word(3) == "2x great-grandparent"

test "a great-grandchild is grafted below two unknown people" {
  var people: List<Person> = [Person { name: "Ada" }]
  expect graft(edit people, Person { name: "Robin" }, :below([0, none], 2)) == 3
  expect people[1..].map(person => (person.name, person.parents))
    == [("Robin's grandparent", [0, none]), ("Robin's parent", [1, none]), ("Robin", [2, none])]
}
