// What the volunteer knows: a tree, the amounts shared with the match, and the placements to try.
import ./pedigree { Parents, PersonId }

pub type Year = Int where 1 <= it <= 9999

// The years in which someone may have been born, including both ends.
pub data Span { earliest: Year, latest: Year } where earliest <= latest

pub const any_year = Span { earliest: 1, latest: 9999 }

pub type Sex = woman | man

pub data Person {
  name: Text,
  sex: Sex? = none,
  born: Span = any_year,
  died: Year? = none,
  parents: Parents = [none, none],
  shares: F64? = none,  // cM shared with the match, if this person has tested
  is_living: Bool = false,
}

pub type Position =
  | below(Parents, Size)  // a descendant, with this many unknown people in between
  | same_as(PersonId)     // someone who is already in the tree

pub data Placement { description: Text, position: Position }

// Parents come before their children in `people`.
pub data Puzzle { people: List<Person>, newcomer: Person, placements: List<Placement> }
