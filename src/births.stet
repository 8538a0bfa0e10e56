// The rules for birth years, and the words that say why a tree or a placement breaks them.
import ./pedigree { PersonId }
import ./puzzle { Person, Position, Puzzle, Sex, Span, any_year }
import ./years { Gap }

const youngest_parent = 12
const oldest_mother = 60
const oldest_father = 90

// The last year in which someone can have been born, and the fact that says so.
data Deadline { year: Int, because: Text }

// A parent whose sex isn't given is the mother if the other parent is a man.
fn is_mother(people: [Person], child: Person, parent: PersonId) -> Bool {
  match people[parent].sex {
    some(sex) => sex is :woman
    none => child.parents.any(other => other is some(id) and people[id].sex == Sex.man)
  }
}

fn birth_text(person: Person) -> Text {
  Span { earliest, latest } = person.born
  if person.born == any_year { return "years end at {latest}" }
  if earliest == latest { return "{person.name} was born in {latest}" }
  "{person.name} was born in {earliest}-{latest}"
}

fn deadline(people: [Person], person: Person) -> Deadline {
  var first = Deadline { year: person.born.latest, because: birth_text(person) }
  if person.died is some(died) and died < first.year {
    first = Deadline { year: died, because: "{person.name} died in {died}" }
  }

  for parent in person.parents {
    id = parent else continue
    died = people[id].died else continue

    // A child can be born in the year after the father's death.
    year = if is_mother(people, person, id) { died } else { died + 1 }
    if year < first.year {
      first = Deadline { year, because: "{people[id].name} died in {died}" }
    }
  }

  first
}

fn age_gaps(people: [Person]) -> List<Gap> {
  var gaps = List<Gap>()
  for child, person in people {
    for parent in person.parents {
      id = parent else continue
      oldest: i16 = if is_mother(people, person, id) { oldest_mother } else { oldest_father }
      gaps.push(Gap { from: id, to: child, years: youngest_parent })
      gaps.push(Gap { from: child, to: id, years: -oldest })
    }
  }

  gaps
}

// Says why nobody could choose birth years for these people, or returns none if they could.
pub fn tree_conflict(people: [Person]) -> Text? {
  deadlines = people.map(person => deadline(people, person))
  var spans = List<Span>()
  for id, person in people {
    if deadlines[id].year < person.born.earliest {
      return "{birth_text(person)}, but {deadlines[id].because}"
    }

    spans.push(Span { earliest: person.born.earliest, latest: deadlines[id].year })
  }

  :impossible(conflict) = years.solve(spans, age_gaps(people)) else return none
  Gap { from, to, .. } = conflict.gap
  role = if conflict.gap.years > 0 { "child" } else { "parent" }
  "a {role} of {people[from].name} would be born in {conflict.year} or later, "
    + "but {deadlines[to].because}"
}

// Says why the match can't be at this position, or returns none if the years could work.
pub fn placement_conflict(given: Puzzle, position: Position) -> Text? {
  var people = copy given.people
  id = puzzle.graft(edit people, given.newcomer, position)

  // If the match is someone in the tree, what's known of each has to be true of both.
  earliest = max(people[id].born.earliest, given.newcomer.born.earliest)
  latest = min(people[id].born.latest, given.newcomer.born.latest)
  if latest < earliest {
    return "{birth_text(given.newcomer)}, but {birth_text(people[id])}"
  }

  people[id].born = Span { earliest, latest }
  tree_conflict(people)
}
