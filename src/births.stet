// The rules for birth years, and the words that say why a tree or a placement breaks them.
import ./pedigree { PersonId }
import ./puzzle { Person, Position, Puzzle, Sex, Span, Year, any_year }
import ./years { Gap }

const youngest_parent = 12
const oldest_mother = 60
const oldest_father = 90

// The rules as NOTES.md gives them. They share nothing with the code below, so that a slip in one
// can't change both.
pub spec fn could_be_born(people: [Person], born: [Int], this_year: Int) -> Bool {
  born.size == people.size and every id, person in people {
    born[id] <= this_year and suits_own_life(person, born[id]) and every parent in person.parents {
      if parent is some(above) {
        above < people.size and suits_parent(people, born, id, above)
      }
    }
  }
}

spec fn suits_own_life(person: Person, year: Int) -> Bool {
  person.born.earliest <= year <= person.born.latest
    and if person.died is some(died) { year <= died }
}

spec fn suits_parent(people: [Person], born: [Int], child: Int, parent: Int) -> Bool {
  require born.size == people.size, 0 <= child < people.size, 0 <= parent < people.size

  (oldest, after_death) = if is_the_mother(people, people[child], parent) {
    (60, 0)
  } else {
    (90, 1)
  }

  12 <= born[child] - born[parent] <= oldest
    and if people[parent].died is some(died) { born[child] <= died + after_death }
}

spec fn is_the_mother(people: [Person], child: Person, parent: Int) -> Bool {
  has_sex(people, parent, :woman)
    or (not has_sex(people, parent, :man)
      and any other in child.parents { other is some(id) and has_sex(people, id, :man) })
}

spec fn has_sex(people: [Person], id: Int, sex: Sex) -> Bool {
  0 <= id < people.size and people[id].sex == sex
}

// Whether both people have a year of birth, and those alone make the parent too young.
pub fn is_too_young(parent: Person, child: Person) -> Bool {
  parent.born != any_year
    and child.born != any_year
    and child.born.latest - parent.born.earliest < youngest_parent
}

// The last year in which someone can have been born, and the fact that says so.
data Deadline { year: Int, because: Text }

// A parent whose sex isn't given is the mother if the other parent is a man.
fn is_mother(people: [Person], child: Person, parent: PersonId) -> Bool {
  claim result == is_the_mother(people, child, parent)

  match people[parent].sex {
    some(sex) => sex is :woman
    none => child.parents.any(other => other is some(id) and people[id].sex == Sex.man)
  }
}

fn birth_text(person: Person) -> Text {
  Span { earliest, latest } = person.born
  if earliest == latest { return "{person.name} was born in {latest}" }
  "{person.name} was born in {earliest}-{latest}"
}

// Whether a birth in `year` is no later than this year, the person's own dates and the parents'
// deaths allow.
spec fn is_in_time(people: [Person], person: Person, year: Int, this_year: Int) -> Bool {
  year <= this_year
    and year <= person.born.latest
    and (if person.died is some(died) { year <= died })
    and every parent in person.parents {
      if parent is some(id) and id < people.size and people[id].died is some(died) {
        year <= died + if is_the_mother(people, person, id) { 0 } else { 1 }
      }
    }
}

// If several facts set the same limit, the last one here is given as the reason.
fn deadline(people: [Person], person: Person, this_year: Year) -> Deadline {
  claim is_in_time(people, person, result.year, this_year)
  claim not is_in_time(people, person, result.year + 1, this_year)

  var first = Deadline { year: this_year, because: "it's only {this_year}" }
  for parent in reverse person.parents {
    id = parent else continue
    died = people[id].died else continue

    // A child can be born in the year after the father's death.
    year = if is_mother(people, person, id) { died } else { died + 1 }
    if year <= first.year {
      first = Deadline { year, because: "{people[id].name} died in {died}" }
    }
  }

  if person.died is some(died) and died <= first.year {
    first = Deadline { year: died, because: "{person.name} died in {died}" }
  }

  if person.born != any_year and person.born.latest <= first.year {
    first = Deadline { year: person.born.latest, because: birth_text(person) }
  }

  first
}

// Whether the gap is one of the two limits on a parent's age.
spec fn is_age_limit(people: [Person], gap: Gap) -> Bool {
  gap.from < people.size
    and gap.to < people.size
    and if gap.years == 12 {
      people[gap.to].parents.has(gap.from)
    } else {
      people[gap.from].parents.has(gap.to)
        and gap.years == if is_the_mother(people, people[gap.from], gap.to) { -60 } else { -90 }
    }
}

spec fn has_age_limits(gaps: [Gap], child: Int, parent: PersonId?) -> Bool {
  if parent is some(id) {
    (any gap in gaps { gap.from == id and gap.to == child and gap.years == 12 })
      and (any gap in gaps { gap.from == child and gap.to == id and gap.years != 12 })
  }
}

fn age_gaps(people: [Person]) -> List<Gap> {
  claim every gap in result { is_age_limit(people, gap) }
  claim every child, person in people {
    every parent in person.parents { has_age_limits(result, child, parent) }
  }

  var gaps = List<Gap>()
  for child, person in people {
    for parent in person.parents {
      id = parent else continue
      oldest: i16 = if is_mother(people, person, id) { oldest_mother } else { oldest_father }
      gaps.push(Gap { from: id, to: child, years: youngest_parent })
      gaps.push(Gap { from: child, to: id, years: -oldest })
    }
  }

  gaps
}

// Says why nobody could choose birth years for these people, or returns none if they could.
pub fn tree_conflict(people: [Person], this_year: Year) -> Text? {
  claim (result is none) == any born: [Int] { could_be_born(people, born, this_year) }

  deadlines = people.map(person => deadline(people, person, this_year))
  var spans = List<Span>()
  for id, person in people {
    invariant spans.size == id and every earlier, span in spans {
      span.earliest == people[earlier].born.earliest and span.latest == deadlines[earlier].year
    }

    if deadlines[id].year < person.born.earliest {
      return "{birth_text(person)}, but {deadlines[id].because}"
    }

    spans.push(Span { earliest: person.born.earliest, latest: deadlines[id].year })
  }

  gaps = age_gaps(people)

  :impossible(conflict) = years.solve(spans, gaps) else return none
  Gap { from, to, .. } = conflict.gap
  role = if conflict.gap.years > 0 { "child" } else { "parent" }
  "a {role} of {people[from].name} would be born in {conflict.year} or later, "
    + "but {deadlines[to].because}"
}

// Whether everyone could have been born in these years, if the match is this one of the people.
pub spec fn could_be_match(
  people: [Person],
  id: Int,
  newcomer: Person,
  born: [Int],
  this_year: Int,
) -> Bool {
  could_be_born(people, born, this_year)
    and 0 <= id < born.size
    and newcomer.born.earliest <= born[id] <= newcomer.born.latest
}

// Says why the match can't be at this position, or returns none if the years could work.
pub fn placement_conflict(given: Puzzle, position: Position, this_year: Year) -> Text? {
  claim if given.with_match(position) returns (tree, id) {
    (result is none)
      == any born: [Int] { could_be_match(tree, id, given.newcomer, born, this_year) }
  }

  var (people, id) = given.with_match(position)

  // If the match is someone in the tree, what's known of each has to be true of both.
  earliest = max(people[id].born.earliest, given.newcomer.born.earliest)
  latest = min(people[id].born.latest, given.newcomer.born.latest)
  if latest < earliest {
    return "{birth_text(given.newcomer)}, but {birth_text(people[id])}"
  }

  people[id].born = Span { earliest, latest }

  tree_conflict(people, this_year)
}

// Whether the two trees agree on everything that the rules for years look at.
pub spec fn have_same_dates(a: [Person], b: [Person]) -> Bool {
  a.size == b.size and every id, person in a {
    person.born == b[id].born
      and person.died == b[id].died
      and person.sex == b[id].sex
      and person.parents == b[id].parents
  }
}

proof fn same_years_work(a: [Person], b: [Person], born: [Int], this_year: Int) {
  require have_same_dates(a, b)
  claim could_be_born(a, born, this_year) == could_be_born(b, born, this_year)
}

// Whether the years allow this position in both puzzles, or in neither. `placement_conflict` begins
// with `with_match`, so this covers all of its calls that return.
pub spec fn is_judged_alike(a: Puzzle, b: Puzzle, position: Position, this_year: Year) -> Bool {
  if a.with_match(position) returns _
      and b.with_match(position) returns _
      and placement_conflict(a, position, this_year) returns in_a
      and placement_conflict(b, position, this_year) returns in_b {
    (in_a is none) == (in_b is none)
  }
}

pub proof fn only_dates_matter(a: Puzzle, b: Puzzle, position: Position, this_year: Year) {
  require have_same_dates(a.people, b.people), identical(a.newcomer, b.newcomer)
  claim is_judged_alike(a, b, position, this_year)

  if a.with_match(position) returns (tree_a, id_a)
      and b.with_match(position) returns (tree_b, id_b) {
    prove every born: [Int] {
      could_be_match(tree_a, id_a, a.newcomer, born, this_year)
        == could_be_match(tree_b, id_b, b.newcomer, born, this_year)
    } by {
      same_years_work(tree_a, tree_b, born, this_year)
    }
  }
}
