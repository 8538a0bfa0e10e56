// Reads a puzzle from its text. README.md describes the format.
import unicode
import ./pedigree { Parents, PersonId }
import ./puzzle { Person, Placement, Position, Puzzle, Sex, Span, Year }

// There's no line if the mistake is in the file as a whole.
pub data Mistake { line: Int?, message: Text }

type BadLine { message: Text }

// Companies' maps differ a little, but none reports this much when it counts a position once.
const max_shared = 4000.0

type Draft {
  people: List<Person> = [],
  ids: Map<Text, PersonId> = Map(),
  newcomer: Person? = none,
  placements: List<Placement> = [],
  is_anywhere: Bool = false,  // whether there's a `place anywhere` line
}

fn bad(take message: Text) -> BadLine { BadLine { message } }

fn read_year(text: Str) -> Year {
  if text.trim().parse_digits(10) is some(number) and Year.of(number) is some(year) { return year }
  fail bad("'{text}' isn't a year")
}

fn read_span(text: Str) -> Span {
  (first, last) = text.cut('-')
  earliest = read_year(first)
  latest = read_year(last else first)
  if latest < earliest { fail bad("the years '{text}' are in the wrong order") }
  Span { earliest, latest }
}

fn read_amount(text: Str) -> F64 {
  if text.trim_suffix("cM").trim().to_float() is some(amount) and 0.0 <= amount <= max_shared {
    return amount
  }

  fail bad("'{text}' isn't an amount from 0 to {max_shared} cM")
}

fn read_name(text: Str) -> Text {
  if text.is_empty() { fail bad("a name is missing") }
  if text.words().has("and") { fail bad("a name can't have the word 'and' in it") }
  text
}

// Returns the start of a detail that the name seems to have in it, and that isn't one of the
// `given`. It takes more to seem so with capitals, since "Max Born" and "Living Hale" are names.
fn lost_detail(name: Str, given: Set<Text>) -> Text? {
  var words = " ", digits_end = 0
  for c in name.chars {
    words.push_char(if unicode.is_letter(c) { c } else { ' ' })
    if unicode.is_digit(c) { digits_end = words.size }
  }

  words += " "
  for start in ["born", "died", "child of", "shares", "living"] {
    in_any_case = match start {
      "child of" => words[..]
      "living" => ""
      else => words[..digits_end]
    }

    is_in_name = words.contains(" {start} ") or in_any_case.lower_ascii().contains(" {start} ")
    if is_in_name and not given.has(start.cut(' ').0) { return start }
  }

  none
}

fn Draft.find(self, name: Str) -> PersonId {
  @ids.get(name) else fail bad("nobody named '{name}' is listed above this line")
}

fn Draft.read_parents(self, text: Str) -> Parents {
  (first_name, second_name) = text.cut_text(" and ")
  first = @find(first_name)
  second = @find(second_name else return [first, none])
  if first == second { fail bad("{first_name} can't be both parents") }
  if @people[first].sex is some(sex) and @people[second].sex == sex {
    fail bad("a child's DNA comes from one woman and one man")
  }

  [first, second]
}

// Reads a name and the details after it, which have to begin with one of the `allowed` words.
fn Draft.read_person(self, text: Str, allowed: [Str]) -> Person {
  clauses = text.split(',').map(clause => clause.trim())
  var person = Person { name: read_name(clauses[0]) }, seen = Set<Text>()
  for clause in clauses[1..] {
    (word, rest) = clause.cut(' ')
    value = rest else ""
    match word {
      _ if not allowed.has(word) => fail bad("'{clause}' isn't a detail that this line can have")
      _ if seen.has(word) => fail bad("'{word}' is given twice")
      "born" => person.born = read_span(value)
      "died" => person.died = read_year(value)
      "shares" => person.shares = read_amount(value)
      "living" if rest is none => person.is_living = true
      "child" if value.strip_prefix("of ") is some(names) => person.parents = @read_parents(names)
      else => fail bad("can't understand '{clause}'")
    }

    seen.add(word)
  }

  if lost_detail(person.name, seen) is some(start) {
    fail bad("the name '{person.name}' has '{start}' in it, so a comma may be missing")
  }

  person
}

fn Draft.add_person(edit self, text: Str, sex: Sex?) {
  person = @read_person(text, ["born", "died", "child", "shares", "living"])
  if @ids.has(person.name) { fail bad("{person.name} is listed twice") }
  if person.is_living and person.died is not none { fail bad("{person.name} is living, but died") }
  @ids[person.name] = @people.size
  @people.push(Person { ..person, sex })
}

// Returns the number of people between an ancestor and a descendant of this kind.
fn people_between(kind: Str) -> Size? {
  if kind == "child" { return 0 }
  var rest = kind, count: Size = 1
  while rest.strip_prefix("great-") is some(shorter) { (rest, count) = (shorter, count + 1) }
  if rest == "grandchild" { count } else { none }
}

fn Draft.read_position(self, text: Str) -> Position {
  if text.strip_prefix("as ") is some(name) {
    id = @find(name)
    if @people[id].shares is not none { fail bad("{name} has tested, and so isn't the match") }
    return :same_as(id)
  }

  if text.cut_text(" of ") is (kind, some(names)) and people_between(kind) is some(between) {
    return :below(@read_parents(names), between)
  }

  fail bad("expected 'child of', 'grandchild of', 'great-grandchild of' or 'as' after 'place'")
}

fn Draft.add_placement(edit self, text: Str) {
  match text {
    "anywhere" if @is_anywhere => fail bad("'place anywhere' is given twice")
    "anywhere" => @is_anywhere = true
    else => @placements.push(Placement { description: text, position: @read_position(text) })
  }
}

// A `#` that may be a part of a name, as in "Max #2", mustn't hide the details after it.
fn without_comment(line: Str) -> Str {
  (text, some(comment)) = line.cut('#') else return line
  if unicode.trim(text).is_empty() { return text }
  if comment.chars.first() is some(next) and not next.is_space() {
    fail bad("a '#' can only start a comment, and needs a blank after it")
  }

  text
}

fn Draft.add_line(edit self, line: Str) {
  text = unicode.trim(without_comment(line)).words().list().join(" ")
  if text.is_empty() { return }
  if text.char_list().any(c => c.is_unsafe_to_print()) { fail bad("there's a control character") }

  (keyword, after) = text.cut(' ')
  rest = after else ""
  match keyword {
    "woman" => @add_person(rest, Sex.woman)
    "man" => @add_person(rest, Sex.man)
    "person" => @add_person(rest, none)
    "match" if @newcomer is not none => fail bad("there can only be one match")
    "match" => @newcomer = @read_person(rest, ["born"])
    "place" => @add_placement(rest)
    else => fail bad("a line has to begin with woman, man, person, match or place")
  }
}

// Returns the puzzle as it's written, with no proposals yet.
pub fn puzzle_from(text: Str) -> Puzzle {
  var draft = Draft {}
  for index, line in text.trim_prefix("\u{feff}").lines() {
    draft.add_line(line) catch e { fail Mistake { line: index + 1, message: e.message } }
  }

  newcomer = draft.newcomer else fail Mistake { line: none, message: "there's no 'match' line" }
  if draft.placements.is_empty() and not draft.is_anywhere {
    fail Mistake { line: none, message: "there's no 'place' line" }
  }

  if draft.people.all(person => person.shares is none) {
    fail Mistake { line: none, message: "nobody has a 'shares' amount" }
  }

  Puzzle {
    people: draft.people,
    newcomer,
    placements: draft.placements,
    is_anywhere: draft.is_anywhere,
  }
}
