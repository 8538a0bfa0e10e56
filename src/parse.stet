// Reads a puzzle from its text. README.md describes the format, and NOTES.md its finer points.
import unicode
import ./pedigree { Parents, PersonId }
import ./puzzle { Person, Placement, Position, Puzzle, Sex, Span, Year }

// There's no line if the mistake is in the file as a whole.
pub data Mistake { line: Int?, message: Text }

type BadLine { message: Text }

// Companies' maps differ a little, but none reports this much when it counts a position once.
const max_shared = 4000.0

// How a detail's words have to be written in a name for a comma to seem missing. "Max Born" and
// "Living Hale" are names, but "Max Born 1882" and "Max living" aren't.
type InAName = lower_case | any_case | any_case_before_a_digit

// What can follow a name, after a comma. Each is named after its first word.
table Detail | words: Str | is_for_the_match: Bool | in_a_name: InAName {
  born       | "born"     | true                   | :any_case_before_a_digit
  died       | "died"     | false                  | :any_case_before_a_digit
  child      | "child of" | false                  | :any_case
  shares     | "shares"   | false                  | :any_case_before_a_digit
  living     | "living"   | false                  | :lower_case
}

type Draft {
  people: List<Person> = [],
  ids: Map<Text, PersonId> = Map(),
  newcomer: Person? = none,
  placements: List<Placement> = [],
  is_anywhere: Bool = false,  // whether there's a `place anywhere` line
}

fn bad(take message: Text) -> BadLine { BadLine { message } }

fn read_year(text: Str) -> Year {
  if text.trim().parse_digits(10) is some(number) and Year.of(number) is some(year) { return year }
  fail bad("'{text}' isn't a year")
}

fn read_span(text: Str) -> Span {
  (first, last) = text.cut('-')
  earliest = read_year(first)
  latest = read_year(last else first)
  if latest < earliest { fail bad("the years '{text}' are in the wrong order") }
  Span { earliest, latest }
}

fn read_amount(text: Str) -> F64 {
  if text.trim_suffix("cM").trim().to_float() is some(amount) and 0.0 <= amount <= max_shared {
    return amount
  }

  fail bad("'{text}' isn't an amount from 0 to {max_shared} cM")
}

fn read_name(text: Str) -> Text {
  if text.is_empty() { fail bad("a name is missing") }
  if text.words().has("and") { fail bad("a name can't have the word 'and' in it") }
  text
}

// Turns all but the letters into blanks and adds one at each end, so that every word is between
// two.
fn spaced_words(text: Str) -> Text {
  var words = " "
  for c in text.chars {
    words.push_char(if unicode.is_letter(c) { c } else { ' ' })
  }

  words + " "
}

// This is empty if there's no digit.
fn up_to_last_digit(text: Str) -> Str {
  var end = 0
  for (at, c) in unicode.char_indices(text) {
    if unicode.is_digit(c) { end = at + c.utf8_size() }
  }

  text[..end]
}

// Returns a detail that seems to have run into the name, unless the line gives that one too.
fn lost_detail(name: Str, given: [Detail]) -> Detail? {
  as_typed = spaced_words(name)
  before_a_digit = spaced_words(up_to_last_digit(name))
  for detail in Detail.all {
    words = " {detail.words} "
    is_in_name = as_typed.contains(words) or match detail.in_a_name {
      :lower_case => false
      :any_case => as_typed.lower_ascii().contains(words)
      :any_case_before_a_digit => before_a_digit.lower_ascii().contains(words)
    }

    if is_in_name and not given.has(detail) { return detail }
  }

  none
}

fn Draft.find(self, name: Str) -> PersonId {
  @ids.get(name) else fail bad("nobody named '{name}' is listed above this line")
}

fn Draft.read_parents(self, text: Str) -> Parents {
  (first_name, second_name) = text.cut_text(" and ")
  first = @find(first_name)
  second = @find(second_name else return [first, none])
  if first == second { fail bad("{first_name} can't be both parents") }
  if @people[first].sex is some(sex) and @people[second].sex == sex {
    fail bad("a child's DNA comes from one woman and one man")
  }

  [first, second]
}

// Returns the detail that starts with this word, if the line can have it.
fn detail_named(word: Str, is_the_match: Bool) -> Detail? {
  detail = try Detail.from_name(word)
  if is_the_match and not detail.is_for_the_match { none } else { detail }
}

// Reads a name and the details after it.
fn Draft.read_person(self, text: Str, is_the_match: Bool) -> Person {
  clauses = text.split(',').map(clause => clause.trim())
  var person = Person { name: read_name(clauses[0]) }, seen = List<Detail>()
  for clause in clauses[1..] {
    (word, rest) = clause.cut(' ')
    detail = detail_named(word, is_the_match)
      else fail bad("'{clause}' isn't a detail that this line can have")

    if seen.has(detail) { fail bad("'{word}' is given twice") }
    seen.push(detail)

    value = rest else ""
    match detail {
      :born => person.born = read_span(value)
      :died => person.died = read_year(value)
      :shares => person.shares = read_amount(value)
      :living if rest is none => person.is_living = true
      :child if value.strip_prefix("of ") is some(names) => person.parents = @read_parents(names)
      :living | :child => fail bad("can't understand '{clause}'")
    }
  }

  if lost_detail(person.name, seen) is some(detail) {
    fail bad("the name '{person.name}' has '{detail.words}' in it, so a comma may be missing")
  }

  person
}

fn Draft.add_person(edit self, text: Str, sex: Sex?) {
  person = @read_person(text, is_the_match: false)
  if @ids.has(person.name) { fail bad("{person.name} is listed twice") }
  if person.is_living and person.died is not none { fail bad("{person.name} is living, but died") }
  @ids[person.name] = @people.size
  @people.push(Person { ..person, sex })
}

// Returns the number of people between an ancestor and a descendant of this kind.
fn people_between(kind: Str) -> Size? {
  if kind == "child" { return 0 }
  var rest = kind, count: Size = 1
  while rest.strip_prefix("great-") is some(shorter) { (rest, count) = (shorter, count + 1) }
  if rest == "grandchild" { count } else { none }
}

fn Draft.read_position(self, text: Str) -> Position {
  if text.strip_prefix("as ") is some(name) {
    id = @find(name)
    if @people[id].shares is not none { fail bad("{name} has tested, and so isn't the match") }
    return :same_as(id)
  }

  if text.cut_text(" of ") is (kind, some(names)) and people_between(kind) is some(between) {
    return :below(@read_parents(names), between)
  }

  fail bad("expected 'child of', 'grandchild of', 'great-grandchild of' or 'as' after 'place'")
}

fn Draft.add_placement(edit self, text: Str) {
  match text {
    "anywhere" if @is_anywhere => fail bad("'place anywhere' is given twice")
    "anywhere" => @is_anywhere = true
    else => @placements.push(Placement { description: text, position: @read_position(text) })
  }
}

// A `#` that may be a part of a name, as in "Max #2", mustn't hide the details after it.
fn without_comment(line: Str) -> Str {
  (text, some(comment)) = line.cut('#') else return line
  if unicode.trim(text).is_empty() { return text }
  if comment.chars.first() is some(next) and not next.is_space() {
    fail bad("a '#' can only start a comment, and needs a blank after it")
  }

  text
}

fn Draft.add_line(edit self, line: Str) {
  text = unicode.trim(without_comment(line)).words().list().join(" ")
  if text.is_empty() { return }
  if text.char_list().any(c => c.is_unsafe_to_print()) { fail bad("there's a control character") }

  (keyword, after) = text.cut(' ')
  rest = after else ""
  match keyword {
    "woman" => @add_person(rest, Sex.woman)
    "man" => @add_person(rest, Sex.man)
    "person" => @add_person(rest, none)
    "match" if @newcomer is not none => fail bad("there can only be one match")
    "match" => @newcomer = @read_person(rest, is_the_match: true)
    "place" => @add_placement(rest)
    else => fail bad("a line has to begin with woman, man, person, match or place")
  }
}

// Returns the puzzle as it's written, with no proposals yet.
pub fn puzzle_from(text: Str) -> Puzzle {
  var draft = Draft {}
  for index, line in text.trim_prefix("\u{feff}").lines() {
    draft.add_line(line) catch e { fail Mistake { line: index + 1, message: e.message } }
  }

  newcomer = draft.newcomer else fail Mistake { line: none, message: "there's no 'match' line" }
  if draft.placements.is_empty() and not draft.is_anywhere {
    fail Mistake { line: none, message: "there's no 'place' line" }
  }

  if draft.people.all(person => person.shares is none) {
    fail Mistake { line: none, message: "nobody has a 'shares' amount" }
  }

  Puzzle {
    people: draft.people,
    newcomer,
    placements: draft.placements,
    is_anywhere: draft.is_anywhere,
  }
}
