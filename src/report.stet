// Turns an analysis into the text that the command prints.
import unicode
import ./analysis { Analysis, Rejection }
import ./groups { Group }
import ./histogram { Range }
import ./likelihood
import ./next_test { Advice, NextTest }
import ./proposals
import ./puzzle { Puzzle }
import ./standings { Standing, nearly_certain, split_by_row }

const placements_per_table = 4

// What the report shows of an analysis.
type Outline {
  rejections: List<Rejection>,
  rows: List<Standing>,
  not_shown: List<Standing>,
  letters: List<Size?>,  // for each placement that has a letter, where that is in the alphabet
}

fn Outline.new(given: Puzzle, found: Analysis) -> Outline {
  claim if split_by_row(given, found.standings) returns (rows, _) { identical(result.rows, rows) }

  // Without `place anywhere`, placements are lettered in the file's order.
  claim if not given.is_anywhere {
    every row in result.rows {
      result.letters.get(row.group.first) is some(some(letter)) and letter == row.group.first
    }
  }

  rejections = found.rejections.filter(rejection => given.is_written(rejection.placement))
  (rows, not_shown) = split_by_row(given, found.standings)
  printed = rejections.map(each => each.placement) + rows.map(each => each.group.first)

  var letters = List<Size?>.filled(given.placements.size, none)
  for at, placement in printed {
    letters[placement] = if given.is_anywhere { at } else { placement }
  }

  Outline { rejections, rows, not_shown, letters }
}

// Spells A to Z, and then AA, AB and so on.
fn spelled(letter: Size) -> Text {
  last = "{Char(u8(65 + letter % 26))}"
  if letter < 26 { last } else { spelled(letter / 26 - 1) + last }
}

fn label(letters: [Size?], placement: Size) -> Text {
  spelled(letters[placement] else panic("a placement that's printed has a letter"))
}

// Writes "A", "A and B" or "A, B and C".
fn listed(take items: List<Text>) -> Text {
  last = items.pop() else return ""
  if items.is_empty() { last } else { items.join(", ") + " and " + last }
}

// Names the placements that have a letter, and counts the rest.
fn labels(letters: [Size?], placements: [Size]) -> Text {
  var all = placements.filter_map(at => letters[at]).sorted().map(letter => spelled(letter))
  if all.size < placements.size { all.push("{placements.size - all.size} not shown") }
  listed(all)
}

// A simulation can't show that anything is certain or impossible, so this never says 0% or 100%.
fn percent(chance: F64) -> Text {
  if chance < 0.01 { return "<1%" }
  if chance > nearly_certain { return ">99%" }
  "{(100.0 * chance).to_fixed(0)}%"
}

// This allows for the differences between companies, which don't all report 3538 cM for a parent.
fn is_well_outside(range: Range, shares: F64) -> Bool {
  likelihood.miss(F64(range.low), shares) > 1.0 or likelihood.miss(F64(range.high), shares) < -1.0
}

fn explains_all(given: Puzzle, standing: Standing) -> Bool {
  for index, tester in given.testers() {
    if is_well_outside(standing.fit.ranges[index], tester.shares) { return false }
  }

  true
}

fn counts_text(given: Puzzle, found: Analysis) -> Text {
  "Placements: {given.placements.size}. Rejected by birth years: {found.rejections.size}. "
    + "Groups: {found.standings.size}.\n"
}

fn rejections_text(given: Puzzle, shown: Outline) -> Text {
  var text = "Rejected by birth years\n"
  for rejection in shown.rejections {
    description = given.placements[rejection.placement].description
    text += "{label(shown.letters, rejection.placement)}  {description}\n"
    text += "   {rejection.reason}\n"
  }

  text
}

// Whether the row has the standing's rank and letter, and names just the placements that it ties
// with.
spec fn shows(row: [Text], letters: [Size?], standing: Standing) -> Bool {
  row.size == (if standing.tied_with.is_empty() { 4 } else { 5 })
    and row[0] == "{standing.rank}"
    and row[2] == label(letters, standing.group.first)
    and if row.size == 5 { row[4] == "tied with {labels(letters, standing.tied_with)}" }
}

fn ranking_row(given: Puzzle, letters: [Size?], standing: Standing) -> List<Text> {
  claim shows(result, letters, standing)

  var row: List<Text> = [
    "{standing.rank}",
    percent(standing.chance),
    label(letters, standing.group.first),
    given.placements[standing.group.first].description,
  ]

  if not standing.tied_with.is_empty() {
    row.push("tied with {labels(letters, standing.tied_with)}")
  }

  row
}

spec fn line_count(standings: [Standing]) -> Int {
  standings.sum(standing => 1 + standing.group.others.size)
}

fn ranking_text(given: Puzzle, shown: Outline) -> Text {
  // Below its heading, the table has a row for each standing, in order, and a line under that for
  // each of the group's other placements.
  claim before unicode.format_table(table, _) {
    table.size == 1 + line_count(shown.rows) and every at, standing in shown.rows {
      table.get(1 + line_count(shown.rows[..at])) is some(row)
        and shows(row, shown.letters, standing)
    }
  }

  claim any unicode.format_table returned laid_out { result.starts_with(laid_out) }

  has_ties = shown.rows.any(standing => not standing.tied_with.is_empty())
  var rows: List<List<Text>> = [["Rank", "Chance", "", "Placement"]]
  for standing in shown.rows {
    rows.push(ranking_row(given, shown.letters, standing))
    for other in standing.group.others {
      rows.push(["", "", "", "or {given.placements[other].description}"])
    }
  }

  var text = unicode.format_table(rows, [:right, :right])
  if not shown.not_shown.is_empty() {
    chance = percent(shown.not_shown.sum(standing => standing.chance))
    text += "Groups not shown: {shown.not_shown.size}, with {chance} between them.\n"
  }

  if has_ties {
    text += "The trials can't separate placements that are tied.\n"
  }

  if not shown.rows.any(standing => explains_all(given, standing)) {
    text += "No placement explains every amount, so the right one may not be listed.\n"
  }

  text
}

fn possible_children_text(given: Puzzle) -> Text {
  if not given.is_anywhere { return "" }
  var text = ""
  for person in proposals.possible_children(given) {
    text += "{person.name} shares enough to be {given.newcomer.name}'s child, "
      + "which only 'place as' can try.\n"
  }

  text
}

// Returns how many placements the leaders hold, and their letters.
fn count_and_labels(letters: [Size?], leading: [Group]) -> (Int, Text) {
  (leading.sum(group => group.size()), labels(letters, leading.map(group => group.first)))
}

fn advice_text(given: Puzzle, letters: [Size?], leading: [Group], advice: Advice) -> Text {
  (count, named) = count_and_labels(letters, leading)
  leaders = if count > leading.size { "the {count} placements in {named}" } else { named }
  match advice {
    :ask(id, accuracy) => "Test {given.people[id].name} next, to separate {leaders}.\n"
      + "That result would point to the right one {percent(accuracy)} of the time, "
      + "against {percent(1.0 / F64(count))} for a guess.\n"
    :nobody_to_ask =>
      "To see whose test would separate {leaders}, mark untested relatives as 'living'.\n"
    :nobody_would_help => "No living relative's test would clearly separate {leaders}.\n"
  }
}

fn next_test_text(given: Puzzle, letters: [Size?], next: NextTest) -> Text {
  match next {
    :far_ahead(placement) =>
      "{label(letters, placement)} is far ahead of the other placements, so no test is suggested.\n"
    :too_many(leading) => {
      (count, named) = count_and_labels(letters, leading)
      "The {count} placements in {named} are too many for one test to separate.\n"
    }
    :separate(leading, advice) => advice_text(given, letters, leading, advice)
  }
}

fn range_text(range: Range, shares: F64) -> Text {
  mark = if is_well_outside(range, shares) { " *" } else { "" }
  if range.low == range.high { return "{range.median}{mark}" }
  "{range.median} ({range.low}-{range.high}){mark}"
}

fn ranges_table(given: Puzzle, letters: [Size?], standings: [Standing]) -> Text {
  heading: List<Text> = ["Relative", "Shares"]
  var rows: List<List<Text>> = [
    heading + standings.map(standing => label(letters, standing.group.first)),
  ]
  for index, tester in given.testers() {
    known: List<Text> = [given.people[tester.id].name, "{tester.shares}"]
    rows.push(known + standings.map(each => range_text(each.fit.ranges[index], tester.shares)))
  }

  unicode.format_table(rows, [:left, :right])
}

fn ranges_text(given: Puzzle, shown: Outline) -> Text {
  tables =
    shown.rows.chunks(placements_per_table).map(part => ranges_table(given, shown.letters, part))
  var text = "Expected cM: the median, and the range of 99% of the trials\n" + tables.join("\n")
  if not shown.rows.all(standing => explains_all(given, standing)) {
    text += "* The shared amount is well outside this range.\n"
  }

  text
}

pub fn text_of(given: Puzzle, found: Analysis, seed: Int, trials: Int) -> Text {
  var title = "Where {given.newcomer.name} fits ({trials.with_commas()} trials, seed {seed})\n"
  left_out = given.people.filter(person => person.is_left_out).map(person => person.name)
  if not left_out.is_empty() { title += "Left out: {listed(left_out)}.\n" }
  if given.is_anywhere { title += counts_text(given, found) }

  shown = Outline(given, found)
  var sections: List<Text> = [title]
  if not shown.rejections.is_empty() { sections.push(rejections_text(given, shown)) }
  if found.standings.is_empty() {
    sections.push("No placement is left to rank.\n" + possible_children_text(given))
  } else {
    sections.push(ranking_text(given, shown) + possible_children_text(given))
    if found.next_test is some(next) { sections.push(next_test_text(given, shown.letters, next)) }
    sections.push(ranges_text(given, shown))
  }

  sections.join("\n")
}

expect [0, 25, 26, 701, 702].map(at => spelled(at)) == ["A", "Z", "AA", "ZZ", "AAA"]
expect labels([0, 1, 2], [2, 0, 1]) == "A, B and C" and labels([3], [0]) == "D"
expect labels([none, 2, 1, none], [0, 1, 2, 3]) == "B, C and 2 not shown"
expect labels([none], [0]) == "1 not shown"
expect percent(0.9901) == ">99%"
expect [0.0, 0.01, 0.456, 0.99, 1.0].map(x => percent(x)) == ["<1%", "1%", "46%", "99%", ">99%"]

test "an amount is marked only if it's well outside its range" {
  parent = Range { low: 3538, median: 3538, high: 3538 }
  expect [3400.0, 3450.0, 3600.0, 3700.0].map(cm => range_text(parent, cm))
    == ["3538 *", "3538", "3538", "3538 *"]
}
