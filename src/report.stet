// Turns an analysis into the text that the command prints.
import unicode
import ./analysis { Analysis, NextTest, Standing, nearly_certain }
import ./histogram { Range }
import ./likelihood
import ./next_test { Advice }
import ./puzzle { Puzzle }

const placements_per_table = 4

// Names placements A to Z, and then AA, AB and so on.
fn label(placement: Size) -> Text {
  letter = "{Char(u8(65 + placement % 26))}"
  if placement < 26 { letter } else { label(placement / 26 - 1) + letter }
}

fn labels(placements: [Size]) -> Text {
  var all = placements.sorted().map(placement => label(placement))
  last = all.pop() else return ""
  if all.is_empty() { last } else { all.join(", ") + " and " + last }
}

// A simulation can't show that anything is certain or impossible, so this never says 0% or 100%.
fn percent(chance: F64) -> Text {
  if chance < 0.01 { return "<1%" }
  if chance > nearly_certain { return ">99%" }
  "{(100.0 * chance).to_fixed(0)}%"
}

// This allows for the differences between companies, which don't all report 3538 cM for a parent.
fn is_well_outside(range: Range, shares: F64) -> Bool {
  likelihood.miss(F64(range.low), shares) > 1.0 or likelihood.miss(F64(range.high), shares) < -1.0
}

fn explains_all(given: Puzzle, standing: Standing) -> Bool {
  for index, tester in given.testers() {
    if is_well_outside(standing.fit.ranges[index], tester.shares) { return false }
  }

  true
}

fn rejections_text(given: Puzzle, found: Analysis) -> Text {
  var text = "Rejected by birth years\n"
  for rejection in found.rejections {
    text += "{label(rejection.placement)}  {given.placements[rejection.placement].description}\n"
    text += "   {rejection.reason}\n"
  }

  text
}

// Whether the row has the standing's rank and letter, and names just the placements that it ties
// with.
spec fn shows(row: [Text], standing: Standing) -> Bool {
  row.size == (if standing.tied_with.is_empty() { 4 } else { 5 })
    and row[0] == "{standing.rank}"
    and row[2] == label(standing.group.first)
    and if row.size == 5 { row[4] == "tied with {labels(standing.tied_with)}" }
}

fn ranking_row(given: Puzzle, standing: Standing) -> List<Text> {
  claim shows(result, standing)

  var row: List<Text> = [
    "{standing.rank}",
    percent(standing.chance),
    label(standing.group.first),
    given.placements[standing.group.first].description,
  ]

  if not standing.tied_with.is_empty() { row.push("tied with {labels(standing.tied_with)}") }
  row
}

spec fn line_count(standings: [Standing]) -> Int {
  standings.sum(standing => 1 + standing.group.others.size)
}

fn ranking_text(given: Puzzle, found: Analysis) -> Text {
  // Below its heading, the table has a row for each standing, in order, and a line under that for
  // each of the group's other placements.
  claim before unicode.format_table(table, _) {
    table.size == 1 + line_count(found.standings) and every at, standing in found.standings {
      table.get(1 + line_count(found.standings[..at])) is some(row) and shows(row, standing)
    }
  }

  claim any unicode.format_table returned laid_out { result.starts_with(laid_out) }

  has_ties = found.standings.any(standing => not standing.tied_with.is_empty())
  var rows: List<List<Text>> = [["Rank", "Chance", "", "Placement"]]
  for standing in found.standings {
    rows.push(ranking_row(given, standing))
    for other in standing.group.others {
      rows.push(["", "", "", "or {given.placements[other].description}"])
    }
  }

  var text = unicode.format_table(rows, [:right, :right])
  if has_ties {
    text += "The trials can't separate placements that are tied.\n"
  }

  if not found.standings.any(standing => explains_all(given, standing)) {
    text += "No placement explains every amount, so the right one may not be listed.\n"
  }

  text
}

fn advice_text(given: Puzzle, leading: [Size], advice: Advice) -> Text {
  leaders = labels(leading)
  match advice {
    :ask(id, accuracy) => "Test {given.people[id].name} next, to separate {leaders}.\n"
      + "That result would point to the right one {percent(accuracy)} of the time, "
      + "against {percent(1.0 / F64(leading.size))} for a guess.\n"
    :nobody_to_ask =>
      "To see whose test would separate {leaders}, mark untested relatives as 'living'.\n"
    :nobody_would_help => "No living relative's test would clearly separate {leaders}.\n"
  }
}

fn next_test_text(given: Puzzle, next: NextTest) -> Text {
  match next {
    :far_ahead(placement) =>
      "{label(placement)} is far ahead of the other placements, so no test is suggested.\n"
    :separate(leading, advice) => advice_text(given, leading, advice)
  }
}

fn range_text(range: Range, shares: F64) -> Text {
  mark = if is_well_outside(range, shares) { " *" } else { "" }
  if range.low == range.high { return "{range.median}{mark}" }
  "{range.median} ({range.low}-{range.high}){mark}"
}

fn ranges_table(given: Puzzle, standings: [Standing]) -> Text {
  heading: List<Text> = ["Relative", "Shares"]
  var rows: List<List<Text>> = [heading + standings.map(standing => label(standing.group.first))]
  for index, tester in given.testers() {
    known: List<Text> = [given.people[tester.id].name, "{tester.shares}"]
    rows.push(known + standings.map(each => range_text(each.fit.ranges[index], tester.shares)))
  }

  unicode.format_table(rows, [:left, :right])
}

fn ranges_text(given: Puzzle, found: Analysis) -> Text {
  tables = found.standings.chunks(placements_per_table).map(part => ranges_table(given, part))
  var text = "Expected cM: the median, and the range of 99% of the trials\n" + tables.join("\n")
  if not found.standings.all(standing => explains_all(given, standing)) {
    text += "* The shared amount is well outside this range.\n"
  }

  text
}

pub fn text_of(given: Puzzle, found: Analysis, seed: Int, trials: Int) -> Text {
  var sections: List<Text> = [
    "Where {given.newcomer.name} fits ({trials.with_commas()} trials, seed {seed})\n",
  ]

  if not found.rejections.is_empty() { sections.push(rejections_text(given, found)) }
  if found.standings.is_empty() {
    sections.push("No placement is left to rank.\n")
  } else {
    sections.push(ranking_text(given, found))
    if found.next_test is some(next) { sections.push(next_test_text(given, next)) }
    sections.push(ranges_text(given, found))
  }

  sections.join("\n")
}

expect [0, 25, 26, 701, 702].map(at => label(at)) == ["A", "Z", "AA", "ZZ", "AAA"]
expect labels([2, 0, 1]) == "A, B and C" and labels([3]) == "D"
expect percent(0.9901) == ">99%"
expect [0.0, 0.01, 0.456, 0.99, 1.0].map(x => percent(x)) == ["<1%", "1%", "46%", "99%", ">99%"]

test "an amount is marked only if it's well outside its range" {
  parent = Range { low: 3538, median: 3538, high: 3538 }
  expect [3400.0, 3450.0, 3600.0, 3700.0].map(cm => range_text(parent, cm))
    == ["3538 *", "3538", "3538", "3538 *"]
}
