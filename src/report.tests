import ./analysis { analyze }
import ./families { dated_tree, eves_family, one_group, this_year, two_uncles }
import ./fit { Fit }
import ./helpers { DrawnTree, puzzle_in, standing_of }
import ./likelihood { Estimate }
import ./standings { standings_of }

// The first placement is rejected, so that a letter isn't just a position among the standings.
test "a report has the one line just when it shows >99% with no tie, and otherwise has advice" (
  amount: u8,
  placements: [u8?; 3],
) {
  places = ["child of Dan", "child of Cora", "grandchild of Ada", "great-great-grandchild of Ada"]
  var text =
    eves_family.replace("880", "{(880 + 37 * Int(amount)) % 2000}") + "place child of Eve\n"
  text += "man Son, child of Dan{each("", ", living")}\n"
  for at, drawn in placements {
    if drawn is some(shift) { text += "place {places[(at + shift) % 4]}\n" }
  }

  given = puzzle_in(text)
  printed = text_of(given, analyze(given, 1, 1000, this_year), 1, 1000)
  parts = printed.split_text("\n\n").list()
  rows = parts[2].lines().filter(line => line.starts_with(" "))
  settled = rows.first_where(row => row.contains(">99%") and not row.contains("tied"))
  if rows.size < 2 {
    expect not printed.contains("test")
  } else if settled is some(row) {
    letter = row.words().list()[2]
    expect parts[3] == "{letter} is far ahead of the other placements, so no test is suggested."
    expect parts[4].starts_with("Expected cM")
  } else {
    expect parts[3].contains(" separate ") and not printed.contains("far ahead")
  }
}

// The placements skip letters, as they do when some are rejected.
test "the printed ranks and ties follow from the margins" (drawn: [(u8, u8); 5]) {
  (placements, letters) = ([Size(1), 2, 4, 25, 26], ["B", "C", "E", "Z", "AA"])
  margins = drawn.map(((low, width)) => (F64(low % 12), F64(low % 12 + width % 4)))
  fits = margins.map(((low, high)) => Fit {
    estimate: Estimate { low, log: low, high },
    ranges: [Range { low: 880, median: 880, high: 880 }],
    closest: [],
  })

  given = puzzle_in(eves_family + "place as Dan\n".repeat(27))
  standings = standings_of(placements.map(first => Group { first }), fits)
  found = Analysis { rejections: [], standings }
  rows = text_of(given, found, 1, 32).lines()[3..8].map(line => line.words().list())
  expect rows.map(row => row[0]).is_sorted()
  for own, (low, high) in margins {
    row = rows.first_where(words => words[2] == letters[own]) else panic("it has a row")
    expect row[0] == "{1 + margins.count(other => other.0 > high)}"

    named = row[5..].map(word => word.trim_suffix(","))
    for at, other in margins {
      expect named.has(letters[at]) == (at != own and other.0 <= high and low <= other.1)
    }
  }
}

test "the notes on `*` and on ties cover only the rows shown" {
  (shown_cm, hidden_cm) = each((880, 0), (0, 880))
  var standings = List.filled_by(4, at => standing_of(at, 1, 1 + at, [0.9, 0.09, 0.005, 0.005][at]))
  for at, edit standing in standings {
    cm = if at < 2 { shown_cm } else { hidden_cm }
    standing.fit.ranges = [Range { low: cm, median: cm, high: cm }]
  }

  (standings[2].tied_with, standings[3].tied_with) = ([3], [2])
  given = puzzle_in(eves_family + "place anywhere")
  printed = text_of(given, Analysis { rejections: [], standings }, 1, 32)
  expect printed.contains("\nGroups not shown: 2, with 1% between them.\n")
  expect printed.contains("No placement explains every amount") == (shown_cm == 0)
  expect printed.contains("well outside") == (shown_cm == 0) and not printed.contains("tied")
}

// Returns the cells of each line of the ranking, below its heading.
fn ranking_cells(printed: Str) -> List<List<Text>> {
  table = printed.split_text("\n\n").first_where(part => part.starts_with("Rank")) else return []
  table.lines().filter(line => line.starts_with(" ")).map(line => {
    line.split_text("  ").filter(cell => not cell.is_blank()).map(cell => "{cell.trim()}")
  })
}

fn letter_at(at: Int) -> Text {
  if at < 26 { "{Char(u8(65 + at))}" } else { letter_at(at / 26 - 1) + letter_at(at % 26) }
}

test "the short report accounts for every placement, group and tie" (drawn: DrawnTree, born: u8) {
  set_time_limit(120s)
  places = "place child of P0\nplace anywhere\nplace child of P4"
  given = puzzle_in(dated_tree(drawn, born) + places)
  names = given.placements.map(each => each.description)
  found = analyze(given, 1, 64, this_year)
  printed = text_of(given, found, 1, 64)
  grouped = found.standings.sum(each => 1 + each.group.others.size)
  expect printed.lines()[1]
    == "Placements: {names.size}. "
      + "Rejected by birth years: {names.size - grouped}. Groups: {found.standings.size}."

  rejected = found.rejections.map(each => each.placement).filter(at => at < 2)
  for at, placement in rejected {
    expect printed.contains("\n{letter_at(at)}  {names[placement]}\n")
  }

  (rows, hidden) = split_by_row(given, found.standings)
  letters = List.filled_by(rows.size, at => (letter_at(rejected.size + at), rows[at].group.first))
  var cells = ranking_cells(printed).reversed()
  for at, row in rows {
    var ties = letters.filter(((_, first)) => row.tied_with.has(first)).map(each => each.0)
    unseen = hidden.count(each => row.tied_with.has(each.group.first))
    if unseen > 0 { ties.push("{unseen} not shown") }

    own = cells.pop() else panic("each row is printed")
    expect own[0] == "{row.rank}" and own[2] == letters[at].0 and own[3] == names[row.group.first]
    expect own.get(4).map(cell => cell.replace(" and ", ", "))
      == if ties.is_empty() { none } else { "tied with {ties.join(", ")}" }
    for other in row.group.others { expect cells.pop() == ["or {names[other]}"] }
  }

  expect cells.is_empty()
  expect printed.contains("\nGroups not shown: {hidden.size}, with ") == not hidden.is_empty()
  expect printed.contains("are tied.") == rows.any(row => not row.tied_with.is_empty())
  expect printed.contains("well outside") == printed.contains(" *")
}

// Hal's result would show whether he's the father, and leave a guess between the other two.
test "a test's worth is for all of the leaders' placements, taken as equally likely" {
  given = puzzle_in(one_group.replace("man Hal,", "man Hal, living,"))
  printed = text_of(given, analyze(given, 1, 16_000, this_year), 1, 16_000)
  advice = printed.split_text("\n\n").list()[2].lines()
  expect advice[0] == "Test Hal next, to separate the 3 placements in A."
  expect advice[1].ends_with("% of the time, against 33% for a guess.")
  expect advice[1].words().list()[8].trim_suffix("%").to_int() is some(right) and 64 <= right <= 69
}

// Every placement is a row of its own here, and Son's test would show which uncle is the father.
test "past 300 leading placements, the report counts them, whoever is living" {
  set_time_limit(120s)
  text = two_uncles + "man Son, child of Dan{each("", ", living")}\n"
  given = puzzle_in(text + "place child of Dan\n".repeat(299))
  found = analyze(given, 1, 32, this_year)
  letters = List.filled_by(300, at => letter_at(at)).join(", ")
  expect text_of(given, found, 1, 32).split_text("\n\n").list()[2]
    == "The 301 placements in {letters} and KO are too many for one test to separate."
}
