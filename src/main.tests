// These tests run the real main on a simulated machine.
import time
import server/scenarios { CommandResult, move_clock, run_command }
import ./helpers { DrawnTree, file_of, tree_text }

const hales: [u8] = embed "../examples/hales.txt"

// test/run.sh expects the same report from the built program, which uses vector instructions.
const hales_report: [u8] = embed "../test/hales.out"

fn with_tool(scene: fn()) {
  scenarios.run(main, autostart: false, files: [("hales.txt", hales.utf8_lossy())], scene)
}

fn run_on(lines: Str, options: Str = "") -> CommandResult {
  run_command("- --trials 4000 {options}", input: file_of(lines))
}

test "prints the example's report" with scenarios {
  with_tool(() => {
    expect run_command("hales.txt --trials 4001")
      == CommandResult { stdout: hales_report.utf8_lossy() }
    expect run_command("hales.txt --trials 4001 --seed 2").stdout.lines()[1..]
      != hales_report.utf8_lossy().lines()[1..]
  })
}

test "shows a tie, and says when nothing fits" with scenarios {
  with_tool(() => {
    output = run_on("man A, shares 90; match M; place child of A; place child of A").stdout
    expect output.contains(
      "   1     50%  A  child of A  tied with B\n   1     50%  B  child of A  tied with A\n"
    )
    expect output.contains("The trials can't separate placements that are tied.\n")
    expect output.contains("No placement explains every amount")
  })
}

test "says why there's nobody to test" with scenarios {
  with_tool(() => {
    lines = "man A, shares 3500; match M; place child of A; place child of A; place child of A"
    expect run_on(lines).stdout.contains(
      "\nTo see whose test would separate A, B and C, mark untested relatives as 'living'.\n"
    )
    expect run_on("{lines}; man B, living").stdout
      .contains("\nNo living relative's test would clearly separate A, B and C.\n")
  })
}

const cousin_or_distant = "woman Ada; man Bert; woman Cora, child of Ada and Bert; "
  + "man Dan, child of Ada and Bert, living; woman Eve, child of Cora, shares 880; match Robin; "
  + "place child of Dan; place great-great-grandchild of Ada"

test "no test is suggested when one placement is far ahead" with scenarios {
  with_tool(() => {
    expect run_on(cousin_or_distant).stdout == """
      Where Robin fits (4,000 trials, seed 1)

      Rank  Chance     Placement
         1    >99%  A  child of Dan
         2     <1%  B  great-great-grandchild of Ada

      A is far ahead of the other placements, so no test is suggested.

      Expected cM: the median, and the range of 99% of the trials
      Relative  Shares  A               B
      Eve          880  849 (519-1254)  96 (0-285) *
      * The shared amount is well outside this range.

      """
  })
}

test "a test is still suggested when the placement with >99% is tied" with scenarios {
  with_tool(() => {
    lines = cousin_or_distant.replace("880", "1700").replace("great-", "")
    expect run_on(lines).stdout == """
      Where Robin fits (4,000 trials, seed 1)

      Rank  Chance     Placement
         1    >99%  A  child of Dan       tied with B
         1     <1%  B  grandchild of Ada  tied with A
      The trials can't separate placements that are tied.
      No placement explains every amount, so the right one may not be listed.

      Test Dan next, to separate A and B.
      That result would point to the right one >99% of the time, against 50% for a guess.

      Expected cM: the median, and the range of 99% of the trials
      Relative  Shares  A                 B
      Eve         1700  849 (519-1254) *  419 (141-769) *
      * The shared amount is well outside this range.

      """
  })
}

test "a group's other placements are under its first" with scenarios {
  with_tool(() => {
    output = run_on("man Dan, shares 1750; man Gus, child of Dan; match M; place anywhere").stdout
    expect output.contains("  grandchild of Dan\n                 or child of Gus\n")
  })
}

test "says when every placement is rejected" with scenarios {
  with_tool(() => {
    expect run_on("man A, born 2000, shares 90; match M, born 1990; place child of A")
      == CommandResult {
        stdout: "Where M fits (4,000 trials, seed 1)\n\nRejected by birth years\nA  child of A\n"
          + "   a child of A would be born in 2012 or later, but M was born in 1990\n\n"
          + "No placement is left to rank.\n",
      }
  })
}

test "rejected proposals are only counted, and there may be no proposals" with scenarios {
  with_tool(() => {
    for (shares, count) in [(900, 4), (0, 0)] {
      lines = "woman Ada, born 1975, shares {shares}; match Robin, born 1982; place anywhere"
      expect run_on(lines) == CommandResult {
        stdout: "Where Robin fits (4,000 trials, seed 1)\n"
          + "Placements: {count}. Rejected by birth years: {count}. Groups: 0.\n\n"
          + "No placement is left to rank.\n",
      }
    }
  })
}

const young_father = "woman Ada, born 1990; man Bo, born 2020, child of Ada, shares 1700; "
  + "match Robin; place child of Ada; place grandchild of Bo"

// The simulated clock starts in 2027.
test "a match who isn't born yet is rejected" with scenarios {
  with_tool(() => {
    expect run_on(young_father).stdout.contains(
      "Rejected by birth years\nB  grandchild of Bo\n"
        + "   a child of Bo would be born in 2032 or later, but it's only 2027\n"
    )
  })
}

test "this year is the clock's in UTC, unless --year sets it" with scenarios {
  with_tool(() => {
    (early, late) = (run_on(young_father, "--year 2043"), run_on(young_father, "--year 2044"))
    expect early.stdout.contains("would be born in 2044 or later, but it's only 2043\n")
    expect late.exit_code == 0 and not late.stdout.contains("Rejected")

    new_year = time.Date { year: 2044, month: 1, day: 1 }.start_of_day()
    move_clock(new_year - Clock.now() - 1m)
    expect run_on(young_father) == early and run_on(young_father, "--year 2044") == late
    move_clock(1m)
    expect run_on(young_father) == late and run_on(young_father, "--year 2043") == early
  })
}

test "--year takes 1 to 9999, and anything else is a bad option" with scenarios {
  with_tool(() => {
    lines = "man A, shares 0; man B; match M; place as B"
    for year in ["1", "9999"] { expect run_on(lines, "--year {year}").exit_code == 0 }
    for year in ["0", "10000", "-1", "2043.5", "next", "''", ""] {
      refused = run_on(lines, "--year {year}")
      expect refused.exit_code == 2 and refused.stdout == "" and refused.stderr.contains("--year")
    }
  })
}

test "someone in the tree who isn't born yet is a mistake in the file" with scenarios {
  with_tool(() => {
    lines =
      "woman Ada, born 9150; man Bo, child of Ada, shares 1700; match Robin; place child of Ada"
    expect run_on(lines) == CommandResult {
      exit_code: 1,
      stderr: "cousin: the tree's own years are impossible: Ada was born in 9150, but it's only 2027\n",
    }
  })
}

test "a mistake in the file exits with 1" with scenarios {
  with_tool(() => {
    expect run_on("man A; man A")
      == CommandResult { exit_code: 1, stderr: "cousin: line 2: A is listed twice\n" }
    expect run_on("man A, born 2000, died 1990, shares 0; match M; place child of A")
      == CommandResult {
        exit_code: 1,
        stderr: "cousin: the tree's own years are impossible: A was born in 2000, but A died in 1990\n",
      }
  })

  expect answer([0xff], [], 1, 32, 2027) fails Mistake {
    line: none,
    message: "the file isn't UTF-8 text",
  }
}

test "two men can't be a child's parents" with scenarios {
  with_tool(() => {
    lines = "man Abe, shares 900; man Ben; woman Ann, child of Abe and Ben; match Robin; "
      + "place child of Abe"
    expect run_on(lines) == CommandResult {
      exit_code: 1,
      stderr: "cousin: line 3: a child's DNA comes from one woman and one man\n",
    }
  })
}

test "a '#' in a name is refused, and doesn't lose the amount after it" with scenarios {
  with_tool(() => {
    refused = run_on(hales.utf8_lossy().replace("man Max,", "man Max #2,"))
    expect refused.exit_code == 1 and refused.stdout == "" and refused.stderr.contains("line 17: ")
  })
}

test "a missing comma before a capital is refused" with scenarios {
  with_tool(() => {
    for (file, line) in [
      (hales.utf8_lossy().replace("match Robin, born", "match Robin Born"), 19),
      ("man Abe, shares 900; man Cy Shares 200, child of Abe; match M; place child of Abe", 2),
    ] {
      refused = run_on(file)
      expect refused.exit_code == 1 and refused.stdout == ""
      expect refused.stderr.contains("line {line}: ") and refused.stderr.contains("comma")
    }
  })
}

// A is this many births from Eve, and fits far better than B, who is unrelated to her. But few of
// A's trials share anything with her.
fn distant_descendant(births: Size) -> Text {
  "woman Eve, shares 40\nwoman Fay, shares 8\nmatch Robin\n"
    + "place {"great-".repeat(births - 2)}grandchild of Eve\n"
    + "place {"great-".repeat(6)}grandchild of Fay\n"
}

test "fewer than 4,000 trials are a bad option, and the message has the limits" with scenarios {
  with_tool(() => {
    for trials in [500, 3999, 31, 0, (1 << 32) + 1] {
      refused = run_command("- --trials {trials}", input: distant_descendant(18))
      expect refused.exit_code == 2 and refused.stdout == ""
      expect refused.stderr.contains("has to be from 4000 to 4294967296")
    }

    accepted = run_command("- --trials 4000", input: distant_descendant(18))
    expect accepted.stdout.contains("\n   1    >99%  A  great-")
  })
}

// From about 19 births away, even 4,000 trials can miss a placement.
test "no accepted number of trials ranks a placement up to 17 births away below a worse one" (
  nearer: u8,
  seed: u16,
) with scenarios {
  set_time_limit(120s)
  with_tool(() => {
    tree = distant_descendant(17 - Int(nearer % 8))
    for trials in [32, 100, 500, 4000] {
      ran = run_command("- --trials {trials} --seed {seed}", input: tree)
      if trials < 4000 and ran.exit_code == 2 { continue }
      rows = ran.stdout.lines()[3..5].map(line => line.words().list())
      expect rows.any(row => row[0] == "1" and row[2] == "A")
    }
  })
}

test "a missing file or a bad option exits with 2" with scenarios {
  with_tool(() => {
    expect run_command("x")
      == CommandResult { exit_code: 2, stderr: "cousin: \"x\": no such file or folder\n" }
    expect run_command("hales.txt --trials 31").exit_code == 2
    expect run_command("hales.txt --trials 4294967297").exit_code == 2
  })
}

const abes = "man Abe; man Ben, child of Abe, shares 840; woman Cat, child of Abe; "
  + "woman Flo, child of Cat, shares 0; man Eli, child of Cat, shares 420; "
  + "woman Dot Ross, child of Abe, shares 905; match Robin; place grandchild of Abe"

test "the line under the title names those left out, in the file's order" with scenarios {
  with_tool(() => {
    for (options, line) in [
      ("--without Eli", "Left out: Eli."),
      ("--without Eli --without Flo --without Eli", "Left out: Flo and Eli."),
      ("--without 'Dot Ross' --without Flo --without Eli", "Left out: Flo, Eli and Dot Ross."),
    ] {
      expect run_on(abes, options).stdout.lines()[1..3] == [line, ""]
    }

    lines = run_on("{abes}; place anywhere", "--without Eli").stdout.lines().map(line => "{line}")
    expect lines[1] == "Left out: Eli." and lines[2].starts_with("Placements: ")
  })
}

test "a name with no amount, or leaving out every amount, is a bad option" with scenarios {
  with_tool(() => {
    for (options, message) in [
      ("--without Ben --without Zed", ": nobody in the tree named 'Zed' has a 'shares' amount"),
      (
        "--without Robin --without Cat",
        ": nobody in the tree named 'Cat' or 'Robin' has a 'shares' amount",
      ),
      (
        "--without Ben --without Flo --without Eli --without 'Dot Ross'",
        " can't leave out every amount",
      ),
    ] {
      expect run_on(abes, options)
        == CommandResult { exit_code: 2, stderr: "cousin: --without{message}\n" }
    }
  })
}

test "the file is checked as it's written, before --without is" with scenarios {
  with_tool(() => {
    for lines in [
      "{abes}; man Cy, child of Abe, shares lots",
      abes.replace("840", "4001"),
      "{abes}; place as Ben",
      "{abes}; man Cy, born 2000, died 1990",
      "man Ben; match Robin; place child of Ben",
    ] {
      plain = run_on(lines)
      expect plain.exit_code == 1
      expect run_on(lines, "--without Ben") == plain and run_on(lines, "--without Zed") == plain
    }
  })
}

test "the help describes --without" with scenarios {
  with_tool(() => {
    expect run_command("--help").stdout.contains("--without NAME  leave out this person's amount")
  })
}

// Returns a file with dates. The doubted people have these details in place of any amount, and
// everyone else is living. P4 has an amount, and is never doubted.
fn file_with(drawn: DrawnTree, born: u8, doubted: [Text], details: Str) -> Text {
  var text = "match M, born {1900 + Int(born % 128)}\n"
  for id, line in tree_text(drawn).lines()[1..] {
    text += if doubted.has("P{id}") {
      line.cut_text(", shares").0 + details
    } else {
      line + ", living"
    }

    text += if id == 4 { ", born 1900\n" } else { "\n" }
  }

  text + "place child of P0\nplace grandchild of P4\nplace child of P8\n"
}

// With far fewer trials, no test would beat a guess.
fn report_for(file: Str, without: [Text]) -> Text { answer(file, without, 1, 500, 2027) }

test "a report is that of the file with the amounts deleted, whatever they were" (
  drawn: DrawnTree,
  born: u8,
  picks: (u8, u8),
  amount: u16,
  is_anywhere: Bool,
) {
  set_time_limit(120s)
  doubted = [picks.0, picks.1].map(pick => "P{[0, 1, 2, 3, 5, 6, 7, 8][pick % 8]}")
  places = if is_anywhere { "place anywhere" } else { "" }
  with_amount = file_with(drawn, born, doubted, ", living, shares {1 + amount % 4000}") + places
  with_zero = file_with(drawn, born, doubted, ", living, shares 0") + places
  untested = file_with(drawn, born, doubted, ", living") + places
  unmarked = file_with(drawn, born, doubted, "") + places
  doubtful = report_for(with_amount, doubted)
  expect doubtful == report_for(with_zero, doubted.reversed())

  // The one difference is that nobody who has tested is suggested.
  var expected = report_for(untested, [])
  if doubted.any(name => expected.contains("Test {name} ")) { expected = report_for(unmarked, []) }

  names = Set.of(doubted).keys().sorted().join(" and ")
  expect doubtful == expected.replace("seed 1)\n", "seed 1)\nLeft out: {names}.\n")
}

// The years that someone may have been born in, if their line gives any.
type DrawnYears = (u8, u8)?

fn years_from(start: Int, drawn: DrawnYears) -> List<Int> {
  (first, more) = drawn else return []
  List.filled_by(1 + more % 3, at => start + first % 4 + at)
}

fn born_text(years: [Int]) -> Text {
  if years is [first, ..] { ", born {first}-{first + years.size - 1}" } else { "" }
}

// Each relative has a drawn amount, years and parents, and may be left out. Zed never is.
test "'place anywhere' names each relative whose parent the match could be, unless that's tried" (
  relatives: [(u8, DrawnYears, u8, Bool); 3],
  born: DrawnYears,
  placed: u8,
) {
  own_years = years_from(1950, born)
  place = ["child of Mum", "as Mum", "as Dad", "as Gran"][placed % 4]
  var file = "match M{born_text(own_years)}\nwoman Gran\nwoman Mum, child of Gran\nman Dad\n"
    + "man Zed, born 2027, shares 9\nplace {place}\n"
  var without = List<Text>(), notes = ""
  for at, (amount, drawn, family, is_left_out) in relatives {
    (name, years) = ("R{3 - at}", years_from(1961, drawn))
    shares = [3300.0, 3299.9, 3538.0, 4000.0][amount % 4]
    parents = ["", "Mum", "Mum and Dad", "Dad and Mum"][family % 4]
    file += "person {name}{born_text(years)}, shares {shares}"
    file += if parents.is_empty() { "\n" } else { ", child of {parents}\n" }
    if is_left_out { without.push(name) }

    is_tried = parents.words().any(parent => place == "as {parent}")
    is_too_young = not years.is_empty()
      and not own_years.is_empty()
      and years.all(year => own_years.all(own => year - own < 12))
    if shares >= 3300.0 and not is_left_out and not is_tried and not is_too_young {
      notes += "\n{name} shares enough to be M's child, which only 'place as' can try."
    }
  }

  printed = answer(file + "place anywhere", without, 1, 32, 2027)
  ranks = printed.split_text("\n\n")
    .first_where(part => part.starts_with("Rank") or part.starts_with("No placement is left"))
  expect ranks is some(part) and part.trim_end().ends_with(notes)
  expect printed.count("shares enough") == notes.count("shares enough")
  expect not answer(file, without, 1, 32, 2027).contains("shares enough")
}
