const sample = """
  # The Hales
  woman Ada Hale, born 1900, died 1980
  man   Bert,born 1890-1899
  person Cory, child of Ada Hale and Bert, shares 212.5 cM  # from the match list
  woman Dot, child of Ada Hale, living

  match Robin, born 1985
  place child of Cory
  place great-great-grandchild of Ada Hale and Bert
  place as Dot
  """

fn years(earliest: Year, latest: Year) -> Span { Span { earliest, latest } }

test "reads every kind of line" {
  text = each(sample, "\u{feff}" + sample.replace("\n", "\r\n"))
  expect puzzle_from(text) == Puzzle {
    people: [
      Person { name: "Ada Hale", sex: Sex.woman, born: years(1900, 1900), died: 1980 },
      Person { name: "Bert", sex: Sex.man, born: years(1890, 1899) },
      Person { name: "Cory", parents: [0, 1], shares: 212.5 },
      Person { name: "Dot", sex: Sex.woman, parents: [0, none], is_living: true },
    ],
    newcomer: Person { name: "Robin", born: years(1985, 1985) },
    placements: [
      Placement { description: "child of Cory", position: :below([2, none], 0) },
      Placement {
        description: "great-great-grandchild of Ada Hale and Bert",
        position: :below([0, 1], 3),
      },
      Placement { description: "as Dot", position: :same_as(3) },
    ],
  }
}

test "a mistake is reported with its line" {
  (line, message) = each(
    ("aunt Eve", "a line has to begin with woman, man, person, match or place"),
    ("woman , born 1900", "a name is missing"),
    ("woman Eve and Fay", "a name can't have the word 'and' in it"),
    ("woman Eve born 1950", "the name 'Eve born 1950' has 'born' in it, so a comma may be missing"),
    ("woman E\u{1b}ve", "there's a control character"),
    ("woman Dot", "Dot is listed twice"),
    ("woman Eve, born 19x0", "'19x0' isn't a year"),
    ("woman Eve, died 10000", "'10000' isn't a year"),
    ("woman Eve, born 1950-1940", "the years '1950-1940' are in the wrong order"),
    ("woman Eve, born 1950, born 1951", "'born' is given twice"),
    ("woman Eve, died 1950, living", "Eve is living, but died"),
    ("woman Eve, living abroad", "can't understand 'living abroad'"),
    ("woman Eve, shares -1", "'-1' isn't an amount from 0 to 4000 cM"),
    ("woman Eve, shares 4001", "'4001' isn't an amount from 0 to 4000 cM"),
    ("woman Eve, shares nan", "'nan' isn't an amount from 0 to 4000 cM"),
    ("woman Eve, shares 1,750", "'750' isn't a detail that this line can have"),
    ("woman Eve, child of Eve", "nobody named 'Eve' is listed above this line"),
    ("woman Eve, child of Cory and Cory", "Cory can't be both parents"),
    ("woman Eve, child of Dot and Ada Hale", "a child's DNA comes from one woman and one man"),
    ("match Sam", "there can only be one match"),
    ("place as Cory", "Cory has tested, and so isn't the match"),
    (
      "place great-child of Dot",
      "expected 'child of', 'grandchild of', 'great-grandchild of' or 'as' after 'place'",
    ),
  )

  expect puzzle_from("{sample}\n{line}") fails Mistake { line: some(11), message: said }
    and said == message
}

test "the match's line can only have 'born'" {
  detail = each("died 1990", "child of A", "shares 9", "living")
  expect puzzle_from("man A\nmatch M, born 1950, {detail}") fails Mistake { line: some(2), message }
    and message == "'{detail}' isn't a detail that this line can have"
}

test "a second 'place anywhere' is a mistake" {
  expect puzzle_from(
    "woman Ada, shares 900\nmatch Robin\nplace anywhere\nplace anywhere"
  ) fails Mistake { line: some(4), message: "'place anywhere' is given twice" }
}

test "a detail without its comma isn't taken for a part of the name" {
  lines = each(
    "man A, born 1990, shares 3500\nmatch Robin born 1982",
    "man A, shares 3500\nwoman Eve shares 880, child of A\nmatch Robin",
    "man A\nwoman Eve child of A, shares 880\nmatch Robin",
  )

  expect puzzle_from(lines + "\nplace child of A") fails Mistake { line: some(2), .. }
}

// Each bit of `capitals` says whether one of the first eight letters is a capital.
fn with_capitals(detail: Str, capitals: u8) -> Text {
  var typed = ""
  for at, c in detail.char_list() {
    typed.push_char(if at < 8 and ((capitals >> at) & 1) == 1 { unicode.upper_char(c) } else { c })
  }

  typed
}

// The details are put in a drawn order, and each gets a comma or a slip in place of one. They get
// drawn capitals too, except for `living`, since "Living Hale" is a name.
test "a line is refused, or else all of its details are read" (
  drawn: [(u8, u8, u8)?; 4],
  is_living: Bool,
) {
  details = [
    "born 1950",
    "child of Dot",
    "shares 40",
    if is_living { "living" } else { "died 2001" },
  ]
  slips = [", ", " ", "; ", ";", ". ", " - ", " (", "\t", "\u{a0}", "\u{ff0c}"]
  var typed = "{sample}\nman Al", meant = copy typed
  for at in List.filled_by(4, at => at).sorted_by(at => drawn[at]?.0 else 0) {
    (_, slip, capitals) = drawn[at] else continue
    typed += slips[slip % slips.size]
    typed += with_capitals(details[at], if details[at] == "living" { 0 } else { capitals })
    meant += ", {details[at]}"
  }

  wanted = puzzle_from(meant)
  expect (puzzle_from(typed) catch _ { wanted }) == wanted
}

test "a name is refused if it has 'child of', or a word for a number before a digit" (
  capitals: u8,
) {
  (word, rest) = each(
    ("child of", ""),
    ("child-of", " Dot"),
    ("born", "1950"),
    ("born", " about 1950"),
    ("born", " \u{ff11}\u{ff19}"),
    ("died", ": 2001)"),
    ("shares", " 40 cM"),
  )

  line = "{each("man Al 2 ", "person ", "match Al (")}{with_capitals(word, capitals)}{rest}"
  expect puzzle_from(line) fails Mistake { line: some(1), message }
    and message.ends_with("so a comma may be missing")
}

test "a name can resemble a detail, or contain one that the line gives" {
  (name, details) = each(
    ("Max Born", ""),
    ("Living Osborn", ""),
    ("Dot's child", ""),
    ("Living Hale 2", ""),
    ("2nd Max Born", ""),
    ("Osborn 2", ""),
    ("Bornholm 2", ""),
    ("Robin Shares", ""),
    ("Grandchild Of Dot", ""),
    ("Max Born", ", died 1970"),
    ("John Born 1850", ", born 1850"),
    ("Second Child of Dot", ", child of Dot"),
    ("John (born 1850)", ", born 1850"),
    ("Unknown child of Dot", ", child of Dot"),
  )

  expect puzzle_from("{sample}\nman {name}{details}").people[4].name == name
}

// Returns the puzzle, or else the line of the mistake.
fn outcome_of(lines: [Text]) -> (Puzzle?, Int?) {
  (puzzle_from(lines.join("\r\n")) catch e { return (none, e.line) }, none)
}

test "wherever a '#' is typed, it starts a comment just by the rule, or its line is refused" {
  lines = "{sample}\n \t place anywhere".lines().map(line => "{line}")
  (mark, has_blank) = each(
    ("#", false),
    ("#2", false),
    ("#,", false),
    ("## ", false),
    ("#\u{e9}", false),
    ("# ", true),
    ("#\t#2", true),
    ("#\u{a0}", true),
  )

  for index, line in lines {
    for at in 0..=line.size {
      (before, after) = (line[..at], line[at..])
      if before.ends_with("#") { continue }  // That would spoil a comment that's already there.

      var typed = copy lines, meant = copy lines
      (typed[index], meant[index]) = ("{before}{mark}{after}", "{before}")
      is_comment = before.is_blank()
        or before.contains("#")
        or has_blank
        or (mark == "#" and (after.is_empty() or after.starts_with(" ")))
      expect outcome_of(typed) == if is_comment { outcome_of(meant) } else { (none, index + 1) }
    }
  }
}

test "a puzzle needs a match, a placement and an amount" {
  expect puzzle_from("") fails Mistake { line: none, message: "there's no 'match' line" }
  expect puzzle_from("match R") fails Mistake { line: none, message: "there's no 'place' line" }
  expect puzzle_from("match R\nman A\nplace child of A") fails Mistake {
    line: none,
    message: "nobody has a 'shares' amount",
  }
}

test "damaged text is read or refused, and never panics" (position: u16, byte: u8?) {
  var bytes = copy sample.bytes
  at = Int(position) % bytes.size
  if byte is some(new) { bytes[at] = new } else { bytes.truncate(at) }
  _ = puzzle_from(bytes.utf8_lossy()) catch _ {}
}
