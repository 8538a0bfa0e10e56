import ./helpers { puzzle_in }

// The last of the lines is the placement.
fn conflict_in(lines: Str, this_year: Year = 9999) -> Text? {
  given = puzzle_in("person Tester, shares 0; {lines}")
  expect tree_conflict(given.people, this_year) is none
  placement_conflict(given, given.placements[0].position, this_year)
}

test "each limit allows its last year, and not the next" {
  (parents, placement, allowed, refused) = each(
    ("woman A, born 1900", "child of A", 1912, 1911),
    ("man A, born 1900", "child of A", 1912, 1911),
    ("woman A, born 1900", "child of A", 1960, 1961),
    ("man A, born 1900", "child of A", 1990, 1991),
    ("person A, born 1900", "child of A", 1990, 1991),
    ("person A, born 1900; man B", "child of B and A", 1960, 1961),
    ("woman A, died 1930", "child of A", 1930, 1931),
    ("man A, died 1930", "child of A", 1931, 1932),
    ("woman A, born 1900-1905", "child of A", 1912, 1911),
    ("woman A, born 1900-1905", "child of A", 1965, 1966),
    ("woman A, born 1900", "great-grandchild of A", 1936, 1935),
    ("woman A, born 1800", "grandchild of A", 1950, 1951),
    ("woman A, born 1900; man B, child of A", "child of B", 1924, 1923),
    ("woman A; man B, born 1900, child of A", "child of A", 1948, 1949),
    ("woman A; man B, born 1900, child of A", "child of A", 1852, 1851),
    ("woman A, born 1900-1905", "as A", 1905, 1906),
    ("woman A; man B, born 1950, child of A", "as A", 1938, 1939),
  )

  expect conflict_in("{parents}; match M, born {allowed}; place {placement}") is none
  expect conflict_in("{parents}; match M, born {refused}; place {placement}") is not none
}

test "the reason names the facts that clash" {
  (lines, reason) = each(
    (
      "woman A, born 1980; match M, born 1985; place child of A",
      "a child of A would be born in 1992 or later, but M was born in 1985",
    ),
    (
      "woman A, born 1900; match M, born 1980-1989; place child of A",
      "a parent of M would be born in 1920 or later, but A was born in 1900",
    ),
    (
      "man A, died 1980; match M, born 1985; place child of A",
      "M was born in 1985, but A died in 1980",
    ),
    (
      "man A, born 1970; match M, born 1985; place grandchild of A",
      "a child of M's parent would be born in 1994 or later, but M was born in 1985",
    ),
    (
      "man A, born 1970; match M, born 1985; place as A",
      "M was born in 1985, but A was born in 1970",
    ),
    (
      "man A, born 9999; match M; place child of A",
      "a child of A would be born in 10011 or later, but it's only 9999",
    ),
  )

  expect conflict_in(lines) == reason
}

test "a birth can be in this year, and a range or a death can be after it" {
  (lines, allowed) = each<(Str, Year)>(
    ("man A; match M, born 2043; place child of A", 2043),
    ("man A; match M, born 2040-2050; place child of A", 2040),
    ("man A; match M, born 2040-2050; place as A", 2040),
    ("man A, born 2020-2060, died 2100; match M; place child of A", 2032),
    ("man A, born 2020; match M; place grandchild of A", 2044),
  )

  expect conflict_in(lines, allowed) is none
  expect conflict_in(lines, allowed - 1) is some(reason)
    and reason.ends_with(", but it's only {allowed - 1}")
}

test "this year is only the reason if no other fact sets the same limit" {
  (lines, because) = each(
    ("man A, born 2032; match M, born 2000-2044; place child of A", "it's only 2043"),
    ("man A, born 2032; match M, born 2000-2043; place child of A", "M was born in 2000-2043"),
    ("woman A, born 2032, died 2044; match M; place child of A", "it's only 2043"),
    ("woman A, born 2032, died 2043; match M; place child of A", "A died in 2043"),
    ("man A, born 2032, died 2043; match M; place child of A", "it's only 2043"),
    ("man A, born 2032, died 2042; match M; place child of A", "A died in 2042"),
    ("man A, died 2044; match M, born 2044; place as A", "it's only 2043"),
    ("man A, died 2043; match M, born 2044; place as A", "A died in 2043"),
  )

  expect conflict_in(lines, 2043) is some(reason) and reason.ends_with(", but {because}")
}

test "of facts that set the same limit, the reason is a birth, a death, and then a parent's" {
  parents = "woman A, born 1938, died 1949; man B, died 1948"
  (lines, because) = each(
    ("match M, born 1949; place child of A and B", "M was born in 1949"),
    ("match M; place child of A and B", "A died in 1949"),
    ("match M; place child of B and A", "B died in 1948"),
    ("man C, died 1949, child of B; match M, born 1950; place as C", "C died in 1949"),
  )

  expect conflict_in("{parents}; {lines}", 1949) is some(reason)
    and reason.ends_with(", but {because}")
}

test "the tree's own years can't be after this year, even those that aren't given" {
  (lines, reason) = each(
    ("man A, born 2044-2050", "A was born in 2044-2050, but it's only 2043"),
    (
      "man A, born 2032\nman B, child of A",
      "a child of A would be born in 2044 or later, but it's only 2043",
    ),
  )

  people = puzzle_in("{lines}, shares 0\nmatch M\nplace child of A").people
  expect tree_conflict(people, 2043) == reason
  expect tree_conflict(people, 2044) is none
}

test "a loop of generations can be impossible with no years at all" {
  line = "woman A; woman B, child of A; woman C, child of B; woman D, child of C; "
    + "woman E, child of D; man F, child of E; match M"
  expect conflict_in("{line}; place child of A and F") is not none
  expect conflict_in("{line}; place child of B and F") is none
}

// The match's father is in the tree with no birth year, so the model tries every year for him.
test "a placement is refused just when no year works for the person in between" (
  grandmother_born: u8,
  grandmother_lived: u8,
  father_died: u8,
  match_born: u8,
  years_passed: u8,
) {
  (born, died) = (1800 + Int(grandmother_born), 1800 + Int(grandmother_born) + grandmother_lived)
  (last, child) = (1850 + Int(father_died), 1850 + Int(match_born))
  given = puzzle_in(
    "woman G, born {born}, died {died}, shares 0\nman F, died {last}, child of G\n"
      + "match M, born {child}\nplace child of F"
  )

  works = List.filled_by(600, n => 1700 + n).any(father => {
    12 <= father - born <= 60
      and father <= min(died, last)
      and 12 <= child - father <= 90
      and child <= last + 1
  })

  for this_year in [Year(9999), Year(1850 + Int(years_passed))] {
    conflict = placement_conflict(given, given.placements[0].position, this_year)
    expect (conflict is none) == (works and child <= this_year)
  }
}

// The match's birth year is unknown, so only this year can rule a placement out.
test "a descendant is possible just when there's been time for each generation" (
  born: u8,
  greats: u8,
  years_passed: u8,
) {
  (ancestor, births) = (1800 + Int(born), 2 + Int(greats % 12))
  lines = "woman A, born {ancestor}; match M; place {"great-".repeat(births - 2)}grandchild of A"
  expect (conflict_in(lines, Year(ancestor + years_passed)) is none)
    == (years_passed >= 12 * births)
}
