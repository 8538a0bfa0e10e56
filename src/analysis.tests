import ./families { dated_tree, eves_family, this_year }
import ./helpers { DrawnTree, puzzle_in }
import ./plain

// Returns each placement and its rank, by rank and then in the puzzle's order.
fn ranking(text: Str, seed: Int = 1, trials: TrialCount = 16_000) -> List<(Int, Int)> {
  standings = analyze(puzzle_in(text), seed, trials, this_year).standings
  standings.map(each => (Int(each.group.first), each.rank)).sorted_by(((at, rank)) => (rank, at))
}

test "880 cM is a first cousin, and then a half first cousin, and never a half sibling" {
  places = "place child of Cora\nplace grandchild of Ada\nplace child of Dan"
  expect ranking(eves_family + places) == [(2, 1), (1, 2), (0, 3)]
}

// No trial of the half sibling comes near 880 cM, so its piles of trials scatter widely.
test "a hopeless placement doesn't tie with the leader, even after few trials" {
  places = "place child of Cora\nplace grandchild of Ada\nplace child of Dan"
  expect ranking(eves_family + places, 1, 1000) == [(2, 1), (0, 2), (1, 2)]
}

test "the best fit is still rejected if its years are impossible" {
  given = puzzle_in(eves_family + "place grandchild of Eve\nplace child of Cora")
  analysis = analyze(given, 1, 100, this_year)
  expect analysis.rejections.map(each => each.placement) == [0]
  expect analysis.standings.map(each => (each.group.first, each.rank, each.chance)) == [(1, 1, 1.0)]
}

test "a tie names placements by their position in the file, counting rejected ones" {
  given = puzzle_in(eves_family + "place child of Eve\nplace child of Dan\nplace child of Dan")
  ties = analyze(given, 1, 100, this_year).standings.map(each => (each.group.first, each.tied_with))
  expect ties.sorted() == [(1, [2]), (2, [1])]
}

test "every placement may be rejected" { expect ranking(eves_family + "place child of Eve") == [] }

// Both are Eve's first cousin, so any order between them would be noise.
test "placements with the same relationships are tied, whether they fit well or badly" {
  amount = each("880", "300", "0", "3500")
  trials: TrialCount = each(32, 500)
  text = eves_family.replace("880", amount) + "place child of Dan\nplace grandchild of Ada and Bert"
  expect ranking(text, each(0..10), trials) == [(0, 1), (1, 1)]
}

// So few trials share anything that one placement often has a lucky trial, and the other has none.
test "distant placements with the same relationships are tied" {
  (greats, trials) = each<(Int, TrialCount)>((6, 32), (8, 100), (12, 500))
  text = "woman A\nman B, child of A\nman C, child of B\nman D, child of C\nman E, child of D\n"
    + "man F, child of E, shares 40\nmatch M\n"
    + "place {"great-".repeat(greats)}grandchild of A\n".repeat(2)
  expect ranking(text, each(0..10), trials) == [(0, 1), (1, 1)]
}

test "more trials separate placements that differ only a little" {
  text = "woman A\nwoman B, child of A\nwoman C, child of B, shares 1750\nmatch M\n"
    + "place grandchild of C\nplace child of B"
  expect ranking(text, 1, 32) == [(0, 1), (1, 1)]
  expect ranking(text, 1, 8000) == [(1, 1), (0, 2)]
}

// A child of Zed can't share anything with Eve, however many other people don't match.
test "people who share nothing don't put an unrelated placement first" {
  var text = "woman Ada\nman Cy, child of Ada\nman Di, child of Cy\nman Zed\nmatch Robin\n"
    + "woman Eve, child of Di, shares 15\nplace child of Zed\nplace great-grandchild of Ada\n"
  for stranger in 0..each(0, 49) { text += "person S{stranger}, shares 0\n" }
  expect ranking(text, 1, 4000) == [(1, 1), (0, 2)]
}

// The half siblings fit both placements alike, and only a child of Al can share anything with Eve.
test "half siblings on the mother's side don't put an unrelated father first" {
  var text = "woman Ada\nman Cy, child of Ada\nman Di, child of Cy\nman Bo, child of Ada\n"
    + "man Al, child of Bo\nman Zed\nwoman Mum\nwoman Eve, child of Di, shares 15\n"
  for at in 1..=each(0, 19) { text += "person H{at}, child of Mum, shares 1750\n" }
  text += "match Robin\nplace child of Zed and Mum\nplace child of Al and Mum"
  expect ranking(text, 1, 4000) == [(1, 1), (0, 2)]
}

test "a match who was simulated at one placement is found there" {
  set_time_limit(120s)
  tree = "woman A\nman B\nman C, child of A and B\nman D, child of A and B\nman E, child of A\n"
    + "man F, child of C, shares F_\nman G, child of D, shares G_\nman H, child of E, shares H_\n"
    + "match M\nplace child of C\nplace child of D\nplace child of E\nplace grandchild of A and B"
  blank = puzzle_in(tree.replace("F_", "0").replace("G_", "0").replace("H_", "0"))
  truth = each(0..4)
  (people, matches) = blank.with_matches([blank.placements[truth].position])
  cm = plain.totals(people, [(matches[0], 5), (matches[0], 6), (matches[0], 7)], 99, each(0, 1, 2))

  text = tree.replace("F_", "{cm[0]}").replace("G_", "{cm[1]}").replace("H_", "{cm[2]}")
  [first, second, ..] =
    analyze(puzzle_in(text), 1, 16_000, this_year).standings else panic("too few")
  expect first.group.first == truth and first.chance > 0.99

  // After a freak inheritance, so few trials come close that a tie is the honest answer.
  is_freak =
    [0, 1, 2].any(at => not first.fit.ranges[at].low <= cm[at] <= first.fit.ranges[at].high)
  expect second.rank == 2 or is_freak
}

// Ada died too soon to be Robin's mother, but Robin can still be her grandchild.
test "a placement that the years rule out isn't in its look-alikes' group" {
  given = puzzle_in(
    "man Dan, shares 1750\nwoman Ada, died 1970, child of Dan\nman Gus, child of Dan\n"
      + "match Robin, born 1982\nplace child of Ada\nplace anywhere"
  )

  found = analyze(given, 1, 100, this_year)
  group = found.standings.first_where(each => each.group.first == 2)?.group else panic("it's first")
  expect found.rejections.map(each => each.placement) == [0]
  expect given.placements[2].description == "grandchild of Dan"
  expect group.others.map(at => given.placements[at].description) == ["child of Gus"]
}

test "groups rank as their first placements would alone, with a chance for each placement" (
  drawn: DrawnTree,
  born: u8,
  seed: u8,
) {
  set_time_limit(120s)
  tree = dated_tree(drawn, born)
  given = puzzle_in(tree + "place child of P8\nplace anywhere")
  found = analyze(given, seed, 64, this_year).standings
  firsts = found.map(each => each.group.first).sorted()
  if firsts.is_empty() { return }

  lines = firsts.map(at => "place {given.placements[at].description}\n").join("")
  alone = analyze(puzzle_in(tree + lines), seed, 64, this_year).standings
  pairs = alone.map(own => {
    (own, found.first_where(each => each.group.first == firsts[own.group.first]) else panic("lost"))
  })

  total = pairs.sum(((own, grouped)) => own.chance * F64(1 + grouped.group.others.size))
  expect alone.size == found.size
  for (own, grouped) in pairs {
    expect grouped.rank == own.rank and grouped.fit == own.fit
    expect grouped.tied_with == own.tied_with.map(at => firsts[at])
    expect (grouped.chance - own.chance * F64(1 + grouped.group.others.size) / total).abs() < 1e-9
  }

  expect found.map(each => (each.rank, -each.chance))
    == found.map(each => (each.rank, -each.chance)).sorted_by(order => order)
}
