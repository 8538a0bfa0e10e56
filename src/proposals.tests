import ./helpers { DrawnTree, puzzle_in, self_and_ancestors, tree_text }

fn listed(lines: Str) -> List<Text> { puzzle_in(lines).placements.map(each => each.description) }

fn descendants_of(ancestors: [Str]) -> List<Text> {
  ancestors.flat_map(names => [
    "child of {names}",
    "grandchild of {names}",
    "great-grandchild of {names}",
    "great-great-grandchild of {names}",
  ])
}

test "people come first, and then couples, as their first child's line names them" {
  lines = "match M; place anywhere; man A; woman B; woman C; man D, child of C and A; "
    + "man E, child of A and B, shares 9; man F, child of A and C"
  expect listed(lines) == descendants_of(["A", "B", "D", "E", "F", "C and A", "A and B"])
}

test "written placements come first, and nothing is listed twice" {
  lines =
    "match M; man A; woman B; man C, child of A and B, shares 9; place grandchild of B and A; "
      + "place anywhere; place as A; place grandchild of A and B; place as A"
  written: List<Text> = ["grandchild of B and A", "as A"]
  proposed = descendants_of(["A", "B", "C", "A and B"])
  expect listed(lines) == written + proposed.filter(each => each != "grandchild of A and B")
  given = puzzle_in(lines)
  expect given.is_anywhere and given.is_written(1) and not given.is_written(2)
}

test "only a written placement can be unrelated to everyone who shares DNA" {
  lines = "match M; man A, shares 0; man B, child of A; man C, shares 0.5; place anywhere"
  expect listed(lines) == descendants_of(["C"])
  expect listed("{lines}; place child of B")[0] == "child of B"
  expect listed(lines.replace("0.5", "0")) == []
}

test "without 'place anywhere', nothing is proposed or dropped" {
  lines = "match M; man A, shares 9; place child of A; place child of A"
  expect listed(lines) == ["child of A", "child of A"] and not puzzle_in(lines).is_anywhere
}

test "the list is the one that someone would write out by the rules" (drawn: DrawnTree) {
  tree = tree_text(drawn)
  given = puzzle_in(tree + "place anywhere")
  var ancestors = List.filled_by(given.people.size, id => List<Size>.filled(1, id))
  for child in given.people {
    [some(a), some(b)] = child.parents else continue
    if not ancestors.any(ids => ids.has(a) and ids.has(b)) { ancestors.push([a, b]) }
  }

  sharing = given.testers().filter(tester => tester.shares > 0.0)
  family = puzzle.pedigree_of(given.people)
  roots = Set.of(sharing.flat_map(tester => self_and_ancestors(family, tester.id).keys()))
  var lines = ""
  for ids in ancestors {
    if not ids.any(id => self_and_ancestors(family, id).has_any(roots)) { continue }
    for place in descendants_of([ids.map(id => "P{id}").join(" and ")]) {
      lines += "place {place}\n"
    }
  }

  expect given.placements == puzzle_in(tree + lines).placements
}
