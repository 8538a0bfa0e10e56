import ./births
import ./helpers { DrawnTree, puzzle_in, tree_text }
import ./parse

const family = "man Abe; man Ben, child of Abe, shares 840; woman Dot, child of Abe, shares 0; "
  + "woman Ivy Ross, born 1950, died 2020, child of Abe, shares 905; "
  + "match M; place child of Abe"

test "a person loses their amount, and keeps their dates and family" {
  given = puzzle_in(family)
  var expected = copy given
  (expected.people[3].shares, expected.people[3].is_left_out) = (none, true)
  expect amounts_of(["Ivy Ross"], given) == expected
}

test "the order makes no difference, a name counts once, and 0 cM can be left out" {
  left = amounts_of(["Ben", "Dot"], puzzle_in(family))
  expect left.testers().map(tester => tester.id) == [3]
  expect amounts_of(["Dot", "Ben", "Dot"], puzzle_in(family)) == left
}

test "a name has to be exactly that of someone with an amount" {
  name: Text = each("Zed", "Abe", "M", "ben", "Ben ", "Ivy", "Ivy  Ross", "Ben and Dot", "")
  expect amounts_of(["Dot", name], puzzle_in(family)) fails :no_amount_for(wrong)
    and wrong == [name]
}

test "every wrong name is given once, even if no amount would be left" {
  names: List<Text> = ["Zed", "Ben", "Abe", "Dot", "Zed", "Ivy Ross"]
  expect amounts_of(names, puzzle_in(family)) fails :no_amount_for(wrong)
    and wrong == ["Abe", "Zed"]
}

test "an amount has to be left, even if it's 0 cM" {
  expect amounts_of(["Ben", "Dot", "Ivy Ross"], puzzle_in(family)) fails :none_left
  expect amounts_of(["Ben", "Ben", "Ivy Ross"], puzzle_in(family)).testers().size == 1
}

test "nothing is proposed for an amount that's left out, but a written placement stays" {
  lines = "man A, shares 9; man B, shares 9; match M; place anywhere; place grandchild of A"
  expect puzzle_in(lines, without: ["A"]).placements.map(each => each.description) == [
    "grandchild of A",
    "child of B",
    "grandchild of B",
    "great-grandchild of B",
    "great-great-grandchild of B",
  ]
}

test "with no names, the puzzle is as it was" (drawn: DrawnTree) {
  places = "place child of P8\n".repeat(2) + each("", "place anywhere")
  given = parse.puzzle_from(tree_text(drawn) + places)
  expect amounts_of([], given) == given
}

test "the birth years allow the same placements, and give the same reasons" {
  given = puzzle_in(
    "woman Ada, born 1900, died 1930, shares 9; man Bo, born 2010, shares 9; "
      + "match M; place anywhere"
  )

  left = amounts_of([each("Ada", "Bo")], given)
  reasons = given.placements.map(each => births.placement_conflict(given, each.position, 2027))
  expect reasons.has(none) and reasons.any(reason => reason is not none)
  expect given.placements.map(each => births.placement_conflict(left, each.position, 2027))
    == reasons
}
