// 0 and 1 are the grandparents, 2 and 3 their children, 4 and 5 cousins, and 6 is 5's child.
fn cousins() -> Pedigree {
  var family = Pedigree()
  all: List<pedigree.Parents> = [
    [none, none],
    [none, none],
    [0, 1],
    [0, 1],
    [2, none],
    [none, 3],
    [5, none],
  ]
  for parents in all { _ = family.add(parents) }
  family
}

test "first cousins need four meioses above them, their own two, and four sources" {
  plan = Plan(cousins(), [(4, 5)])
  expect plan.meioses.map(meiosis => meiosis.strand) == [4, 5, 6, 7, 8, 11]
  expect plan.meioses.map(meiosis => meiosis.picks.size) == [2, 2, 2, 2, 4, 4]
  expect plan.comparisons.map(overlaps => overlaps.size) == [4]
}

test "people who aren't related need no work" {
  plan = Plan(cousins(), [(0, 1)])
  expect plan.meioses.is_empty() and plan.comparisons[0].is_empty()
}

test "a parent's own strands are the sources that a child is compared with" {
  plan = Plan(cousins(), [(0, 2)])
  expect plan.meioses[0].picks == [
    Pick { first: full_track, second: empty_track, child: 2 },
    Pick { first: empty_track, second: full_track, child: 3 },
  ]
  expect plan.comparisons[0] == [Overlap { a: full_track, b: 2 }, Overlap { a: full_track, b: 3 }]
}
