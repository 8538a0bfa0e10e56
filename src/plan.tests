import ./helpers { family_of }

// 0 and 1 are the grandparents, 2 and 3 their children, 4 and 5 cousins, and 6 is 5's child.
fn cousins() -> Pedigree {
  family_of([[none, none], [none, none], [0, 1], [0, 1], [2, none], [none, 3], [5, none]])
}

test "first cousins need four meioses above them, and their own two" {
  expect Plan(cousins(), [(4, 5)]).meioses.sorted() == [4, 5, 6, 7, 8, 11]
}

test "people who aren't related need no work" {
  plan = Plan(cousins(), [(0, 1)])
  expect plan.meioses.is_empty() and plan.steps.is_empty()
}

test "a parent and a child need only the meiosis between them" {
  expect Plan(cousins(), [(0, 2)]).meioses == [4]
}

test "a long line needs no more tracks than a short one" {
  var family = cousins()
  for _ in 0..50 { _ = family.add([family.size() - 1, none]) }
  (long, short) = (Plan(family, [(4, 56)]), Plan(family, [(4, 12)]))
  expect (long.signal_tracks, long.window_tracks) == (short.signal_tracks, short.window_tracks)
}
