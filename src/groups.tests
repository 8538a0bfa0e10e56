import ./helpers { DrawnTree, first_trials, puzzle_in, simulated, tree_text }
import ./pedigree { Pair }

fn all_grouped(given: Puzzle) -> List<List<Size>> {
  all = List.filled_by(given.placements.size, at => Size(at))
  among(given, all).map(group => List.filled(1, group.first) + group.others)
}

// Returns the group that the first `place` line starts.
fn first_group(lines: Str) -> List<Text> {
  given = puzzle_in("match M; place anywhere; {lines}")
  all_grouped(given)[0].map(at => given.placements[at].description)
}

test "untested people below a tested one, and an unrelated parent, make no difference" {
  lines = "man Dan, shares 900; man Gus, child of Dan; woman Una; "
    + "person Baby, child of Gus and Una; place as Baby"
  expect first_group(lines)
    == ["as Baby", "grandchild of Dan", "child of Gus", "child of Gus and Una"]
}

test "a tested person's ancestor is kept apart, even if the test showed 0 cM" {
  lines = "man Dan, shares 900; man Gus, child of Dan; man Kid, child of Gus, shares {each(0, 9)}"
  place = each("child of Gus", "as Gus")
  expect first_group("{lines}; place {place}") == [place]
}

test "a parent who is related to someone with 0 cM isn't ignored" {
  lines = "man Dan, shares 900; woman Gil, shares 0; woman Una, child of Gil"
  expect first_group("{lines}; place child of Dan and Una") == ["child of Dan and Una"]
}

test "a couple's order makes no difference" {
  lines = "man A; woman B; man C, child of A and B, shares 900; man D, child of B and A"
  expect first_group("{lines}; place child of D") == ["child of D", "grandchild of A and B"]
}

test "a placement stands alone if it's unrelated, or related through two separate lines" {
  lines = "man A, shares 900; woman B, shares 900; man C, child of A; woman D, child of B; "
    + "man Kit, child of C and D; man Zed; man Son, child of Zed"
  place = each("child of Kit", "as Kit", "child of C and B", "child of Son")
  expect first_group("{lines}; place {place}; place grandchild of Zed") == [place]
}

test "without 'place anywhere', every placement stands alone" {
  given = puzzle_in("match M\nman A, shares 9\n" + "place child of A\n".repeat(2))
  expect all_grouped(given) == [[0], [1]]
}

// Has every kind of placement, including some that are never proposed.
fn drawn_puzzle(drawn: DrawnTree, couples: [(u8, u8)]) -> Puzzle {
  var text = tree_text(drawn) + "place anywhere\n"
  for person in puzzle_in(text).people {
    if person.shares is none { text += "place as {person.name}\n" }
    text += "place child of {person.name}\n"
  }

  for (a, b) in couples {
    if a % 9 != b % 9 { text += "place child of P{a % 9} and P{b % 9}\n" }
  }

  puzzle_in(text)
}

fn leads_to_a_test(people: [puzzle.Person], id: Size) -> Bool {
  var is_found = people[id].shares is not none
  for child, person in people {
    is_found = is_found or (person.parents.has(id) and leads_to_a_test(people, child))
  }

  is_found
}

// Returns each line of people from this one up to the first who has tested or has a tested
// descendant.
fn lines_up(people: [puzzle.Person], id: Size) -> List<List<Size>> {
  own: List<Size> = [id]
  if leads_to_a_test(people, id) { return [own] }
  people[id].parents.filter_map(up => up).flat_map(up => lines_up(people, up)).map(up => own + up)
}

// The plain model: a placement can be written if it has one line, or two that part at a couple.
fn written_with_tested_names(given: Puzzle, position: Position) -> Text? {
  (people, id) = given.with_match(position)
  match lines_up(people, id).sorted() {
    [line] => "{line.size - 1} births below {line.last_items(1)}"
    [a, b] if a[..a.size - 1] == b[..b.size - 1] =>
      "{a.size - 1} births below {a.last_items(1)} and {b.last_items(1)}"
    else => none
  }
}

test "placements are grouped just when they'd be written the same" (
  drawn: DrawnTree,
  couples: [(u8, u8); 4],
) {
  given = drawn_puzzle(drawn, couples)
  written = given.placements.map(each => written_with_tested_names(given, each.position))
  all = List.filled_by(written.size, at => Size(at))
  alike = all.map(own => all.filter(at => {
    at == own or (written[at] is not none and written[at] == written[own])
  }))

  expect all_grouped(given) == all.filter(at => alike[at][0] == at).map(at => alike[at])
}

// Whether differences that should be noise add up to under six standard errors.
fn is_noise(differences: [F64]) -> Bool {
  differences.sum().abs() <= 6.0 * differences.sum(each => each * each).sqrt()
}

// This knows nothing of how groups are made. The products check the spreads, and how one relative's
// amount goes with another's.
test "the placements in a group give the same amounts" (drawn: DrawnTree, couples: [(u8, u8); 4]) {
  set_time_limit(120s)
  given = drawn_puzzle(drawn, couples)
  (family, matches) = given.with_matches(given.placements.map(each => each.position))
  for group in all_grouped(given).filter(group => group.size > 1) {
    amounts = group.map(at => {
      pairs: List<Pair> = given.testers().map(tester => (matches[at], tester.id))
      simulated(family, pairs, 1, first_trials(192)).map(totals => totals.map(cm => F64(cm)))
    })

    for other in amounts[1..] {
      for a, own in amounts[0] {
        expect is_noise(List.filled_by(own.size, k => own[k] - other[a][k]))
        for b in 0..=a {
          expect is_noise(
            List.filled_by(own.size, k => own[k] * amounts[0][b][k] - other[a][k] * other[b][k])
          )
        }
      }
    }
  }
}
