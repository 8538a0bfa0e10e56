import ./contest { Leader }
import ./helpers { DrawnTree, first_trials, puzzle_in, tree_text }
import ./puzzle { Position }

// One person is the match's parent or child, and so shares the whole genome in every trial. With no
// gap to repeat, all of a test's worth is real. README.md says why one under 60% may be missed.
test "where nobody can get credit for repeating, no relative whose test would help is overlooked" (
  drawn: DrawnTree,
  picks: [u8; 3],
) {
  set_time_limit(120s)
  tested = 2 + Int(picks[0] % 4)
  var given = puzzle_in(tree_text(drawn) + "person P9, child of P{tested}\nplace as P9")
  for id, edit person in given.people {
    person.shares = if id == tested { 3538.0 } else { none }
  }

  other: Position = match given.people[tested].parents[picks[1] % 2] {
    some(parent) if picks[1] % 4 >= 2 => :same_as(parent)
    else => :below([tested, (tested + 1 + picks[2] % 9) % 10], 0)
  }

  (family, matches) = given.with_matches([:below([tested, none], 0), other])
  leaders = matches.map(newcomer => Leader { newcomer, trials: first_trials(800) })
  contest = Contest { given, family, leaders, seed: 1 }
  for rated in accuracy.of_tests(contest, List.filled_by(10, id => PersonId(id))) {
    (id, rate) = (rated.relative, rated.accuracy)
    var marked = copy given
    marked.people[id].is_living = true
    if rate >= 0.6 {
      expect advise(Contest { ..contest, given: marked }) == :ask(id, rate)
    }
  }
}
