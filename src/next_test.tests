import ./helpers { DrawnTree, first_trials, puzzle_in, tree_text }
import ./puzzle { Position }

fn count_bins(totals: [u16]) -> Halves {
  var halves: Halves = [[0; bin_count]; 2]
  add_to_bins(totals, edit halves)
  halves
}

test "accuracy is 1 for leaders that never overlap, and a guess for ones that are alike" {
  (near, far) = (count_bins([900, 900, 3538, 3538]), count_bins([0, 0, 7, 7]))
  expect accuracy([near, far]) == 1.0
  expect accuracy([near, near]) == 0.5
  expect accuracy([near, near, far, far]) == 0.5
}

test "a result that was seen only once earns nothing" {
  expect accuracy([count_bins([1, 4]), count_bins([9, 16])]) == 0.5
}

// One person is the match's parent or child, and so shares the whole genome in every trial. With no
// gap to repeat, all of a test's worth is real. README.md says why one under 60% may be missed.
test "where nobody can get credit for repeating, no relative whose test would help is overlooked" (
  drawn: DrawnTree,
  picks: [u8; 3],
) {
  set_time_limit(120s)
  tested = 2 + Int(picks[0] % 4)
  var given = puzzle_in(tree_text(drawn) + "person P9, child of P{tested}\nplace as P9")
  for id, edit person in given.people {
    person.shares = if id == tested { 3538.0 } else { none }
  }

  other: Position = match given.people[tested].parents[picks[1] % 2] {
    some(parent) if picks[1] % 4 >= 2 => :same_as(parent)
    else => :below([tested, (tested + 1 + picks[2] % 9) % 10], 0)
  }

  (family, matches) = given.with_matches([:below([tested, none], 0), other])
  leaders = matches.map(newcomer => Leader { newcomer, trials: first_trials(800) })
  contest = Contest { given, family, leaders, seed: 1 }
  for id, rate in accuracies(contest, List.filled_by(10, id => PersonId(id))) {
    var marked = copy given
    marked.people[id].is_living = true
    if rate >= 0.6 {
      expect advise(Contest { ..contest, given: marked }) == :ask(id, rate)
    }
  }
}
