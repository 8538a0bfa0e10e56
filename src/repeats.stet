// Says which relatives could do more than repeat the amounts that are already known.
//
// A tested person's children only get a part of what that person shares, so they usually can't. But
// an amount doesn't say where its DNA lies, and that can decide how much of it is passed on.
import parallel
import random
import ./contest { Contest, Leader }
import ./pedigree { Pedigree, PersonId }
import ./puzzle { Person }

// This many can tell 1% of the genome from none of it.
const positions_drawn = 4000

// Says who descends from one of these tested people, with no other test in between.
fn untested_lines_from(people: [Person], tested: [PersonId]) -> List<Bool> {
  var is_below = List<Bool>()
  for person in people {
    parents = person.parents.filter_map(id => id)
    is_below.push(parents.any(id => tested.has(id) or (is_below[id] and people[id].shares is none)))
  }

  is_below
}

// Passes one position down the tree, and returns the sources of each person's two copies.
fn draw_position(family: Pedigree, edit rng: random.Rng) -> List<[Size; 2]> {
  var sources = List<[Size; 2]>()
  for id, parents in family.parents {
    var own: [Size; 2] = [2 * id, 2 * id + 1]
    for side, parent in parents {
      if parent is some(above) { own[side] = sources[above][rng.below(2)] }
    }

    sources.push(own)
  }

  sources
}

// How many of the drawn positions a relative shared with a leader, and how many on both copies.
data Counts { shared: Int = 0, on_both: Int = 0 }

// Returns the counts for each relative, and each of the leaders.
fn count_positions(contest: Contest, relatives: [PersonId]) -> List<List<Counts>> {
  matches = contest.matches()
  var counts = List.filled(relatives.size, List.filled(matches.size, Counts {}))
  var rng = random.new(contest.seed)
  for _ in 0..positions_drawn {
    sources = draw_position(contest.family, edit rng)
    for at, id in relatives {
      for leader, edit own in counts[at] {
        copies = sources[id].count(source => sources[matches[leader]].has(source))
        own.shared += Int(copies > 0)
        own.on_both += Int(copies == 2)
      }
    }
  }

  counts
}

// Each fraction is a count and its total. A count's square root has a standard error of at most
// 1/2, so two of these margins make five standard errors of a difference.
fn differ_clearly(fractions: [(Int, Int)]) -> Bool {
  margins = fractions.filter(((_, total)) => total > 0).map(((count, total)) => {
    (root, whole) = (F64(count).sqrt(), F64(total).sqrt())
    ((root - 1.75) / whole, (root + 1.75) / whole)
  })

  highest_low = margins.map(((low, _)) => low).max() else return false
  margins.any(((_, high)) => high < highest_low)
}

// An amount counts a position once, even if both of the person's copies match there. But a child
// gets all of that DNA, and only half of the rest. This returns the people for whom that part
// depends on the leader, unless an ancestor's amount does too, and so may already account for it.
fn with_hidden_overlap(contest: Contest) -> List<PersonId> {
  sharing = contest.given.who_shares_dna()
  var overlapping = List<PersonId>(), varying = List<PersonId>()
  for at, counts in count_positions(contest, sharing) {
    id = sharing[at]
    if differ_clearly(counts.map(each => (each.on_both, each.shared))) { overlapping.push(id) }
    if differ_clearly(counts.map(each => (each.shared, positions_drawn))) { varying.push(id) }
  }

  is_accounted_for = untested_lines_from(contest.given.people, varying)
  overlapping.filter(id => not is_accounted_for[id])
}

// Says who has a link to a leader that no test has covered. A test covers the person's descendants,
// unless it hides an overlap. If every leader descends from that person, it covers the rest of
// their family too. Otherwise, the family can still say which side the DNA came from.
fn with_open_link(contest: Contest) -> List<Bool> {
  people = contest.given.people
  family = contest.family
  var covers = List.filled_by(family.size(), id => people.get(id)?.shares is not none)
  for id in with_hidden_overlap(contest) { covers[id] = false }

  matches = contest.matches()
  lines = matches.map(id => family.going_up([id], _ => false))
  var is_linked = family.going_up(matches, id => covers[id] and lines.all(line => line[id]))
  for id, person in people {
    for parent in person.parents {
      if parent is some(above) and is_linked[above] and not covers[above] { is_linked[id] = true }
    }
  }

  is_linked
}

// A relative's average result over a leader's trials, and the square of its standard error.
data Average { cm: F64, variance: F64 }

fn averages(contest: Contest, leader: Leader, relatives: [PersonId]) -> List<Average> {
  var sums = List.filled(relatives.size, 0), squares = List.filled(relatives.size, 0)
  contest.rerun(leader, relatives, (at, totals) => {
    sums[at] += totals.sum(cm => Int(cm))
    squares[at] += totals.sum(cm => Int(cm) * cm)
  })

  trials = leader.trials.size
  List.filled_by(relatives.size, at => Average {
    cm: F64(sums[at]) / F64(trials),
    variance: F64(trials * squares[at] - sums[at] * sums[at]) / F64(trials).powi(3),
  })
}

// Several amounts can hide something between them, such as whether two tested parents match in the
// same places. A descendant who only repeats amounts can't differ between two leaders' trials by
// more than all of those amounts do together. This returns the ones who do, by five standard
// errors.
fn beyond_repeating(contest: Contest, descendants: [PersonId]) -> Set<PersonId> {
  var found = Set<PersonId>()
  if descendants.is_empty() { return found }

  relatives = descendants + contest.given.testers().map(tester => tester.id)
  by_leader = parallel.map(contest.leaders, leader => averages(contest, leader, relatives))
  for leader, a in by_leader {
    for b in by_leader[..leader] {
      var known_gap = 0.0
      for at in descendants.size..relatives.size { known_gap += (a[at].cm - b[at].cm).abs() }
      for at, id in descendants {
        noise = 5.0 * (a[at].variance + b[at].variance).sqrt()
        if (a[at].cm - b[at].cm).abs() > known_gap + noise { found.add(id) }
      }
    }
  }

  found
}

// Returns those of the candidates who could do more than repeat, in the same order.
pub fn who_could_tell_more(contest: Contest, candidates: [PersonId]) -> List<PersonId> {
  has_open_link = with_open_link(contest)
  is_descendant = untested_lines_from(contest.given.people, contest.given.who_shares_dna())
  covered = candidates.filter(id => is_descendant[id] and not has_open_link[id])
  adding_more = beyond_repeating(contest, covered)
  candidates.filter(id => has_open_link[id] or adding_more.has(id))
}
