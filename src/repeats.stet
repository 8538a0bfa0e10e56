// Says which relatives could do more than repeat the amounts that are already known.
//
// A tested person's children only get a part of what that person shares, so they usually can't. But
// an amount doesn't say where its DNA lies, and that can decide how much of it is passed on.
import parallel
import random
import ./next_test { Leader }
import ./pedigree { Pedigree, PersonId }
import ./puzzle { Person }

// This many can tell 1% of the genome from none of it.
const positions_drawn = 4000

fn shares_dna(person: Person) -> Bool { person.shares is some(cm) and cm > 0.0 }

fn ids_where(people: [Person], is_wanted: fn(Person) -> Bool) -> List<PersonId> {
  List.filled_by(people.size, id => PersonId(id)).filter(id => is_wanted(people[id]))
}

// Says who descends from one of these tested people, with no other test in between.
fn untested_lines_from(people: [Person], tested: [PersonId]) -> List<Bool> {
  var is_below = List<Bool>()
  for person in people {
    parents = person.parents.filter_map(id => id)
    is_below.push(parents.any(id => tested.has(id) or (is_below[id] and people[id].shares is none)))
  }

  is_below
}

// Passes one position down the tree, and returns the sources of each person's two copies.
fn draw_position(family: Pedigree, edit rng: random.Rng) -> List<[Size; 2]> {
  var sources = List<[Size; 2]>()
  for id, parents in family.parents {
    var own: [Size; 2] = [2 * id, 2 * id + 1]
    for side, parent in parents {
      if parent is some(above) { own[side] = sources[above][rng.below(2)] }
    }

    sources.push(own)
  }

  sources
}

// How many of the drawn positions a relative shared with a leader, and how many on both copies.
data Counts { shared: Int = 0, on_both: Int = 0 }

// Returns the counts for each relative, and each of the matches.
fn count_positions(
  family: Pedigree,
  relatives: [PersonId],
  matches: [PersonId],
  seed: Int,
) -> List<List<Counts>> {
  var counts = List.filled(relatives.size, List.filled(matches.size, Counts {}))
  var rng = random.new(seed)
  for _ in 0..positions_drawn {
    sources = draw_position(family, edit rng)
    for at, id in relatives {
      for leader, edit own in counts[at] {
        copies = sources[id].count(source => sources[matches[leader]].has(source))
        own.shared += Int(copies > 0)
        own.on_both += Int(copies == 2)
      }
    }
  }

  counts
}

// Each fraction is a count and its total. A count's square root has a standard error of at most
// 1/2, so two of these margins make five standard errors of a difference.
fn differ_clearly(fractions: [(Int, Int)]) -> Bool {
  margins = fractions.filter(((_, total)) => total > 0).map(((count, total)) => {
    (root, whole) = (F64(count).sqrt(), F64(total).sqrt())
    ((root - 1.75) / whole, (root + 1.75) / whole)
  })

  highest_low = margins.map(((low, _)) => low).max() else return false
  margins.any(((_, high)) => high < highest_low)
}

// An amount counts a position once, even if both of the person's copies match there. But a child
// gets all of that DNA, and only half of the rest. This returns the people for whom that part
// depends on the leader, unless an ancestor's amount does too, and so may already account for it.
fn with_hidden_overlap(
  people: [Person],
  family: Pedigree,
  matches: [PersonId],
  seed: Int,
) -> List<PersonId> {
  sharing = ids_where(people, person => shares_dna(person))
  var overlapping = List<PersonId>(), varying = List<PersonId>()
  for at, counts in count_positions(family, sharing, matches, seed) {
    id = sharing[at]
    if differ_clearly(counts.map(each => (each.on_both, each.shared))) { overlapping.push(id) }
    if differ_clearly(counts.map(each => (each.shared, positions_drawn))) { varying.push(id) }
  }

  is_accounted_for = untested_lines_from(people, varying)
  overlapping.filter(id => not is_accounted_for[id])
}

// Says who has a link to a leader that no test has covered. A test covers the person's descendants,
// unless it hides an overlap. If every leader descends from that person, it covers the rest of
// their family too. Otherwise, the family can still say which side the DNA came from.
fn with_open_link(
  people: [Person],
  family: Pedigree,
  matches: [PersonId],
  seed: Int,
) -> List<Bool> {
  var covers = List.filled_by(family.size(), id => people.get(id)?.shares is not none)
  for id in with_hidden_overlap(people, family, matches, seed) { covers[id] = false }

  lines = matches.map(id => family.going_up([id], _ => false))
  var is_linked = family.going_up(matches, id => covers[id] and lines.all(line => line[id]))
  for id, person in people {
    for parent in person.parents {
      if parent is some(above) and is_linked[above] and not covers[above] { is_linked[id] = true }
    }
  }

  is_linked
}

// A relative's average result over a leader's trials, and the square of its standard error.
data Average { cm: F64, variance: F64 }

fn averages(family: Pedigree, leader: Leader, relatives: [PersonId], seed: Int) -> List<Average> {
  var sums = List.filled(relatives.size, 0), squares = List.filled(relatives.size, 0)
  leader.rerun(family, relatives, seed, (at, totals) => {
    sums[at] += totals.sum(cm => Int(cm))
    squares[at] += totals.sum(cm => Int(cm) * cm)
  })

  trials = leader.trials.size
  List.filled_by(relatives.size, at => Average {
    cm: F64(sums[at]) / F64(trials),
    variance: F64(trials * squares[at] - sums[at] * sums[at]) / F64(trials).powi(3),
  })
}

// Several amounts can hide something between them, such as whether two tested parents match in the
// same places. A descendant who only repeats amounts can't differ between two leaders' trials by
// more than all of those amounts do together. This returns the ones who do, by five standard
// errors.
fn beyond_repeating(
  people: [Person],
  family: Pedigree,
  leaders: [Leader],
  descendants: [PersonId],
  seed: Int,
) -> Set<PersonId> {
  var found = Set<PersonId>()
  if descendants.is_empty() { return found }

  relatives = descendants + ids_where(people, person => person.shares is not none)
  by_leader = parallel.map(leaders, leader => averages(family, leader, relatives, seed))
  for leader, a in by_leader {
    for b in by_leader[..leader] {
      var known_gap = 0.0
      for at in descendants.size..relatives.size { known_gap += (a[at].cm - b[at].cm).abs() }
      for at, id in descendants {
        noise = 5.0 * (a[at].variance + b[at].variance).sqrt()
        if (a[at].cm - b[at].cm).abs() > known_gap + noise { found.add(id) }
      }
    }
  }

  found
}

// Says which of the candidates could, by their ids.
pub fn could_tell_more(
  people: [Person],
  family: Pedigree,
  leaders: [Leader],
  candidates: [PersonId],
  seed: Int,
) -> List<Bool> {
  var can_tell = with_open_link(people, family, leaders.map(leader => leader.newcomer), seed)
  is_descendant = untested_lines_from(people, ids_where(people, person => shares_dna(person)))
  covered = candidates.filter(id => is_descendant[id] and not can_tell[id])
  for id in beyond_repeating(people, family, leaders, covered, seed) { can_tell[id] = true }
  can_tell
}
