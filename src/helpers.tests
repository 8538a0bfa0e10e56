import ./fit { Fit }
import ./groups { Group }
import ./leave_out
import ./likelihood { Estimate }
import ./parse
import ./pedigree { Pair, Parents, Pedigree, PersonId }
import ./proposals
import ./puzzle { Puzzle }
import ./standings { Standing }
import ./walk { Simulator, Trial }

// A test may write "; " between a file's lines.
pub fn file_of(lines: Str) -> Text { lines.replace("; ", "\n") }

// Returns the puzzle that the command would answer, with these people's amounts left out.
pub fn puzzle_in(lines: Str, without: [Text] = []) -> Puzzle {
  proposals.added_to(leave_out.amounts_of(without, parse.puzzle_from(file_of(lines))))
}

pub fn family_of(all: [Parents]) -> Pedigree {
  var family = Pedigree()
  for parents in all { _ = family.add(parents) }
  family
}

pub fn self_and_ancestors(family: Pedigree, id: PersonId) -> Set<PersonId> {
  var found = Set.of([id])
  for parent in family.parents[id] {
    if parent is some(above) { found.add_all(self_and_ancestors(family, above)) }
  }

  found
}

// One couple, and eleven generations of 20 descendants who only marry each other.
pub fn intermarried() -> Pedigree {
  var family = family_of([[none, none], [none, none]])
  for _ in 0..20 { _ = family.add([0, 1]) }
  for at in 0..200 {
    start = 2 + at / 20 * 20
    _ = family.add([start + at % 20, start + (7 * at + 3) % 20])
  }

  family
}

// For each person, two numbers that pick the parents, and one that picks whether they've tested.
pub type DrawnTree = [(u8, u8, u8); 9]

// Returns a file with no `place` lines, whose people are P0, P1 and so on. P4 always shares DNA.
pub fn tree_text(drawn: DrawnTree) -> Text {
  var text = "match M\n"
  for id, (first, second, tested) in drawn {
    var parents = [first % (id + 2), second % (2 * id + 1)].filter(parent => parent < id)
    parents.dedup()
    text += "person P{id}"
    if not parents.is_empty() {
      text += ", child of {parents.map(at => "P{at}").join(" and ")}"
    }

    text += match tested % 8 {
      _ if id == 4 => ", shares {200 + 7 * Int(tested)}\n"
      3 => ", shares {4 * Int(tested)}\n"
      5 => ", shares 0\n"
      else => "\n"
    }
  }

  text
}

pub fn first_trials(count: Size) -> List<Trial> { List.filled_by(count, trial => Trial(trial)) }

// Returns a list for each pair, with the cM that the lanes say it shared in each of the trials.
pub fn simulated(family: Pedigree, pairs: [Pair], seed: Int, trials: [Trial]) -> List<List<u16>> {
  var totals = List.filled(pairs.size, List<u16>())
  Simulator(family, pairs, seed).run(
    trials.size,
    at => trials[at],
    round => {
      for batch in 0..round.batch_count() {
        for pair, row in round.batch(batch) { totals[pair].extend(row[..round.lanes_used(batch)]) }
      }
    },
  )

  totals
}

// A standing for a group of this size, whose placements are each as likely as the others.
pub fn standing_of(first: Size, size: Size, rank: Int, chance: F64) -> Standing {
  log = (chance / F64(size)).ln()
  Standing {
    group: Group { first, others: List.filled_by(size - 1, at => 100 * first + at) },
    rank,
    tied_with: [],
    chance,
    fit: Fit { estimate: Estimate { low: log, log, high: log }, ranges: [], closest: [] },
  }
}
