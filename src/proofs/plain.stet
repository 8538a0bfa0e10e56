// The terms and lemmas for the proof that the plain version gives the model's totals.
part of plain

// Where a chromosome starts in a Strand.
spec fn start_of(chromosome: Int) -> Int {
  claim result >= 0

  if chromosome <= 0 { 0 } else { start_of(chromosome - 1) + length_of(chromosome - 1) }
}

proof fn starts_are_in_order() {
  claim every chromosome in 0..22 {
    start_of(chromosome) + length_of(chromosome) <= genome.length
  }

  prove start_of(22) == genome.length by { unfold start_of(22) 23 }
  prove every back in 0..23 { start_of(22 - back) <= genome.length }
}

spec fn are_spots(spots: [Int; 2], draw: u32) -> Bool {
  spots[0] == Int(draw) % 32_768 * 200 / 32_768
    and spots[1] == Int(draw) / 65_536 % 32_768 * 200 / 32_768
}

// Whether the chromosome's first `length` positions each come from the side that the model says.
spec fn is_passed_down(
  child: [Int],
  parent: [Strand],
  strand: Size,
  trial: Trial,
  chromosome: Int,
  length: Int,
) -> Bool {
  every position in 0..length {
    (at, side) =
      (start_of(chromosome) + position, Int(trial.took_second(strand, chromosome, position)))
    at < child.size
      and side < parent.size
      and at < parent[side].size
      and child[at] == parent[side][at]
  }
}

spec fn are_strands(strands: [Strand], family: Pedigree, trial: Trial, person: Int) -> Bool {
  every side, strand in strands {
    every chromosome in 0..22 {
      every position in 0..length_of(chromosome) {
        strand.get(start_of(chromosome) + position) is some(source)
          and source == source_of(family, trial.sides(chromosome, position), 2 * person + side)
      }
    }
  }
}

spec fn match_at(a: [Strand], b: [Strand], at: Int) -> Bool {
  any mine in a {
    any theirs in b { mine.get(at) == theirs.get(at) }
  }
}

spec fn matches(a: [Strand], b: [Strand], chromosome: Int) -> [Bool] {
  range_list(0, length_of(chromosome))
    .map(position => match_at(a, b, start_of(chromosome) + position))
}

spec fn matched_on(a: [Strand], b: [Strand], count: Int) -> Int {
  if count <= 0 { return 0 }
  matched_on(a, b, count - 1) + model.length_before(matches(a, b, count - 1), length_of(count - 1))
}

proof fn matches_are_shared(
  a: [Strand],
  b: [Strand],
  family: Pedigree,
  trial: Trial,
  pair: Pair,
  count: Int,
) {
  require a.size == 2, b.size == 2, count <= 22
  require are_strands(a, family, trial, pair.0), are_strands(b, family, trial, pair.1)
  decreases count
  claim matched_on(a, b, count) == trial.total_on(family, pair, count)

  if count > 0 {
    matches_are_shared(a, b, family, trial, pair, count - 1)
    prove every position in 0..length_of(count - 1) {
      match_at(a, b, start_of(count - 1) + position)
        == inheritance.share(family, trial.sides(count - 1, position), pair)
    } by {
      at = start_of(count - 1) + position
      prove match_at(a, b, at)
        == (a[0].get(at) == b[0].get(at)
          or a[0].get(at) == b[1].get(at)
          or a[1].get(at) == b[0].get(at)
          or a[1].get(at) == b[1].get(at))
    }

    prove matches(a, b, count - 1) == trial.shared(family, pair, count - 1)
  }
}
