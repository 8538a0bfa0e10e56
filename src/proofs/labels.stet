// Why two strands have the same label just when they carry the same source.
part of circuit

spec fn is_source(origin: ancestry.Origin) -> Bool {
  origin.parent is none and origin.sources.size > 0
}

// Sources are numbered in order.
spec fn number_of(family: Ancestry, source: Int) -> Int {
  family.origins[..source.clamp(0, family.origins.size)].count(origin => is_source(origin))
}

spec fn digit(number: Int, bit: Int) -> Bool { bit >= 0 and (number >> bit) & 1 == 1 }

spec fn is_label(
  gates: [Gate],
  family: Ancestry,
  label: [Signal],
  width: Int,
  strand: Int,
) -> Bool {
  label.size == width and every spot: Spot {
    if spot.follows(gates) {
      every bit, signal in label {
        spot.bit(signal) == digit(number_of(family, family.source(spot.sides, strand)), bit)
      }
    }
  }
}

spec fn are_labels(gates: [Gate], family: Ancestry, labels: [List<Signal>], width: Int) -> Bool {
  every strand, label in labels {
    if family.knows(strand) { is_label(gates, family, label, width, strand) }
  }
}

spec fn numbers_fit(family: Ancestry, width: Int) -> Bool {
  0 <= width < 64 and number_of(family, family.origins.size) <= 1 << width
}

proof fn same_digits(a: Int, b: Int, width: Int) {
  require 0 <= width, 0 <= a < 1 << width, 0 <= b < 1 << width
  require every bit in 0..width { digit(a, bit) == digit(b, bit) }
  decreases width
  claim a == b

  if width > 0 {
    prove every bit in 0..width - 1 { digit(a / 2, bit) == digit(b / 2, bit) } by {
      prove digit(a, bit + 1) == digit(b, bit + 1)
      prove (a / 2) >> bit == a >> (bit + 1) and (b / 2) >> bit == b >> (bit + 1)
    }

    same_digits(a / 2, b / 2, width - 1)
  }
}

proof fn reaches_a_source(family: Ancestry, sides: Sides, strand: Int) {
  require family.knows(strand)
  decreases strand
  claim family.knows(family.source(sides, strand))
    and is_source(family.origins[family.source(sides, strand)])

  if family.origins[strand].parent is some(id) {
    reaches_a_source(family, sides, 2 * id)
    reaches_a_source(family, sides, 2 * id + 1)
  }
}

proof fn labels_tell_sources_apart(family: Ancestry, sides: Sides, a: Int, b: Int, width: Int) {
  require family.knows(a), family.knows(b), numbers_fit(family, width)
  require every bit in 0..width {
    digit(number_of(family, family.source(sides, a)), bit)
      == digit(number_of(family, family.source(sides, b)), bit)
  }

  claim family.source(sides, a) == family.source(sides, b)

  reaches_a_source(family, sides, a)
  reaches_a_source(family, sides, b)
  (mine, theirs) = (family.source(sides, a), family.source(sides, b))
  same_digits(number_of(family, mine), number_of(family, theirs), width)
}
