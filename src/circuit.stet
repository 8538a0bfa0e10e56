// Turns the question of where two people share DNA into a formula over the crossovers.
//
// A *signal* has a bit for each position, and a *gate* makes one from earlier signals. Equal gates
// are only made once, so pairs with the same ancestors share most of their work.
part proofs/labels

import ./ancestry { Ancestry, Strand }
import ./inheritance { Sides }

// The number of the gate that makes a signal.
pub type Signal = Size

pub const nowhere: Signal = 0
pub const everywhere: Signal = 1

// This is `second` where `sides` is set, and `first` elsewhere.
pub data Pick { sides: Signal, first: Signal, second: Signal }

// This is the pick where its `sides` equals `other`, or if it's crossed, where they differ. It's
// clear elsewhere.
pub data Aligned { pick: Pick, other: Signal, is_crossed: Bool }

pub type Gate =
  | constant(Bool)
  | sides(Strand)  // set where the strand comes from the second of the parent's two
  | pick(Pick)
  | aligned(Aligned)

pub type Circuit { pub readonly gates: List<Gate>, signals: Map<Gate, Signal> }
  claim is_wired(@gates)
  claim every gate, signal in @signals { signal < @gates.size and @gates[signal] == gate }

// Asks where any of these strands has the same DNA as any of those.
pub data Question { mine: List<Strand>, theirs: List<Strand> }

// One position in one trial: the sides that were taken there, and a bit for each signal.
pub spec data Spot { sides: Sides, bits: [Bool] }

pub spec fn Spot.bit(self, signal: Int) -> Bool { @bits.get(signal) else false }

pub spec fn Spot.picked(self, pick: Pick) -> Bool {
  if @bit(pick.sides) { @bit(pick.second) } else { @bit(pick.first) }
}

pub spec fn Spot.output(self, gate: Gate) -> Bool {
  match gate {
    :constant(value) => value
    :sides(strand) => @sides.of(strand)
    :pick(pick) => @picked(pick)
    :aligned(Aligned { pick, other, is_crossed }) =>
      @picked(pick) and (@bit(pick.sides) != @bit(other)) == is_crossed
  }
}

// Whether the bits are the ones that these gates give.
pub spec fn Spot.follows(self, gates: [Gate]) -> Bool {
  every signal, gate in gates { @bit(signal) == @output(gate) }
}

// Whether the earlier signals still mean what they did.
pub spec fn extends(gates: [Gate], earlier: [Gate]) -> Bool {
  every spot: Spot {
    if spot.follows(gates) { spot.follows(earlier) }
  }
}

pub spec fn is_wired(gates: [Gate]) -> Bool {
  gates.size >= 2
    and gates[nowhere] is :constant(false)
    and gates[everywhere] is :constant(true)
    and every signal, gate in gates { gate.highest_input() < max(signal, 1) }
}

pub fn Gate.highest_input(self) -> Signal {
  match self {
    :constant(_) | :sides(_) => nowhere
    :pick(pick) => max(pick.sides, max(pick.first, pick.second))
    :aligned(Aligned { pick, other, .. }) =>
      max(max(pick.sides, other), max(pick.first, pick.second))
  }
}

// Whether the signal is set just where the two strands have the same DNA.
spec fn compares(gates: [Gate], family: Ancestry, signal: Signal, a: Strand, b: Strand) -> Bool {
  every spot: Spot {
    if spot.follows(gates) {
      spot.bit(signal) == (family.source(spot.sides, a) == family.source(spot.sides, b))
    }
  }
}

pub spec fn Question.is_met(self, family: Ancestry, sides: Sides) -> Bool {
  any a in @mine {
    any b in @theirs { family.source(sides, a) == family.source(sides, b) }
  }
}

pub spec fn Question.is_about(self, family: Ancestry) -> Bool {
  (every a in @mine { family.knows(a) }) and every b in @theirs { family.knows(b) }
}

pub spec fn is_answer(gates: [Gate], family: Ancestry, signal: Signal, question: Question) -> Bool {
  every spot: Spot {
    if spot.follows(gates) { spot.bit(signal) == question.is_met(family, spot.sides) }
  }
}

pub spec fn are_answers(
  gates: [Gate],
  family: Ancestry,
  signals: [Signal],
  questions: [Question],
) -> Bool {
  signals.size == questions.size
    and every at, signal in signals { is_answer(gates, family, signal, questions[at]) }
}

fn Circuit.new() -> Circuit {
  Circuit { gates: [:constant(false), :constant(true)], signals: Map() }
}

fn Circuit.add(edit self, gate: Gate) -> Signal {
  require gate.highest_input() < @gates.size
  claim extends(@gates, old @gates)
  claim every spot: Spot {
    if spot.follows(@gates) { spot.bit(result) == spot.output(gate) }
  }

  signal = @signals.get_or_insert(gate, @gates.size)
  if signal == @gates.size { @gates.push(gate) }
  signal
}

fn Circuit.pick(edit self, sides: Signal, first: Signal, second: Signal) -> Signal {
  claim extends(@gates, old @gates)
  claim every spot: Spot {
    if spot.follows(@gates) {
      spot.bit(result) == spot.bit(if spot.bit(sides) { second } else { first })
    }
  }

  if first == second or sides == nowhere { return first }
  if sides == everywhere { return second }

  // Two children of one parent, or of two siblings, can only match where they took the same side.
  if @gates[first] is :pick(a) and @gates[second] is :pick(b) and a.sides == b.sides {
    if a.second == nowhere and b.first == nowhere {
      pick = Pick { sides, first: a.first, second: b.second }
      return @add(:aligned(Aligned { pick, other: a.sides, is_crossed: false }))
    }

    if a.first == nowhere and b.second == nowhere {
      pick = Pick { sides, first: a.second, second: b.first }
      return @add(:aligned(Aligned { pick, other: a.sides, is_crossed: true }))
    }
  }

  @add(:pick(Pick { sides, first, second }))
}

// Takes each position from one of two signals, as the strand takes it from the parent's strands.
pub fn Circuit.pass_down(edit self, strand: Strand, first: Signal, second: Signal) -> Signal {
  claim extends(@gates, old @gates)
  claim every spot: Spot {
    if spot.follows(@gates) {
      spot.bit(result) == spot.bit(if spot.sides.of(strand) { second } else { first })
    }
  }

  sides = @add(:sides(strand))
  @pick(sides, first, second)
}

spec fn any_match(pairs: [(Strand, Strand)], family: Ancestry, sides: Sides) -> Bool {
  any (a, b) in pairs { family.source(sides, a) == family.source(sides, b) }
}

// Returns the pairs of strands that could meet the question.
fn Question.related_pairs(self, family: Ancestry) -> List<(Strand, Strand)> {
  proved require @is_about(family)
  claim every (a, b) in result { family.knows(a) and family.knows(b) }
  claim every sides: Sides { any_match(result, family, sides) == @is_met(family, sides) }

  var pairs = List<(Strand, Strand)>()
  for i, a in @mine {
    invariant every (mine, theirs) in pairs { @mine.has(mine) and @theirs.has(theirs) }
    invariant every mine in @mine[..i] {
      every b in @theirs {
        if family.are_related(mine, b) { pairs.has((mine, b)) }
      }
    }

    for b in @theirs {
      if family.are_related(a, b) { pairs.push((a, b)) }
    }
  }

  pairs
}

type TooManyPaths {}

// The pairs of strands that have been traced, and how many are allowed.
type Traced { signals: Map<(Strand, Strand), Signal> = Map(), limit: Size }

spec fn Traced.is_right(self, gates: [Gate], family: Ancestry) -> Bool {
  every pair, signal in @signals { compares(gates, family, signal, pair.0, pair.1) }
}

// Follows two strands up the tree until they meet.
fn Circuit.trace(edit self, family: Ancestry, a: Strand, b: Strand, edit traced: Traced) -> Signal {
  proved require family.knows(a) and family.knows(b) and traced.is_right(@gates, family)
  claim extends(@gates, old @gates)
  claim if succeeds {
    traced.is_right(@gates, family) and compares(@gates, family, result, a, b)
  }

  if a == b { return everywhere }

  // The deeper strand goes up, since it can't be the other's ancestor.
  is_deeper = (family.origins[a].depth, a) > (family.origins[b].depth, b)
  (lower, upper) = if is_deeper { (a, b) } else { (b, a) }
  if traced.signals.get((lower, upper)) is some(signal) { return signal }
  if not family.are_related(a, b) { return nowhere }
  if traced.signals.size >= traced.limit { fail TooManyPaths {} }

  above = family.above(lower) else panic("two sources aren't related")
  first = @trace(family, above[0], upper, edit traced)
  second = @trace(family, above[1], upper, edit traced)
  signal = @pass_down(lower, first, second)
  traced.signals[(lower, upper)] = signal
  signal
}

fn Circuit.answer_by_tracing(
  edit self,
  family: Ancestry,
  question: Question,
  edit traced: Traced,
) -> Signal {
  proved require question.is_about(family) and traced.is_right(@gates, family)
  claim extends(@gates, old @gates)
  claim if succeeds {
    traced.is_right(@gates, family) and is_answer(@gates, family, result, question)
  }

  pairs = question.related_pairs(family)
  var shared = nowhere
  for at, pair in pairs {
    invariant every spot: Spot {
      if spot.follows(@gates) {
        spot.bit(shared) == any_match(pairs[..at], family, spot.sides)
      }
    }

    same = @trace(family, pair.0, pair.1, edit traced)
    shared = @pick(shared, same, everywhere)
  }

  shared
}

fn by_tracing(family: Ancestry, questions: [Question], limit: Size) -> (Circuit, List<Signal>) {
  proved require every question in questions { question.is_about(family) }
  claim if succeeds { are_answers(result.0.gates, family, result.1, questions) }

  var circuit = Circuit(), traced = Traced { limit }, answers = List<Signal>()
  for question in questions {
    answers.push(circuit.answer_by_tracing(family, question, edit traced))
  }

  (circuit, answers)
}

// The bits that it takes to give each source its own number.
fn label_width(family: Ancestry) -> Size {
  claim numbers_fit(family, result)

  sources = family.origins.count(origin => origin.parent is none and origin.sources.size > 0)
  max(sources - 1, 0).bit_width()
}

fn Circuit.pass_label_down(
  edit self,
  strand: Strand,
  first: [Signal],
  second: [Signal],
) -> List<Signal> {
  require first.size == second.size
  claim extends(@gates, old @gates) and result.size == first.size
  claim every spot: Spot {
    if spot.follows(@gates) {
      every bit, signal in result {
        spot.bit(signal) == spot.bit(if spot.sides.of(strand) { second[bit] } else { first[bit] })
      }
    }
  }

  var label = List<Signal>()
  for bit in 0..first.size {
    invariant extends(@gates, old @gates) and label.size == bit

    label.push(@pass_down(strand, first[bit], second[bit]))
  }

  label
}

// Returns a signal for each bit of the number of the source that each strand carries.
fn Circuit.label(edit self, family: Ancestry, width: Size) -> List<List<Signal>> {
  claim result.size == family.origins.size and are_labels(@gates, family, result, width)

  var labels = List<List<Signal>>(), number = 0
  for strand, origin in family.origins {
    invariant labels.size == strand and number == number_of(family, strand)
    invariant are_labels(@gates, family, labels, width)

    if origin.sources.is_empty() {
      labels.push([])
    } else if family.above(strand) is some([first, second]) {
      label = @pass_label_down(strand, labels[first], labels[second])
      prove is_label(@gates, family, label, width, strand)
      labels.push(label)
    } else {
      labels.push(List.filled_by(width, bit => if (number >> bit) & 1 == 1 {
        everywhere
      } else {
        nowhere
      }))

      number += 1
    }
  }

  labels
}

spec fn Spot.has_same(self, mine: [Signal], theirs: [Signal]) -> Bool {
  every bit, signal in mine { bit < theirs.size and @bit(signal) == @bit(theirs[bit]) }
}

fn Circuit.compare(edit self, mine: [Signal], theirs: [Signal]) -> Signal {
  claim extends(@gates, old @gates)
  claim every spot: Spot {
    if spot.follows(@gates) { spot.bit(result) == spot.has_same(mine, theirs) }
  }

  var same = everywhere
  for bit, sides in mine {
    if sides == theirs[bit] { continue }
    pick = Pick { sides, first: same, second: same }
    same = @add(:aligned(Aligned { pick, other: theirs[bit], is_crossed: false }))
  }

  same
}

fn Circuit.answer_by_labels(
  edit self,
  family: Ancestry,
  question: Question,
  labels: [List<Signal>],
) -> Signal {
  proved require question.is_about(family) and labels.size == family.origins.size
  proved require are_labels(@gates, family, labels, label_width(family))
  claim extends(@gates, old @gates) and is_answer(@gates, family, result, question)

  pairs = question.related_pairs(family)
  var shared = nowhere
  for at, pair in pairs {
    invariant extends(@gates, old @gates)
    invariant every spot: Spot {
      if spot.follows(@gates) {
        spot.bit(shared) == any_match(pairs[..at], family, spot.sides)
      }
    }

    same = @compare(labels[pair.0], labels[pair.1])
    prove every spot: Spot {
      if spot.follows(@gates) and spot.bit(same) {
        family.source(spot.sides, pair.0) == family.source(spot.sides, pair.1)
      }
    } by {
      labels_tell_sources_apart(family, spot.sides, pair.0, pair.1, label_width(family))
    }

    shared = @pick(shared, same, everywhere)
  }

  shared
}

fn by_labels(family: Ancestry, questions: [Question]) -> (Circuit, List<Signal>) {
  proved require every question in questions { question.is_about(family) }
  claim are_answers(result.0.gates, family, result.1, questions)

  var circuit = Circuit(), answers = List<Signal>()
  labels = circuit.label(family, label_width(family))
  for question in questions {
    answers.push(circuit.answer_by_labels(family, question, labels))
  }

  (circuit, answers)
}

// Returns a circuit, and its signal for each question.
//
// Tracing takes a few gates for each pair in most families. But where many relatives married each
// other, it can take one for every two strands. So it stops when labels would be cheaper.
pub fn answering(family: Ancestry, questions: [Question]) -> (Circuit, List<Signal>) {
  proved require every question in questions { question.is_about(family) }
  claim are_answers(result.0.gates, family, result.1, questions)

  inherited = family.origins.count(origin => origin.depth > 0)
  compared = questions.sum(question => question.mine.size * question.theirs.size)
  by_tracing(family, questions, (inherited + compared) * label_width(family)) catch _ {
    by_labels(family, questions)
  }
}
