// Turns the question of where two people share DNA into a formula over the crossovers.
//
// A *signal* has a bit for each position, and a *gate* makes one from earlier signals. Equal gates
// are only made once, so pairs with the same ancestors share most of their work.
import ./ancestry { Ancestry, Strand }

// The number of the gate that makes a signal.
pub type Signal = Size

pub const nowhere: Signal = 0
pub const everywhere: Signal = 1

// This is `second` where `sides` is set, and `first` elsewhere.
pub data Pick { sides: Signal, first: Signal, second: Signal }

// This is the pick where its `sides` equals `other`, or if it's crossed, where they differ. It's
// clear elsewhere.
pub data Aligned { pick: Pick, other: Signal, is_crossed: Bool }

pub type Gate =
  | constant(Bool)
  | sides(Strand)  // set where the strand comes from the second of the parent's two
  | pick(Pick)
  | aligned(Aligned)

pub type Circuit { pub readonly gates: List<Gate>, signals: Map<Gate, Signal> }

// Asks where any of these strands has the same DNA as any of those.
pub data Question { mine: List<Strand>, theirs: List<Strand> }

fn Circuit.new() -> Circuit {
  Circuit { gates: [:constant(false), :constant(true)], signals: Map() }
}

fn Circuit.add(edit self, gate: Gate) -> Signal {
  signal = @signals.get_or_insert(gate, @gates.size)
  if signal == @gates.size { @gates.push(gate) }
  signal
}

fn Circuit.pick(edit self, sides: Signal, first: Signal, second: Signal) -> Signal {
  if first == second or sides == nowhere { return first }
  if sides == everywhere { return second }

  // Two children of one parent, or of two siblings, can only match where they took the same side.
  if @gates[first] is :pick(a) and @gates[second] is :pick(b) and a.sides == b.sides {
    if a.second == nowhere and b.first == nowhere {
      pick = Pick { sides, first: a.first, second: b.second }
      return @add(:aligned(Aligned { pick, other: a.sides, is_crossed: false }))
    }

    if a.first == nowhere and b.second == nowhere {
      pick = Pick { sides, first: a.second, second: b.first }
      return @add(:aligned(Aligned { pick, other: a.sides, is_crossed: true }))
    }
  }

  @add(:pick(Pick { sides, first, second }))
}

// Takes each position from one of two signals, as the strand takes it from the parent's strands.
pub fn Circuit.pass_down(edit self, strand: Strand, first: Signal, second: Signal) -> Signal {
  sides = @add(:sides(strand))
  @pick(sides, first, second)
}

// `same` gives the signal for where two related strands have the same DNA.
fn Circuit.answer<E>(
  edit self,
  family: Ancestry,
  question: Question,
  same: fn(edit Circuit, Strand, Strand) -> Signal fails E,
) -> Signal {
  var shared = nowhere
  for a in question.mine {
    for b in question.theirs {
      if not family.are_related(a, b) { continue }
      next = same(edit self, a, b)
      shared = @pick(shared, next, everywhere)
    }
  }

  shared
}

type TooManyPaths {}

// The pairs of strands that have been traced, and how many are allowed.
type Traced { signals: Map<(Strand, Strand), Signal> = Map(), limit: Size }

// Follows two strands up the tree until they meet.
fn Circuit.trace(edit self, family: Ancestry, a: Strand, b: Strand, edit traced: Traced) -> Signal {
  if a == b { return everywhere }

  // The deeper strand goes up, since it can't be the other's ancestor.
  is_deeper = (family.origins[a].depth, a) > (family.origins[b].depth, b)
  (lower, upper) = if is_deeper { (a, b) } else { (b, a) }
  if traced.signals.get((lower, upper)) is some(signal) { return signal }
  if not family.are_related(a, b) { return nowhere }
  if traced.signals.size >= traced.limit { fail TooManyPaths {} }

  above = family.above(lower) else panic("two sources aren't related")
  first = @trace(family, above[0], upper, edit traced)
  second = @trace(family, above[1], upper, edit traced)
  signal = @pass_down(lower, first, second)
  traced.signals[(lower, upper)] = signal
  signal
}

fn by_tracing(family: Ancestry, questions: [Question], limit: Size) -> (Circuit, List<Signal>) {
  var circuit = Circuit(), traced = Traced { limit }
  answers = questions.map(question => {
    circuit.answer(family, question, (edit own, a, b) => own.trace(family, a, b, edit traced))
  })

  (circuit, answers)
}

// The bits that it takes to give each source its own number.
fn label_width(family: Ancestry) -> Size {
  sources = family.origins.count(origin => origin.parent is none and origin.sources.size > 0)
  max(sources - 1, 0).bit_width()
}

// Returns a signal for each bit of the number of the source that each strand carries.
fn Circuit.label(edit self, family: Ancestry) -> List<List<Signal>> {
  width = label_width(family)
  var labels = List<List<Signal>>(), number = 0
  for strand, origin in family.origins {
    if origin.sources.is_empty() {
      labels.push([])
    } else if family.above(strand) is some([first, second]) {
      label =
        List.filled_by(width, bit => @pass_down(strand, labels[first][bit], labels[second][bit]))
      labels.push(label)
    } else {
      labels.push(List.filled_by(width, bit => if (number >> bit) & 1 == 1 {
        everywhere
      } else {
        nowhere
      }))

      number += 1
    }
  }

  labels
}

fn Circuit.compare(edit self, mine: [Signal], theirs: [Signal]) -> Signal {
  var same = everywhere
  for bit, sides in mine {
    if sides == theirs[bit] { continue }
    pick = Pick { sides, first: same, second: same }
    same = @add(:aligned(Aligned { pick, other: theirs[bit], is_crossed: false }))
  }

  same
}

fn by_labels(family: Ancestry, questions: [Question]) -> (Circuit, List<Signal>) {
  var circuit = Circuit()
  labels = circuit.label(family)
  answers = questions.map(question => {
    circuit.answer(family, question, (edit own, a, b) => own.compare(labels[a], labels[b]))
  })

  (circuit, answers)
}

// Returns a circuit, and its signal for each question.
//
// Tracing takes a few gates for each pair in most families. But where many relatives married each
// other, it can take one for every two strands. So it stops when labels would be cheaper.
pub fn answering(family: Ancestry, questions: [Question]) -> (Circuit, List<Signal>) {
  inherited = family.origins.count(origin => origin.depth > 0)
  compared = questions.sum(question => question.mine.size * question.theirs.size)
  by_tracing(family, questions, (inherited + compared) * label_width(family)) catch _ {
    by_labels(family, questions)
  }
}
