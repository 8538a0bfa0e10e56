// Splits the question of where two people share DNA into three that other pairs ask too.
//
// Most relatives are joined by one line of descent on each side. They share a position just when
// both lines passed it down, and the strands at the tops of the lines have the same DNA there.
import ./ancestry { Ancestry, Strand, strands }
import ./circuit { Circuit, Gate, Question, Signal, Spot, extends }
import ./inheritance { Sides, carries, share }
import ./pedigree { Pair, Pedigree, PersonId }

// A pair shares the positions that are set in all of these. A line's legs start at the bottom.
pub data Route { mine: List<Signal>, meeting: Signal, theirs: List<Signal> }

pub spec fn all_set(spot: Spot, signals: [Signal]) -> Bool {
  every signal in signals { spot.bit(signal) }
}

pub spec fn Route.is_open(self, spot: Spot) -> Bool {
  all_set(spot, @mine) and spot.bit(@meeting) and all_set(spot, @theirs)
}

// Whether the route is open just where the pair has DNA in common.
pub spec fn Route.is_for(self, gates: [Gate], family: Pedigree, pair: Pair) -> Bool {
  every spot: Spot {
    if spot.follows(gates) { @is_open(spot) == share(family, spot.sides, pair) }
  }
}

// A strand, and which of the parent's two it has to come from.
type Turn = (Strand, Size)

type Line { turns: List<Turn>, top: List<Strand> }

spec fn all_taken(sides: Sides, turns: [Turn]) -> Bool {
  every (strand, side) in turns { sides.of(strand) == (side != 0) }
}

// Whether the person gets all that the line passes down, and shares nothing else with the other.
spec fn Line.joins(self, family: Ancestry, person: PersonId, other: PersonId) -> Bool {
  (every strand in @top { family.knows(strand) }) and every sides: Sides {
    (if all_taken(sides, @turns) {
      every strand in @top {
        carries(family.tree, sides, person, family.source(sides, strand))
      }
    })
      and every own in 2 * person..2 * person + 2 {
        if carries(family.tree, sides, other, family.source(sides, own)) {
          all_taken(sides, @turns)
            and any strand in @top { family.source(sides, strand) == family.source(sides, own) }
        }
      }
  }
}

// Goes up from a person for as long as only one strand is related to the other person.
fn line_from(family: Ancestry, person: PersonId, other: PersonId) -> Line {
  proved require family.knows_person(person) and family.knows_person(other)
  claim result.joins(family, person, other)

  var line = Line { turns: [], top: related_to(family, strands(person), other) }
  while line.top.size == 1 and family.above(line.top[0]) is some(above) {
    // A strand that's left behind can't have the other person's DNA.
    invariant line.joins(family, person, other)

    next = related_to(family, above, other)
    if next.size > 1 { break }
    line.turns.push((line.top[0], next[0] % 2))
    line.top = next
  }

  line
}

fn related_to(family: Ancestry, choices: [Strand], person: PersonId) -> List<Strand> {
  proved require family.knows_person(person) and every strand in choices { family.knows(strand) }
  claim every strand in result { choices.has(strand) }
  claim every strand in choices {
    result.has(strand) or every sides: Sides {
      not carries(family.tree, sides, person, family.source(sides, strand))
    }
  }

  choices.filter(strand => strands(person).any(other => family.are_related(strand, other)))
}

// Counts the lines that take each turn, and each two turns in a row.
type Traffic { turns: Map<Turn, Int> = Map(), links: Map<(Turn, Turn), Int> = Map() }

fn Traffic.add(edit self, line: Line) {
  for at, turn in line.turns {
    @turns.increment(turn)
    if at > 0 { @links.increment((line.turns[at - 1], turn)) }
  }
}

fn Traffic.always_together(self, lower: Turn, upper: Turn) -> Bool {
  both = @links.get((lower, upper))
  @turns.get(lower) == both and @turns.get(upper) == both
}

// Turns that are always taken together make one leg, so that its windows are only found once.
fn legs_of(line: Line, traffic: Traffic, edit gates: Circuit) -> List<Signal> {
  claim extends(gates.gates, old gates.gates)
  claim every spot: Spot {
    if spot.follows(gates.gates) { all_set(spot, result) == all_taken(spot.sides, line.turns) }
  }

  var legs = List<Signal>(), leg = circuit.everywhere
  for at, turn in line.turns {
    invariant at < line.turns.size or leg == circuit.everywhere
    invariant every spot: Spot {
      if spot.follows(gates.gates) {
        (all_set(spot, legs) and spot.bit(leg)) == all_taken(spot.sides, line.turns[..at])
      }
    }

    (strand, side) = turn
    (first, second) = if side == 0 { (leg, circuit.nowhere) } else { (circuit.nowhere, leg) }
    leg = gates.pass_down(strand, first, second)
    if line.turns.get(at + 1) is some(next) and traffic.always_together(turn, next) { continue }
    legs.push(leg)
    leg = circuit.everywhere
  }

  legs
}

// Returns a circuit, and a route through it for each pair.
pub fn find(family: Pedigree, pairs: [Pair]) -> (Circuit, List<Route>) {
  claim result.1.size == pairs.size
  claim every at, route in result.1 { route.is_for(result.0.gates, family, pairs[at]) }

  known = Ancestry(family, pairs)
  lines = pairs.map(((a, b)) => (line_from(known, a, b), line_from(known, b, a)))
  var traffic = Traffic {}
  for (mine, theirs) in lines {
    traffic.add(mine)
    traffic.add(theirs)
  }

  questions = lines.map(((mine, theirs)) => Question { mine: mine.top, theirs: theirs.top })
  var (gates, meetings) = circuit.answering(known, questions)
  var routes = List<Route>()
  for at, both in lines {
    invariant routes.size == at and circuit.are_answers(gates.gates, known, meetings, questions)

    mine = legs_of(both.0, traffic, edit gates)
    theirs = legs_of(both.1, traffic, edit gates)
    route = Route { mine, meeting: meetings[at], theirs }
    prove both.0.joins(known, pairs[at].0, pairs[at].1)
      and both.1.joins(known, pairs[at].1, pairs[at].0)
    prove route.is_for(gates.gates, family, pairs[at])
    routes.push(route)
  }

  (gates, routes)
}

test "two lines share one leg from where they join" {
  var family = Pedigree()
  _ = family.add([none, none])
  for parent in [0, 0, 1, 3, 4, 5, 5] { _ = family.add([parent, none]) }

  // 6 and 7 are half siblings, and both go up through 5, 4 and 3 to meet 2.
  [six, seven] = find(family, [(6, 2), (7, 2)]).1 else panic("there's a route for each pair")
  expect six.mine.size == 2 and seven.mine.size == 2 and six.theirs.is_empty()
  expect six.mine[0] != seven.mine[0] and six.mine[1] == seven.mine[1]
  expect six.meeting == seven.meeting
}
