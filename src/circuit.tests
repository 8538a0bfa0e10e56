import ./ancestry { strands }
import ./helpers { family_of, intermarried }
import ./pedigree { Pair, Parents, Pedigree }

fn questions_for(pairs: [Pair]) -> List<Question> {
  pairs.map(((a, b)) => Question { mine: strands(a).list(), theirs: strands(b).list() })
}

// Returns every signal's bit at one position, where each strand took the given side.
fn bits_of(circuit: Circuit, sides: [Bool]) -> List<Bool> {
  var bits = List<Bool>()
  for gate in circuit.gates {
    bit = match gate {
      :constant(value) => value
      :sides(strand) => sides[strand]
      :pick(pick) => bits[if bits[pick.sides] { pick.second } else { pick.first }]
      :aligned(Aligned { pick, other, is_crossed }) => (bits[pick.sides] != bits[other])
          == is_crossed
        and bits[if bits[pick.sides] { pick.second } else { pick.first }]
    }

    bits.push(bit)
  }

  bits
}

// Returns the source that each strand carries there.
fn carried_by(family: Pedigree, sides: [Bool]) -> List<Strand> {
  var carried = List<Strand>()
  for parent in family.parents.flat_map(parents => parents.list()) {
    own = carried.size
    source = if parent is some(id) { carried[2 * id + Int(sides[own])] } else { own }
    carried.push(source)
  }

  carried
}

test "tracing and labels both say whether any two people carry the same source" (
  choices: [(u8?, u8?); 9],
  sides: [Bool; 20],
) {
  var family = family_of([[none, none]]), pairs = List<Pair>()
  for (first, second) in choices {
    size = family.size()
    id = family.add([first.map(n => Int(n) % size), second.map(n => Int(n) % size)])
    for other in 0..=id { pairs.push((id, other)) }
  }

  carried = carried_by(family, sides)
  expected = pairs.map(((a, b)) => {
    strands(a).any(mine => strands(b).any(theirs => carried[mine] == carried[theirs]))
  })

  known = Ancestry(family, pairs)
  questions = questions_for(pairs)
  for (circuit, answers) in [by_tracing(known, questions, 400), by_labels(known, questions)] {
    bits = bits_of(circuit, sides)
    expect answers.map(signal => bits[signal]) == expected
  }
}

test "first cousins are one aligned gate, whichever of their grandparents is named first" {
  (aunt, is_crossed) = each<(Parents, Bool)>(([0, 1], false), ([1, 0], true))
  family = family_of([[none, none], [none, none], [0, 1], aunt, [2, none], [none, 3]])
  (circuit, answers) = answering(Ancestry(family, [(4, 5)]), questions_for([(4, 5)]))
  expect circuit.gates[answers[0]] is :aligned(gate) and gate.is_crossed == is_crossed
}

test "people who aren't related need no gates" {
  family = family_of([[none, none], [none, none], [0, none], [1, none]])
  (circuit, answers) = answering(Ancestry(family, [(2, 3)]), questions_for([(2, 3)]))
  expect answers == [nowhere] and circuit.gates.size == 2
}

test "a family whose cousins keep marrying needs only a few gates for each person" {
  family = intermarried()
  pairs: List<Pair> = [(221, 220), (219, 218)]
  known = Ancestry(family, pairs)
  gates = answering(known, questions_for(pairs)).0.gates
  expect gates == by_labels(known, questions_for(pairs)).0.gates
  expect gates.size < 6 * family.size()
}
