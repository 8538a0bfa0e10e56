test "a child has one of each parent's two copies at every position" (seed: Int, trial: u32) {
  var family = Pedigree()
  founders = [family.add([none, none]), family.add([none, none])]
  siblings = [family.add([founders[0], founders[1]]), family.add([founders[0], founders[1]])]
  child = family.add([siblings[0], siblings[1]])

  people = inherit(family, Trial { seed, number: trial })
  for side, parent in siblings {
    expect people[child][side].size == genome.length
    for at, source in people[child][side] {
      expect source == people[parent][0][at] or source == people[parent][1][at]
    }
  }
}

test "a parent shares everything with a child, and nothing with a stranger" {
  var family = Pedigree()
  parent = family.add([none, none])
  stranger = family.add([none, none])
  child = family.add([parent, none])
  expect totals(family, [(parent, child), (parent, stranger)], 1, 0) == [3538, 0]
}

test "a stretch counts from 7 cM, and ends with its chromosome" {
  (from, to, expected) = each((10, 16, 0), (10, 17, 7), (278, 290, 0), (277, 290, 7))
  mine = List.filled_by(genome.length, at => if from <= at < to { 1 } else { 2 })
  expect shared([mine], [List.filled(genome.length, 1)]) == expected
}
