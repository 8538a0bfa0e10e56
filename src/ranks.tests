fn placed(ranges: [(Int, Int)]) -> List<(Int, List<Size>)> {
  places = places_of(ranges.map(((low, high)) => Score { low, high }))
  places.map(place => (place.rank, place.tied_with))
}

expect placed([]) == []
expect placed([(0, 1), (4, 5), (2, 3)]) == [(3, []), (1, []), (2, [])]
expect placed([(4, 5), (0, 1), (5, 6)]) == [(1, [2]), (3, []), (1, [0])]
expect placed([(3, 3), (3, 3)]) == [(1, [1]), (1, [0])]
expect placed([(0, 2), (6, 8), (2, 6), (9, 9)]) == [(3, [2]), (2, [2]), (2, [0, 1]), (1, [])]

test "any two scores are either tied both ways or ranked apart" (drawn: List<(u8, u8)>) {
  ranges = drawn.map(((low, width)) => (Int(low % 40), Int(low % 40) + width % 5))
  places = placed(ranges)
  for i, (rank, ties) in places {
    for j in 0..i {
      expect ties.has(j) == places[j].1.has(i)
      expect ties.has(j) or (rank < places[j].0) == (ranges[i].0 > ranges[j].0)
      expect ties.has(j) or rank != places[j].0
    }
  }
}
