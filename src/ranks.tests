fn ranked(ranges: [(Int, Int)]) -> List<Int> {
  ranks_of(ranges.map(((low, high)) => Score { low, high }))
}

expect ranked([]) == []
expect ranked([(0, 1), (4, 5), (2, 3)]) == [3, 1, 2]
expect ranked([(4, 5), (0, 1), (5, 6)]) == [1, 3, 1]
expect ranked([(3, 3), (3, 3)]) == [1, 1]
expect ranked([(0, 2), (6, 8), (2, 6), (9, 9)]) == [2, 2, 2, 1]

test "a rank counts the scores above that no chain of overlaps reaches" (drawn: List<(u8, u8)>) {
  ranges = drawn.map(((low, width)) => (Int(low % 40), Int(low % 40) + width % 5))
  expected = ranges.map(((_, high)) => {
    var top = high
    while ranges.any(other => other.0 <= top < other.1) { top += 1 }
    1 + ranges.count(other => other.0 > top)
  })

  expect ranked(ranges) == expected
}
