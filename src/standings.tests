import ./families { eves_family }
import ./helpers { puzzle_in, standing_of }

test "a score is its margin, rounded outward to millionths" (millionths: i32, fraction: u8) {
  edge = (F64(millionths) + F64(fraction) / 256.0) / 1e6
  score = score_of(Estimate { low: edge, log: edge, high: edge })
  expect F64(score.low) <= edge * 1e6 <= F64(score.high)
  expect score.high - score.low <= 1
}

// The placements are 3, 2, 1 and 0, which is the written one. Placement 1's group has five.
test "a group gets a row if it has 1%, is one of the two likeliest or holds a written placement" {
  (chances, expected) = each<([F64; 4], List<Size>)>(
    ([0.9, 0.05, 0.01, 0.04], [3, 2, 1, 0]),
    ([0.9, 0.09, 0.0099, 0.0001], [3, 2, 0]),
    ([0.99, 0.004, 0.005, 0.001], [3, 1, 0]),
    ([0.99, 0.001, 0.001, 0.008], [3, 0]),
  )

  given = puzzle_in(eves_family + "place anywhere\nplace as Dan")
  standings = List.filled_by(4, at => standing_of(3 - at, [1, 1, 5, 1][at], 1 + at, chances[at]))
  (shown, hidden) = split_by_row(given, standings)
  expect shown.map(each => each.group.first) == expected
  expect hidden == standings.filter(each => not expected.has(each.group.first))
}
