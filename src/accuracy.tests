fn count_bins(totals: [u16]) -> Halves {
  var halves: Halves = [[0; bin_count]; 2]
  add_to_bins(totals, edit halves)
  halves
}

test "accuracy is 1 for leaders that never overlap, and a guess for ones that are alike" {
  (near, far) = (count_bins([900, 900, 3538, 3538]), count_bins([0, 0, 7, 7]))
  expect accuracy_of([near, far]) == 1.0
  expect accuracy_of([near, near]) == 0.5
  expect accuracy_of([near, near, far, far]) == 0.5
}

test "a result that was seen only once earns nothing" {
  expect accuracy_of([count_bins([1, 4]), count_bins([9, 16])]) == 0.5
}
