// The tests in tests/ see only what a user does. This file is for those that need a private helper.

// This calls select's helper, flagged. To get this far through select itself would take two cycles
// of billions of items, and centuries.
test "a selection's working cycle can end beyond the largest Int" {
  week = Sequence<Int>.new([0], [1, 2, 3, 4, 5, 6, 7])
  odd_positions = Sequence<Bool>.new([], [false, true])
  last = u64(Int.max_value())  // This is an odd multiple of 7.
  expect week.flagged(odd_positions, last - 2, last + 5) == [5, 7, 2, 4]
}
