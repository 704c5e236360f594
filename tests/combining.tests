import endless { CycleTooLong, Sequence }
import ./model { Description, Item, described, horizon, shortest }
import /test/samples { pulse }

test "zipping pairs the items at each position" {
  numbers = Sequence<Int>.new([9], [1, 2])
  letters = Sequence<Char>.new([], ['a', 'b', 'c', 'd'])
  expect described(numbers.zip(letters, max_cycle: 4))
    == ([(9, 'a')], [(1, 'b'), (2, 'c'), (1, 'd'), (2, 'a')])
}

test "a working cycle may be as long as the limit, and no longer" {
  expect pulse(4).zip(pulse(6), max_cycle: 12).cycle.size == 12
  expect pulse(4).zip(pulse(6), max_cycle: 11) fails CycleTooLong { needed: 12, limit: 11 }
}

test "the limit is on the working cycle, and not on the result's" {
  expect pulse(4).zip_with(pulse(6), 12, (_, _) => 0) == Sequence.constant(0)
  expect pulse(4).zip_with(pulse(6), 11, (_, _) => 0) fails CycleTooLong { .. }
}

test "the working cycle comes from the shortest cycles, and not from how they were written" {
  (a, b) = (Sequence<Int>.new([], [1, 2, 1, 2, 1, 2]), Sequence<Int>.new([], [5, 6, 5, 6]))
  expect described(a.zip_with(b, 2, (x, y) => x + y)) == ([], [6, 8])
  expect a.zip_with(b, 1, (x, y) => x + y) fails CycleTooLong { needed: 2, limit: 1 }
}

test "a huge working cycle is refused before any of it is built" {
  expect pulse(100_003)
    .zip_with(pulse(100_019), 1_000_000, (a, _) => a and panic("it was built")) fails CycleTooLong {
      needed: 10_002_200_057,
      limit: 1_000_000,
    }
}

test "the working cycle ends where both cycles first end together" {
  for first in 1..=24 {
    for second in 1..=24 {
      var together = first
      while together % second != 0 { together += first }
      expect pulse(first).zip(pulse(second), together) succeeds
      expect pulse(first).zip(pulse(second), together - 1) fails CycleTooLong { .. }
    }
  }
}

test "zipping agrees with the model" (a: Description<Item>, b: Description<Item>) {
  (left, right) = (a.written_out(), b.written_out())
  expect described(a.sequence().zip(b.sequence(), max_cycle: 30))
    == shortest(List.filled_by(horizon, position => (left[position], right[position])))
  expect described(a.sequence().zip_with(b.sequence(), 30, (x, y) => x < y))
    == shortest(List.filled_by(horizon, position => left[position] < right[position]))
}
