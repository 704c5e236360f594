import endless { Search, Sequence }
import ./model { small_descriptions }
import /test/samples { pulse }

test "sequences that were described differently may never differ" {
  a = Sequence<Int>.new([1], [2, 1])
  expect a.first_difference(Sequence.new([], [1, 2, 1, 2])) == :never
}

test "the first difference can be beyond both cycles" {
  a = Sequence<Int>.new([], [0, 1, 0, 0, 1])
  b = Sequence<Int>.new([], [0, 1, 0, 0, 1, 0, 1, 0])
  expect a.first_difference(b) == :at(11)
}

test "long cycles are compared without their working cycle" {
  (a, b) = (pulse(100_003), pulse(100_019))
  expect a.first_difference(b) == :at(100_003)
  expect a.first_difference(a) == :never
}

fn difference_by_walking(a: [Bool], b: [Bool]) -> Search {
  for position, item in a {
    if item != b[position] { return :at(position) }
  }

  :never
}

test "every small pair first differs where the model's lists do" {
  all = small_descriptions(2, 5).map(given => (given.sequence(), given.written_out(30)))
  for (a, a_items) in all {
    for (b, b_items) in all {
      expect a.first_difference(b) == difference_by_walking(a_items, b_items)
    }
  }
}
