import endless { EmptyCycle, Sequence }
import ./model { Description, Item, described, horizon, shortest, small_descriptions }

test "a description is reduced to its shortest cycle and lead-in" {
  expect described(Sequence<Int>.new([9, 2], [1, 2, 1, 2])) == ([9], [2, 1])
  expect described(Sequence<Int>.new([3, 1, 2, 3, 1, 2, 3], [1, 2, 3])) == ([], [3, 1, 2])
  expect Sequence<Int>.new([7, 7], [7, 7, 7]) == Sequence.constant(7)
}

test "an empty cycle is refused" { expect Sequence<Int>.new([1], []) fails EmptyCycle {} }

test "the largest position has an item" {
  week = Sequence<Text>.new(["start"], ["a", "b", "c", "d", "e", "f", "g"])
  last = Int.max_value()  // This is a multiple of 7.
  expect week.at(last) == "g"
  expect week.items(last - 2, last) == ["e", "f"]
  expect week.items(last, last).is_empty()
}

test "a sequence has the items that it was given" (given: Description<Item>) {
  expect given.sequence().items(0, horizon) == given.written_out()
  expect described(given.sequence()) == shortest(given.written_out())
}

test "every small description is reduced as the model reduces it" {
  for given in small_descriptions(4, 6) {
    expect described(given.sequence()) == shortest(given.written_out(40))
  }
}

test "sequences are equal exactly when their items are" {
  all = small_descriptions(2, 4).map(given => (given.sequence(), given.written_out(20)))
  for (a, a_items) in all {
    for (b, b_items) in all { expect (a == b) == (a_items == b_items) }
  }
}
