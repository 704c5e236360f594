import endless { CycleTooLong, Sequence }
import ./model { Description, Item, described, selected_by_hand, shortest, small_descriptions }

test "flags select the items at their true positions" {
  numbers = Sequence<Int>.new([9], [1, 2, 3])
  even_positions = Sequence<Bool>.new([], [true, false])
  expect numbers.select(even_positions, max_cycle: 6) == :endless(Sequence.new([9], [2, 1, 3]))
  expect numbers.select(Sequence.constant(true), max_cycle: 3) == :endless(numbers)
}

test "the positions that are left out count toward the limit" {
  numbers = Sequence<Int>.new([9], [1, 2, 3])
  even_positions = Sequence<Bool>.new([], [true, false])
  expect numbers.select(even_positions, max_cycle: 5) fails CycleTooLong { needed: 6, limit: 5 }
}

test "flags that stop being true select a finite list, under any limit" {
  numbers = Sequence<Int>.new([9], [1, 2, 3])
  expect numbers.select(Sequence.new([true, false, true], [false]), 0) == :finite([9, 2])
  expect numbers.select(Sequence.constant(false), 0) == :finite([])
}

fn expect_as_in_model(given: Description<Item>, flags: Description<Bool>) {
  selected = selected_by_hand(given.written_out(), flags)
  match given.sequence().select(flags.sequence(), max_cycle: 30) {
    :endless(sequence) => expect described(sequence) == shortest(selected)
    :finite(items) => expect items == selected
  }
}

test "selecting agrees with the model" (given: Description<Item>, flags: Description<Bool>) {
  expect_as_in_model(given, flags)
}

test "all small flags select as in the model" {
  for flags in small_descriptions(3, 5) {
    expect_as_in_model(Description { lead_in: [2, 2], cycle: [0, 1, 2, 1] }, flags)
  }
}

// Walking this working cycle would take far longer than a test is given.
test "a huge selection is refused before any of it is built" {
  numbers = Sequence.new([], List.filled_by(500_009, index => index))
  flags = Sequence.new([], List.filled_by(500_029, index => index > 0))
  expect numbers.select(flags, max_cycle: 1_000_000) fails CycleTooLong {
    needed: 250_019_000_261,
    limit: 1_000_000,
  }
}
