import endless { CycleTooLong, Sequence }
import ./model { Description, Item, described, shortest, small_descriptions }

test "flags select the items at their true positions" {
  numbers = Sequence<Int>.new([9], [1, 2, 3])
  even_positions = Sequence<Bool>.new([], [true, false])
  expect numbers.select(even_positions, max_cycle: 6) == :endless(Sequence.new([9], [2, 1, 3]))
  expect numbers.select(Sequence.constant(true), max_cycle: 3) == :endless(numbers)
}

test "the positions that are left out count toward the limit" {
  numbers = Sequence<Int>.new([9], [1, 2, 3])
  even_positions = Sequence<Bool>.new([], [true, false])
  expect numbers.select(even_positions, max_cycle: 5) fails CycleTooLong { needed: 6, limit: 5 }
}

test "flags that stop being true select a finite list, under any limit" {
  numbers = Sequence<Int>.new([9], [1, 2, 3])
  expect numbers.select(Sequence.new([true, false, true], [false]), 0) == :finite([9, 2])
  expect numbers.select(Sequence.constant(false), 0) == :finite([])
}

fn expect_as_in_model(given: Description<Item>, flags: Description<Bool>) {
  var selected = List<Item>()
  wanted = flags.written_out()
  for position, item in given.written_out() {
    if wanted[position] { selected.push(item) }
  }

  match given.sequence().select(flags.sequence(), max_cycle: 30) {
    :endless(sequence) => expect described(sequence) == shortest(selected)
    :finite(items) => expect items == selected
  }
}

test "selecting agrees with the model" (given: Description<Item>, flags: Description<Bool>) {
  expect_as_in_model(given, flags)
}

test "all small flags select as in the model" {
  for flags in small_descriptions(3, 5) {
    expect_as_in_model(Description { lead_in: [2, 2], cycle: [0, 1, 2, 1] }, flags)
  }
}
