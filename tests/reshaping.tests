import endless { Count, Sequence, Step }
import ./model { Description, Item, described, shortest, small_descriptions }

test "dropping goes through the lead-in and then round the cycle" {
  numbers = Sequence<Int>.new([8, 9], [1, 2, 3])
  expect numbers.drop(0) == numbers
  expect described(numbers.drop(1)) == ([9], [1, 2, 3])
  expect described(numbers.drop(3)) == ([], [2, 3, 1])
  expect described(numbers.drop(Int.max_value())) == ([], [3, 1, 2])
}

test "sampling can shorten the cycle, or change its order" {
  numbers = Sequence<Int>.new([9], [1, 2, 3, 4])
  expect numbers.sample(1) == numbers
  expect described(numbers.sample(2)) == ([9], [2, 4])
  expect described(numbers.sample(3)) == ([9], [3, 2, 1, 4])
  expect described(numbers.sample(Int.max_value())) == ([9], [3, 2, 1, 4])
}

test "every small drop and sample agrees with the model" {
  for given in small_descriptions(3, 5) {
    items = given.written_out()
    for count in 0..=9 {
      expect described(given.sequence().drop(count)) == shortest(items[count..count + 40])
    }

    for step in 1..=9 {
      sampled = List.filled_by(40, index => items[index * step])
      expect described(given.sequence().sample(step)) == shortest(sampled)
    }
  }
}

// Every cycle in the model has a size that divides 60, so only a number's remainder by 60 matters.
test "a drop of any size agrees with the model" (given: Description<Item>, count: Count) {
  near = if count < 60 { count } else { 60 + count % 60 }
  expect described(given.sequence().drop(count)) == shortest(given.written_out()[near..])
}

test "a sample of any step agrees with the model" (given: Description<Item>, step: Step) {
  near = if step < 60 { step } else { 60 + step % 60 }
  items = given.written_out(40 * near)
  sampled = List.filled_by(40, index => items[index * near])
  expect described(given.sequence().sample(step)) == shortest(sampled)
}

test "mapping agrees with the model" (given: Description<Item>) {
  expect described(given.sequence().map(item => item > 0))
    == shortest(given.written_out().map(item => item > 0))
}
