// Several calls share the failure TooFar, so its message has to suit all of them.
import endless { Sequence }
import /test/samples { most }

// Returns the message of the call's failure.
fn message<R, E: Shown>(call: fn() -> R fails E) -> Text {
  _ = call() catch failure { return "{failure}" }
  "no failure"
}

test "a far target, window, run or match is called an answer" {
  numbers = Sequence<Int>.new([], [1, 0, 0])
  (amounts, ones) = (numbers.amounts(item => item), numbers.matches(item => item == 1))
  expected = "the answer is beyond the largest position that an Int can hold"

  expect message(() => amounts.first_reaching(most)) == expected
  expect message(() => amounts.heaviest_window(1, from: most)) == expected
  expect message(() => numbers.amounts(item => -item).lightest_window(1, from: most)) == expected
  expect message(() => ones.first_run(1, from: most)) == expected
  expect message(() => ones.longest_run(from: most)) == expected
  expect message(() => ones.nth(most)) == expected
}
