// The wording of each failure.
import endless { CycleTooLong, EmptyCycle, LeadInTooLong, Sequence, TotalTooLarge }
import /test/samples { most }

// Returns the message of the call's failure.
fn message<R, E: Shown>(call: fn() -> R fails E) -> Text {
  _ = call() catch failure { return "{failure}" }
  "no failure"
}

test "each failure says what was wrong" {
  expect "{EmptyCycle {}}" == "a cycle needs at least one item"
  expect "{LeadInTooLong { needed: 6, limit: 5 }}"
    == "the lead-in would need 6 items, but max_lead_in is 5"
  expect "{CycleTooLong { needed: 12, limit: 11 }}"
    == "the working cycle would need 12 items, but max_cycle is 11"
  expect "{CycleTooLong { needed: i128.max_value(), limit: 9 }}"
    == "the working cycle would need over {i128.max_value()} items, but max_cycle is 9"
  expect "{TotalTooLarge { total: i128(most) + 1 }}"
    == "a total of 9223372036854775808 doesn't fit in an Int"
}

test "a refusal gives the size of a lead-in that's too large for an Int" {
  expect message(() => Sequence<Int>.new([9], [1, 2]).delay(most, 0, max_lead_in: most))
    == "the lead-in would need 9223372036854775808 items, but max_lead_in is 9223372036854775807"
}

// Several calls share the failure TooFar, so its message has to suit all of them.
test "a far target, window, run or match is called an answer" {
  numbers = Sequence<Int>.new([], [1, 0, 0])
  (amounts, ones) = (numbers.amounts(item => item), numbers.matches(item => item == 1))
  expected = "the answer is beyond the largest position that an Int can hold"

  expect message(() => amounts.first_reaching(most)) == expected
  expect message(() => amounts.heaviest_window(1, from: most)) == expected
  expect message(() => numbers.amounts(item => -item).lightest_window(1, from: most)) == expected
  expect message(() => ones.first_run(1, from: most)) == expected
  expect message(() => ones.longest_run(from: most)) == expected
  expect message(() => ones.nth(most)) == expected
}
