import endless { Amounts, Sequence, TotalTooLarge }
import ./model { Amount, Description, Extreme, sum_of }

const most = Int.max_value()
const least = Int.min_value()

fn amounts(lead_in: List<Int>, cycle: List<Int>) -> Amounts {
  Sequence.new(lead_in, cycle).amounts(item => item)
}

fn ann() -> Amounts { amounts([8, 8, 8], [12, 12, 12, 12, 0, 0, 0, 0]) }

test "a total includes the start of its range, but not the end" {
  expect ann().total(0, 7) == 72
  expect ann().total(5, 5) == 0
  expect ann().total(0, 1_000_000_000_000) == 6_000_000_000_024
}

test "a total fails only if it doesn't fit itself" {
  swings = amounts([], [most, most, -most, -most])
  expect swings.total(0, 2) fails TotalTooLarge { total: 18_446_744_073_709_551_614 }
  expect swings.total(0, 3) == most
  expect swings.total(0, 4) == 0
  expect amounts([], [most]).total(1_000_000_000_000_000_000, 1_000_000_000_000_000_001) == most

  expect amounts([], [least]).total(most - 1, most) == least
  expect amounts([], [least]).total(0, most) fails TotalTooLarge { .. }
  expect amounts([least], [-1]).total(0, 2) fails TotalTooLarge { .. }
  expect "{TotalTooLarge { total: i128(most) + 1 }}"
    == "a total of 9223372036854775808 doesn't fit in an Int"
}

fn expect_totals(given: Description<Int>) {
  (worth, items) = (amounts(given.lead_in, given.cycle), given.written_out())
  for from in 0..=20 {
    for to in from..=40 {
      exact = sum_of(items[from..to])
      match Int.of(exact) {
        some(total) => expect worth.total(from, to) == total
        none => expect worth.total(from, to) fails TotalTooLarge { total } and total == exact
      }
    }
  }
}

test "totals agree with the model" (small: Description<Amount>, huge: Description<Extreme>) {
  expect_totals(small.map(amount => Int(amount)))
  expect_totals(huge.map(extreme => extreme.amount))
}
