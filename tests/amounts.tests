import endless { Amounts, Search, Sequence, TooFar, TotalTooLarge, Window }
import ./model { Amount, Description, Extreme, described, shortest, starts, sum_of }
import /test/samples { most }

const least = Int.min_value()

fn amounts(lead_in: List<Int>, cycle: List<Int>) -> Amounts {
  Sequence.new(lead_in, cycle).amounts(item => item)
}

fn ann() -> Amounts { amounts([8, 8, 8], [12, 12, 12, 12, 0, 0, 0, 0]) }

test "a total includes the start of its range, but not the end" {
  expect ann().total(0, 7) == 72
  expect ann().total(5, 5) == 0
  expect ann().total(0, 1_000_000_000_000) == 6_000_000_000_024
}

test "a total fails only if it doesn't fit itself" {
  swings = amounts([], [most, most, -most, -most])
  expect swings.total(0, 2) fails TotalTooLarge { total: 18_446_744_073_709_551_614 }
  expect swings.total(0, 3) == most
  expect swings.total(0, 4) == 0
  expect amounts([], [most]).total(1_000_000_000_000_000_000, 1_000_000_000_000_000_001) == most

  expect amounts([], [least]).total(most - 1, most) == least
  expect amounts([], [least]).total(0, most) fails TotalTooLarge { .. }
  expect amounts([least], [-1]).total(0, 2) fails TotalTooLarge { .. }
}

fn expect_totals(given: Description<Int>) {
  (worth, items) = (amounts(given.lead_in, given.cycle), given.written_out())
  for from in 0..=20 {
    for to in from..=40 {
      exact = sum_of(items[from..to])
      match Int.of(exact) {
        some(total) => expect worth.total(from, to) == total
        none => expect worth.total(from, to) fails TotalTooLarge { total } and total == exact
      }
    }
  }
}

test "totals agree with the model" (small: Description<Amount>, huge: Description<Extreme>) {
  expect_totals(small.map(amount => Int(amount)))
  expect_totals(huge.map(extreme => extreme.amount))
}

test "a target is reached with the amount at that position" {
  expect ann().first_reaching(1000) == :at(164)

  even = amounts([-5], [4, 3, -7])
  expect even.first_reaching(-5) == :at(0)
  expect even.first_reaching(0) == :at(2)
  expect even.first_reaching(2) == :at(2)
  expect even.first_reaching(3) == :never
  expect even.first_reaching(7, from: 1) == :at(2)
  expect amounts([-5], [4, 3, -6]).first_reaching(1_000_000_000_000) == :at(2_999_999_999_996)
}

test "a target counts as reached even if the total then falls back" {
  falling = amounts([], [4, 3, -8])
  expect falling.first_reaching(7) == :at(1)
  expect falling.first_reaching(8) == :never
}

test "a peak in the lead-in doesn't come round again" {
  expect amounts([9, -100], [1]).first_reaching(10) == :at(102)
}

test "a target beyond the largest position isn't mistaken for never" {
  expect amounts([], [1, 0, 0]).first_reaching(most) fails TooFar {}
  expect amounts([0], [1]).first_reaching(most) == :at(most)
  expect amounts([0, 0], [1]).first_reaching(most) fails TooFar {}
  expect amounts([least, least, least], [1, 0]).first_reaching(most) fails TooFar {}
  expect amounts([], [1]).first_reaching(1, from: most) == :at(most)
  expect amounts([], [1]).first_reaching(2, from: most) fails TooFar {}
  expect amounts([], [1, -1]).first_reaching(0, from: most) fails TooFar {}
  expect amounts([], [1, -1]).first_reaching(1, from: most) == :never
}

test "a total that's too large doesn't stop a target from being reached" {
  expect amounts([most - 1], [most]).first_reaching(most) == :at(1)
  expect amounts([least, least, least], [most]).first_reaching(0) == :at(6)
  expect amounts([], [least]).first_reaching(least) == :at(0)
}

fn reaching_by_walking(items: [Int], target: Int, from: Int) -> Search {
  var total = 0
  for position in from..items.size {
    total += items[position]
    if total >= target { return :at(position) }
  }

  :never
}

test "targets agree with the model" (given: Description<Amount>) {
  // A cycle that gains anything makes up for the worst lead-in, and gets to 20, within the list.
  plain = given.map(amount => Int(amount))
  (worth, items) = (amounts(plain.lead_in, plain.cycle), plain.written_out())
  for from in 0..=12 {
    for target in -20..=20 {
      expect worth.first_reaching(target, from) == reaching_by_walking(items, target, from)
    }
  }
}

test "rolling totals can be searched for a window that's over a cap" {
  weeks = ann().rolling_totals(7)
  expect described(weeks) == ([72, 64, 56], [48, 36, 36, 36, 36, 48, 48, 48])

  too_long = weeks.matches(hours => hours > 48)
  expect too_long.nth(0) == :at(0)
  expect too_long.nth(0, from: 3) == :never
}

test "rolling totals have the shortest description" {
  expect described(amounts([5], [1, 0, 0]).rolling_totals(3)) == ([6], [1])
  expect amounts([], [1, 0, 0]).rolling_totals(3_000_000_000_000_000_000)
    == Sequence.constant(1_000_000_000_000_000_000)
  expect described(amounts([0], [1]).rolling_totals(most)) == ([most - 1], [most])
}

test "rolling totals fail only if one of their items doesn't fit" {
  swings = amounts([], [most, most, -most, -most])
  expect swings.rolling_totals(2) fails TotalTooLarge { .. }
  expect swings.rolling_totals(4) == Sequence.constant(0)
  expect amounts([most, 1], [0]).rolling_totals(2) fails TotalTooLarge { .. }
}

// The totals of the first 60 windows, which cover several turns of any Description's cycle.
fn windows_by_adding(given: Description<Int>, width: Int) -> List<i128> {
  items = given.written_out()
  List.filled_by(60, position => sum_of(items[position..position + width]))
}

fn expect_rolling_totals(given: Description<Int>) {
  worth = amounts(given.lead_in, given.cycle)
  for width in 1..=20 {
    exact = windows_by_adding(given, width)
    totals = exact.filter_map(total => Int.of(total))
    if totals.size == exact.size {
      expect described(worth.rolling_totals(width)) == shortest(totals)
    } else {
      expect worth.rolling_totals(width) fails TotalTooLarge { total } and exact.has(total)
    }
  }
}

test "rolling totals agree with the model" (
  small: Description<Amount>,
  huge: Description<Extreme>,
) {
  expect_rolling_totals(small.map(amount => Int(amount)))
  expect_rolling_totals(huge.map(extreme => extreme.amount))
}

test "the earliest of the heaviest or lightest windows is given" {
  expect ann().heaviest_window(7) == Window { position: 0, total: 72 }
  expect ann().heaviest_window(7, from: 3) == Window { position: 3, total: 48 }
  expect ann().lightest_window(7) == Window { position: 4, total: 36 }
  expect ann().heaviest_window(119) == Window { position: 0, total: 744 }
}

test "only the chosen window's total has to fit" {
  debts = amounts([], [-most, -most, 1, 1])
  expect debts.heaviest_window(2) == Window { position: 2, total: 2 }
  expect debts.lightest_window(2) fails TotalTooLarge { .. }
}

test "a window may end beyond the largest position, but not begin there" {
  odd = amounts([], [0, 1])
  expect odd.heaviest_window(most, from: most) == Window { position: most, total: most / 2 + 1 }
  expect odd.lightest_window(most, from: most - 1) == Window { position: most - 1, total: most / 2 }
  expect odd.lightest_window(most, from: most) fails TooFar {}
  expect odd.heaviest_window(2, from: most) == Window { position: most, total: 1 }
}

test "a window that's both too large and too far fails as too large" {
  expect amounts([], [most, 1]).heaviest_window(3, from: most) fails TotalTooLarge { .. }
  expect amounts([], [least, -1]).lightest_window(3, from: most) fails TotalTooLarge { .. }
  expect amounts([], [least]).lightest_window(most, from: most) fails TotalTooLarge { .. }
}

// Expects the first window that has this total, of those that begin at from, from + 1 and so on.
fn expect_window(
  totals: [i128],
  from: Int,
  best: i128?,
  search: fn() -> Window fails TotalTooLarge | TooFar,
) {
  exact = best else never
  offset = totals.find(exact) else never
  match (Int.of(exact), from.checked_add(offset)) {
    (none, _) => expect search() fails TotalTooLarge { total } and total == exact
    (some(_), none) => expect search() fails TooFar {}
    (some(total), some(position)) => expect search() == Window { position, total }
  }
}

fn expect_windows(given: Description<Int>) {
  worth = amounts(given.lead_in, given.cycle)
  for width in 1..=14 {
    exact = windows_by_adding(given, width)
    for from in starts() {
      totals = exact[given.nearby(from)..]
      expect_window(totals, from, totals.max(), () => worth.heaviest_window(width, from))
      expect_window(totals, from, totals.min(), () => worth.lightest_window(width, from))
    }
  }
}

test "the heaviest and lightest windows agree with the model" (
  small: Description<Amount>,
  huge: Description<Extreme>,
) {
  expect_windows(small.map(amount => Int(amount)))
  expect_windows(huge.map(extreme => extreme.amount))
}
