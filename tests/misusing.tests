// A caller's mistake panics, so that it can't pass for an answer or for a refusal.
import endless { Amounts, CycleTooLong, Position, Sequence, headcount }
import runtime
import sim
import tasks { StopReport }

// Expects the call to be accepted with the least number, and to panic with any number below that.
fn expect_least<E: Copy>(least: Int, call: concurrent fn(Int) fails E) fails E | StopReport {
  sim.allow_panics(2)
  call(least)
  for number in [least - 1, Int.min_value()] {
    expect tasks.isolated(() => call(number)) fails StopReport { reason: :panic, .. }

    // It's stopped at the call, and not by some index or overflow further in.
    expect runtime.last_stop() is some(stop) and stop.file.ends_with("misusing.tests")
  }
}

fn numbers() -> Sequence<Int> { Sequence.new([9], [1, 2]) }
fn amounts() -> Amounts { numbers().amounts(number => number) }

test "a negative position panics" {
  matches = numbers().matches(number => number == 1)
  expect_least(0, position => { _ = numbers().at(position) })
  expect_least(0, from => { _ = numbers().items(from, 3) })
  expect_least(0, position => { _ = numbers().override(position, 7, max_lead_in: 9) })
  expect_least(0, position => {
    _ = numbers().override_all(Map<Position, Int>.of_pairs([(position, 7)]), max_lead_in: 9)
  })

  expect_least(0, from => { _ = matches.count(from, 3) })
  expect_least(0, from => { _ = matches.nth(0, from) })
  expect_least(0, from => { _ = matches.longest_run(from) })
  expect_least(0, from => { _ = matches.first_run(1, from) })
  expect_least(0, from => { _ = amounts().total(from, 3) })
  expect_least(0, from => { _ = amounts().first_reaching(5, from) })
  expect_least(0, from => { _ = amounts().heaviest_window(2, from) })
  expect_least(0, from => { _ = amounts().lightest_window(2, from) })
}

test "a negative count panics" {
  expect_least(0, count => { _ = numbers().drop(count) })
  expect_least(0, count => { _ = numbers().delay(count, 7, max_lead_in: 9) })
  expect_least(0, n => { _ = numbers().matches(number => number == 1).nth(n) })
}

// None of these calls needs any room, so it's only the limit itself that's wrong.
test "a negative limit on the lead-in panics" {
  expect_least(0, limit => { _ = numbers().delay(0, 7, limit) })
  expect_least(0, limit => { _ = numbers().override(0, 7, limit) })
  expect_least(0, limit => { _ = numbers().override_all(Map(), limit) })
}

test "a negative limit on the cycle panics, where a limit of 0 only refuses" {
  flags = Sequence.constant(true)
  expect_least(0, limit => { expect numbers().zip(flags, limit) fails CycleTooLong { .. } })
  expect_least(0, limit => {
    expect numbers().select(flags, limit) fails CycleTooLong { .. }
  })

  expect_least(0, limit => {
    expect numbers().zip_with(flags, limit, (number, _) => number) fails CycleTooLong { .. }
  })

  expect_least(0, limit => { expect headcount([flags], limit) fails CycleTooLong { .. } })
  expect_least(0, limit => { expect headcount([], limit) fails CycleTooLong { .. } })
}

test "a step below 1 panics" {
  expect_least(1, step => { _ = numbers().sample(step) })
}

test "a width or a length below 1 panics" {
  expect_least(1, length => {
    _ = numbers().matches(number => number == 1).first_run(length)
  })

  expect_least(1, width => { _ = amounts().rolling_totals(width) })
  expect_least(1, width => { _ = amounts().heaviest_window(width) })
  expect_least(1, width => { _ = amounts().lightest_window(width) })
}

test "a range that ends before it starts panics" {
  expect_least(5, to => { _ = numbers().items(5, to) })
  expect_least(5, to => { _ = numbers().matches(number => number == 1).count(5, to) })
  expect_least(5, to => { _ = amounts().total(5, to) })
}
