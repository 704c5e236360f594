// A refusal comes before any of the result is built, even a part that would be quick to build.
import endless { CycleTooLong, LeadInTooLong, Position, Sequence, headcount }
import sim
import tasks { Limits, StopReport }

const long = 100_000

fn long_start() -> Sequence<Int> {
  Sequence.new(List.filled_by(long, position => position), [-1, -2, -3])
}

// These flags select all of that lead-in, and their working cycle with it has 6 positions.
fn long_flags() -> Sequence<Bool> { Sequence.new(List.filled(long, true), [true, false]) }

// Stops a call that takes a tenth of the memory that the lead-in of long_start does.
fn cramped<R: Copy + Owned, E: Copy>(call: concurrent fn() -> R fails E) -> R fails E | StopReport {
  tasks.isolated(Limits { memory: long * 8 / 10 }, f: call)
}

test "a selection is refused before its lead-in is built" {
  (numbers, flags) = (long_start(), long_flags())
  expect cramped(() => numbers.select(flags, max_cycle: 5)) fails CycleTooLong { .. }
}

test "a zip is refused before its lead-in is built, or any items are combined" {
  (numbers, flags) = (long_start(), long_flags())
  expect cramped(() => numbers.zip(flags, max_cycle: 5)) fails CycleTooLong { .. }
  expect numbers.zip_with(flags, 5, (_, flag) => flag and panic("called")) fails CycleTooLong { .. }
}

test "a headcount is refused before anyone is counted, even those who'd fit the limit" {
  team = [long_flags(), long_flags(), Sequence<Bool>.new([], [true, false, false])]
  expect cramped(() => headcount(team, max_cycle: 5)) fails CycleTooLong { .. }
}

test "a delay or an override is refused before the old lead-in is copied" {
  numbers = long_start()
  changes = Map<Position, Int>.of_pairs([(0, 7), (long, 7)])
  expect cramped(() => numbers.delay(1, 7, max_lead_in: long)) fails LeadInTooLong { .. }
  expect cramped(() => numbers.override(long, 7, max_lead_in: long)) fails LeadInTooLong { .. }
  expect cramped(() => numbers.override_all(changes, max_lead_in: long)) fails LeadInTooLong { .. }
}

// Without this, the tests above would pass if the limit on memory weren't enforced.
test "building that lead-in does go over the tests' limit on memory" {
  sim.allow_panics(1)
  (numbers, flags) = (long_start(), long_flags())
  expect cramped(() => numbers.select(flags, max_cycle: 6)) fails StopReport { reason: :memory, .. }
}
