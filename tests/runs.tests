import endless { Matches, Run, Search, Sequence, TooFar }
import ./model { Description, Item, small_descriptions, starts }
import /test/samples { most, ones }

test "a run that's under way counts from the start" {
  ann = Sequence<Int>.new([8, 8, 8], [12, 12, 12, 12, 0, 0, 0, 0])
  worked = ann.matches(hours => hours > 0)
  expect worked.longest_run() == :finite(0, 7)
  expect worked.longest_run(from: 2) == :finite(2, 5)
  expect worked.longest_run(from: 4) == :finite(11, 4)
}

test "a run can straddle the end of the cycle" {
  matches = ones([], [1, 1, 0, 1, 1, 1, 0, 1, 1])
  expect matches.longest_run() == :finite(7, 4)
  expect matches.longest_run(from: 8) == :finite(16, 4)
  expect matches.first_run(3) == :at(3)
  expect matches.first_run(4) == :at(7)
  expect matches.first_run(5) == :never
  expect matches.first_run(3, from: 8) == :at(8)
}

test "a run may end beyond the largest position, but not begin there" {
  matches = ones([], [1, 1, 0, 1, 1, 1, 0, 1, 1])
  expect matches.first_run(4, from: most) == :at(most)
  expect matches.longest_run(from: most) == :finite(most, 4)
  expect matches.first_run(5, from: most) == :never
  expect ones([], [1, 0]).first_run(1, from: most) fails TooFar {}
  expect ones([], [1, 1, 0]).longest_run(from: most) fails TooFar {}
}

test "a run is endless if everything matches from some position on" {
  matches = ones([1, 1, 0], [1])
  expect matches.longest_run() == :endless(3)
  expect matches.longest_run(from: 10) == :endless(10)
  expect matches.longest_run(from: most) == :endless(most)
  expect matches.first_run(2) == :at(0)
  expect matches.first_run(most) == :at(3)
}

test "an endless run can begin in the lead-in, and go through different items" {
  worked = Sequence<Int>.new([0, 4, 6], [8, 12]).matches(hours => hours > 0)
  expect worked.longest_run() == :endless(1)
  expect worked.first_run(most) == :at(1)
}

test "there's no run once the matches have run out" {
  matches = ones([1, 1, 0, 1, 1], [0])
  expect matches.longest_run() == :finite(0, 2)
  expect matches.longest_run(from: 5) is none
  expect matches.first_run(1, from: 5) == :never
}

// The number of matches in a row from each of the first 60 positions. One that gets to the end of
// the written-out list is endless, and is given as the largest Int.
fn lengths_by_walking(flags: [Bool]) -> List<Int> {
  List.filled_by(60, position => flags[position..].find(false) else most)
}

fn expect_runs(given: Description<Bool>, matches: Matches) {
  all_lengths = lengths_by_walking(given.written_out(100))
  for from in starts() {
    lengths = all_lengths[given.nearby(from)..]
    longest = lengths.max() else never
    match from.checked_add(lengths.find(longest) else never) {
      _ if longest == 0 => expect matches.longest_run(from) is none
      none => expect matches.longest_run(from) fails TooFar {}
      some(start) if longest == most => expect matches.longest_run(from) == Run.endless(start)
      some(start) => expect matches.longest_run(from) == Run.finite(start, longest)
    }

    for wanted in [1, 2, 3, 4, 5, 6, 7, 8, 9, 10, 11, 20, most] {
      match lengths.find_where(length => length >= wanted).map(offset => from.checked_add(offset)) {
        none => expect matches.first_run(wanted, from) == :never
        some(none) => expect matches.first_run(wanted, from) fails TooFar {}
        some(some(start)) => expect matches.first_run(wanted, from) == Search.at(start)
      }
    }
  }
}

test "every small run agrees with the model" {
  for given in small_descriptions(3, 5) {
    expect_runs(given, given.sequence().matches(flag => flag))
  }
}

// The matches may then have a shorter lead-in or cycle than the items have.
test "runs agree with the model where different items match" (given: Description<Item>) {
  expect_runs(given.map(item => item > 0), given.sequence().matches(item => item > 0))
}
