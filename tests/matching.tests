import endless { Position, Search, TooFar }
import ./model { Description, Item, small_descriptions }
import /test/samples { most, ones }

test "a count includes the start of its range, but not the end" {
  matches = ones([1], [0, 0, 1])
  expect matches.count(0, 9) == 3
  expect matches.count(1, 10) == 3
  expect matches.count(3, 3) == 0
}

test "a count is exact over the largest range" {
  expect ones([], [1]).count(0, most) == most
  expect ones([], [1, 0, 0]).count(0, most) == 3_074_457_345_618_258_603
  expect ones([1], [0]).count(0, most) == 1
}

test "a search says never once the matches have run out" {
  matches = ones([0, 1, 1], [0])
  expect matches.nth(0) == :at(1)
  expect matches.nth(1) == :at(2)
  expect matches.nth(2) == :never
  expect matches.nth(0, from: 3) == :never
  expect matches.nth(most, from: most) == :never
}

test "a match beyond the largest position isn't mistaken for never" {
  expect ones([], [1]).nth(most) == :at(most)
  expect ones([0], [1]).nth(most) fails TooFar {}
  expect ones([], [1]).nth(most, from: most) fails TooFar {}
}

// The list is long enough for any match that the tests ask for.
fn nth_by_walking(flags: [Bool], n: Int, from: Int) -> Search {
  var seen = 0
  for position in from..flags.size {
    if not flags[position] { continue }
    if seen == n { return :at(position) }
    seen += 1
  }

  :never
}

test "every small count and search agrees with the model" {
  for given in small_descriptions(3, 4) {
    flags = given.written_out(80)
    matches = given.sequence().matches(flag => flag)
    for from in 0..=12 {
      for n in 0..=12 {
        expect matches.count(from, from + n) == flags[from..from + n].count(flag => flag)
        expect matches.nth(n, from) == nth_by_walking(flags, n, from)
      }
    }
  }
}

test "counts and searches agree however far along" (given: Description<Item>, position: Position) {
  sequence = given.sequence()
  matches = sequence.matches(item => item == 1)
  found = matches.nth(matches.count(0, position)) catch TooFar {} { Search.never }
  expect (found == :at(position)) == (sequence.at(position) == 1)
}
