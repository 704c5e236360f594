// Runs each operation on millions of items, where one that took quadratic time would never finish.
// Headcounts are in large_teams.stet.
import endless { Position, Sequence, Window }
import ./samples { most, pulse }
import ./timing { check }

fn main() {
  // These are primes, so the working cycle is their product.
  (a, b) = (3163, 3167)
  size = a * b
  both = pulse(a).zip_with(pulse(b), size, (x, y) => x and y)
  other = pulse(size + 1)

  // This size has 448 divisors, and the cycle repeats by each of them until its last item.
  nearly = List.filled_by(8_648_640, index => index == 8_648_639)
  check("new", () => Sequence.new(nearly, nearly) == Sequence.new([], nearly))

  check("zip", () => pulse(a).zip(pulse(b), size).cycle.size == size)
  check("select", () => pulse(a).select(pulse(b), size) == :endless(pulse(a)))
  check("map", () => both.map(flag => not flag).cycle.count(flag => flag) == size - 1)
  check("drop", () => both.drop(most).at(size - most % size))
  check("sample", () => both.sample(most) == both)
  check("delay", () => both.delay(size, false, size).lead_in == [false])
  check("override", () => both.override(size, false, size + 1).lead_in.size == size + 1)
  check("first_difference", () => both.first_difference(other) == :at(size))

  changes = Map<Position, Bool>.of_pairs(List.filled_by(1_000_000, index => (index * 10, true)))
  check("override_all", () => {
    both.override_all(changes, size).matches(flag => flag).count(0, size) == changes.size
  })

  check("a million counts and searches", () => {
    matches = both.matches(flag => not flag)
    List.filled_by(1_000_000, index => index * 1_000_000_007).all(n => {
      matches.nth(n) is :at(position) and matches.count(0, position) == n and not both.at(position)
    })
  }, time: 60s)

  check_amounts_and_runs()
}

fn check_amounts_and_runs() {
  // The cycle is a single 0, and then ones.
  size = 10_000_000
  numbers = pulse(size).map(flag => Int(not flag))

  ones = numbers.matches(number => number == 1)
  check("longest_run", () => ones.longest_run() == :finite(1, size - 1))
  check("first_run", () => ones.first_run(most, from: most) == :never)

  check("amounts", () => numbers.amounts(number => number).total(0, size) == size - 1)
  amounts = numbers.amounts(number => number)
  check("heaviest_window", () => {
    amounts.heaviest_window(15_000_000) == Window { position: 1, total: 14_999_999 }
  })

  check("lightest_window", () => {
    amounts.lightest_window(15_000_000) == Window { position: 0, total: 14_999_998 }
  })

  turns = 100_000_000_000
  check("a far and wide window", () => {
    amounts.heaviest_window(turns * size + 1, from: turns * size)
      == Window { position: turns * size + 1, total: turns * (size - 1) + 1 }
  })

  check("first_reaching", () => amounts.first_reaching(turns * (size - 1)) == :at(turns * size - 1))
  check("rolling_totals", () => {
    amounts.rolling_totals(turns * size) == Sequence.constant(turns * (size - 1))
  })

  check("a million totals", () => {
    List
      .filled_by(1_000_000, index => index * 1_000_000_007)
      .all(to => { amounts.total(0, to) == to - to.ceil_div(size) })
  })
}
