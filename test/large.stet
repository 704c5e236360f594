// Runs each operation on millions of items, where one that took quadratic time would never finish.
import endless { Position, Sequence }

// Returns a sequence that's true at every multiple of period.
fn pulse(period: Int) -> Sequence<Bool> {
  Sequence.new([], List.filled_by(period, index => index == 0))
}

fn check<E>(name: Str, passes: fn() -> Bool fails E) fails E {
  start = Clock.monotonic()
  if not passes() { panic("{name} gave a wrong answer") }
  Console.print("{name}: {(Clock.monotonic() - start).ms()} ms")
}

fn main() {
  // These are primes, so the working cycle is their product.
  (a, b) = (3163, 3167)
  size = a * b
  both = pulse(a).zip_with(pulse(b), size, (x, y) => x and y)
  other = pulse(size + 1)
  most = Int.max_value()

  // This size has 448 divisors, and the cycle repeats by each of them until its last item.
  nearly = List.filled_by(8_648_640, index => index == 8_648_639)
  check("new", () => Sequence.new(nearly, nearly) == Sequence.new([], nearly))

  check("zip", () => pulse(a).zip(pulse(b), size).cycle.size == size)
  check("select", () => pulse(a).select(pulse(b), size) == :endless(pulse(a)))
  check("map", () => both.map(flag => not flag).cycle.count(flag => flag) == size - 1)
  check("drop", () => both.drop(most).at(size - most % size))
  check("sample", () => both.sample(most) == both)
  check("delay", () => both.delay(size, false, size).lead_in == [false])
  check("override", () => both.override(size, false, size + 1).lead_in.size == size + 1)
  check("first_difference", () => both.first_difference(other) == :at(size))

  changes = Map<Position, Bool>.of_pairs(List.filled_by(1_000_000, index => (index * 10, true)))
  check("override_all", () => {
    both.override_all(changes, size).matches(flag => flag).count(0, size) == changes.size
  })

  check("a million counts and searches", () => {
    matches = both.matches(flag => not flag)
    List.filled_by(1_000_000, index => index * 1_000_000_007).all(n => {
      matches.nth(n) is :at(position) and matches.count(0, position) == n and not both.at(position)
    })
  })
}
