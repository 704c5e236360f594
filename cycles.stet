// Finds the shortest piece that a cycle is made of.

part proofs/cycles

import ./proofs/arithmetic

// Returns the size of the shortest piece that gives this cycle when it's repeated.
//
// That size divides the cycle's, so it's what is left once some prime factors are divided out. Each
// prime factor is tried once, which takes one pass over the items at most.
pub fn shortest_size<T: Equal>(cycle: [T]) -> Size {
  require cycle.size > 0
  claim 0 < result <= cycle.size
  claim if has_exact_equality<T>() { result == least_period(cycle) }

  spec least = least_period(cycle)

  var size = cycle.size, untried = cycle.size
  while untried > 1 {
    // This keeps the guards proved for items that the next invariant says nothing about.
    invariant 0 < untried <= size <= cycle.size

    // Whatever still has to be divided out of size is a factor of untried.
    invariant if has_exact_equality<T>() { is_reducible(size, untried, least) }
    decreases untried

    prime = smallest_factor(untried)
    proof if has_exact_equality<T>() {
      prime_is_tried(size, untried, least, prime)
      periods_are_multiples(cycle, size / prime)
      overlap_decides(cycle, size, size / prime)
    }

    untried /= prime
    shorter = size / prime
    if cycle[shorter..size] == cycle[..size - shorter] { size = shorter }
  }

  size
}

// Returns the smallest factor that's above 1, which is always a prime.
fn smallest_factor(number: Size) -> Size {
  require number > 1

  // This is on its own so that `stet add` can see why shortest_size's loop ends.
  claim 1 < result <= number
  claim arithmetic.is_prime(result) and number % result == 0

  var factor: Size = 2
  while factor <= number / factor {
    decreases number - factor

    if number % factor == 0 { return factor }
    factor += 1
  }

  proof no_factor_is_left(number, factor)
  number
}

// Whether items are == just when they're identical. That isn't so of floats, Maps or Sets.
pub spec fn has_exact_equality<T: Equal>() -> Bool {
  every a: T {
    every b: T { (a == b) == identical(a, b) }
  }
}

// Whether moving this many places round the cycle always arrives at the same item.
pub spec fn has_period<T: Exact>(cycle: [T], period: Int) -> Bool {
  require period >= 0

  every index in 0..cycle.size {
    identical(cycle[(index + period) % cycle.size], cycle[index])
  }
}

// The smallest period above 0.
pub spec fn least_period<T: Exact>(cycle: [T]) -> Int {
  opaque

  require cycle.size > 0
  claim 1 <= result <= cycle.size and has_period(cycle, result) and has_period(cycle, cycle.size)
  claim every period in 1..result { not has_period(cycle, period) }

  for period in 1..cycle.size {
    invariant every shorter in 1..period { not has_period(cycle, shorter) }

    if has_period(cycle, period) { return period }
  }

  cycle.size
}
