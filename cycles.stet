// Finds the shortest run of items that a cycle is made of.

// Returns the size of the shortest run that gives this cycle when it's repeated.
//
// That size divides the cycle's, so it's what is left once some prime factors are divided out. Each
// prime factor is tried once, which takes one pass over the items at most.
pub fn shortest_size<T: Equal>(cycle: [T]) -> Size {
  require cycle.size > 0

  var size = cycle.size, untried = cycle.size
  while untried > 1 {
    prime = smallest_factor(untried)
    untried /= prime
    shorter = size / prime
    if cycle[shorter..size] == cycle[..size - shorter] { size = shorter }
  }

  size
}

// Returns the smallest factor that's above 1, which is always a prime.
fn smallest_factor(number: Size) -> Size {
  require number > 1

  var factor: Size = 2
  while factor <= number / factor {
    if number % factor == 0 { return factor }
    factor += 1
  }

  number
}
