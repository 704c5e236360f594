// Why dividing out prime factors finds a cycle's least period.

part of cycles

// A period holds on every turn of the cycle, and so do its multiples.
pub proof fn period_multiplies<T: Exact>(cycle: [T], period: Int, times: Int, index: Int) {
  require cycle.size > 0, period >= 0, times >= 0, index >= 0, has_period(cycle, period)
  decreases times
  claim identical(cycle[(index + times * period) % cycle.size], cycle[index % cycle.size])

  if times > 0 {
    spec before = index + (times - 1) * period
    period_multiplies(cycle, period, times - 1, index)
    arithmetic.add_remainder(period, before, cycle.size)
  }
}

// A cycle's periods are exactly the multiples of its least one.
pub proof fn periods_are_multiples<T: Exact>(cycle: [T], period: Int) {
  require cycle.size > 0, period >= 0
  claim has_period(cycle, period) == (period % least_period(cycle) == 0)

  spec least = least_period(cycle)
  spec rest = period % least
  prove every index in 0..cycle.size {
    identical(cycle[(index + period) % cycle.size], cycle[(index + rest) % cycle.size])
  } by {
    period_multiplies(cycle, least, period / least, index + rest)
  }

  prove has_period(cycle, period) == has_period(cycle, rest)
}

// The cycle's first piece, which is one period long, gives every item.
pub proof fn piece_repeats<T: Exact>(cycle: [T], period: Int, index: Int) {
  require 0 < period <= cycle.size, index >= 0, has_period(cycle, period)
  claim identical(cycle[index % cycle.size], cycle[index % period])

  period_multiplies(cycle, period, index / period, index % period)
}

proof fn overlap_repeats<T: Exact>(cycle: [T], size: Int, shorter: Int, index: Int) {
  require 0 < shorter <= size <= cycle.size, 0 <= index < size
  require identical(cycle[shorter..size], cycle[..size - shorter])
  decreases index
  claim identical(cycle[index], cycle[index % shorter])

  if index >= shorter { overlap_repeats(cycle, size, shorter, index - shorter) }
}

// To test a divisor of a known period, it's enough to compare a piece of that size with itself.
proof fn overlap_decides<T: Exact>(cycle: [T], size: Int, shorter: Int) {
  require 0 < shorter <= size <= cycle.size, size % shorter == 0, has_period(cycle, size)
  claim identical(cycle[shorter..size], cycle[..size - shorter]) == has_period(cycle, shorter)

  if has_period(cycle, shorter) {
    prove identical(cycle[shorter..size], cycle[..size - shorter])
  } else if identical(cycle[shorter..size], cycle[..size - shorter]) {
    prove every index in 0..cycle.size {
      identical(cycle[(index + shorter) % cycle.size], cycle[index])
    } by {
      piece_repeats(cycle, size, index)
      piece_repeats(cycle, size, index + shorter)
      overlap_repeats(cycle, size, shorter, index % size)
      overlap_repeats(cycle, size, shorter, (index + shorter) % size)
      arithmetic.nested_remainder(0, index, size, shorter)
      arithmetic.nested_remainder(0, index + shorter, size, shorter)
      arithmetic.add_multiple(index, 1, shorter)
    }
  }
}

// The size is the least period times some excess, whose prime factors are all still to be tried.
spec fn is_reducible(size: Int, untried: Int, least: Int) -> Bool {
  0 < least <= size
    and untried > 0
    and size % least == 0
    and size % untried == 0
    and untried % (size / least) == 0
}

// Trying a prime keeps that true, whether or not it can be divided out.
proof fn prime_is_tried(size: Int, untried: Int, least: Int, prime: Int) {
  require is_reducible(size, untried, least), arithmetic.is_prime(prime), untried % prime == 0

  spec shorter = size / prime
  claim 0 < shorter <= size and size % shorter == 0
  claim is_reducible(if shorter % least == 0 { shorter } else { size }, untried / prime, least)

  spec excess = size / least
  spec spare = untried / excess
  spec rest = untried / prime
  spec whole = size / untried
  prove size == least * excess and untried == excess * spare and untried == prime * rest
  prove size == untried * whole
  prove rest > 0 and whole > 0 and excess > 0 and spare > 0
  multiply_both_sides(untried, prime * rest, whole)
  prove shorter == rest * whole and size == shorter * prime
  if shorter % least == 0 {
    spec less = shorter / least
    arithmetic.product_divides(least, less * prime)
    arithmetic.product_divides(prime, less * spare)
  } else {
    if excess % prime == 0 { arithmetic.product_divides(prime, least * (excess / prime)) }

    arithmetic.prime_divides_factor(prime, excess, spare)
    prove spare == spare / prime * prime
    arithmetic.product_divides(prime, excess * (spare / prime))
  }
}

// Factors come in pairs, and one of each pair is no more than the square root.
proof fn no_factor_is_left(number: Int, bound: Int) {
  require number > 1, bound > 1, bound > number / bound
  require every factor in 2..bound { number % factor != 0 }
  claim arithmetic.is_prime(number)

  prove every factor in 2..number { number % factor != 0 } by {
    spec partner = number / factor
    prove number % partner == 0
  }
}
