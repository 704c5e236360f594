// Facts about remainders and divisors, which the other proofs use.

// Adding a multiple of the divisor leaves the remainder as it was.
pub proof fn add_multiple(number: Int, times: Int, divisor: Int) {
  require number >= 0, times >= 0, divisor > 0
  claim times * divisor >= 0 and (number + times * divisor) % divisor == number % divisor
}

// A term of a sum can be replaced by its remainder.
pub proof fn add_remainder(number: Int, term: Int, divisor: Int) {
  require number >= 0, term >= 0, divisor > 0
  claim (number + term % divisor) % divisor == (number + term) % divisor
}

// Taking the remainder by a multiple of the divisor first makes no difference.
pub proof fn nested_remainder(number: Int, term: Int, multiple: Int, divisor: Int) {
  require number >= 0, term >= 0, multiple > 0, divisor > 0, multiple % divisor == 0
  claim (number + term % multiple) % divisor == (number + term) % divisor
}

pub proof fn product_divides(a: Int, b: Int) {
  require a > 0, b >= 0
  claim a * b >= 0 and (a * b) % a == 0 and (a * b) / a == b
}

pub spec fn is_prime(number: Int) -> Bool {
  number > 1 and every factor in 2..number { number % factor != 0 }
}

// Euclid's lemma: a prime that divides a product divides one of its factors.
pub proof fn prime_divides_factor(prime: Int, a: Int, b: Int) {
  require is_prime(prime), a >= 0, b >= 0, (a * b) % prime == 0
  decreases a
  claim a % prime == 0 or b % prime == 0

  if a >= prime {
    prime_divides_factor(prime, a - prime, b)
  } else if a > 1 {
    prime_divides_factor(prime, prime % a, b)
  }
}
