// Facts about remainders and divisors, which the other proofs use.

// Adding a multiple of the divisor leaves the remainder as it was.
pub proof fn add_multiple(number: Int, times: Int, divisor: Int) {
  require number >= 0, times >= 0, divisor > 0
  claim times * divisor >= 0 and (number + times * divisor) % divisor == number % divisor

  mul_nonnegative(times, divisor)
  division_is_unique(number + times * divisor, divisor, number / divisor + times, number % divisor)
}

// A term of a sum can be replaced by its remainder.
pub proof fn add_remainder(number: Int, term: Int, divisor: Int) {
  require number >= 0, term >= 0, divisor > 0
  claim (number + term % divisor) % divisor == (number + term) % divisor

  add_multiple(number + term % divisor, term / divisor, divisor)
}

// Taking the remainder by a multiple of the divisor first makes no difference.
pub proof fn nested_remainder(number: Int, term: Int, multiple: Int, divisor: Int) {
  require number >= 0, term >= 0, multiple > 0, divisor > 0, multiple % divisor == 0
  claim (number + term % multiple) % divisor == (number + term) % divisor

  spec times = (term / multiple) * (multiple / divisor)
  mul_nonnegative(term / multiple, multiple / divisor)
  multiply_both_sides(multiple, multiple / divisor * divisor, term / multiple)
  prove term == term % multiple + times * divisor
  add_multiple(number + term % multiple, times, divisor)
}

pub proof fn product_divides(a: Int, b: Int) {
  require a > 0, b >= 0
  claim a * b >= 0 and (a * b) % a == 0 and (a * b) / a == b

  division_is_unique(a * b, a, b, 0)
}

// A multiple of a multiple is a multiple.
pub proof fn scale_multiple(multiple: Int, times: Int, divisor: Int) {
  require multiple >= 0, times >= 0, divisor > 0, multiple % divisor == 0
  claim (times * multiple) % divisor == 0

  mul_nonnegative(times, multiple / divisor)
  multiply_both_sides(multiple, multiple / divisor * divisor, times)
  division_is_unique(times * multiple, divisor, times * (multiple / divisor), 0)
}

pub proof fn divides_in_turn(small: Int, middle: Int, large: Int) {
  require small > 0, middle > 0, large >= 0, middle % small == 0, large % middle == 0
  claim large % small == 0

  scale_multiple(middle, large / middle, small)
}

pub spec fn is_prime(number: Int) -> Bool {
  number > 1 and every factor in 2..number { number % factor != 0 }
}

// Euclid's lemma: a prime that divides a product divides one of its factors.
pub proof fn prime_divides_factor(prime: Int, a: Int, b: Int) {
  require is_prime(prime), a >= 0, b >= 0, (a * b) % prime == 0
  decreases a
  claim a % prime == 0 or b % prime == 0

  if a >= prime {
    mul_nonnegative(a - prime, b)
    add_multiple((a - prime) * b, b, prime)
    add_multiple(a - prime, 1, prime)
    prime_divides_factor(prime, a - prime, b)
  } else if a > 1 {
    spec rest = prime % a
    spec times = prime / a
    prove 0 < rest < a
    mul_nonnegative(rest, b)
    mul_nonnegative(a, b)
    scale_multiple(a * b, times, prime)
    multiply_both_sides(prime, times * a + rest, b)
    mul_nonnegative(times, a * b)
    add_remainder(rest * b, times * (a * b), prime)
    product_divides(prime, b)
    prime_divides_factor(prime, rest, b)
  }
}
