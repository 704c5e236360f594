// Why a working cycle is as short as it can be, and gives all of a combination's items.

part of endless

// After the lead-in, any multiple of the cycle's size serves as a cycle.
proof fn folds_back<T: Exact>(lead_in: [T], cycle: [T], start: Int, period: Int, position: Int) {
  require cycle.size > 0, lead_in.size <= start <= position, period > 0, period % cycle.size == 0
  claim identical(
    item_of(lead_in, cycle, start + (position - start) % period),
    item_of(lead_in, cycle, position),
  )

  arithmetic.nested_remainder(start - lead_in.size, position - start, period, cycle.size)
}

// The product of two sizes, divided by a common divisor, is a multiple of both.
proof fn is_common_multiple(first: Int, second: Int, common: Int) {
  require first > 0, second > 0, common > 0, first % common == 0, second % common == 0

  spec multiple = first / common * second
  claim multiple > 0 and multiple % first == 0 and multiple % second == 0

  prove first == first / common * common and second == second / common * common
  prove first / common > 0 and second / common > 0
  arithmetic.product_divides(second, first / common)
  multiply_both_sides(second, second / common * common, first / common)
  multiply_both_sides(first, first / common * common, second / common)
  arithmetic.product_divides(first, second / common)
}

// With the greatest common divisor, it's the least such multiple. The smallest common multiple
// divides the product, and the quotient is a common divisor.
proof fn is_least_multiple(first: Int, second: Int, greatest: Int, multiple: Int) {
  require first > 0, second > 0, greatest > 0, first % greatest == 0
  require every divisor in 1..=first {
    if first % divisor == 0 and second % divisor == 0 { greatest % divisor == 0 }
  }

  require multiple > 0, multiple % first == 0, multiple % second == 0
  decreases multiple
  claim first / greatest * second <= multiple

  spec product = first * second
  arithmetic.product_divides(first, second)
  arithmetic.product_divides(second, first)
  if product % multiple > 0 {
    arithmetic.nested_remainder(0, product, multiple, first)
    arithmetic.nested_remainder(0, product, multiple, second)
    is_least_multiple(first, second, greatest, product % multiple)
  } else {
    spec divisor = product / multiple
    prove product == divisor * multiple
    quotient_divides(first, second, multiple, divisor)
    quotient_divides(second, first, multiple, divisor)
    prove greatest % divisor == 0
    prove divisor <= greatest
    mul_monotonic(divisor, greatest, multiple)
    multiply_both_sides(first, first / greatest * greatest, second)
    if multiple < first / greatest * second {
      mul_monotonic(multiple + 1, first / greatest * second, greatest)
    }
  }
}

proof fn quotient_divides(first: Int, second: Int, multiple: Int, divisor: Int) {
  require first > 0, second > 0, multiple > 0, multiple % second == 0
  require first * second == divisor * multiple
  claim 0 < divisor <= first and first % divisor == 0

  spec times = multiple / second
  prove multiple == times * second
  prove times > 0 and divisor > 0
  multiply_both_sides(multiple, times * second, divisor)
  arithmetic.product_divides(divisor, times)
  arithmetic.product_divides(second, divisor * times)
  arithmetic.product_divides(second, first)
  prove first == divisor * times
}

proof fn end_together_at(first: Int, second: Int, limit: Int, size: Int) {
  require first > 0, second > 0, 0 < size <= limit, size % first == 0, size % second == 0
  claim end_together_within(first, second, limit)
}
