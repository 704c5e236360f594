// Why a working cycle is as short as it can be, and gives all of a combination's items.

part of endless

// After the lead-in, any multiple of the cycle's size serves as a cycle.
proof fn folds_back<T: Exact>(lead_in: [T], cycle: [T], start: Int, period: Int, position: Int) {
  require cycle.size > 0, lead_in.size <= start <= position, period > 0, period % cycle.size == 0
  claim identical(
    item_of(lead_in, cycle, start + (position - start) % period),
    item_of(lead_in, cycle, position),
  )
}

// No common multiple of two sizes is less than their product over their greatest common divisor,
// since the smallest one divides the product, and the quotient is a common divisor.
proof fn is_least_multiple(first: Int, second: Int, greatest: Int, multiple: Int) {
  require first > 0, second > 0, greatest > 0, first % greatest == 0
  require every divisor in 1..=first {
    if first % divisor == 0 and second % divisor == 0 { greatest % divisor == 0 }
  }

  require multiple > 0, multiple % first == 0, multiple % second == 0
  decreases multiple
  claim first / greatest * second <= multiple

  spec product = first * second
  arithmetic.product_divides(first, second)
  if product % multiple > 0 {
    is_least_multiple(first, second, greatest, product % multiple)
  } else {
    spec divisor = product / multiple
    quotient_divides(first, second, multiple, divisor)
    quotient_divides(second, first, multiple, divisor)
  }
}

proof fn quotient_divides(first: Int, second: Int, multiple: Int, divisor: Int) {
  require first > 0, second > 0, multiple > 0, multiple % second == 0
  require first * second == divisor * multiple
  claim 0 < divisor <= first and first % divisor == 0
}

proof fn end_together_at(first: Int, second: Int, limit: Int, size: Int) {
  require first > 0, second > 0, 0 < size <= limit, size % first == 0, size % second == 0
  claim end_together_within(first, second, limit)
}
