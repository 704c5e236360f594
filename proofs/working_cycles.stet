// Why a working cycle is as short as it can be.

part of endless

// The least common multiple divides any other, or the remainder would be a smaller one.
proof fn least_multiple_divides(size: Int, needed: Int, greatest: Int, other: Int) {
  require size > 0, needed > 0, greatest > 0, size % greatest == 0, needed % size % greatest == 0
  require every divisor in 1..=size {
    if size % divisor == 0 and needed % size % divisor == 0 { greatest % divisor == 0 }
  }

  require other > 0, other % size == 0, other % needed == 0

  spec least = needed * (size / greatest)
  claim least > 0 and other % least == 0

  if other % least > 0 { is_least_multiple(size, needed, greatest, other % least) }
}

// No common multiple of two sizes is less than their product over their greatest common divisor,
// since the smallest one divides the product, and the quotient is a common divisor.
proof fn is_least_multiple(first: Int, second: Int, greatest: Int, multiple: Int) {
  require first > 0, second > 0, greatest > 0, first % greatest == 0
  require every divisor in 1..=first {
    if first % divisor == 0 and second % divisor == 0 { greatest % divisor == 0 }
  }

  require multiple > 0, multiple % first == 0, multiple % second == 0
  decreases multiple
  claim first / greatest * second <= multiple

  spec product = first * second
  arithmetic.product_divides(first, second)
  if product % multiple > 0 {
    is_least_multiple(first, second, greatest, product % multiple)
  } else {
    spec divisor = product / multiple
    quotient_divides(first, second, multiple, divisor)
    quotient_divides(second, first, multiple, divisor)
  }
}

proof fn quotient_divides(first: Int, second: Int, multiple: Int, divisor: Int) {
  require first > 0, second > 0, multiple > 0, multiple % second == 0
  require first * second == divisor * multiple
  claim 0 < divisor <= first and first % divisor == 0
}
