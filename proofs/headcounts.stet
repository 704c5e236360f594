// Why a team's working cycle is as short as it can be, and gives all of its headcounts.

part of endless

// Everyone has the same flag at the matching place of the first working cycle.
proof fn team_folds_back(team: [Sequence<Bool>], start: Int, period: Int, position: Int) {
  require 0 <= start <= position, period > 0, all_end_at(team, period)
  require every flags in team { flags.lead_in.size <= start }

  spec place = start + (position - start) % period
  claim on_duty(team, place) == on_duty(team, position)
}

// The least common multiple divides any other, or the remainder would be a smaller one.
proof fn least_multiple_divides(size: Int, needed: Int, greatest: Int, other: Int) {
  require size > 0, needed > 0, greatest > 0, size % greatest == 0, needed % size % greatest == 0
  require every divisor in 1..=size {
    if size % divisor == 0 and needed % size % divisor == 0 { greatest % divisor == 0 }
  }

  require other > 0, other % size == 0, other % needed == 0

  spec least = needed * (size / greatest)
  claim least > 0 and other % least == 0

  if other % least > 0 { is_least_multiple(size, needed, greatest, other % least) }
}
