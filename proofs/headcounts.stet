// Why a team's working cycle is as short as it can be, and gives all of its headcounts.

part of endless

// Everyone has the same flag at the matching place of the first working cycle.
proof fn team_folds_back(team: [Sequence<Bool>], start: Int, period: Int, position: Int) {
  require 0 <= start <= position, period > 0, all_end_at(team, period)
  require every flags in team { flags.lead_in.size <= start }

  spec place = start + (position - start) % period
  claim on_duty(team, place) == on_duty(team, position)

  prove every flags in team { flags.item(place) == flags.item(position) } by {
    folds_back(flags.lead_in, flags.cycle, start, period, position)
  }
}

// Lengthening the working cycle for one more person keeps it a multiple of the earlier cycles.
proof fn one_more_ends(team: [Sequence<Bool>], index: Int, needed: Int, common: Int) {
  require 0 <= index < team.size, needed > 0, all_end_at(team[..index], needed)

  spec size = team[index].cycle.size

  require common > 0, size % common == 0, needed % size % common == 0

  claim needed * (size / common) > 0 and all_end_at(team[..index + 1], needed * (size / common))

  is_common_multiple(size, needed, common)
  prove every flags in team[..index] { needed * (size / common) % flags.cycle.size == 0 } by {
    arithmetic.nested_remainder(0, needed * (size / common), needed, flags.cycle.size)
  }
}

proof fn is_common_multiple(size: Int, needed: Int, common: Int) {
  require size > 0, needed > 0, common > 0, size % common == 0, needed % size % common == 0

  spec multiple = needed * (size / common)
  claim multiple > 0 and multiple % size == 0 and multiple % needed == 0

  arithmetic.nested_remainder(0, needed, size, common)
  arithmetic.product_divides(needed, size / common)
  arithmetic.product_divides(size, needed / common)
}

// The least common multiple divides any other, or the remainder would be a smaller one.
proof fn least_multiple_divides(size: Int, needed: Int, greatest: Int, other: Int) {
  require size > 0, needed > 0, greatest > 0, size % greatest == 0, needed % size % greatest == 0
  require every divisor in 1..=size {
    if size % divisor == 0 and needed % size % divisor == 0 { greatest % divisor == 0 }
  }

  require other > 0, other % size == 0, other % needed == 0

  spec least = needed * (size / greatest)
  claim least > 0 and other % least == 0

  is_common_multiple(size, needed, greatest)
  if other % least > 0 {
    arithmetic.nested_remainder(0, other, least, size)
    arithmetic.nested_remainder(0, other, least, needed)
    prove every divisor in 1..=size {
      if size % divisor == 0 and needed % divisor == 0 { greatest % divisor == 0 }
    } by {
      if size % divisor == 0 { arithmetic.nested_remainder(0, needed, size, divisor) }
    }

    is_least_multiple(size, needed, greatest, other % least)
  }
}
