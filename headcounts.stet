// Counts how many of a whole team's flags are true at each position.

part of endless

// Returns the sequence of how many of the team's flags are true at each position. Someone who's
// listed twice counts twice.
//
// It fails if the whole team's working cycle would have more than max_cycle items, however short
// the result's own cycle would have been.
pub fn headcount(team: [Sequence<Bool>], max_cycle: Count) -> Sequence<Int> fails CycleTooLong {
  claim never panics
  claim fails == not all_end_together_within(team, max_cycle)
  claim if fails { is_not_begun() }
  claim if succeeds {
    every position: Position { result.item(position) == on_duty(team, position) }
  }

  period = team_cycle_size(team, max_cycle)
  var start: Size = 0
  for flags in team { start = max(start, flags.lead_in.size) }

  lead_in = counted(team, 0, start)
  cycle = counted(team, start, period)
  prove every position: Position {
    item_of(lead_in, cycle, position) == on_duty(team, position)
  } by {
    if position >= start { team_folds_back(team, start, period, position) }
  }

  reduced(lead_in, cycle)
}

// Returns the headcounts at count positions in a row.
fn counted(team: [Sequence<Bool>], from: Size, count: Count) -> List<Int> {
  claim result.size == count
  claim every index, number in result { number == on_duty(team, from + index) }

  List.filled_by(count, index => team.count(flags => flags.at_u64(u64(from) + u64(index))))
}

// Returns the least common multiple of everyone's cycles. It carries on past the limit, so that a
// refusal says what the whole team needs, in whatever order it's listed.
fn team_cycle_size(team: [Sequence<Bool>], limit: Count) -> CycleSize fails CycleTooLong {
  claim fails == not all_end_together_within(team, limit)
  claim if succeeds { result <= limit and all_end_at(team, result) }

  var needed: i128 = 1
  for index, flags in team {
    invariant needed > 0 and all_end_at(team[..index], needed)

    // It divides any size that would suit the whole team, so it ends up as the least of them.
    invariant every other in 1..=limit {
      if all_end_at(team, other) { other % needed == 0 }
    }

    size = flags.cycle.size
    common = size.gcd(Int(needed % size))
    prove every other in 1..=limit {
      if all_end_at(team, other) { other % (needed * (size / common)) == 0 }
    } by {
      if all_end_at(team, other) { least_multiple_divides(size, needed, common, other) }
    }

    needed = needed.checked_mul(size / common)
      else fail CycleTooLong { needed: i128.max_value(), limit }
  }

  if needed > limit { fail CycleTooLong { needed, limit } }
  Int(needed)
}

// The claims above are written in terms of these definitions, which are never compiled.

// The number of the team's flags that are true at a position.
pub spec fn on_duty(team: [Sequence<Bool>], position: Int) -> Int {
  require position >= 0

  team.count(flags => flags.item(position))
}

// Whether everyone's cycles, started together, all end at once within this many items.
pub spec fn all_end_together_within(team: [Sequence<Bool>], limit: Int) -> Bool {
  any size in 1..=limit { all_end_at(team, size) }
}

pub spec fn all_end_at(team: [Sequence<Bool>], size: Int) -> Bool {
  every flags in team { size % flags.cycle.size == 0 }
}
