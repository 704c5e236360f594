// Counts how many of a whole team's flags are true at each position.

part of endless

// Returns the sequence of how many of the team's flags are true at each position. Someone who's
// listed twice counts twice.
//
// It fails if the whole team's working cycle would have more than max_cycle items, however short
// the result's own cycle would have been.
pub fn headcount(team: [Sequence<Bool>], max_cycle: Count) -> Sequence<Int> fails CycleTooLong {
  period = team_cycle_size(team, max_cycle)
  var start: Size = 0
  for flags in team { start = max(start, flags.lead_in.size) }

  reduced(counted(team, 0, start), counted(team, start, period))
}

// Returns the headcounts at count positions in a row.
fn counted(team: [Sequence<Bool>], from: Size, count: Count) -> List<Int> {
  List.filled_by(count, index => team.count(flags => flags.at_u64(u64(from) + u64(index))))
}

// Returns the least common multiple of everyone's cycles. It carries on past the limit, so that a
// refusal says what the whole team needs, in whatever order it's listed.
fn team_cycle_size(team: [Sequence<Bool>], limit: Count) -> CycleSize fails CycleTooLong {
  var needed: i128 = 1
  for flags in team {
    size = flags.cycle.size
    common = size.gcd(Int(needed % size))
    needed = needed.checked_mul(size / common)
      else fail CycleTooLong { needed: i128.max_value(), limit }
  }

  if needed > limit { fail CycleTooLong { needed, limit } }
  Int(needed)
}
