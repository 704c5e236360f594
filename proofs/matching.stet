// Why the matches in one turn of the cycle give every count and search.

part of endless

// Up to the end of the first turn, a count is the number of listed positions that come before end.
proof fn count_is_rank(matches: Matches, end: Int, rank: Int) {
  require 0 <= end <= matches.lead_in_size + matches.cycle_size, 0 <= rank <= matches.positions.size
  require every index, position in matches.positions { (index < rank) == (position < end) }
  decreases end
  claim matches.number_before(end) == rank

  if end > 0 {
    if rank > 0 and matches.positions[rank - 1] == end - 1 {
      count_is_rank(matches, end - 1, rank - 1)
    } else {
      count_is_rank(matches, end - 1, rank)
    }
  }
}

// Each turn of the cycle adds the same number of matches.
proof fn count_repeats(matches: Matches, end: Int) {
  require end >= matches.lead_in_size
  decreases end
  claim matches.number_before(end + matches.cycle_size)
    == matches.number_before(end) + matches.positions.size - matches.in_lead_in

  if end == matches.lead_in_size {
    count_is_rank(matches, end, matches.in_lead_in)
    count_is_rank(matches, end + matches.cycle_size, matches.positions.size)
  } else {
    count_repeats(matches, end - 1)
  }
}

proof fn count_multiplies(matches: Matches, end: Int, turns: Int) {
  require end >= matches.lead_in_size, turns >= 0
  decreases turns
  claim turns * matches.cycle_size >= 0
  claim matches.number_before(end + turns * matches.cycle_size)
    == matches.number_before(end) + turns * (matches.positions.size - matches.in_lead_in)

  if turns > 0 {
    count_multiplies(matches, end, turns - 1)
    count_repeats(matches, end + (turns - 1) * matches.cycle_size)
  }
}

proof fn count_between(matches: Matches, from: Int, to: Int) {
  require 0 <= from <= to
  decreases to
  claim matches.number_between(from, to) == matches.number_before(to) - matches.number_before(from)
  claim 0 <= matches.number_between(from, to) <= to - from

  if from < to { count_between(matches, from, to - 1) }
}

// A listed position is a match, and so is the same place in any later turn of the cycle.
proof fn listed_match(matches: Matches, index: Int, turns: Int) {
  require 0 <= index < matches.positions.size, turns >= 0, turns == 0 or index >= matches.in_lead_in

  spec found = matches.positions[index] + turns * matches.cycle_size
  claim found >= 0 and matches.includes(found)
  claim matches.number_before(found)
    == index + turns * (matches.positions.size - matches.in_lead_in)

  spec position = matches.positions[index]
  count_is_rank(matches, position, index)
  if index >= matches.in_lead_in { count_multiplies(matches, position, turns) }
}

// If the cycle has no match, no count is more than the lead-in's.
proof fn matches_run_out(matches: Matches, end: Int) {
  require matches.positions.size == matches.in_lead_in, end >= 0
  claim matches.number_before(end) <= matches.in_lead_in

  count_is_rank(matches, matches.lead_in_size, matches.in_lead_in)
}

// A match that has n others between it and from is the one that was asked for.
proof fn match_is_nth(matches: Matches, found: Int, n: Int, from: Int) {
  require found >= 0, n >= 0, from >= 0, matches.includes(found)
  require matches.number_before(found) == matches.number_before(from) + n
  claim matches.is_nth(found, n, from)

  if found >= from { count_between(matches, from, found) }
}
