// Why two turns of the cycle show every run.

part of endless

// Whether the cursor reads this position next.
spec fn Matches.is_at(self, cursor: Cursor, position: Int) -> Bool {
  cursor.place == folded(@lead_in_size, @cycle_size, position)
    and cursor.rank <= @positions.size
    and every index, listed in @positions { (index < cursor.rank) == (listed < cursor.place) }
}

// After the lead-in, whole turns of the cycle make no difference to what matches.
proof fn match_repeats(matches: Matches, position: Int, turns: Int) {
  require position >= matches.lead_in_size, turns >= 0
  claim turns * matches.cycle_size >= 0
  claim matches.includes(position + turns * matches.cycle_size) == matches.includes(position)
}

// A run is also found at its place in the turn that begins at start.
proof fn run_folds(matches: Matches, start: Int, position: Int, length: Int) {
  require start >= matches.lead_in_size, matches.has_run(position, length)
  claim matches.has_run(folded(start, matches.cycle_size, position), length)

  if position >= start {
    spec place = folded(start, matches.cycle_size, position)
    spec turns = (position - start) / matches.cycle_size
    prove every inside in place..place + length { matches.includes(inside) } by {
      match_repeats(matches, inside, turns)
    }
  }
}

// A turn of the cycle that has no gap is followed by no gap, wherever after the lead-in it begins.
proof fn whole_turn_is_endless(matches: Matches, start: Int) {
  require start >= matches.lead_in_size, matches.has_run(start, matches.cycle_size)
  claim matches.is_endless_from(start)

  prove every far: AnyPosition {
    if far.position >= start { matches.includes(far.position) }
  } by {
    spec place = folded(start, matches.cycle_size, far.position)
    match_repeats(matches, place, (far.position - start) / matches.cycle_size)
  }
}

proof fn full_count_is_run(matches: Matches, from: Int, length: Int) {
  require from >= 0, length >= 0
  decreases length

  spec count = matches.number_before(from + length) - matches.number_before(from)
  claim count <= length and (count == length) == matches.has_run(from, length)

  if length > 0 { full_count_is_run(matches, from, length - 1) }
}

// Any turn after the lead-in has no gap just when all of the cycle's positions are listed.
proof fn whole_cycle_is_run(matches: Matches, start: Int) {
  require start >= matches.lead_in_size
  claim matches.is_whole_cycle() == matches.has_run(start, matches.cycle_size)

  count_repeats(matches, start)
  full_count_is_run(matches, start, matches.cycle_size)
}
