// Counts how many of a whole team's flags are true at each position.

part of endless

// Returns the sequence of how many of the team's flags are true at each position. Someone who's
// listed twice counts twice.
//
// It fails if the whole team's working cycle would have more than max_cycle items, however short
// the result's own cycle would have been.
pub fn headcount(team: [Sequence<Bool>], max_cycle: Count) -> Sequence<Int> fails CycleTooLong {
  claim never panics
  claim fails == not all_end_together_within(team, max_cycle)
  claim if fails { is_not_begun() and usual_flag never called }
  claim if succeeds {
    every position: Position { result.item(position) == on_duty(team, position) }
  }

  // Cycles and lead-ins are added up separately, so that nobody is read beyond her own description.
  var cycle = usual_counts(team, max_cycle), lead_in = lead_in_changes(team)
  spec usual = cycle
  spec changes = lead_in
  for position in 0..lead_in.size {
    invariant lead_in.size == changes.size
    invariant every index, count in lead_in {
      count == if index < position { on_duty(team, index) } else { changes[index] }
    }

    proof team_folds(team, cycle.size, position)
    lead_in[position] += cycle[position % cycle.size]
  }

  cycle.rotate_left(lead_in.size % cycle.size)
  prove every position: Position {
    item_of(lead_in, cycle, position) == on_duty(team, position)
  } by {
    if position >= lead_in.size { usual_after_lead_ins(team, usual, lead_in.size, position) }
  }

  reduced(lead_in, cycle)
}

// Returns the flag that someone would have if she had kept to her cycle during her lead-in too.
fn usual_flag(flags: Sequence<Bool>, position: Position) -> Bool {
  claim result == is_usually_on(flags, position)

  flags.cycle[(position - flags.lead_in.size).floor_mod(flags.cycle.size)]
}

// Returns a working cycle, starting at position 0, of how many of the team's usual flags are true.
fn usual_counts(team: [Sequence<Bool>], limit: Count) -> List<Int> fails CycleTooLong {
  claim never panics
  claim fails == not all_end_together_within(team, limit)
  claim if succeeds {
    0 < result.size <= limit and holds_usual_counts(result, team)
  }

  period = working_cycle_size(team, flags => flags.cycle.size, limit)
  crews = crew_counts(team)
  sizes = crews.keys().sorted()

  // The shortest cycles go first, so that a long one doesn't lengthen the pass for each of them.
  var counts: List<Int> = [0]
  for index, size in sizes {
    invariant counts.size > 0 and period % counts.size == 0
    invariant holds_crews(counts, team, sizes[..index])

    if counts.size % size != 0 {
      turns = turns_to_meet(counts.size, size)
      proof multiple_holds_crews(counts, turns, team, sizes[..index])
      counts = List.filled_by(counts.size * turns, place => counts[place % counts.size])
    }

    crew = crews[size]
    spec before = counts
    for position in 0..counts.size {
      invariant counts.size == before.size
      invariant every place, count in counts {
        count
          == if place < position {
            in_crews(team, sizes[..index] + [size], place)
          } else {
            before[place]
          }
      }

      proof one_more_crew(team, sizes[..index], crew, position)
      counts[position] += crew[position % size]
    }

    prove sizes[..index + 1] == sizes[..index] + [size]
  }

  proof all_crews(counts, team, sizes)
  counts
}

// A crew is everyone whose cycle has the same size. Returns each crew's usual counts, by that size.
fn crew_counts(team: [Sequence<Bool>]) -> Map<Size, List<Int>> {
  claim never panics
  claim every flags in team { result.has(flags.cycle.size) }
  claim every size, counts in result { counts.size == size and is_crew(counts, team) }
  claim every size, _ in result {
    any flags in team { flags.cycle.size == size }
  }

  var crews = Map<Size, List<Int>>()
  for index, flags in team {
    invariant every seen in team[..index] { crews.has(seen.cycle.size) }
    invariant every size, counts in crews { counts.size == size and is_crew(counts, team[..index]) }
    invariant every size, _ in crews {
      any seen in team { seen.cycle.size == size }
    }

    size = flags.cycle.size
    edit counts = crews.get_or_insert_by(size, () => List.filled(size, 0))
    spec before = counts
    prove every count in before { 0 <= count <= index }
    for position in 0..size {
      invariant counts.size == size
      invariant every place, count in counts {
        count == before[place] + Int(place < position and is_usually_on(flags, place))
      }

      counts[position] += Int(usual_flag(flags, position))
    }
  }

  crews
}

// Returns how many more are on duty than usual at each position of the longest lead-in.
fn lead_in_changes(team: [Sequence<Bool>]) -> List<Int> {
  claim never panics
  claim every flags in team { flags.lead_in.size <= result.size }
  claim every position, change in result {
    change == on_duty(team, position) - usually_on(team, position)
  }

  var size: Size = 0
  for flags in team { size = max(size, flags.lead_in.size) }

  var changes = List.filled(size, 0)
  for index, flags in team {
    invariant changes.size == size
    invariant every position, change in changes {
      change == on_duty(team[..index], position) - usually_on(team[..index], position)
    }

    spec before = changes
    prove every change in before { -index <= change <= index }
    for position, flag in flags.lead_in {
      invariant changes.size == size
      invariant every place, change in changes {
        change
          == before[place]
            + if place < position {
              Int(flags.item(place)) - Int(is_usually_on(flags, place))
            } else {
              0
            }
      }

      changes[position] += Int(flag) - Int(usual_flag(flags, position))
    }
  }

  changes
}

// The claims above are written in terms of these definitions, which are never compiled.

// The number of the team's flags that are true at a position.
pub spec fn on_duty(team: [Sequence<Bool>], position: Int) -> Int {
  require position >= 0

  team.count(flags => flags.item(position))
}
