// Counts how many of a whole team's flags are true at each position.
//
// Looking at everyone at every position would let one person's long lead-in or cycle multiply the
// cost of all the others. So the cycles are added up first, as if nobody had a lead-in, which gives
// the usual counts. Each lead-in then corrects those. Nobody is read beyond her own description.

part of endless

// Returns the sequence of how many of the team's flags are true at each position. Someone who's
// listed twice counts twice.
//
// It fails if the whole team's working cycle would have more than max_cycle items, however short
// the result's own cycle would have been.
pub fn headcount(team: [Sequence<Bool>], max_cycle: Count) -> Sequence<Int> fails CycleTooLong {
  claim never panics
  claim fails == not all_end_together_within(team, max_cycle)
  claim if succeeds {
    every position: Position { result.item(position) == on_duty(team, position) }
  }

  // is_not_begun only sees lookups through at_u64, and a headcount makes its own with usual_flag.
  claim if fails { is_not_begun() and usual_flag never called }
  claim if fails { usual_counts never called and lead_in_counts never called }

  // The team is measured first, so that a refusal comes before any list is built.
  period = working_cycle_size(team, flags => flags.cycle.size, max_cycle)
  var cycle = usual_counts(team, period)
  lead_in = lead_in_counts(team, cycle)

  // The usual counts start at position 0, but the result's cycle starts where its lead-in ends.
  spec usual = cycle
  cycle.rotate_left(lead_in.size % cycle.size)
  prove every position: Position {
    item_of(lead_in, cycle, position) == on_duty(team, position)
  } by {
    if position >= lead_in.size { usual_after_lead_ins(team, usual, lead_in.size, position) }
  }

  reduced(lead_in, cycle)
}

// Returns the flag that someone would have if she had kept to her cycle during her lead-in too.
fn usual_flag(flags: Sequence<Bool>, position: Position) -> Bool {
  claim result == is_usually_on(flags, position)

  flags.cycle[(position - flags.lead_in.size).floor_mod(flags.cycle.size)]
}

// Returns a working cycle, starting at position 0, of how many of the team's usual flags are true.
// Only the proof needs period, to show that the counts never outgrow the size that was measured.
fn usual_counts(team: [Sequence<Bool>], period: Length) -> List<Int> {
  proved require all_end_at(team, period)
  claim never panics
  claim 0 < result.size <= period and holds_usual_counts(result, team)

  groups = counts_by_size(team)
  sizes = groups.keys().sorted()

  // The shortest cycles go first, so that a long one doesn't lengthen the pass for each of them.
  var counts: List<Int> = [0]
  for index, size in sizes {
    invariant counts.size > 0 and period % counts.size == 0
    invariant holds_groups(counts, team, sizes[..index])

    if counts.size % size != 0 {
      turns = turns_to_meet(counts.size, size)
      proof multiple_holds_groups(counts, turns, team, sizes[..index])
      counts = List.filled_by(counts.size * turns, place => counts[place % counts.size])
    }

    group = groups[size]
    spec before = counts
    for position in 0..counts.size {
      invariant counts.size == before.size
      invariant every place, count in counts {
        count
          == if place < position {
            in_groups(team, sizes[..index] + [size], place)
          } else {
            before[place]
          }
      }

      proof one_more_group(team, sizes[..index], group, position)
      counts[position] += group[position % size]
    }

    prove sizes[..index + 1] == sizes[..index] + [size]
  }

  proof all_groups(counts, team, sizes)
  counts
}

// A group is everyone whose cycle has the same size. Returns each group's usual counts, by size.
fn counts_by_size(team: [Sequence<Bool>]) -> Map<Size, List<Int>> {
  claim never panics
  claim every flags in team { result.has(flags.cycle.size) }
  claim every size, counts in result { counts.size == size and is_group(counts, team) }
  claim every size, _ in result {
    any flags in team { flags.cycle.size == size }
  }

  var groups = Map<Size, List<Int>>()
  for index, flags in team {
    invariant every seen in team[..index] { groups.has(seen.cycle.size) }
    invariant every size, counts in groups {
      counts.size == size and is_group(counts, team[..index])
    }

    invariant every size, _ in groups {
      any seen in team { seen.cycle.size == size }
    }

    size = flags.cycle.size
    edit counts = groups.get_or_insert_by(size, () => List.filled(size, 0))
    spec before = counts
    prove every count in before { 0 <= count <= index }
    for position in 0..size {
      invariant counts.size == size
      invariant every place, count in counts {
        count == before[place] + Int(place < position and is_usually_on(flags, place))
      }

      counts[position] += Int(usual_flag(flags, position))
    }
  }

  groups
}

// Returns the headcount at each position of the longest lead-in. It starts from the usual counts,
// and puts each person's real flags in place of her usual ones.
fn lead_in_counts(team: [Sequence<Bool>], usual: [Int]) -> List<Int> {
  require usual.size > 0
  proved require holds_usual_counts(usual, team)
  claim never panics
  claim every flags in team { flags.lead_in.size <= result.size }
  claim every position, count in result { count == on_duty(team, position) }

  var size: Size = 0
  for flags in team { size = max(size, flags.lead_in.size) }

  prove every flags in team { flags.lead_in.size <= size }
  var counts = List.filled_by(size, position => usual[position % usual.size])

  for index, flags in team {
    invariant every position, count in counts {
      count
        == usually_on(team, position)
          + on_duty(team[..index], position)
          - usually_on(team[..index], position)
    }

    spec before = counts
    prove every count in before { -index <= count <= team.size + index }
    for position, flag in flags.lead_in {
      invariant every place, count in counts {
        count
          == before[place]
            + if place < position {
              Int(flags.item(place)) - Int(is_usually_on(flags, place))
            } else {
              0
            }
      }

      counts[position] += Int(flag) - Int(usual_flag(flags, position))
    }
  }

  counts
}

// The claims above are written in terms of these definitions, which are never compiled.

// The number of the team's flags that are true at a position.
pub spec fn on_duty(team: [Sequence<Bool>], position: Int) -> Int {
  require position >= 0

  team.count(flags => flags.item(position))
}
