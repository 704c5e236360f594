// Why adding up a team's cycles, a group at a time, and then correcting by its lead-ins gives all
// of its headcounts.

part of endless

// Someone's flag by her cycle alone, which is run backward over her lead-in.
spec fn is_usually_on(flags: Sequence<Bool>, position: Int) -> Bool {
  flags.cycle[(position - flags.lead_in.size).floor_mod(flags.cycle.size)]
}

spec fn usually_on(team: [Sequence<Bool>], position: Int) -> Int {
  team.count(flags => is_usually_on(flags, position))
}

// Whether counts is one turn of the whole team's usual counts.
spec fn holds_usual_counts(counts: [Int], team: [Sequence<Bool>]) -> Bool {
  all_end_at(team, counts.size)
    and every position, count in counts { count == usually_on(team, position) }
}

// The usual count of just the groups that have these sizes.
spec fn in_groups(team: [Sequence<Bool>], sizes: [Int], position: Int) -> Int {
  team.count(flags => sizes.has(flags.cycle.size) and is_usually_on(flags, position))
}

// Whether counts is one turn of the usual counts of the group whose cycles are as long as it is.
spec fn is_group(counts: [Int], team: [Sequence<Bool>]) -> Bool {
  every position, count in counts { count == in_groups(team, [counts.size], position) }
}

// Whether counts is one turn of the usual counts of the groups that have these sizes.
spec fn holds_groups(counts: [Int], team: [Sequence<Bool>], sizes: [Int]) -> Bool {
  every size in sizes { size > 0 and counts.size % size == 0 }
    and every position, count in counts { count == in_groups(team, sizes, position) }
}

proof fn groups_fold(team: [Sequence<Bool>], sizes: [Int], period: Int, position: Int) {
  require period > 0, position >= 0, every size in sizes { size > 0 and period % size == 0 }
  claim in_groups(team, sizes, position % period) == in_groups(team, sizes, position)

  prove every flags in team {
    if sizes.has(flags.cycle.size) {
      is_usually_on(flags, position % period) == is_usually_on(flags, position)
    }
  }
}

// Repeating the groups' counts gives a longer turn of them.
proof fn multiple_holds_groups(counts: [Int], times: Int, team: [Sequence<Bool>], sizes: [Int]) {
  require counts.size > 0, times > 0, holds_groups(counts, team, sizes)
  claim every size in sizes { (counts.size * times) % size == 0 }
  claim every position in 0..counts.size * times {
    counts[position % counts.size] == in_groups(team, sizes, position)
  } by {
    groups_fold(team, sizes, counts.size, position)
  }
}

// A group's cycle gives its share of the count at any position.
proof fn one_more_group(team: [Sequence<Bool>], sizes: [Int], group: [Int], position: Int) {
  require group.size > 0, is_group(group, team), not sizes.has(group.size), position >= 0
  claim in_groups(team, sizes + [group.size], position)
    == in_groups(team, sizes, position) + group[position % group.size]

  groups_fold(team, [group.size], group.size, position)
}

proof fn all_groups(counts: [Int], team: [Sequence<Bool>], sizes: [Int]) {
  require holds_groups(counts, team, sizes), every flags in team { sizes.has(flags.cycle.size) }
  claim holds_usual_counts(counts, team)
}

// Once every lead-in is over, the usual counts are the real ones.
proof fn usual_after_lead_ins(team: [Sequence<Bool>], usual: [Int], start: Int, position: Int) {
  require usual.size > 0, holds_usual_counts(usual, team), 0 <= start <= position
  require every flags in team { flags.lead_in.size <= start }
  claim rotated(usual, start % usual.size)[(position - start) % usual.size]
    == on_duty(team, position)
}
