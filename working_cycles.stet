// Sequences that are read side by side repeat together once their lead-ins are over. The size of
// that working cycle is the least common multiple of their cycles' sizes. This is the one place
// where it's measured, and compared with the caller's limit.

part of endless

// A combination was refused before it was built. The size may be too large for an Int. If a
// team's is too large even for an i128, needed is the largest i128.
pub data CycleTooLong { needed: i128, limit: Count }

// This is a prime, and longer than any cycle, so it's never the real size of a working cycle.
const too_long_to_measure = i128.max_value()

CycleTooLong is Shown {
  fn text(self) -> Text {
    over = if @needed == too_long_to_measure { "over " } else { "" }
    "the working cycle would need {over}{@needed} items, but max_cycle is {@limit}"
  }
}

type CycleSize = Size where it >= 1

// Returns the size of the working cycle of all the members, given the size of each one's own cycle.
// It carries on past the limit, so that a refusal says what they all need, in whatever order
// they're listed. It allocates nothing, however many there are.
fn working_cycle_size<T>(members: [T], size_of: pure fn(T) -> CycleSize, limit: Count) -> Length
    fails CycleTooLong {
  claim fails == not any size in 1..=limit {
    every member in members { size % size_of(member) == 0 }
  }

  claim if succeeds {
    result <= limit and every member in members { result % size_of(member) == 0 }
  }

  var needed: i128 = if members.is_empty() { 1 } else { size_of(members[0]) }
  for index in 1..members.size {
    invariant needed > 0
      and every seen in members.first_items(index) { needed % size_of(seen) == 0 }

    // It divides any size that would suit them all, so it ends up as the least of those.
    invariant every other in 1..=limit {
      if every each in members { other % size_of(each) == 0 } { other % needed == 0 }
    }

    turns = turns_to_meet(needed, size_of(members[index]))
    prove every other in 1..=limit {
      if every each in members { other % size_of(each) == 0 } { other % (needed * turns) == 0 }
    }

    needed = needed.checked_mul(turns) else fail CycleTooLong { needed: too_long_to_measure, limit }
  }

  if needed > limit { fail CycleTooLong { needed, limit } }
  Int(needed)
}

fn pair_cycle_size(first: CycleSize, second: CycleSize, limit: Count) -> Length fails CycleTooLong {
  claim fails == not end_together_within(first, second, limit)
  claim if succeeds {
    0 < result <= limit and result % first == 0 and result % second == 0
  }

  sizes: [CycleSize; 2] = [first, second]
  working_cycle_size(sizes, size => size, limit)
}

// Returns how many turns a cycle of this length makes before it ends with one of this size.
fn turns_to_meet(length: i128, size: CycleSize) -> CycleSize {
  require length > 0
  claim result <= size and (length * result) % size == 0
  claim every other: Length {
    if other % length == 0 and other % size == 0 { other % (length * result) == 0 }
  } by {
    if other % length == 0 and other % size == 0 {
      least_multiple_divides(size, length, size.gcd(length % size), other)
    }
  }

  // Dividing an i128 is slower, and only a team that's sure to be refused needs it.
  rest = if Int.of(length) is some(short) { short % size } else { Int(length % size) }
  size / size.gcd(rest)
}

// The claims about refusals are written in terms of these definitions, which are never compiled.

// Whether two cycles of these sizes, started together, both end at once within this many items.
pub spec fn end_together_within(first: Int, second: Int, limit: Int) -> Bool {
  require first > 0, second > 0

  any size in 1..=limit { size % first == 0 and size % second == 0 }
}

// Whether everyone's cycles, started together, all end at once within this many items.
pub spec fn all_end_together_within(team: [Sequence<Bool>], limit: Int) -> Bool {
  any size in 1..=limit { all_end_at(team, size) }
}

pub spec fn all_end_at(team: [Sequence<Bool>], size: Int) -> Bool {
  every flags in team { size % flags.cycle.size == 0 }
}

// Whether no position has been looked up, and no sequence has been made.
spec fn is_not_begun() -> Bool { Sequence.at_u64 never called and reduced never called }
