// Why a short comparison decides whether two sequences are equal, and why equal sequences have one
// shortest description.

part of endless

// After the lead-in, moving on by whole turns of the cycle arrives at the same item.
proof fn turns_repeat<T: Exact>(lead_in: [T], cycle: [T], position: Int, turns: Int) {
  require cycle.size > 0, position >= lead_in.size, turns >= 0
  claim turns * cycle.size >= 0
  claim identical(
    item_of(lead_in, cycle, position + turns * cycle.size),
    item_of(lead_in, cycle, position),
  )
}

// The theorem of Fine and Wilf. From a position beyond the comparison, going back by one cycle and
// then by the other changes neither sequence's item.
proof fn agree_forever<T: Exact>(
  a_lead_in: [T],
  a_cycle: [T],
  b_lead_in: [T],
  b_cycle: [T],
  position: Int,
) {
  spec end = max(a_lead_in.size, b_lead_in.size) + a_cycle.size + b_cycle.size

  require a_cycle.size > 0, b_cycle.size > 0, position >= 0
  require every early in 0..end {
    identical(item_of(a_lead_in, a_cycle, early), item_of(b_lead_in, b_cycle, early))
  }

  decreases position

  claim identical(item_of(a_lead_in, a_cycle, position), item_of(b_lead_in, b_cycle, position))

  if position >= end {
    spec back_by_a = position - a_cycle.size
    spec back_by_b = position - b_cycle.size
    spec back_by_both = back_by_a - b_cycle.size
    agree_forever(a_lead_in, a_cycle, b_lead_in, b_cycle, back_by_a)
    agree_forever(a_lead_in, a_cycle, b_lead_in, b_cycle, back_by_b)
    agree_forever(a_lead_in, a_cycle, b_lead_in, b_cycle, back_by_both)
  }
}

// The size of any other description's cycle is a period of the sequence's own.
proof fn other_cycle_is_period<T: Equal + Copy + Owned>(
  sequence: Sequence<T>,
  lead_in: [T],
  cycle: [T],
) {
  require sequence.is_described_by(lead_in, cycle), lead_in.size + cycle.size <= 1 << 60
  claim cycles.has_period(sequence.cycle, cycle.size)

  spec size = sequence.cycle.size
  prove every index in 0..size {
    identical(sequence.cycle[(index + cycle.size) % size], sequence.cycle[index])
  } by {
    // This position is past both lead-ins, and at that index of the sequence's cycle.
    spec near = sequence.lead_in.size + index
    spec far = near + lead_in.size * size
    agree_forever(sequence.lead_in, sequence.cycle, lead_in, cycle, far)
    agree_forever(sequence.lead_in, sequence.cycle, lead_in, cycle, far + cycle.size)
  }
}

// No description of the same items has a shorter lead-in or a shorter cycle. The bound on the sizes
// is more than any list can hold.
pub proof fn is_shortest<T: Equal + Copy + Owned>(sequence: Sequence<T>, lead_in: [T], cycle: [T]) {
  require sequence.is_described_by(lead_in, cycle), lead_in.size + cycle.size <= 1 << 60
  claim sequence.lead_in.size <= lead_in.size and sequence.cycle.size <= cycle.size

  other_cycle_is_period(sequence, lead_in, cycle)
  if lead_in.size < sequence.lead_in.size {
    // The lead-in's last item would come round again as the cycle's last.
    spec last = sequence.lead_in.size - 1
    turns_repeat(lead_in, cycle, last, 1)
  }
}

// Sequences with the same items have identical descriptions.
pub proof fn is_unique<T: Equal + Copy + Owned>(a: Sequence<T>, b: Sequence<T>) {
  require every position: Position { identical(a.item(position), b.item(position)) }
  claim identical(a, b)

  is_shortest(a, b.lead_in, b.cycle)
  is_shortest(b, a.lead_in, a.cycle)
}
