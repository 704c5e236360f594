// Operations that go through two sequences side by side.

part of endless

// What some flags select. If they're all false after their lead-in, the items run out.
pub type Selection<T: Equal + Copy + Owned> = endless(Sequence<T>) | finite(List<T>)

// Returns the sequence of pairs that have an item from each, at the same position.
//
// It fails if the working cycle would have more than max_cycle items.
pub fn Sequence.zip<T, U: Equal + Copy + Owned>(
  self,
  other: Sequence<U>,
  max_cycle: Count,
) -> Sequence<(T, U)> fails CycleTooLong {
  claim never panics
  claim fails == not end_together_within(@cycle.size, other.cycle.size, max_cycle)
  claim if fails { is_not_begun() }
  claim if succeeds {
    every position: Position {
      identical(result.item(position), (@item(position), other.item(position)))
    }
  }

  @zip_with(other, max_cycle, (mine, theirs) => (mine, theirs))
}

// Returns the sequence of what combine makes of the two items at each position.
//
// It fails if the working cycle would have more than max_cycle items, however short the result's
// own cycle would have been. In that case combine is never called.
pub fn Sequence.zip_with<T, U: Equal + Copy + Owned, V: Equal + Copy + Owned, E>(
  self,
  other: Sequence<U>,
  max_cycle: Count,
  combine: pure fn(T, U) -> V fails E,
) -> Sequence<V> fails CycleTooLong | E {
  claim never panics
  claim (fails CycleTooLong) == not end_together_within(@cycle.size, other.cycle.size, max_cycle)
  claim if fails CycleTooLong(_) { is_not_begun() } except [combine]
  claim if succeeds {
    every position: Position {
      identical(result.item(position), combine(@item(position), other.item(position)))
    }
  }

  // `stet prove` calls this empty if combine can't fail. proofs/instances has one that can.
  claim if fails and not fails CycleTooLong(_) {
    any far: AnyPosition {
      far.position >= 0 and combine(@item(far.position), other.item(far.position)) fails
    }
  }

  period = pair_cycle_size(@cycle.size, other.cycle.size, max_cycle)
  start = max(@lead_in.size, other.lead_in.size)
  lead_in = @combined(other, 0, start, combine)
  cycle = @combined(other, start, period, combine)
  prove every position: Position {
    combine(@item(position), other.item(position)) returns made
      and identical(item_of(lead_in, cycle, position), made)
  } by {
    // Both sequences have the same item at the matching place of the first working cycle.
    if position >= start {
      folds_back(@lead_in, @cycle, start, period, position)
      folds_back(other.lead_in, other.cycle, start, period, position)
    }
  }

  reduced(lead_in, cycle)
}

// Returns what combine makes of the two items at count positions in a row. List.filled_by would do,
// but its claims don't say what the items are if the closure can fail.
fn Sequence.combined<T, U: Equal + Copy + Owned, V: Owned, E>(
  self,
  other: Sequence<U>,
  from: Size,
  count: Count,
  combine: pure fn(T, U) -> V fails E,
) -> List<V> fails E {
  claim if succeeds { result.size == count }
  claim if succeeds {
    every index, item in result {
      combine(@item(from + index), other.item(from + index)) returns made and identical(item, made)
    }
  }

  var items = List<V>()
  items.reserve(count)
  for position in u64(from)..u64(from) + u64(count) {
    items.push(combine(@at_u64(position), other.at_u64(position)))
  }

  items
}

// Returns the items at the positions where flags is true, in order.
//
// It fails if the working cycle would have more than max_cycle positions, counting those that are
// left out. A finite selection has no cycle, so it's never refused.
pub fn Sequence.select(self, flags: Sequence<Bool>, max_cycle: Count) -> Selection<T>
    fails CycleTooLong {
  claim never panics
  claim fails
    == (flags.cycle.has(true) and not end_together_within(@cycle.size, flags.cycle.size, max_cycle))

  // Nothing is built before a refusal, not even the lead-in.
  claim if fails { is_not_begun() and Sequence.flagged never called }
  claim if succeeds { (result is :endless(_)) == flags.cycle.has(true) }
  claim if succeeds and result is :endless(selected) {
    // An item that's at a Position in the selection may have come from beyond the largest Int.
    every far: AnyPosition {
      if far.position >= 0 and flags.item(far.position) {
        spec place = trues_before(flags, far.position)
        if place <= Int.max_value() { identical(selected.item(place), @item(far.position)) }
      }
    }
  }

  claim if succeeds and result is :finite(selected) {
    selected.size == trues_before(flags, flags.lead_in.size) and every position: Position {
      if flags.item(position) {
        identical(selected[trues_before(flags, position)], @item(position))
      }
    }
  }

  if not flags.cycle.has(true) { return :finite(@flagged(flags, 0, u64(flags.lead_in.size))) }

  period = pair_cycle_size(@cycle.size, flags.cycle.size, max_cycle)
  start = max(@lead_in.size, flags.lead_in.size)
  lead_in = @flagged(flags, 0, u64(start))
  cycle = @flagged(flags, u64(start), u64(start) + u64(period))
  prove cycle.size > 0 by { some_flag_is_true(flags, start, period) }
  prove every far: AnyPosition {
    if far.position >= 0 and flags.item(far.position) {
      identical(item_of(lead_in, cycle, trues_before(flags, far.position)), @item(far.position))
    }
  } by {
    selected_item(lead_in, cycle, self, flags, start, period, far.position)
  }

  :endless(reduced(lead_in, cycle))
}

// Returns the items in from..to at the positions where flags is true. They're u64s because
// a working cycle that's within the limit can still end beyond the largest Int.
fn Sequence.flagged(self, flags: Sequence<Bool>, from: u64, to: u64) -> List<T> {
  require from <= to
  claim holds_flagged(result, self, flags, from, to)

  var items = List<T>()
  for position in from..to {
    if flags.at_u64(position) { items.push(@at_u64(position)) }
  }

  items
}

// Returns the first position where the two sequences have different items, or never if they're
// equal.
//
// It needs no working cycle. Two cycles that agree for as long as their sizes added together will
// agree forever (the theorem of Fine and Wilf).
pub fn Sequence.first_difference(self, other: Sequence<T>) -> Search {
  claim never panics
  claim terminates
  claim match result {
    :at(found) => @item(found) != other.item(found)
      and every position in 0..found { @item(position) == other.item(position) }
    :never => every position: Position { @item(position) == other.item(position) }
  }

  end = max(@lead_in.size, other.lead_in.size) + @cycle.size + other.cycle.size
  for position in 0..end {
    if @at(position) != other.at(position) { return :at(position) }
  }

  prove every position: Position { @item(position) == other.item(position) } by {
    agree_forever(@lead_in, @cycle, other.lead_in, other.cycle, position)
  }

  :never
}

// The number of true flags at the positions before end.
pub spec fn trues_before(flags: Sequence<Bool>, end: Int) -> Int {
  require end >= 0
  claim 0 <= result <= end

  if end == 0 { 0 } else { trues_before(flags, end - 1) + Int(flags.item(end - 1)) }
}
