// Why the items that are flagged in one working cycle are the cycle of a selection.

part of endless

// The items are those that are flagged in from..to, in order.
spec fn holds_flagged<T: Equal + Copy + Owned>(
  items: [T],
  source: Sequence<T>,
  flags: Sequence<Bool>,
  from: Int,
  to: Int,
) -> Bool {
  require 0 <= from <= to

  spec skipped = trues_before(flags, from)
  items.size == trues_before(flags, to) - skipped and every position in from..to {
    spec index = trues_before(flags, position) - skipped
    if flags.item(position) {
      0 <= index < items.size and identical(items[index], source.item(position))
    }
  }
}

// Each working cycle adds the same number of true flags.
proof fn trues_repeat(flags: Sequence<Bool>, start: Int, period: Int, position: Int) {
  require flags.lead_in.size <= start <= position, period > 0, period % flags.cycle.size == 0
  decreases position
  claim trues_before(flags, position + period) - trues_before(flags, position)
    == trues_before(flags, start + period) - trues_before(flags, start)

  if position > start { trues_repeat(flags, start, period, position - 1) }
}

proof fn trues_multiply(flags: Sequence<Bool>, start: Int, period: Int, position: Int, turns: Int) {
  require flags.lead_in.size <= start <= position, period > 0, period % flags.cycle.size == 0
  require turns >= 0
  decreases turns
  claim turns * period >= 0
  claim trues_before(flags, position + turns * period) - trues_before(flags, position)
    == turns * (trues_before(flags, start + period) - trues_before(flags, start))

  if turns > 0 {
    trues_multiply(flags, start, period, position, turns - 1)
    trues_repeat(flags, start, period, position + (turns - 1) * period)
  }
}

// If the flags' cycle has a true, then so has every working cycle.
proof fn some_flag_is_true(flags: Sequence<Bool>, start: Int, period: Int) {
  require flags.cycle.has(true),
    flags.lead_in.size <= start,
    period > 0,
    period % flags.cycle.size == 0
  claim any position in start..start + period { flags.item(position) }

  if flags.cycle.find(true) is some(index) {
    spec near = flags.lead_in.size + index
    spec far = near + start * flags.cycle.size
    folds_back(flags.lead_in, flags.cycle, start, period, far)
  }
}

proof fn selected_item<T: Equal + Copy + Owned>(
  lead_in: [T],
  cycle: [T],
  source: Sequence<T>,
  flags: Sequence<Bool>,
  start: Int,
  period: Int,
  position: Int,
) {
  require source.lead_in.size <= start, flags.lead_in.size <= start, position >= 0
  require period > 0, period % source.cycle.size == 0, period % flags.cycle.size == 0
  require holds_flagged(lead_in, source, flags, 0, start)
  require holds_flagged(cycle, source, flags, start, start + period)
  require cycle.size > 0, flags.item(position)
  claim identical(item_of(lead_in, cycle, trues_before(flags, position)), source.item(position))

  if position >= start {
    spec turns = (position - start) / period
    spec place = folded(start, period, position)
    spec index = trues_before(flags, place) - lead_in.size
    prove 0 <= index < cycle.size and identical(cycle[index], source.item(place))
    trues_multiply(flags, start, period, place, turns)
    prove trues_before(flags, position) == lead_in.size + turns * cycle.size + index
  }
}
