// Why the sums up to the end of the cycle's first turn give every total.

part of endless

spec fn Amounts.total_before(self, end: Int) -> Int {
  require end >= 0
  claim Int.min_value() * end <= result <= Int.max_value() * end

  if end == 0 { 0 } else { @total_before(end - 1) + @amount(end - 1) }
}

// What one turn of the cycle adds.
spec fn Amounts.gain(self) -> Int { @sums[@lead_in_size + @cycle_size] - @sums[@lead_in_size] }

proof fn total_is_difference(amounts: Amounts, from: Int, to: Int) {
  require 0 <= from <= to
  decreases to
  claim amounts.total_between(from, to) == amounts.total_before(to) - amounts.total_before(from)
  claim Int.min_value() * (to - from) <= amounts.total_between(from, to)
  claim amounts.total_between(from, to) <= Int.max_value() * (to - from)

  if from < to { total_is_difference(amounts, from, to - 1) }
}

proof fn total_is_listed(amounts: Amounts, end: Int) {
  require 0 <= end <= amounts.lead_in_size + amounts.cycle_size
  decreases end
  claim amounts.total_before(end) == amounts.sums[end]

  if end > 0 { total_is_listed(amounts, end - 1) }
}

proof fn total_repeats(amounts: Amounts, end: Int) {
  require end >= amounts.lead_in_size
  decreases end
  claim amounts.total_before(end + amounts.cycle_size) == amounts.total_before(end) + amounts.gain()

  if end == amounts.lead_in_size {
    total_is_listed(amounts, end)
  } else {
    total_repeats(amounts, end - 1)
  }
}

proof fn total_multiplies(amounts: Amounts, end: Int, turns: Int) {
  require end >= amounts.lead_in_size, turns >= 0
  decreases turns
  claim turns * amounts.cycle_size >= 0
  claim amounts.total_before(end + turns * amounts.cycle_size)
    == amounts.total_before(end) + turns * amounts.gain()

  if turns > 0 {
    total_multiplies(amounts, end, turns - 1)
    total_repeats(amounts, end + (turns - 1) * amounts.cycle_size)
  }
}

// After the lead-in, a window has the same total whole turns later.
proof fn window_repeats(amounts: Amounts, position: Int, width: Int, turns: Int) {
  require position >= amounts.lead_in_size, width >= 0, turns >= 0
  claim turns * amounts.cycle_size >= 0
  claim amounts.window(position + turns * amounts.cycle_size, width)
    == amounts.window(position, width)

  spec later = position + turns * amounts.cycle_size
  total_multiplies(amounts, position, turns)
  total_multiplies(amounts, position + width, turns)
  total_is_difference(amounts, position, position + width)
  total_is_difference(amounts, later, later + width)
}

// A window has the same total as the one at its place in the turn that begins at start.
proof fn window_folds(amounts: Amounts, start: Int, position: Int, width: Int) {
  require start >= amounts.lead_in_size, position >= 0, width >= 0

  spec place = folded(start, amounts.cycle_size, position)
  claim 0 <= place <= position and amounts.window(place, width) == amounts.window(position, width)

  if position >= start {
    window_repeats(amounts, place, width, (position - start) / amounts.cycle_size)
  }
}

// Whether the window at best is better than the other, or is as good and no later.
spec fn Amounts.is_preferred(self, wanted: Wanted, best: Int, other: Int, width: Int) -> Bool {
  require best >= 0, other >= 0

  spec (total, theirs) = (@window(best, width), @window(other, width))
  if total == theirs { best <= other } else { (wanted == :heaviest) == (total > theirs) }
}

// The best window up to one turn after the lead-in and the start is the best of all.
proof fn best_forever(amounts: Amounts, wanted: Wanted, best: Int, width: Int, from: Int) {
  spec start = max(from, amounts.lead_in_size)

  require 0 <= from <= best, width >= 0
  require every other in from..start + amounts.cycle_size {
    amounts.is_preferred(wanted, best, other, width)
  }

  claim match wanted {
    :heaviest => amounts.is_heaviest(best, width, from)
    :lightest => amounts.is_lightest(best, width, from)
  }

  prove every other: AnyPosition {
    if other.position >= from { amounts.is_preferred(wanted, best, other.position, width) }
  } by {
    window_folds(amounts, start, other.position, width)
  }
}

// After the lead-in, a running total grows by the same gain with each turn.
proof fn total_grows(amounts: Amounts, from: Int, place: Int, turns: Int) {
  require 0 <= from <= place, place >= amounts.lead_in_size, turns >= 0
  claim turns * amounts.cycle_size >= 0
  claim amounts.total_between(from, place + turns * amounts.cycle_size + 1)
    == amounts.total_between(from, place + 1) + turns * amounts.gain()

  total_multiplies(amounts, place + 1, turns)
  total_is_difference(amounts, from, place + 1)
  total_is_difference(amounts, from, place + turns * amounts.cycle_size + 1)
}

// If a turn gains nothing, a target that isn't reached by the end of the first one never is.
proof fn never_reaches(amounts: Amounts, target: Int, from: Int, position: Int) {
  spec (start, size) = (max(from, amounts.lead_in_size), amounts.cycle_size)

  require from >= 0, amounts.gain() <= 0
  require every early in from..start + size { not amounts.reaches(early, target, from) }

  claim not amounts.reaches(position, target, from)

  if position >= start {
    spec (turns, place) = ((position - start) / size, start + (position - start) % size)
    total_grows(amounts, from, place, turns)
  }
}

// Earlier turns fall short even at their peak, and so do the earlier places in this turn.
proof fn reaches_first(
  amounts: Amounts,
  target: Int,
  from: Int,
  peak: Int,
  turns: Int,
  place: Int,
) {
  spec (start, size) = (max(from, amounts.lead_in_size), amounts.cycle_size)
  spec needed = target - turns * amounts.gain()

  require from >= 0, amounts.gain() > 0, turns > 0, start <= place < start + size
  require every early in from..start { not amounts.reaches(early, target, from) }
  require every early in start..start + size { amounts.total_between(from, early + 1) <= peak }
  require peak + (turns - 1) * amounts.gain() < target
  require every early in start..place { amounts.total_between(from, early + 1) < needed }
  require amounts.total_between(from, place + 1) >= needed

  claim turns * size >= turns and amounts.is_first_reaching(turns * size + place, target, from)

  total_grows(amounts, from, place, turns)
  prove every earlier in start..turns * size + place {
    not amounts.reaches(earlier, target, from)
  } by {
    spec (fewer, other) = ((earlier - start) / size, start + (earlier - start) % size)
    total_grows(amounts, from, other, fewer)
  }
}
