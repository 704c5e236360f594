// Adds up what the items are worth, over ranges and windows of any size.

part of endless

// What each item of a sequence is worth. Keep one to ask it many questions.
pub type Amounts {
  // The total before each position, up to the end of the cycle's first turn. These may be too large
  // for an Int even where the totals that are asked for aren't.
  sums: List<i128>,
  lead_in_size: Size,
  cycle_size: Size,
} where cycle_size > 0 and sums.size == lead_in_size + cycle_size + 1
  claim @sums[0] == 0
  claim every position in 0..@sums.size - 1 { fits_int(@sums[position + 1] - @sums[position]) }

// Where a window begins, and the sum of its amounts.
pub data Window { position: Position, total: Int }

// The total that was asked for is above the largest Int, or below the smallest.
pub data TotalTooLarge { total: i128 }

TotalTooLarge is Shown {
  fn text(self) -> Text { "a total of {@total} doesn't fit in an Int" }
}

// Finds what each item is worth, in one pass over the lead-in and the cycle.
pub fn Sequence.amounts<T, E>(self, amount_of: pure fn(T) -> Int fails E) -> Amounts fails E {
  claim never panics
  claim if succeeds {
    every far: AnyPosition {
      if far.position >= 0 {
        result.amount(far.position) == amount_of(@item(far.position))
      }
    }
  }

  // `stet prove` calls this empty if amount_of can't fail. proofs/instances has one that can.
  claim if fails {
    any position: Position { amount_of(@item(position)) fails }
  }

  size = @lead_in.size + @cycle.size
  var sums = List<i128>()
  sums.reserve(size + 1)
  sums.push(0)
  for position in 0..size {
    invariant sums.size == position + 1 and sums[0] == 0
    invariant Int.min_value() * position <= sums[position] <= Int.max_value() * position
    invariant every seen in 0..position { fits_int(sums[seen + 1] - sums[seen]) }
    invariant every seen in 0..position {
      amount_of(@item(seen)) returns amount and sums[seen + 1] - sums[seen] == amount
    }

    sums.push(sums[position] + amount_of(@at(position)))
  }

  prove every far: AnyPosition {
    if far.position >= 0 {
      spec place = folded(@lead_in.size, @cycle.size, far.position)
      amount_of(@item(far.position)) returns amount and sums[place + 1] - sums[place] == amount
    }
  } by {
    prove identical(@item(far.position), @item(folded(@lead_in.size, @cycle.size, far.position)))
  }

  Amounts { sums, lead_in_size: @lead_in.size, cycle_size: @cycle.size }
}

// Returns the sum of the amounts at the positions in from..to, in constant time.
pub fn Amounts.total(self, from: Position, to: Position) -> Int fails TotalTooLarge {
  require from <= to
  claim never panics
  claim fails == not fits_int(@total_between(from, to))
  claim if succeeds { result == @total_between(from, to) }

  checked_total(@sum_from(u64(from), to - from))
}

// Returns the first position at which the total since from, with that position's own amount, is at
// least the target.
pub fn Amounts.first_reaching(self, target: Int, from: Position = 0) -> Search fails TooFar {
  claim never panics
  claim terminates
  claim if succeeds and result is :at(found) { @is_first_reaching(found, target, from) }
  claim if succeeds and result is :never {
    every far: AnyPosition { not @reaches(far.position, target, from) }
  }

  claim if fails {
    any far: AnyPosition {
      far.position > Int.max_value() and @is_first_reaching(far.position, target, from)
    }
  }

  // From start on, each turn of the cycle moves every total by the same gain.
  start = u64(max(from, @lead_in_size))
  gain = @per_turn()

  var peak = @sum_through(from, start)
  spec var peak_position = start
  for position in u64(from)..start + u64(@cycle_size) {
    invariant every earlier in from..position { not @reaches(earlier, target, from) }

    // The peak is the greatest total since start.
    invariant every earlier in start..position { @total_between(from, earlier + 1) <= peak }
    invariant start <= peak_position < start + @cycle_size
    invariant peak == @total_between(from, peak_position + 1)

    total = @sum_through(from, position)
    if total >= target { return :at(checked_position(position)) }
    if position >= start and total > peak {
      peak = total
      spec peak_position = position
    }
  }

  if gain <= 0 {
    prove every far: AnyPosition { not @reaches(far.position, target, from) } by {
      never_reaches(self, target, from, far.position)
    }

    return :never
  }

  // The peak decides which turn reaches the target, but an earlier place in that turn may do too.
  turns = (target - peak - 1) / gain + 1
  prove turns > 0 and peak + (turns - 1) * gain < target <= peak + turns * gain
  needed = target - turns * gain
  var place = start
  while @sum_through(from, place) < needed {
    invariant start <= place <= peak_position
    decreases peak_position - place

    place += 1
  }

  proof reaches_first(self, target, from, peak, turns, place)

  // The position is at least the number of turns, and checking that keeps it within an i128.
  :at(checked_position(i128(checked_position(turns)) * @cycle_size + place))
}

// Returns the sum of the amounts at the positions in from..=last.
fn Amounts.sum_through(self, from: Position, last: u64) -> i128 {
  require from <= last < from + @sums.size
  claim result == @total_between(from, last + 1)
  claim Int.min_value() * @sums.size <= result <= Int.max_value() * @sums.size

  @sum_from(u64(from), Int(last - u64(from)) + 1)
}

// Returns the sequence whose item at each position is the total of the window that begins there.
//
// It needs no limit, since its description is never longer than the one that the amounts came from.
pub fn Amounts.rolling_totals(self, width: Length) -> Sequence<Int> fails TotalTooLarge {
  claim never panics
  claim if succeeds {
    every position: Position { result.item(position) == @window(position, width) }
  }

  claim if fails {
    any position: Position { not fits_int(@window(position, width)) }
  }

  lead_in = @window_totals(width, 0, @lead_in_size)
  cycle = @window_totals(width, @lead_in_size, @cycle_size)
  prove every position: Position {
    item_of(lead_in, cycle, position) == @window(position, width)
  } by {
    window_folds(self, @lead_in_size, position, width)
  }

  reduced(lead_in, cycle)
}

// Returns the totals of count windows in a row.
fn Amounts.window_totals(self, width: Length, from: Size, count: Size) -> List<Int>
    fails TotalTooLarge {
  claim if succeeds { result.size == count }
  claim if succeeds {
    every index, total in result { total == @window(from + index, width) }
  }

  claim if fails {
    any position: Position { not fits_int(@window(position, width)) }
  }

  var totals = List<Int>()
  totals.reserve(count)
  for position in from..from + count { totals.push(checked_total(@sum_from(u64(position), width))) }

  totals
}

// Returns the earliest of the windows that have the greatest total, from a position on.
pub fn Amounts.heaviest_window(self, width: Length, from: Position = 0) -> Window
    fails TotalTooLarge | TooFar {
  claim never panics
  claim if succeeds {
    @is_heaviest(result.position, width, from) and result.total == @window(result.position, width)
  }

  claim if fails TotalTooLarge(_) {
    any far: AnyPosition {
      @is_heaviest(far.position, width, from) and not fits_int(@window(far.position, width))
    }
  }

  claim if fails TooFar(_) {
    any far: AnyPosition {
      @is_heaviest(far.position, width, from)
        and fits_int(@window(far.position, width))
        and far.position > Int.max_value()
    }
  }

  @best_window(:heaviest, width, from)
}

// Returns the earliest of the windows that have the least total, from a position on.
pub fn Amounts.lightest_window(self, width: Length, from: Position = 0) -> Window
    fails TotalTooLarge | TooFar {
  claim never panics
  claim if succeeds {
    @is_lightest(result.position, width, from) and result.total == @window(result.position, width)
  }

  claim if fails TotalTooLarge(_) {
    any far: AnyPosition {
      @is_lightest(far.position, width, from) and not fits_int(@window(far.position, width))
    }
  }

  claim if fails TooFar(_) {
    any far: AnyPosition {
      @is_lightest(far.position, width, from)
        and fits_int(@window(far.position, width))
        and far.position > Int.max_value()
    }
  }

  @best_window(:lightest, width, from)
}

type Wanted = heaviest | lightest

fn Amounts.best_window(self, wanted: Wanted, width: Length, from: Position) -> Window
    fails TotalTooLarge | TooFar {
  // After the lead-in and one more turn of the cycle, each window repeats an earlier one.
  end = u64(max(from, @lead_in_size)) + u64(@cycle_size)
  var best = u64(from), best_total = @sum_from(u64(from), width)
  for position in u64(from) + 1..end {
    invariant from <= best < position and best_total == @window(best, width)

    // No window so far is better, or as good and earlier.
    invariant every other in from..position { @is_preferred(wanted, best, other, width) }

    total = @sum_from(position, width)
    is_better = match wanted {
      :heaviest => total > best_total
      :lightest => total < best_total
    }

    if is_better {
      best = position
      best_total = total
    }
  }

  proof best_forever(self, wanted, best, width, from)

  // If neither fits, it's the total's failure that the caller gets.
  total = checked_total(best_total)
  Window { position: checked_position(best), total }
}

// Returns the sum of count amounts in a row, which may begin or end beyond the largest Int.
fn Amounts.sum_from(self, from: u64, count: Count) -> i128 {
  claim result == @window(from, count)
  claim Int.min_value() * count <= result <= Int.max_value() * count

  // Moving back to the first turn keeps the end within a u64, and the sums within an i128.
  turns = @turns_before(from)
  start = from - turns * u64(@cycle_size)
  proof if turns > 0 { window_repeats(self, start, count, turns) }
  proof total_is_listed(self, start)
  proof total_is_difference(self, start, start + count)
  @sum_before(start + u64(count)) - @sums[Int(start)]
}

fn Amounts.sum_before(self, end: u64) -> i128 {
  claim result == @total_before(end)

  turns = @turns_before(end)
  rest = end - turns * u64(@cycle_size)
  proof total_is_listed(self, rest)
  proof if turns > 0 { total_multiplies(self, rest, turns) }
  proof total_is_difference(self, rest, end)
  i128(turns) * @per_turn() + @sums[Int(rest)]
}

// Returns the number of whole turns of the cycle that come before a position.
fn Amounts.turns_before(self, position: u64) -> u64 {
  start = u64(@lead_in_size)
  if position < start { 0 } else { (position - start) / u64(@cycle_size) }
}

// Returns the total of one turn of the cycle.
fn Amounts.per_turn(self) -> i128 {
  claim result == @gain()
  claim Int.min_value() * @cycle_size <= result <= Int.max_value() * @cycle_size

  proof total_repeats(self, @lead_in_size)
  proof total_is_difference(self, @lead_in_size, @lead_in_size + @cycle_size)
  @sums[@lead_in_size + @cycle_size] - @sums[@lead_in_size]
}

fn checked_total(total: i128) -> Int fails TotalTooLarge {
  Int.of(total) else fail TotalTooLarge { total }
}

// The claims above are written in terms of these definitions, which are never compiled.

pub spec fn fits_int(number: Int) -> Bool { Int.min_value() <= number <= Int.max_value() }

// What the item at this position is worth.
pub spec fn Amounts.amount(self, position: Int) -> Int {
  require position >= 0

  place = folded(@lead_in_size, @cycle_size, position)
  @sums[place + 1] - @sums[place]
}

pub spec fn Amounts.total_between(self, from: Int, to: Int) -> Int {
  require from >= 0

  range_list(from, to).sum(position => @amount(position))
}

// The total of the window that begins at this position.
pub spec fn Amounts.window(self, position: Int, width: Int) -> Int {
  require position >= 0

  @total_between(position, position + width)
}

// Whether the total since from, with this position's own amount, is at least the target.
pub spec fn Amounts.reaches(self, position: Int, target: Int, from: Int) -> Bool {
  require from >= 0

  position >= from and @total_between(from, position + 1) >= target
}

pub spec fn Amounts.is_first_reaching(self, position: Int, target: Int, from: Int) -> Bool {
  require from >= 0

  @reaches(position, target, from)
    and every earlier in from..position { not @reaches(earlier, target, from) }
}

// Whether no window from the start on is heavier than this one, and each earlier one is lighter.
pub spec fn Amounts.is_heaviest(self, position: Int, width: Int, from: Int) -> Bool {
  require from >= 0

  position >= from and every other: AnyPosition {
    if other.position >= from {
      spec (total, theirs) = (@window(position, width), @window(other.position, width))
      total > theirs or (total == theirs and position <= other.position)
    }
  }
}

// Whether no window from the start on is lighter than this one, and each earlier one is heavier.
pub spec fn Amounts.is_lightest(self, position: Int, width: Int, from: Int) -> Bool {
  require from >= 0

  position >= from and every other: AnyPosition {
    if other.position >= from {
      spec (total, theirs) = (@window(position, width), @window(other.position, width))
      total < theirs or (total == theirs and position <= other.position)
    }
  }
}
