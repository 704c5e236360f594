// Finds stretches of consecutive matches.

part of endless

// An endless run is one where everything matches from its position on.
pub type Run = finite(Position, Length) | endless(Position)

// Returns the earliest of the longest runs, or none if nothing matches. A run that's under way at
// from counts from there.
pub fn Matches.longest_run(self, from: Position = 0) -> Run? fails TooFar {
  claim never panics
  claim if succeeds {
    match result {
      some(:finite(position, length)) => @is_longest_run(position, length, from)
      some(:endless(position)) => position >= from
        and @is_endless_from(position)
        and (position == from or not @includes(position - 1))
      none => every far: AnyPosition { far.position < from or not @includes(far.position) }
    }
  }

  claim if fails {
    any far: AnyPosition {
      far.position > Int.max_value()
        and any length: Length { @is_longest_run(far.position, length, from) }
    }
  }

  (start, length) = @longest_up_to(Int.max_value(), from)
  if length == 0 { return none }

  position = checked_position(start)
  if @is_whole_cycle() { :endless(position) } else { :finite(position, length) }
}

// Returns the first position, at or after from, where at least this many matches in a row begin.
pub fn Matches.first_run(self, length: Length, from: Position = 0) -> Search fails TooFar {
  claim never panics
  claim if succeeds and result is :at(position) { @is_first_run(position, length, from) }
  claim if succeeds and result is :never { @has_no_run(length, from) }
  claim if fails {
    any far: AnyPosition {
      far.position > Int.max_value() and @is_first_run(far.position, length, from)
    }
  }

  (start, found) = @longest_up_to(length, from)
  if found < length { :never } else { :at(checked_position(start)) }
}

// Returns the start and length of the earliest longest run, where none counts for more than limit.
// The length is 0 if nothing matches.
fn Matches.longest_up_to(self, limit: Length, from: Position) -> (u64, Count) {
  claim result.1 <= limit and @is_first_run(result.0, result.1, from)
  claim if result.1 < limit { @has_no_run(result.1 + 1, from) }
  claim if @is_whole_cycle() { result.1 == limit and result.0 <= max(from, @lead_in_size) }
  claim if not @is_whole_cycle() { result.1 <= @lead_in_size + 2 * @cycle_size }
  claim if @is_whole_cycle() and limit >= @lead_in_size { @is_endless_from(result.0) }

  spec turn = max(from, @lead_in_size)
  proof whole_cycle_is_run(self, turn)
  proof whole_cycle_is_run(self, turn + @cycle_size)
  proof if @is_whole_cycle() { whole_turn_is_endless(self, turn) }

  // A run that begins in the first turn ends in the second, if at all. Later ones repeat those.
  end = u64(max(from, @lead_in_size)) + 2 * u64(@cycle_size)
  var cursor = @cursor_at(from), start = u64(from)
  var best = u64(from), best_length = 0
  for position in u64(from)..end {
    invariant @is_at(cursor, position)

    // The run that's under way began at start, and is no longer than the best.
    invariant from <= start <= position and @has_run(start, position - start)
    invariant position - start <= best_length < limit and best_length <= position - from

    // The best is the first run of its length, and no run that has ended is longer.
    invariant @is_first_run(best, best_length, from)
    invariant every earlier in from..start { not @has_run(earlier, best_length + 1) }

    if not @read_next(edit cursor) { start = position + 1 }

    length = Int(position + 1 - start)
    if length == limit { return (start, limit) }
    if length > best_length {
      best = start
      best_length = length
    }
  }

  proof if not @is_whole_cycle() {
    prove every far: AnyPosition {
      if far.position >= from { not @has_run(far.position, best_length + 1) }
    } by {
      if @has_run(far.position, best_length + 1) {
        run_folds(self, turn, far.position, best_length + 1)
      }
    }
  }

  if @is_whole_cycle() { (start, limit) } else { (best, best_length) }
}

// Whether every position of the cycle is a match.
fn Matches.is_whole_cycle(self) -> Bool { @positions.size - @in_lead_in == @cycle_size }

// Reads positions in order, without a search for each. Its place is in the lead-in or the first
// turn of the cycle, and rank is the number of listed positions before that.
type Cursor { place: Position, rank: Size }

fn Matches.cursor_at(self, position: Position) -> Cursor {
  claim @is_at(result, position)

  place = if position < @lead_in_size {
    position
  } else {
    @lead_in_size + (position - @lead_in_size) % @cycle_size
  }

  Cursor { place, rank: @positions.partition_point(listed => listed < place) }
}

// Returns whether there's a match at the cursor, and moves it to the next position.
fn Matches.read_next(self, edit cursor: Cursor) -> Bool {
  proved require cursor.place < @lead_in_size + @cycle_size and @is_at(cursor, cursor.place)
  claim result == is_listed(@positions, old cursor.place)
  claim @is_at(cursor, old cursor.place + 1)

  is_match = @positions.get(cursor.rank) == cursor.place
  cursor = if cursor.place + 1 == @lead_in_size + @cycle_size {
    Cursor { place: @lead_in_size, rank: @in_lead_in }
  } else {
    Cursor { place: cursor.place + 1, rank: cursor.rank + Int(is_match) }
  }

  is_match
}

// The claims above are written in terms of these definitions, which are never compiled.

// Whether at least this many matches in a row begin at this position.
pub spec fn Matches.has_run(self, position: Int, length: Int) -> Bool {
  every inside in position..position + length { @includes(inside) }
}

pub spec fn Matches.has_no_run(self, length: Int, from: Int) -> Bool {
  every far: AnyPosition { far.position < from or not @has_run(far.position, length) }
}

pub spec fn Matches.is_first_run(self, position: Int, length: Int, from: Int) -> Bool {
  position >= from
    and @has_run(position, length)
    and every earlier in from..position { not @has_run(earlier, length) }
}

pub spec fn Matches.is_longest_run(self, position: Int, length: Int, from: Int) -> Bool {
  @is_first_run(position, length, from) and @has_no_run(length + 1, from)
}

pub spec fn Matches.is_endless_from(self, position: Int) -> Bool {
  every far: AnyPosition { far.position < position or @includes(far.position) }
}
