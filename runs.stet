// Finds stretches of consecutive matches.

part of endless

// An endless run is one where everything matches from its position on.
pub type Run = finite(Position, Length) | endless(Position)

// Returns the earliest of the longest runs, or none if nothing matches. A run that's under way at
// from counts from there.
pub fn Matches.longest_run(self, from: Position = 0) -> Run? fails TooFar {
  (start, length) = @longest_up_to(Int.max_value(), from)
  if length == 0 { return none }

  position = checked_position(start)
  if @is_whole_cycle() { :endless(position) } else { :finite(position, length) }
}

// Returns the first position, at or after from, where at least this many matches in a row begin.
pub fn Matches.first_run(self, length: Length, from: Position = 0) -> Search fails TooFar {
  (start, found) = @longest_up_to(length, from)
  if found < length { :never } else { :at(checked_position(start)) }
}

// Returns the start and length of the earliest longest run, where none counts for more than limit.
// The length is 0 if nothing matches.
fn Matches.longest_up_to(self, limit: Length, from: Position) -> (u64, Count) {
  // A run that begins in the first turn ends in the second, if at all. Later ones repeat those.
  end = u64(max(from, @lead_in_size)) + 2 * u64(@cycle_size)
  var cursor = @cursor_at(from), start = u64(from)
  var best = u64(from), best_length = 0
  for position in u64(from)..end {
    if not @read_next(edit cursor) { start = position + 1 }

    length = Int(position + 1 - start)
    if length == limit { return (start, limit) }
    if length > best_length {
      best = start
      best_length = length
    }
  }

  if @is_whole_cycle() { (start, limit) } else { (best, best_length) }
}

// Whether every position of the cycle is a match.
fn Matches.is_whole_cycle(self) -> Bool { @positions.size - @in_lead_in == @cycle_size }

// Reads positions in order, without a search for each. Its place is in the lead-in or the first
// turn of the cycle, and rank is the number of listed positions before that.
type Cursor { place: Size, rank: Size }

fn Matches.cursor_at(self, position: Position) -> Cursor {
  place = if position < @lead_in_size {
    position
  } else {
    @lead_in_size + (position - @lead_in_size) % @cycle_size
  }

  Cursor { place, rank: @positions.partition_point(listed => listed < place) }
}

// Returns whether there's a match at the cursor, and moves it to the next position.
fn Matches.read_next(self, edit cursor: Cursor) -> Bool {
  is_match = @positions.get(cursor.rank) == cursor.place
  cursor = if cursor.place + 1 == @lead_in_size + @cycle_size {
    Cursor { place: @lead_in_size, rank: @in_lead_in }
  } else {
    Cursor { place: cursor.place + 1, rank: cursor.rank + Int(is_match) }
  }

  is_match
}
