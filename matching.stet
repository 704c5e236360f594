// Counts and finds the items that pass a test, without walking along the sequence.

part of endless

// The answer to a search of all the positions, however far along they are.
pub type Search = at(Position) | never

// Where a sequence's matches are. Keep one to ask it many questions.
pub type Matches {
  // The matches in the lead-in and the first turn of the cycle, in order.
  positions: List<Size>,
  // How many of those are in the lead-in.
  in_lead_in: Size,
  lead_in_size: Size,
  cycle_size: Size,
} where cycle_size > 0 and in_lead_in <= positions.size

// The match that was asked for exists, but its position is too large for an Int.
pub data TooFar {}

TooFar is Shown {
  fn text(self) -> Text {
    "that match is beyond the largest position that an Int can hold"
  }
}

// Finds the items for which is_match is true, in one pass over the lead-in and the cycle.
pub fn Sequence.matches<T, E>(self, is_match: pure fn(T) -> Bool fails E) -> Matches fails E {
  var positions = List<Size>()
  for position in 0..@lead_in.size + @cycle.size {
    if is_match(@at(position)) { positions.push(position) }
  }

  in_lead_in = positions.partition_point(position => position < @lead_in.size)
  Matches { positions, in_lead_in, lead_in_size: @lead_in.size, cycle_size: @cycle.size }
}

// Returns the number of matches at the positions in from..to. A long range costs no more than a
// short one.
pub fn Matches.count(self, from: Position, to: Position) -> Count {
  require from <= to

  @count_before(to) - @count_before(from)
}

// Returns the position of a match, where n = 0 means the first that's at or after from.
pub fn Matches.nth(self, n: Count, from: Position = 0) -> Search fails TooFar {
  earlier = i128(@count_before(from)) + n
  if earlier < @in_lead_in { return :at(@positions[Int(earlier)]) }

  per_turn = @positions.size - @in_lead_in
  if per_turn == 0 { return :never }

  turns = (earlier - @in_lead_in) / per_turn
  index = @in_lead_in + Int((earlier - @in_lead_in) % per_turn)
  :at(Int.of(turns * @cycle_size + @positions[index]) else fail TooFar {})
}

fn Matches.count_before(self, end: Position) -> Count {
  turns = if end < @lead_in_size { 0 } else { (end - @lead_in_size) / @cycle_size }
  rest = end - turns * @cycle_size
  turns * (@positions.size - @in_lead_in) + @positions.partition_point(position => position < rest)
}
