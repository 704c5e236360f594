// Counts and finds the items that pass a test, without walking along the sequence.

part of endless

// Where a sequence's matches are. Keep one to ask it many questions.
pub type Matches {
  // The matches in the lead-in and the first turn of the cycle, in order.
  positions: List<Size>,
  // How many of those are in the lead-in.
  in_lead_in: Size,
  lead_in_size: Size,
  cycle_size: Size,
} where cycle_size > 0 and in_lead_in <= positions.size
  claim every later in 0..@positions.size {
    every earlier in 0..later { @positions[earlier] < @positions[later] }
  }
  claim every index, position in @positions {
    position < @lead_in_size + @cycle_size and (index < @in_lead_in) == (position < @lead_in_size)
  }

// Finds the items for which is_match is true, in one pass over the lead-in and the cycle.
pub fn Sequence.matches<T, E>(self, is_match: pure fn(T) -> Bool fails E) -> Matches fails E {
  claim never panics
  claim if succeeds {
    every far: AnyPosition {
      if far.position >= 0 {
        result.includes(far.position) == is_match(@item(far.position))
      }
    }
  }

  // `stet prove` calls this empty if is_match can't fail. proofs/instances has one that can.
  claim if fails {
    any position: Position { is_match(@item(position)) fails }
  }

  var positions = List<Size>()
  for position in 0..@lead_in.size + @cycle.size {
    invariant every later in 0..positions.size {
      positions[later] < position
        and every earlier in 0..later { positions[earlier] < positions[later] }
    }

    invariant every seen in 0..position {
      is_match(@item(seen)) returns matched and is_listed(positions, seen) == matched
    }

    if is_match(@at(position)) { positions.push(position) }
  }

  // This step is for `stet add`, which proves the claim for any closure at all.
  prove every far: AnyPosition {
    if far.position >= 0 {
      is_match(@item(far.position)) returns matched
        and is_listed(positions, folded(@lead_in.size, @cycle.size, far.position)) == matched
    }
  }

  in_lead_in = positions.partition_point(position => position < @lead_in.size)
  Matches { positions, in_lead_in, lead_in_size: @lead_in.size, cycle_size: @cycle.size }
}

// Returns the number of matches at the positions in from..to. A long range costs no more than a
// short one.
pub fn Matches.count(self, from: Position, to: Position) -> Count {
  require from <= to
  claim never panics
  claim result == @number_between(from, to)

  proof count_between(self, from, to)
  @count_before(to) - @count_before(from)
}

// Returns the position of a match, where n = 0 means the first that's at or after from.
pub fn Matches.nth(self, n: Count, from: Position = 0) -> Search fails TooFar {
  claim never panics
  claim terminates
  claim if succeeds and result is :at(found) { @is_nth(found, n, from) }
  claim if succeeds and result is :never {
    every far: AnyPosition { not @is_nth(far.position, n, from) }
  }

  claim if fails {
    any far: AnyPosition {
      far.position > Int.max_value() and @is_nth(far.position, n, from)
    }
  }

  earlier = i128(@count_before(from)) + n
  if earlier < @in_lead_in {
    proof listed_match(self, earlier, 0)
    proof match_is_nth(self, @positions[earlier], n, from)
    return :at(@positions[Int(earlier)])
  }

  per_turn = @positions.size - @in_lead_in
  if per_turn == 0 {
    prove every far: AnyPosition { not @is_nth(far.position, n, from) } by {
      count_between(self, from, far.position)
      matches_run_out(self, far.position + 1)
    }

    return :never
  }

  turns = (earlier - @in_lead_in) / per_turn
  index = @in_lead_in + Int((earlier - @in_lead_in) % per_turn)
  found = turns * @cycle_size + @positions[index]
  proof listed_match(self, index, turns)
  :at(checked_position(found))
}

fn Matches.count_before(self, end: Position) -> Count {
  claim never panics
  claim result == @number_before(end)

  turns = if end < @lead_in_size { 0 } else { (end - @lead_in_size) / @cycle_size }
  rest = end - turns * @cycle_size
  rank = @positions.partition_point(position => position < rest)
  proof count_is_rank(self, rest, rank)
  proof if turns > 0 { count_multiplies(self, rest, turns) }
  turns * (@positions.size - @in_lead_in) + rank
}

// The claims above are written in terms of these definitions, which are never compiled.

// Whether there's a match at this position.
pub spec fn Matches.includes(self, position: Int) -> Bool {
  is_listed(@positions, folded(@lead_in_size, @cycle_size, position))
}

spec fn is_listed(positions: [Size], position: Int) -> Bool {
  any listed in positions { listed == position }
}

pub spec fn Matches.number_between(self, from: Int, to: Int) -> Int {
  range_list(from, to).count(position => @includes(position))
}

// Whether there's a match at this position, with exactly n others in from..position.
pub spec fn Matches.is_nth(self, position: Int, n: Int, from: Int) -> Bool {
  position >= from and @includes(position) and @number_between(from, position) == n
}

spec fn Matches.number_before(self, end: Int) -> Int {
  require end >= 0
  claim 0 <= result <= end

  if end == 0 { 0 } else { @number_before(end - 1) + Int(@includes(end - 1)) }
}
