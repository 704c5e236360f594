// Positions and other numbers that the calls take, and the answers that their searches give.

part of endless

// A place in a sequence. The first item is at 0.
pub type Position = Int where it >= 0

pub type Count = Int where it >= 0
pub type Step = Int where it >= 1

// The number of positions in a window or a run.
pub type Length = Int where it >= 1

// The answer to a search of all the positions, however far along they are.
pub type Search = at(Position) | never

// The match, target, window or run that was asked for exists, but its position is too large for an
// Int.
pub data TooFar {}

TooFar is Shown {
  fn text(self) -> Text {
    "the answer is beyond the largest position that an Int can hold"
  }
}

fn checked_position(position: i128) -> Position fails TooFar {
  require position >= 0

  Int.of(position) else fail TooFar {}
}

// Claims are written in terms of these definitions, which are never compiled.

// A position that may be too large for an Int.
pub spec data AnyPosition { position: Int }

// The position in the lead-in or the first turn of the cycle that this one repeats.
spec fn folded(lead_in_size: Int, cycle_size: Int, position: Int) -> Int {
  require cycle_size > 0

  if position < lead_in_size { return position }
  lead_in_size + (position - lead_in_size) % cycle_size
}
