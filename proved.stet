// The theorems behind those of README.md's promises that no single call's claims can state. Keep
// them for as long as it makes those promises. Nothing here or in the parts is ever run.

part proofs/instances, proofs/worked_checks

import ./endless { AnyPosition, Count, Length, Position, Search, Selection, Sequence, Step }

// Two sequences are == exactly when their items are the same.
pub proof fn equal_means_same_items(a: Sequence<Int>, b: Sequence<Int>) {
  claim (a == b) == every position: Position { a.item(position) == b.item(position) }

  if every position: Position { a.item(position) == b.item(position) } { endless.is_unique(a, b) }
}

// The same holds for items that own memory.
pub proof fn equal_means_same_lists(a: Sequence<List<Text>>, b: Sequence<List<Text>>) {
  claim (a == b) == every position: Position { a.item(position) == b.item(position) }

  if every position: Position { a.item(position) == b.item(position) } { endless.is_unique(a, b) }
}

pub data Description { lead_in: List<Int>, cycle: List<Int> }

// Wherever a sequence came from, no other way of writing its items is shorter in either part.
pub proof fn none_is_shorter(sequence: Sequence<Int>, other: Description) {
  require sequence.is_described_by(other.lead_in, other.cycle)
  claim sequence.lead_in.size <= other.lead_in.size and sequence.cycle.size <= other.cycle.size

  endless.is_shortest(sequence, other.lead_in, other.cycle)
}

// A search for a difference says never exactly when the sequences are ==.
pub fn compare(a: Sequence<Int>, b: Sequence<Int>) -> Search {
  claim (result == :never) == (a == b) by { equal_means_same_items(a, b) }

  a.first_difference(b)
}

// Counting through Matches gives the same number as looking at each position would.
fn count_items<T: Equal + Copy + Owned>(
  sequence: Sequence<T>,
  wanted: T,
  from: Position,
  to: Position,
) -> Count {
  require from <= to
  claim result == range_list(from, to).count(position => sequence.item(position) == wanted)

  sequence.matches(item => item == wanted).count(from, to)
}

// Whether the item is at this position, and exactly n times in from..position.
spec fn is_nth_item<T: Equal + Copy + Owned>(
  sequence: Sequence<T>,
  wanted: T,
  position: Int,
  n: Int,
  from: Int,
) -> Bool {
  require from >= 0

  position >= from
    and sequence.item(position) == wanted
    and range_list(from, position).count(earlier => sequence.item(earlier) == wanted) == n
}

// Searching through Matches gives the same answer as walking along the sequence would.
fn find_item<T: Equal + Copy + Owned>(
  sequence: Sequence<T>,
  wanted: T,
  n: Count,
  from: Position,
) -> Search {
  claim if succeeds and result is :at(found) { is_nth_item(sequence, wanted, found, n, from) }
  claim if succeeds and result is :never {
    every far: AnyPosition { not is_nth_item(sequence, wanted, far.position, n, from) }
  }

  claim if fails {
    any far: AnyPosition {
      far.position > Int.max_value() and is_nth_item(sequence, wanted, far.position, n, from)
    }
  }

  sequence.matches(item => item == wanted).nth(n, from)
}

// The hours at the positions in from..to, added up one by one.
spec fn hours_between(hours: Sequence<Int>, from: Int, to: Int) -> Int {
  require from >= 0

  range_list(from, to).sum(position => hours.item(position))
}

// Totalling through Amounts gives the same number as adding up the items would.
pub fn add_up(hours: Sequence<Int>, from: Position, to: Position) -> Int {
  require from <= to
  claim fails == not endless.fits_int(hours_between(hours, from, to))
  claim if succeeds { result == hours_between(hours, from, to) }

  hours.amounts(item => item).total(from, to)
}

// A search of the headcount never misses a day that's short of staff, or gives a false alarm.
pub fn first_short_day(team: [Sequence<Bool>], wanted: Count, limit: Count) -> Search {
  claim if succeeds and result is :at(found) {
    team.count(flags => flags.item(found)) < wanted
      and every day in 0..found { team.count(flags => flags.item(day)) >= wanted }
  }

  claim if succeeds and result is :never {
    every day: Position { team.count(flags => flags.item(day)) >= wanted }
  }

  endless.headcount(team, limit).matches(count => count < wanted).nth(0)
}
