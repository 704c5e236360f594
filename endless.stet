// Infinite sequences made of a lead-in and a cycle that repeats forever, such as shift patterns,
// blinking signals and firing schedules.

pub module

// These cover every call, including any that's added later, but not a caller's own closure.
must not panic
must terminate

part positions, working_cycles, combining, headcounts, matching, runs, amounts
part proofs/reducing, proofs/comparing, proofs/working_cycles, proofs/combining, proofs/selecting
part proofs/matching, proofs/runs, proofs/amounts, proofs/headcounts

import ./cycles
import ./proofs/arithmetic

// The items of lead_in, and then those of cycle again and again. Both are always as short as they
// can be, so two sequences are == exactly when they have the same item at every position.
pub type Sequence<T: Equal + Copy + Owned> {
  pub readonly lead_in: List<T>,
  pub readonly cycle: List<T>,
} where cycle.size > 0
  // An importer's release proves these for its own items, so they have to be provable for any T.
  // So do the guards, and the steps in reduced and shortest_size.
  claim if cycles.has_exact_equality<T>() { cycles.least_period(@cycle) == @cycle.size }
  // If these were the same, the cycle could start one position sooner.
  claim if cycles.has_exact_equality<T>() and @lead_in.size > 0 {
    not identical(@lead_in[@lead_in.size - 1], @cycle[@cycle.size - 1])
  }

Sequence is Equal

// A sequence can't go on forever without an item to repeat.
pub data EmptyCycle {}

EmptyCycle is Shown {
  fn text(self) -> Text { "a cycle needs at least one item" }
}

// A delay or an override was refused before it was built. The size may be too large for an Int.
pub data LeadInTooLong { needed: i128, limit: Count }

LeadInTooLong is Shown {
  fn text(self) -> Text {
    "the lead-in would need {@needed} items, but max_lead_in is {@limit}"
  }
}

// Returns the sequence that opens with lead_in and then repeats cycle, in its shortest description.
pub fn Sequence.new(take lead_in: List<T>, take cycle: List<T>) -> Sequence<T> fails EmptyCycle {
  claim never panics
  claim fails == ((old cycle).size == 0)
  claim if succeeds { result.is_described_by(old lead_in, old cycle) }

  if cycle.is_empty() { fail EmptyCycle {} }
  reduced(lead_in, cycle)
}

// Returns the sequence that has the same item at every position.
pub fn Sequence.constant(take item: T) -> Sequence<T> {
  claim every position: Position { identical(result.item(position), old item) }

  Sequence { lead_in: [], cycle: [item] }
}

// Returns the item at a position, in constant time.
pub fn Sequence.at(self, position: Position) -> read T {
  claim never panics
  claim identical(result, @item(position))

  @at_u64(u64(position))
}

fn Sequence.at_u64(self, position: u64) -> read T {
  claim identical(result, @item(position))

  start = u64(@lead_in.size)
  if position < start { return @lead_in[Int(position)] }
  @cycle[Int((position - start) % u64(@cycle.size))]
}

// Returns the items at the positions in from..to.
pub fn Sequence.items(self, from: Position, to: Position) -> List<T> {
  require from <= to
  claim result.size == to - from
  claim every index, item in result { identical(item, @item(from + index)) }

  List.filled_by(to - from, index => @at(from + index))
}

// Returns the sequence without its first count items. A large count costs no more than a small one.
pub fn Sequence.drop(self, count: Count) -> Sequence<T> {
  claim never panics
  claim every position: Position { identical(result.item(position), @item(count + position)) }

  if count < @lead_in.size { return reduced(copy @lead_in[count..], @cycle) }
  reduced([], @cycle_from(count))
}

// Returns the items at positions 0, step, 2 * step and so on. To start elsewhere, drop some first.
pub fn Sequence.sample(self, step: Step) -> Sequence<T> {
  claim never panics
  claim every position: Position { identical(result.item(position), @item(position * step)) }

  lead_in = List.filled_by(@lead_in.size.ceil_div(step), index => @lead_in[index * step])

  // The later positions could overflow, so this follows only their places in the cycle.
  first = lead_in.size * step - @lead_in.size
  stride = step % @cycle.size
  var cycle = List<T>(), place = first % @cycle.size
  for _ in 0..@cycle.size / @cycle.size.gcd(step) {
    invariant place == (first + cycle.size * step) % @cycle.size
    invariant every index, item in cycle {
      identical(item, @cycle[(first + index * step) % @cycle.size])
    }

    cycle.push(@cycle[place])
    place = (place + stride) % @cycle.size
  }

  reduced(lead_in, cycle)
}

// Returns the sequence of what convert makes of each item.
pub fn Sequence.map<T, U: Equal + Copy + Owned, E>(
  self,
  convert: pure fn(T) -> U fails E,
) -> Sequence<U> fails E {
  claim never panics
  claim if succeeds {
    every position: Position { identical(result.item(position), convert(@item(position))) }
  }

  // `stet prove` calls this empty if convert can't fail. proofs/instances has one that can.
  claim if fails {
    any position: Position { convert(@item(position)) fails }
  }

  reduced(@lead_in.map(convert), @cycle.map(convert))
}

// Returns the sequence that has count fillers, and then all of this one's items.
//
// It fails if the fillers would take the lead-in past max_lead_in items.
pub fn Sequence.delay(self, count: Count, filler: T, max_lead_in: Count) -> Sequence<T>
    fails LeadInTooLong {
  claim never panics
  claim fails
    == (count > 0
      and count + @lead_in.size > max_lead_in
      and any position: Position { @item(position) != filler })
  claim if succeeds {
    every position: Position {
      identical(
        result.item(position),
        if position < count { filler } else { @item(position - count) },
      )
    }
  }

  if count == 0 or self == Sequence.constant(filler) { return self }
  check_lead_in(i128(count) + @lead_in.size, max_lead_in)

  var lead_in = List.filled(count, filler)
  lead_in.extend(@lead_in)
  reduced(lead_in, @cycle)
}

// Returns the sequence with another item at one position. Later turns of the cycle don't change.
//
// It fails if the lead-in would have to grow past max_lead_in items to reach that position.
pub fn Sequence.override(self, position: Position, item: T, max_lead_in: Count) -> Sequence<T>
    fails LeadInTooLong {
  claim never panics
  claim fails == (position >= max(@lead_in.size, max_lead_in) and item != @item(position))
  claim if succeeds {
    every other: Position {
      identical(result.item(other), if other == position { item } else { @item(other) })
    }
  }

  var changes = Map<Position, T>()
  changes[position] = item
  @override_all(changes, max_lead_in)
}

// Overrides several positions, and builds the result only once.
pub fn Sequence.override_all(self, changes: Map<Position, T>, max_lead_in: Count) -> Sequence<T>
    fails LeadInTooLong {
  claim never panics
  claim fails == any position, item in changes {
    position >= max(@lead_in.size, max_lead_in) and item != @item(position)
  }

  claim if succeeds {
    every position: Position {
      identical(result.item(position), changes.get(position) else @item(position))
    }
  }

  // An item that's already in place needs no lead-in, however far along it is.
  var last = @lead_in.size - 1
  for position, item in changes {
    // Only a real change moves last beyond the lead-in, so nothing else can cause a refusal.
    invariant last < @lead_in.size or (changes.get(last) is some(latest) and latest != @item(last))
    invariant every seen, wanted in changes {
      _rest.has(seen) or seen <= last or wanted == @item(seen)
    }

    if position > last and item != @at(position) { last = position }
  }

  if last >= @lead_in.size { check_lead_in(i128(last) + 1, max_lead_in) }

  var lead_in = @items(0, last + 1)
  for position, item in changes {
    invariant every index, held in lead_in {
      identical(
        held,
        if _rest.has(index) { @item(index) } else { changes.get(index) else @item(index) },
      )
    }

    if position <= last { lead_in[position] = item }
  }

  reduced(lead_in, @cycle_from(last + 1))
}

// Returns one turn of the cycle, starting from a position that's after the lead-in.
fn Sequence.cycle_from(self, start: Position) -> List<T> {
  require start >= @lead_in.size
  claim result.size == @cycle.size
  claim every index: Position { identical(result[index % result.size], @item(start + index)) }

  var cycle = copy @cycle
  cycle.rotate_left((start - @lead_in.size) % @cycle.size)
  cycle
}

fn check_lead_in(needed: i128, limit: Count) fails LeadInTooLong {
  if needed > limit { fail LeadInTooLong { needed, limit } }
}

// Returns the shortest description of the sequence that opens with lead_in and then repeats cycle.
fn reduced<T: Equal + Copy + Owned>(take lead_in: List<T>, take cycle: List<T>) -> Sequence<T> {
  require cycle.size > 0
  claim terminates
  claim result.is_described_by(old lead_in, old cycle)

  cycle.truncate(cycles.shortest_size(cycle))

  // Read backward, the lead-in may follow the cycle for a while. The cycle can start that much
  // sooner, from the item that the lead-in had there.
  var kept = lead_in.size, start: Size = 0
  while kept > 0 {
    // This keeps the guards proved for items that the next invariant says nothing about.
    invariant kept <= lead_in.size and start < cycle.size

    // The part of the lead-in that has been given up is what the cycle has from start on.
    invariant if cycles.has_exact_equality<T>() { follows_cycle(lead_in, cycle, kept, start) }
    decreases kept

    previous = if start == 0 { cycle.size - 1 } else { start - 1 }
    if lead_in[kept - 1] != cycle[previous] { break }
    proof if cycles.has_exact_equality<T>() {
      follows_one_more(lead_in, cycle, kept, start, previous)
    }

    kept -= 1
    start = previous
  }

  proof if cycles.has_exact_equality<T>() {
    piece_is_shortest(old cycle, cycle.size, start)
    prove every position: Position {
      identical(
        item_of(lead_in[..kept], rotated(cycle, start), position),
        item_of(lead_in, old cycle, position),
      )
    } by {
      piece_has_same_item(lead_in, old cycle, cycle.size, position)
      sooner_has_same_item(lead_in, cycle, kept, start, position)
    }
  }

  lead_in.truncate(kept)
  cycle.rotate_left(start)

  // A short result shouldn't hold on to the memory of a long working description.
  lead_in.shrink_to_fit()
  cycle.shrink_to_fit()
  Sequence { lead_in, cycle }
}

// The claims are written in terms of these definitions, which are never compiled.

// The item at a position, where lead_in is followed by cycle again and again.
pub spec fn item_of<T: Exact>(lead_in: [T], cycle: [T], position: Int) -> T {
  require cycle.size > 0, position >= 0

  if position < lead_in.size { return lead_in[position] }
  cycle[(position - lead_in.size) % cycle.size]
}

// This repeats item_of, since the prover can't see that its result fits a T that's a pair of lists.
pub spec fn Sequence.item(self, position: Int) -> T {
  require position >= 0

  if position < @lead_in.size { return @lead_in[position] }
  @cycle[(position - @lead_in.size) % @cycle.size]
}

// Whether this lead-in and cycle, which needn't be the shortest, give the sequence's items.
pub spec fn Sequence.is_described_by(self, lead_in: [T], cycle: [T]) -> Bool {
  cycle.size > 0 and every position: Position {
    identical(@item(position), item_of(lead_in, cycle, position))
  }
}
