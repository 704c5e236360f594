// This file is only here for its proofs. Generic code is proved for the types and closures that
// it's given, so these functions give it some.
import ./endless { AnyPosition, Count, Length, Position, Search, Selection, Sequence, Step }

pub data Description { lead_in: List<Int>, cycle: List<Int> }

pub proof fn equal_means_same_items(a: Sequence<Int>, b: Sequence<Int>) {
  claim (a == b) == every position: Position { a.item(position) == b.item(position) }

  if every position: Position { a.item(position) == b.item(position) } { endless.is_unique(a, b) }
}

// Wherever a sequence came from, no other way of writing its items is shorter in either part.
pub proof fn none_is_shorter(sequence: Sequence<Int>, other: Description) {
  require sequence.is_described_by(other.lead_in, other.cycle)
  claim sequence.lead_in.size <= other.lead_in.size and sequence.cycle.size <= other.cycle.size

  endless.is_shortest(sequence, other.lead_in, other.cycle)
}

pub fn describe(given: Description) -> Sequence<Int> { Sequence.new(given.lead_in, given.cycle) }

pub fn compare(a: Sequence<Int>, b: Sequence<Int>) -> Search {
  claim (result == :never) == (a == b) by { equal_means_same_items(a, b) }

  a.first_difference(b)
}

pub fn reshape(sequence: Sequence<Int>, count: Count, step: Step) -> Sequence<Bool> {
  sequence.drop(count).sample(step).map(item => item > 0)
}

pub fn delay_and_override(
  sequence: Sequence<Int>,
  count: Count,
  item: Int,
  limit: Count,
) -> Sequence<Int> {
  sequence.delay(count, item, limit).override(count, item, limit)
}

pub fn pair_up(a: Sequence<Int>, b: Sequence<Bool>, limit: Count) -> Sequence<(Int, Bool)> {
  a.zip(b, limit)
}

pub fn larger(a: Sequence<Int>, b: Sequence<Int>, limit: Count) -> Sequence<Int> {
  a.zip_with(b, limit, (x, y) => max(x, y))
}

pub fn select(items: Sequence<Int>, flags: Sequence<Bool>, limit: Count) -> Selection<Int> {
  items.select(flags, limit)
}

// Counting through Matches gives the same number as looking at each position would.
fn count_items<T: Equal + Copy + Owned>(
  sequence: Sequence<T>,
  wanted: T,
  from: Position,
  to: Position,
) -> Count {
  require from <= to
  claim result == range_list(from, to).count(position => sequence.item(position) == wanted)

  sequence.matches(item => item == wanted).count(from, to)
}

// Whether the item is at this position, and exactly n times in from..position.
spec fn is_nth_item<T: Equal + Copy + Owned>(
  sequence: Sequence<T>,
  wanted: T,
  position: Int,
  n: Int,
  from: Int,
) -> Bool {
  require from >= 0

  position >= from
    and sequence.item(position) == wanted
    and range_list(from, position).count(earlier => sequence.item(earlier) == wanted) == n
}

// Searching through Matches gives the same answer as walking along the sequence would.
fn find_item<T: Equal + Copy + Owned>(
  sequence: Sequence<T>,
  wanted: T,
  n: Count,
  from: Position,
) -> Search {
  claim if succeeds and result is :at(found) { is_nth_item(sequence, wanted, found, n, from) }
  claim if succeeds and result is :never {
    every far: AnyPosition { not is_nth_item(sequence, wanted, far.position, n, from) }
  }

  claim if fails {
    any far: AnyPosition {
      far.position > Int.max_value() and is_nth_item(sequence, wanted, far.position, n, from)
    }
  }

  sequence.matches(item => item == wanted).nth(n, from)
}

// Has count_items and find_item proved for Int.
pub fn search(sequence: Sequence<Int>, wanted: Int, to: Position, n: Count) -> Search {
  _ = count_items(sequence, wanted, 0, to)
  find_item(sequence, wanted, n, to)
}

// The hours at the positions in from..to, added up one by one.
spec fn hours_between(hours: Sequence<Int>, from: Int, to: Int) -> Int {
  require from >= 0

  range_list(from, to).sum(position => hours.item(position))
}

// Totalling through Amounts gives the same number as adding up the items would.
pub fn add_up(hours: Sequence<Int>, from: Position, to: Position) -> Int {
  require from <= to
  claim fails == not endless.fits_int(hours_between(hours, from, to))
  claim if succeeds { result == hours_between(hours, from, to) }

  hours.amounts(item => item).total(from, to)
}

// A rota that passes this check never goes over the cap, however far along.
pub fn is_within_cap(hours: Sequence<Int>, width: Length, cap: Int) -> Bool {
  claim if succeeds {
    result == every far: AnyPosition {
      far.position < 0 or hours_between(hours, far.position, far.position + width) <= cap
    }
  }

  hours.amounts(item => item).heaviest_window(width).total <= cap
}

// A rota that passes this check has a day off in every stretch of this many days.
pub fn always_rests(hours: Sequence<Int>, days: Length) -> Bool {
  claim if succeeds and result {
    every far: AnyPosition {
      far.position < 0 or any day in far.position..far.position + days { hours.item(day) <= 0 }
    }
  }

  hours.matches(item => item > 0).first_run(days) == :never
}

// A search of the headcount never misses a day that's short of staff, or gives a false alarm.
pub fn first_short_day(team: [Sequence<Bool>], wanted: Count, limit: Count) -> Search {
  claim if succeeds and result is :at(found) {
    team.count(flags => flags.item(found)) < wanted
      and every day in 0..found { team.count(flags => flags.item(day)) >= wanted }
  }

  claim if succeeds and result is :never {
    every day: Position { team.count(flags => flags.item(day)) >= wanted }
  }

  endless.headcount(team, limit).matches(count => count < wanted).nth(0)
}

pub data Negative {}

fn is_even(number: Int) -> Bool {
  if number < 0 { fail Negative {} }
  number % 2 == 0
}

// Gives the calls a closure that can fail.
pub fn use_failing_closures(a: Sequence<Int>, b: Sequence<Int>, limit: Count) -> Sequence<Bool> {
  _ = a.map(item => is_even(item))
  _ = a.matches(item => is_even(item))
  _ = a.amounts(item => Int(is_even(item)))
  a.zip_with(b, limit, (x, y) => is_even(min(x, y)))
}

// Gives each call some items that own memory.
pub fn use_owned_items(
  names: List<Text>,
  flags: Sequence<Bool>,
  number: Step,
  limit: Count,
) -> Selection<List<Text>> {
  crews = Sequence<List<Text>>.new([names], [[], names])
  changed = crews.drop(number).sample(number).delay(number, [], limit).override(number, [], limit)
  _ = changed.first_difference(crews)
  _ = changed.matches(crew => crew.is_empty())
  _ = changed.amounts(crew => crew.size)
  _ = count_items(changed, names, 0, number)
  _ = find_item(changed, names, number, limit)
  _ = changed.map(crew => Text(crew.first() else ""))
  _ = changed.zip(crews, limit)
  _ = changed.zip_with(flags, limit, (crew, flag) => if flag { copy crew } else { [] })
  changed.select(flags, limit)
}

pub proof fn equal_means_same_lists(a: Sequence<List<Text>>, b: Sequence<List<Text>>) {
  claim (a == b) == every position: Position { a.item(position) == b.item(position) }

  if every position: Position { a.item(position) == b.item(position) } { endless.is_unique(a, b) }
}
