// Generic code is only proved for the types and closures that it's given, so these functions give
// it some. They claim nothing themselves, but removing one narrows what README.md can say under
// "Where the proofs stop".

part of proved

pub fn describe(given: Description) -> Sequence<Int> { Sequence.new(given.lead_in, given.cycle) }

pub fn reshape(sequence: Sequence<Int>, count: Count, step: Step) -> Sequence<Bool> {
  sequence.drop(count).sample(step).map(item => item > 0)
}

pub fn delay_and_override(
  sequence: Sequence<Int>,
  count: Count,
  item: Int,
  limit: Count,
) -> Sequence<Int> {
  sequence.delay(count, item, limit).override(count, item, limit)
}

pub fn pair_up(a: Sequence<Int>, b: Sequence<Bool>, limit: Count) -> Sequence<(Int, Bool)> {
  a.zip(b, limit)
}

pub fn larger(a: Sequence<Int>, b: Sequence<Int>, limit: Count) -> Sequence<Int> {
  a.zip_with(b, limit, (x, y) => max(x, y))
}

pub fn select(items: Sequence<Int>, flags: Sequence<Bool>, limit: Count) -> Selection<Int> {
  items.select(flags, limit)
}

// Has count_items and find_item proved for Int.
pub fn search(sequence: Sequence<Int>, wanted: Int, to: Position, n: Count) -> Search {
  _ = count_items(sequence, wanted, 0, to)
  find_item(sequence, wanted, n, to)
}

pub data Negative {}

fn is_even(number: Int) -> Bool {
  if number < 0 { fail Negative {} }
  number % 2 == 0
}

// Gives the calls a closure that can fail.
pub fn use_failing_closures(a: Sequence<Int>, b: Sequence<Int>, limit: Count) -> Sequence<Bool> {
  _ = a.map(item => is_even(item))
  _ = a.matches(item => is_even(item))
  _ = a.amounts(item => Int(is_even(item)))
  a.zip_with(b, limit, (x, y) => is_even(min(x, y)))
}

// Gives each call some items that own memory.
pub fn use_owned_items(
  names: List<Text>,
  flags: Sequence<Bool>,
  number: Step,
  limit: Count,
) -> Selection<List<Text>> {
  crews = Sequence<List<Text>>.new([names], [[], names])
  changed = crews.drop(number).sample(number).delay(number, [], limit).override(number, [], limit)
  _ = changed.first_difference(crews)
  _ = changed.matches(crew => crew.is_empty())
  _ = changed.amounts(crew => crew.size)
  _ = count_items(changed, names, 0, number)
  _ = find_item(changed, names, number, limit)
  _ = changed.map(crew => Text(crew.first() else ""))
  _ = changed.zip(crews, limit)
  _ = changed.zip_with(flags, limit, (crew, flag) => if flag { copy crew } else { [] })
  changed.select(flags, limit)
}
