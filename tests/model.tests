// A slow, plain model for the tests. It treats a sequence as a long list of its first items, and
// shares no code with the package.
import endless { Sequence }

// There are few items, so that a generated description can often be shortened.
pub type Item = Int where 0 <= it <= 2

// A cycle of these may gain, lose or break even, and its windows often tie.
pub type Amount = Int where -3 <= it <= 3

// A count or a position that can reach past any Description's lead-in and first turn.
pub type Small = Int where 0 <= it <= 14

// Sums of these leave an Int's range, and often come back into it.
pub table Extreme | amount: Int {
  least           | Int.min_value()
  minus_most      | -Int.max_value()
  minus_one       | -1
  zero            | 0
  one             | 1
  most            | Int.max_value()
}

pub data Description<T> { lead_in: List<T>, cycle: List<T> }
  where lead_in.size <= 5 and 1 <= cycle.size <= 6

// Enough items to show many turns of any cycle that the tests make from two Descriptions.
pub const horizon = 400

pub fn Description.written_out<T: Copy>(self, count: Int = horizon) -> List<T> {
  var items = copy @lead_in
  while items.size < count { items.extend(@cycle) }
  items.truncate(count)
  items
}

pub fn Description.sequence<T: Equal + Copy + Owned>(self) -> Sequence<T> {
  Sequence.new(@lead_in, @cycle)
}

pub fn Description.map<T, U: Owned>(self, convert: fn(T) -> U) -> Description<U> {
  Description { lead_in: @lead_in.map(convert), cycle: @cycle.map(convert) }
}

// Where to start a search: in and after any lead-in, and within a turn of the largest position.
pub fn starts() -> List<Int> {
  List.filled_by(12, index => index) + List.filled_by(7, index => Int.max_value() - index)
}

// Returns a position in the written-out list from which the items are the same as from this one.
pub fn Description.nearby(self, position: Int) -> Int {
  if position < 20 { position } else { 20 + (position - 20) % @cycle.size }
}

// Returns the items at the positions where the flags are true.
pub fn selected_by_hand<T: Copy + Owned>(items: [T], flags: Description<Bool>) -> List<T> {
  var selected = List<T>()
  for position, is_wanted in flags.written_out(items.size) {
    if is_wanted { selected.push(items[position]) }
  }

  selected
}

pub fn sum_of(amounts: [Int]) -> i128 { amounts.sum(amount => i128(amount)) }

// Finds the shortest lead-in and cycle by trying each size in turn. The cycle has to have begun by
// the middle of the list, and to come round at least twice after that.
pub fn shortest<T: Equal + Copy>(items: [T]) -> (List<T>, List<T>) {
  var period = 1, start = 0
  while not repeats(items[items.size / 2..], period) { period += 1 }
  while not repeats(items[start..], period) { start += 1 }
  (copy items[..start], copy items[start..start + period])
}

fn repeats<T: Equal>(items: [T], period: Int) -> Bool {
  items[period..] == items[..items.size - period]
}

pub fn described<T: Equal + Copy + Owned>(sequence: Sequence<T>) -> (List<T>, List<T>) {
  (sequence.lead_in, sequence.cycle)
}

// Returns every description of flags that has up to this many items in each part.
pub fn small_descriptions(max_lead_in: Int, max_cycle: Int) -> List<Description<Bool>> {
  flag_lists(0, max_lead_in).flat_map(lead_in => {
    flag_lists(1, max_cycle).map(cycle => Description { lead_in, cycle })
  })
}

fn flag_lists(min_size: Int, max_size: Int) -> List<List<Bool>> {
  var lists = List<List<Bool>>()
  for size in min_size..=max_size {
    for bits in 0..(1 << size) {
      lists.push(List.filled_by(size, bit => (bits >> bit) % 2 == 1))
    }
  }

  lists
}
