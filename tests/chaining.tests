// Each operation is also tried on what the others have made.
import endless { Sequence }
import ./model { Description, Item, described, selected_by_hand, shortest }

// This is less than the model's Small, so that a sample leaves enough of the unrolled items.
type Tiny = Int where 0 <= it <= 7

type Operation =
  | drop(Tiny)
  | delay(Tiny, Item)
  | override(Tiny, Item)
  | sample(Tiny)
  | add(Description<Item>)
  | select(Description<Bool>)

type Operations = List<Operation> where it.size <= 6

// Writes out the items of a description that the model has found.
fn unrolled(lead_in: [Item], cycle: [Item]) -> List<Item> {
  lead_in + cycle.repeat(60 + 4000 / cycle.size)
}

test "a chain of operations agrees with the model" (given: Description<Item>, chain: Operations) {
  var sequence = given.sequence(), items = unrolled(given.lead_in, given.cycle)
  for operation in chain {
    match operation {
      :drop(count) => {
        sequence = sequence.drop(count)
        items.remove_range(0, count)
      }
      :delay(count, filler) => {
        sequence = sequence.delay(count, filler, max_lead_in: 1000)
        items = List.filled(count, filler) + items
      }
      :override(position, item) => {
        sequence = sequence.override(position, item, max_lead_in: 1000)
        items[position] = item
      }
      :sample(gap) => {
        sequence = sequence.sample(gap + 1)
        items = List.filled_by(items.size / (gap + 1), index => items[index * (gap + 1)])
      }
      :add(other) => {
        sequence = sequence.zip_with(other.sequence(), 1_000_000, (a, b) => Item((a + b) % 3))
        others = other.written_out(items.size)
        items = List.filled_by(items.size, index => Item((items[index] + others[index]) % 3))
      }
      :select(flags) => {
        :endless(selected) = sequence.select(flags.sequence(), 1_000_000) else continue
        sequence = selected
        items = selected_by_hand(items, flags)
      }
    }

    (lead_in, cycle) = shortest(items)
    expect described(sequence) == (lead_in, cycle)
    items = unrolled(lead_in, cycle)
  }
}
