// Every operation is compared with the model for items that own memory, which have to be copied,
// moved and freed, and compared by their contents.
import endless { Position, Search, Sequence }
import ./model { Description, Item, Small, described, horizon, selected_by_hand, shortest }

// The arguments for one call of each operation. Each Item stands for one of three real items.
data Trial {
  first: Description<Item>,
  second: Description<Item>,
  flags: Description<Bool>,
  number: Small,
  item: Item,
}

fn made_of<T: Copy + Owned>(given: Description<Item>, palette: [T]) -> Description<T> {
  Description {
    lead_in: given.lead_in.map(item => copy palette[item]),
    cycle: given.cycle.map(item => copy palette[item]),
  }
}

fn expect_changes<T: Equal + Copy + Owned>(given: Description<T>, number: Small, item: T) {
  (sequence, items) = (given.sequence(), given.written_out())
  expect sequence.items(0, horizon) == items
  expect described(sequence.drop(number)) == shortest(items[number..])
  expect described(sequence.sample(number + 1))
    == shortest(List.filled_by(25, index => copy items[index * (number + 1)]))
  expect described(sequence.delay(number, item, 99)) == shortest(List.filled(number, item) + items)
  expect described(sequence.map(each => [each, item].list()))
    == shortest(items.map(each => [each, item].list()))

  var changed = copy items
  changed[number] = item
  expect described(sequence.override(number, item, 99)) == shortest(changed)

  changed[20] = items[0]
  changes = Map<Position, T>.of_pairs([(20, items[0]), (number, item)])
  expect described(sequence.override_all(changes, 99)) == shortest(changed)

  // None of those calls took anything from the original.
  expect described(sequence) == shortest(items)
}

fn expect_combinations<T: Equal + Copy + Owned>(
  first: Description<T>,
  second: Description<T>,
  flags: Description<Bool>,
) {
  (sequence, items, others) = (first.sequence(), first.written_out(), second.written_out())
  expect described(sequence.zip(second.sequence(), 30))
    == shortest(List.filled_by(horizon, position => (items[position], others[position])))
  expect described(sequence.zip_with(second.sequence(), 30, (_, other) => copy other))
    == shortest(others)

  selected = selected_by_hand(items, flags)
  match sequence.select(flags.sequence(), 30) {
    :endless(result) => expect described(result) == shortest(selected)
    :finite(result) => expect result == selected
  }
}

fn search_result(position: Position?) -> Search { :at(position else return :never) }

fn expect_searches<T: Equal + Copy + Owned>(
  first: Description<T>,
  second: Description<T>,
  number: Small,
  item: T,
) {
  (sequence, items, others) = (first.sequence(), first.written_out(), second.written_out())
  positions = List<Position>.filled_by(horizon, position => position)
  difference = positions.find_where(position => items[position] != others[position])
  expect sequence.first_difference(second.sequence()) == search_result(difference)
  expect (sequence == second.sequence()) == (items == others)

  matches = sequence.matches(each => each == item)
  expect matches.count(number, horizon) == items[number..].count(each => each == item)
  expect matches.nth(number)
    == search_result(positions.filter(position => items[position] == item).get(number))
}

fn expect_as_in_model<T: Equal + Copy + Owned>(trial: Trial, palette: [T]) {
  (first, second) = (made_of(trial.first, palette), made_of(trial.second, palette))
  expect_changes(first, trial.number, palette[trial.item])
  expect_combinations(first, second, trial.flags)
  expect_searches(first, second, trial.number, palette[trial.item])
}

// In each palette one item is empty, and the others differ only at their ends.

test "texts agree with the model" (trial: Trial) {
  expect_as_in_model<Text>(trial, ["", "é".repeat(40) + "a", "é".repeat(40) + "b"])
}

test "lists of texts agree with the model" (trial: Trial) {
  expect_as_in_model<List<Text>>(trial, [[], ["day", "night"], ["day", "night", ""]])
}

type Rota = closed | staffed(Map<Text, List<Int>>)

fn staffed(hours: List<Int>) -> Rota { :staffed(Map.of_pairs([("Ann", hours)])) }

test "variants that hold maps agree with the model" (trial: Trial) {
  expect_as_in_model<Rota>(trial, [:closed, staffed([8, 16]), staffed([8, 17])])
}

test "sequences of sequences agree with the model" (trial: Trial) {
  palette = ["", "a", "b"].map(last => Sequence<Text>.new([], ["", last]))
  expect_as_in_model(trial, palette)
}

test "sets that have the same members in another order are the same item" {
  (ann_first, bo_first) = (Set<Text>.of(["Ann", "Bo"]), Set<Text>.of(["Bo", "Ann"]))
  crews = Sequence<Set<Text>>.new([ann_first], [bo_first, ann_first])
  expect crews == Sequence.constant(bo_first)
  expect crews.first_difference(Sequence.constant(bo_first)) == :never
}
