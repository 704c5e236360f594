import endless { CycleTooLong, Sequence }
import ./model { Description, Item, described, horizon, shortest }

data NotANumber { text: Text }

fn number(text: Str) -> Int { text.to_int() else fail NotANumber { text } }

test "a closure's own failure reaches the caller" {
  texts = Sequence<Text>.new(["1"], ["2", "x"])
  ones = Sequence.constant(1)
  expect texts.map(text => number(text)) fails NotANumber { text: "x" }
  expect texts.matches(text => number(text) > 1) fails NotANumber { text: "x" }
  expect texts.amounts(text => number(text)) fails NotANumber { text: "x" }
  expect texts.zip_with(ones, 2, (text, one) => number(text) + one) fails NotANumber { text: "x" }
  expect texts.zip_with(ones, 1, (text, one) => number(text) + one) fails CycleTooLong { .. }
}

data Two {}

fn is_one(item: Int) -> Bool {
  if item == 2 { fail Two {} } else { item == 1 }
}

test "a closure that can fail is tried on all the items and no others" (
  given: Description<Item>,
  other: Description<Item>,
) {
  (sequence, items) = (given.sequence(), given.written_out())
  if items.has(2) {
    expect sequence.map(item => is_one(item)) fails Two {}
    expect sequence.matches(item => is_one(item)) fails Two {}
    expect sequence.amounts(item => Int(is_one(item))) fails Two {}
  } else {
    expect sequence.amounts(item => Int(is_one(item))).total(0, horizon) == items.sum()
    expect described(sequence.map(item => is_one(item))) == shortest(items.map(item => item == 1))
    expect sequence.matches(item => is_one(item)).count(0, horizon)
      == items.count(item => item == 1)
  }

  others = other.written_out()
  gaps = List.filled_by(horizon, position => items[position] - others[position])
  if gaps.has(2) {
    expect sequence.zip_with(other.sequence(), 30, (a, b) => is_one(a - b)) fails Two {}
  } else {
    expect described(sequence.zip_with(other.sequence(), 30, (a, b) => is_one(a - b)))
      == shortest(gaps.map(gap => gap == 1))
  }
}
