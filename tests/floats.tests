// A float's == takes 0.0 and -0.0 for the same, and says that a NaN isn't itself. The proofs don't
// cover such items, so these tests are all that does.
import endless { Sequence }
import ./model { Description, Item, Small }

const nan = 0.0 / 0.0

fn shown(sequence: Sequence<F64>) -> Text { "{sequence.lead_in} {sequence.cycle}" }

test "ordinary floats are reduced, and nearly equal ones are kept apart" {
  infinity = F64.infinity()
  expect shown(Sequence.new([infinity], [0.5, infinity, 0.5, infinity])) == "[] [{infinity}, 0.5]"
  expect Sequence<F64>.new([], [0.3, 0.1 + 0.2]).cycle.size == 2
}

test "one zero may stand in for the other" {
  zeros = Sequence<F64>.new([-0.0], [0.0, -0.0])
  expect zeros.lead_in.is_empty() and zeros.cycle.size == 1
  expect zeros == Sequence.constant(-0.0)
  expect zeros.first_difference(Sequence.constant(-0.0)) == :never
  expect zeros.override(1000, -0.0, max_lead_in: 0) == zeros
  expect zeros.delay(1000, -0.0, max_lead_in: 0) == zeros
}

test "a NaN is never reduced away, and differs even from itself" {
  gaps = Sequence<F64>.new([nan], [1.0, nan, 1.0, nan])
  expect shown(gaps) == "[NaN] [1, NaN, 1, NaN]"
  expect gaps != copy gaps
  expect gaps.drop(1).first_difference(gaps.drop(1)) == :at(1)

  // This is the way round it that README.md gives.
  optional = gaps.map(level => if level.is_nan() { none } else { some(level) })
  expect optional == Sequence<F64?>.new([], [none, 1.0])
}

test "dividing zero by zero makes a NaN" {
  (pay, hours) = (Sequence<F64>.new([], [80.0, 80.0, 0.0]), Sequence<F64>.new([], [8.0, 8.0, 0.0]))
  rates = pay.zip_with(hours, 3, (paid, worked) => paid / worked)
  expect shown(rates) == "[] [10, 10, NaN]"
  expect rates.first_difference(rates) == :at(2)
}

fn float(item: Item) -> F64 { [nan, 0.0, -1.5][item] }

fn floats(given: Description<Item>) -> Sequence<F64> {
  Sequence.new(given.lead_in.map(float), given.cycle.map(float))
}

// Undoes floats, and so reduces what the NaNs had kept from being reduced.
fn whole(sequence: Sequence<F64>) -> Sequence<Item> {
  sequence.map(level => Item(if level.is_nan() { 0 } else if level == 0.0 { 1 } else { 2 }))
}

test "a sequence that holds NaNs still has the right items" (
  given: Description<Item>,
  flags: Description<Bool>,
  number: Small,
  item: Item,
) {
  (levels, plain, wanted) = (floats(given), given.sequence(), flags.sequence())
  expect whole(levels) == plain
  expect whole(levels.drop(number)) == plain.drop(number)
  expect whole(levels.sample(number + 1)) == plain.sample(number + 1)
  expect whole(levels.delay(number, float(item), 99)) == plain.delay(number, item, 99)
  expect whole(levels.override(number, float(item), 99)) == plain.override(number, item, 99)
  expect whole(levels.zip(wanted, 30).map(pair => pair.0)) == plain

  (gaps, zeros) = (levels.matches(level => level.is_nan()), plain.matches(each => each == 0))
  expect gaps.count(number, 100) == zeros.count(number, 100)
  expect gaps.nth(number) == zeros.nth(number)

  match levels.select(wanted, 30) {
    :endless(selected) => expect plain.select(wanted, 30) == :endless(whole(selected))
    :finite(selected) => {
      expect plain.select(wanted, 30) is :finite(items) and "{items.map(float)}" == "{selected}"
    }
  }
}
