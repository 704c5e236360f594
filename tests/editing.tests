import endless { LeadInTooLong, Position, Sequence }
import ./model { Description, Item, described, shortest, small_descriptions }
import /test/samples { most }

const far = 1_000_000_000_000_000

test "a delay's fillers become part of the cycle where they fit it" {
  pulse = Sequence<Int>.new([], [1, 0, 0])
  expect described(pulse.delay(2, 0, max_lead_in: 9)) == ([], [0, 0, 1])
  expect described(pulse.delay(4, 0, max_lead_in: 9)) == ([0, 0], [0, 0, 1])
}

test "an override changes one position, and can be undone" {
  numbers = Sequence<Int>.new([], [1, 2, 3])
  changed = numbers.override(4, 9, max_lead_in: 9)
  expect described(changed) == ([1, 2, 3, 1, 9], [3, 1, 2])
  expect changed.override(4, 2, max_lead_in: 9) == numbers
}

test "a lead-in may grow as far as the limit, and no further" {
  numbers = Sequence<Int>.new([9], [1, 2])
  expect numbers.delay(4, 0, max_lead_in: 5).lead_in.size == 5
  expect numbers.delay(5, 0, max_lead_in: 5) fails LeadInTooLong { needed: 6, limit: 5 }
  expect numbers.override(4, 0, max_lead_in: 5).lead_in.size == 5
  expect numbers.override(5, 0, max_lead_in: 5) fails LeadInTooLong { needed: 6, limit: 5 }
}

test "several overrides need a lead-in only as far as the last real change" {
  numbers = Sequence<Int>.new([], [1, 2, 3])
  changes = Map<Position, Int>.of_pairs([(1, 9), (7, 9), (1000, 2)])
  expect described(numbers.override_all(changes, max_lead_in: 8))
    == ([1, 9, 3, 1, 2, 3, 1, 9], [3, 1, 2])
  expect numbers.override_all(changes, max_lead_in: 7) fails LeadInTooLong { needed: 8, limit: 7 }
  expect described(numbers.override_all(Map(), max_lead_in: 0)) == ([], [1, 2, 3])
}

test "a delay is measured before it's reduced" {
  numbers = Sequence<Int>.new([], [1, 0, 0])
  expect described(numbers.delay(2, 0, max_lead_in: 2)) == ([], [0, 0, 1])
  expect numbers.delay(2, 0, max_lead_in: 1) fails LeadInTooLong { needed: 2, limit: 1 }
}

test "a huge lead-in is refused before it's built" {
  numbers = Sequence<Int>.new([9], [1, 2])
  expect numbers.delay(far, 0, max_lead_in: 99) fails LeadInTooLong { .. }
  expect numbers.override(far, 0, max_lead_in: 99) fails LeadInTooLong { .. }
  expect numbers.delay(most, 0, max_lead_in: most) fails LeadInTooLong { .. }
  expect numbers.override(most, 0, max_lead_in: most) fails LeadInTooLong { .. }
}

test "a change that needs no more lead-in is never refused" {
  numbers = Sequence<Int>.new([8, 9], [1, 2])
  expect numbers.delay(0, 0, max_lead_in: 0) == numbers
  expect numbers.override(far, 1, max_lead_in: 0) == numbers
  expect described(numbers.override(1, 7, max_lead_in: 0)) == ([8, 7], [1, 2])
  expect Sequence.constant(0).delay(far, 0, max_lead_in: 0) == Sequence.constant(0)
}

type Cover { nurse: Int, ward: Char }

Cover is Equal {
  fn equals(self, other: Cover) -> Bool { @nurse == other.nurse }
}

test "an override by an equal item changes nothing, even in a field that equals ignores" {
  covers = Sequence<Cover>.new([], [Cover { nurse: 1, ward: 'A' }, Cover { nurse: 2, ward: 'A' }])
  moved = covers.override(4, Cover { nurse: 1, ward: 'B' }, max_lead_in: 0)
  expect moved.at(4).ward == 'A'
}

test "every small delay and override agrees with the model" {
  for given in small_descriptions(3, 4) {
    for number in 0..=12 {
      for flag in [false, true] {
        var items = given.written_out(60)
        expect described(given.sequence().delay(number, flag, max_lead_in: 99))
          == shortest(List.filled(number, flag) + items)

        items[number] = flag
        expect described(given.sequence().override(number, flag, max_lead_in: 99))
          == shortest(items)
      }
    }
  }
}

type Nearby = Int where 0 <= it < 30

test "several overrides agree with the model" (given: Description<Item>, edits: [(Nearby, Item)]) {
  var items = given.written_out(), changes = Map<Position, Item>()
  for (position, item) in edits {
    items[position] = item
    changes[position] = item
  }

  expect described(given.sequence().override_all(changes, max_lead_in: 30)) == shortest(items)
}
