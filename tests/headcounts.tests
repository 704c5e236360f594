import endless { CycleTooLong, Sequence, Window, headcount }
import ./model { Description, described, horizon, shortest, small_descriptions }
import /test/samples { flags, most, pulse, rota }

fn ann() -> Sequence<Bool> { flags([], [1, 1, 0]) }
fn bo() -> Sequence<Bool> { flags([], [1, 0]) }
fn cy() -> Sequence<Bool> { flags([0], [0, 0, 1, 1, 1, 1]) }

test "two nurses leave a day with nobody on duty" {
  on_duty = headcount([ann(), bo()], 100)
  expect described(on_duty) == ([], [2, 1, 1, 1, 2, 0])
  expect on_duty.matches(count => count == 0).nth(0) == :at(5)
}

test "a team's headcount can be searched and totalled" {
  on_duty = headcount([ann(), bo(), cy()], 100)
  expect described(on_duty) == ([2], [1, 1, 2, 3, 1, 3])
  expect headcount([cy(), bo(), ann()], 100) == on_duty
  expect on_duty.matches(count => count == 0).nth(0) == :never
  expect on_duty.matches(count => count < 2).nth(0) == :at(1)
  expect on_duty.at(1_000_000_000_000) == 3
  expect on_duty.amounts(count => count).total(0, 365) == 669
}

test "a team with lead-ins and cycles of different sizes has its windows and runs" {
  team = [flags([1, 1, 1], [1, 0]), flags([1], [1, 1, 0]), flags([], [1, 0, 0, 0])]
  on_duty = headcount(team, 12)
  expect described(on_duty) == ([3, 2, 2], [1, 2, 2, 0, 2, 2, 1, 1, 2, 1, 2, 1])
  expect on_duty.matches(count => count == 0).nth(0) == :at(6)
  expect on_duty.amounts(count => count).lightest_window(3) == Window { position: 4, total: 4 }
  expect on_duty.matches(count => count > 0).longest_run() == :finite(7, 11)
  expect headcount(team, 11) fails CycleTooLong { needed: 12, limit: 11 }
}

test "a headcount has its shortest description" {
  expect headcount([flags([], [1, 1, 0, 0]), flags([], [0, 0, 1, 1])], 100) == Sequence.constant(1)
  expect described(headcount([flags([1, 1, 1], [0]), flags([0, 0, 0, 0], [1])], 100))
    == ([1, 1, 1, 0], [1])
}

test "a team may be empty, or have one person, or list her twice" {
  expect headcount([], 100) == Sequence.constant(0)
  expect described(headcount([ann()], 100)) == ([], [1, 1, 0])
  expect described(headcount([ann(), ann()], 100)) == ([], [2, 2, 0])
}

test "a team's working cycle may be as long as the limit, and no longer" {
  team = [pulse(3), pulse(4)]
  expect described(headcount(team, 12)) == ([], [2, 0, 0, 1, 1, 0, 1, 0, 1, 1, 0, 0])
  expect headcount(team, 11) fails CycleTooLong { needed: 12, limit: 11 }
}

test "people who share a cycle's size don't lengthen the working cycle" {
  pattern = rota(20, 28)
  team = List.filled_by(28, days => pattern.drop(days))
  expect headcount(team, 28) == Sequence.constant(20)
  expect headcount(team.repeat(1000), 28) == Sequence.constant(20_000)
}

test "the limit applies to a team of one, or of none" {
  expect headcount([ann()], 3) succeeds
  expect headcount([ann()], 2) fails CycleTooLong { needed: 3, limit: 2 }
  expect headcount([], 1) succeeds
  expect headcount([], 0) fails CycleTooLong { needed: 1, limit: 0 }
}

test "the limit is on the whole team's working cycle, even where two people cancel out" {
  (odd, even) = (flags([], [0, 1]), flags([], [1, 0]))
  expect described(headcount([odd, even, pulse(3)], 6)) == ([], [2, 1, 1])
  expect headcount([odd, even, pulse(3)], 3) fails CycleTooLong { needed: 6, limit: 3 }
  expect headcount([pulse(3), even, odd], 3) fails CycleTooLong { needed: 6, limit: 3 }
}

test "the whole team is measured first, even when it's listed crew by crew" {
  team = [7, 8, 9].flat_map(size => {
    List.filled_by(size, days => rota(size - 3, size).drop(days))
  })

  expect headcount(team, 100) fails CycleTooLong { needed: 504, limit: 100 }
  expect headcount(team, 504) == Sequence.constant(15)
}

test "two people are refused just as their zip is" {
  for first in 1..=12 {
    for second in 1..=12 {
      (a, b) = (pulse(first), pulse(second))
      for limit in 0..=first * second {
        _ = a.zip(b, limit) catch refusal {
          expect headcount([a, b], limit) fails CycleTooLong { needed: refusal.needed, limit }
          continue
        }

        expect headcount([a, b], limit) succeeds
      }
    }
  }
}

test "a working cycle that's too large for an Int, or even an i128, is refused" {
  team = List.filled_by(89, index => pulse(index + 1))

  // This is the least common multiple of 1 to 88. The next one is 89 times as much.
  needed: i128 = 8_076_030_954_443_701_744_994_070_304_101_969_600
  expect headcount(team[..88], most) fails CycleTooLong { needed, limit: most }
  expect headcount(team, most) fails CycleTooLong { needed: i128.max_value(), limit: most }
}

// The working cycle of any Descriptions divides this.
const longest = 60

fn expect_like_model(team: [Description<Bool>]) {
  written_out = team.map(person => person.written_out())
  by_hand = List.filled_by(horizon, day => written_out.count(days => days[day]))
  sequences = team.map(person => person.sequence())

  cycles = written_out.map(days => shortest(days).1)
  var needed = 1
  while cycles.any(cycle => needed % cycle.size != 0) { needed += 1 }

  expect described(headcount(sequences, needed)) == shortest(by_hand)
  expect headcount(sequences, needed - 1) fails CycleTooLong { needed, limit: needed - 1 }
}

test "a headcount and its refusal agree with the model" (team: List<Description<Bool>>) {
  expect_like_model(team)
}

test "every small team of three agrees with the model" {
  people = small_descriptions(1, 2)
  for a in people {
    for b in people {
      for c in people { expect_like_model([a, b, c]) }
    }
  }
}

test "a headcount is what the loop of zips gives" (people: List<Description<Bool>>) {
  team = people.map(person => person.sequence())
  var looped = Sequence<Int>.constant(0)
  for person in team {
    looped = looped.zip_with(person, longest, (sum, flag) => sum + Int(flag))
  }

  expect headcount(team, longest) == looped
}
