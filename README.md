# endless

This is a Stet package for infinite sequences that repeat after an irregular start, such as shift patterns, blinking signals and firing schedules. You give it the opening items, which are the *lead-in*, and the items that then repeat forever, which are the *cycle*. You can edit and combine such sequences, and ask questions whose answers cover all time, such as whether there's ever a day with nobody on duty.

A sequence's lead-in and cycle are its *description*. Both are always as short as they can be, so `==` says whether two sequences have the same items forever.

## Getting started
Make a project, and add this package to it.

```sh
stet new lamps tool empty
cd lamps
stet add PATH/TO/THIS/FOLDER local/endless
```

Put this program in src/main.stet, and run it with `stet run src/main.stet`. Here and in the examples below, the comment after each `Console.print` is what it prints.

```stet
import local/endless { Sequence }

fn main() {
  // Two warm-up ticks, and then a flash on every third tick.
  lamp = Sequence<Bool>.new([true, true], [true, false, false, true, false, false])
  Console.print("{lamp.lead_in} {lamp.cycle}")  // [true, true] [true, false, false]

  horn = Sequence<Bool>.new([], [true, false, false, false])
  both = lamp.zip(horn, max_cycle: 1000).matches(pair => pair == (true, true))
  Console.print("{both.count(0, 1_000_000_000_000)}")  // 83333333334
  Console.print("{both.nth(2)}")  // at(20)

  faulty = lamp.override(50, false, max_lead_in: 1000)
  Console.print("{faulty.first_difference(lamp)}")  // at(50)
  Console.print("{faulty.drop(51).first_difference(lamp.drop(51))}")  // never
}
```

## A 48-hour check
Say what each item is worth, and then ask about totals and windows. The answers cover all time.

```stet
import local/endless { Sequence }

fn main() {
  // Three days of training, and then four long days on and four off.
  ann = Sequence<Int>.new([8, 8, 8], [12, 12, 12, 12, 0, 0, 0, 0])
  hours = ann.amounts(day => day)
  Console.print("{hours.total(0, 365)}")  // 2208

  // Do any seven days ever hold more than 48 hours?
  worst = hours.heaviest_window(7)
  Console.print("{worst.total} hours from day {worst.position}")  // 72 hours from day 0

  too_long = hours.rolling_totals(7).matches(week => week > 48)
  Console.print("{too_long.nth(0)} {too_long.nth(0, from: 3)}")  // at(0) never

  // How many days does she work in a row?
  if ann.matches(day => day > 0).longest_run() is some(:finite(start, days)) {
    Console.print("{days} days from day {start}")  // 7 days from day 0
  }
}
```

## A day that's short of staff
Give each person a sequence of flags, true on the days that she works. Their headcount is an ordinary sequence.

```stet
import local/endless { Sequence, headcount }

fn main() {
  ann = Sequence<Bool>.new([], [true, true, false])
  bo = Sequence<Bool>.new([], [true, false])
  cy = Sequence<Bool>.new([false], [false, false, true, true, true, true])

  on_duty = headcount([ann, bo, cy], max_cycle: 100)
  Console.print("{on_duty.lead_in} {on_duty.cycle}")  // [2] [1, 1, 2, 3, 1, 3]

  // When are there first fewer than two on duty? Is there ever nobody?
  Console.print("{on_duty.matches(count => count < 2).nth(0)}")  // at(1)
  Console.print("{on_duty.matches(count => count == 0).nth(0)}")  // never
}
```

For a longer program, about two nurses' shifts, run `stet run demo/main.stet` in this folder.

## Calls
Positions and matches are numbered from 0, and a range leaves out its end. Each call returns a new value.

| Call | What it gives |
|-|-|
| `Sequence.new(lead_in, cycle)`, `Sequence.constant(item)` | A sequence. An empty cycle fails with `EmptyCycle`. |
| `lead_in`, `cycle` | Its shortest description. |
| `at(position)`, `items(from, to)` | One item, or a list of them. |
| `drop(count)` | The sequence without its first items. |
| `delay(count, filler, max_lead_in)` | The sequence with fillers in front. |
| `sample(step)` | The items at 0, `step`, `2 * step` and so on. |
| `override(position, item, max_lead_in)`, `override_all(changes, max_lead_in)` | The sequence with other items at one position, or at those in a Map. |
| `map(convert)` | The sequence of converted items. |
| `zip(other, max_cycle)`, `zip_with(other, max_cycle, combine)` | The sequence of pairs, or of what `combine` makes of them. |
| `headcount(team, max_cycle)` | The sequence of how many of a list of flag sequences are true at each position. Someone who's listed twice counts twice, and an empty team gives the constant 0. Import it by name, since it isn't a method. |
| `select(flags, max_cycle)` | The items where `flags` is true: `:endless(sequence)`, or `:finite(list)` if they run out. |
| `first_difference(other)` | `:at(position)` or `:never`. |
| `matches(is_match)` | A `Matches`, which you can keep for many of the next four calls. |
| `Matches.count(from, to)` | The number of matches in a range. |
| `Matches.nth(n, from = 0)` | `:at(position)` or `:never`. It fails with `TooFar` if the match is beyond the largest Int. |
| `Matches.longest_run(from = 0)` | The earliest longest run of consecutive matches: `:finite(position, length)`, `:endless(position)` if everything matches from there on, or none if nothing matches. |
| `Matches.first_run(length, from = 0)` | `:at(position)` where at least that many in a row first match, or `:never`. |
| `amounts(amount_of)` | An `Amounts`, which you can keep for many of the calls below. An amount is an Int, and may be zero or negative. |
| `Amounts.total(from, to)` | The sum over a range. |
| `Amounts.first_reaching(target, from = 0)` | `:at(position)` where the total since `from`, that position included, is first at least the target, or `:never`. |
| `Amounts.rolling_totals(width)` | The sequence of the totals of the windows that begin at each position. |
| `Amounts.heaviest_window(width, from = 0)`, `Amounts.lightest_window(width, from = 0)` | A `Window { position, total }`: the earliest with the greatest or the least total. |

### Starts, far answers and large totals
Positions before `from` are ignored, so a run that's under way counts from there. A window or a run may be longer than the cycle, and may end beyond the largest Int. If an answer's own position is beyond it, the call fails with `TooFar`.

If a total that would be returned doesn't fit an Int, the call fails with `TotalTooLarge`, even if it's also too far. For `rolling_totals`, that's any of its items. A sum that's only too large along the way does no harm.

### Limits
The calls that can make a much longer description take a limit, which has no default. Choose limits that your memory can hold.

A lead-in is stored item by item, so a delay or an override that would take it past `max_lead_in` fails with `LeadInTooLong`.

Zips, selections and headcounts go through a *working cycle*, whose size is the least common multiple of the sizes of all their sequences' cycles. If that's more than `max_cycle`, they fail with `CycleTooLong` before building anything.

The limit applies even to a team of one, or to an empty team, whose working cycle has one item. `headcount` measures the whole team first, while a loop of zips reduces as it goes. So in some orders, such as crew by crew, the loop may get by with a lower limit.

### Closures
A closure may fail, and its failure reaches the caller. If `combine` can itself fail with `CycleTooLong`, as when it zips, catch that inside it. Otherwise Stet refuses a `catch` on `zip_with`, which couldn't tell the two apart.

### Items
Items can be of any type that has `==` and can be copied and stored. Items that are `==` count as the same, which can surprise you in four ways.

- **One item may stand in for an equal one.** You may get 0.0 in place of -0.0, or a Set or a Map that has the same contents in another order.
- **An override by an equal item may change nothing.** Suppose that a record has a nurse and a ward, and its `equals` compares only the nurse. An override that moves her to another ward can succeed, and leave her where she was.
- **Your own `equals` has to be transitive.** If it means "nearly equal", a slow ramp can be reduced to a constant.
- **A NaN isn't equal to itself.** A sequence that holds one has the right items, but may not be the shortest, and differs even from itself. Dividing zero by zero makes a NaN, as when pay is divided by hours on a day off, so use an optional for a missing number.

## What the calls cost
- `at` and `total` take constant time, and `count` and `nth` take a binary search.
- Targets, windows and runs take a pass or two over the description, however large their arguments are.
- A call that makes a sequence takes about as long as the descriptions that it reads and builds, or its working cycle if it has one. For ten million flags, that's under half a second.
- An `Amounts` holds 16 bytes for each item of the description.

Your program's release proves part of the package again for each of your item types, which takes up to half a minute the first time.

### Headcounts
A headcount's cost doesn't depend on the team's order. One person's long lead-in or cycle doesn't slow the counting of the others, and someone whose cycle is as long as a teammate's adds only the time to read her description.

- It reads each person's description once, and builds the longest lead-in once.
- Each different size of cycle costs one more pass, over the working cycle of the people whose cycles are no longer than that.
- While it works, it holds 8 bytes for each item of the longest lead-in, of the working cycle and of one cycle of each size.

A million people on a 28-day pattern take about 20 ms. If one of 3,000 people has a lead-in of 31 million items, they take under half a second.

## What's proved
Stet's prover has checked these promises for every input, with the item types that are listed below them.

- A new sequence has the items that it was given. Dropping, delaying, sampling, overriding, mapping, zipping, selecting and rolling totals give the right item at every position that an Int can hold.
- At each of those positions, a headcount is the number of the team's flags that are true. Searching it for too few gives the first such day, and says never only when there's none.
- Every sequence has the shortest lead-in and the shortest cycle that give its items. Two sequences are `==` exactly when their items are the same.
- Counts and totals are exact over any range.
- `nth`, `first_difference`, `first_reaching` and `first_run` give the right position, and say never only when there's none.
- `longest_run`, `heaviest_window` and `lightest_window` give the best in the whole endless sequence from their start on, and the earliest on a tie. The longest run is endless or none only when it really is.
- A call fails with `TooFar` only when the right answer's position is beyond the largest Int. It fails with `TotalTooLarge` exactly when a total that it would return doesn't fit an Int.
- A zip, a headcount or an endless selection is refused exactly when its working cycle is over `max_cycle`, and before it makes any sequence. That it builds nothing else first, such as a long list, is only tested.
- `map`, `zip_with`, `matches` and `amounts` pass on a failure exactly when your closure fails at some position, unless the zip was refused first.
- Every call ends, and none overflows or panics, however large its positions, counts, steps and limits are. That leaves out the mistakes under "Checked at run time", running out of memory, and what your own closure or `==` does.

### Where the proofs stop
The proofs cover the item types and closures that this project uses. That's every call for Int and for lists of text, and some calls for Bool, pairs and a variant. Your own types and closures run the same code, but aren't covered here.

Floats, Maps, Sets and types with their own `equals` can be `==` without being identical, or the other way round. For such items, the answers are only tested. You can release a program that has them, even under `must not panic`, but don't expect to prove a claim of your own about which items a call gives.

## What's only tested
- A refused zip, headcount, selection, delay or override takes next to no memory, and a refused `zip_with` never calls `combine`.
- A closure's failure arrives unchanged.
- The numbers and messages in failures are right.
- The calls cope with ten million items, and a few long descriptions don't slow the rest of a team's headcount. The times above are measurements.

## Checked at run time
A call panics if it's given a negative position, count or limit, a step, width or length below 1, or a range that ends before it starts. The tests try each of these.

## Working on the package
Run `stet prove --thorough`, and then `stet test --thorough --scripts`. NOTES.md has the rules that a change has to keep.

The tests in tests/ compare the operations with a model that writes sequences out as long lists. They try each operation alone on numbers, text, lists, maps and sequences of sequences, and in chains on numbers. They compare totals, windows and targets for numbers, and runs for numbers and flags. They compare headcounts with both the model and a loop of zips.

The scripts use the package as a program would.
- test/large.stet times the calls on millions of items, and test/large_teams.stet times headcounts.
- test/readme.sh runs the programs on this page, and checks what they print.
- test/adding.sh checks that `stet add` warns of no unproved guard or loop.
- test/releasing.sh releases a program whose items have their own `equals`. slow/releasing_more.sh, which you run by hand, does that for floats, Sets, Maps and lists.
