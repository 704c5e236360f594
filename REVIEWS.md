# Reviews

## 2027-01-07, at 4979c41
I found one bug, in speed, and no wrong answer.

### Bug: one person's far override makes a large team's headcount take minutes
There are 3,000 lamps that are lit for 20 seconds of each minute, and one more that misses a second a year from now.

```stet
lamp = Sequence<Bool>.new([], List.filled_by(60, second => second < 20))
var team = List.filled_by(3000, index => lamp.drop(index))
team.push(lamp.override(31_536_000, false, max_lead_in: 40_000_000))
lit = headcount(team, max_cycle: 60)
```

- **Right:** an answer within a second or so. The call is meant to replace a loop of `zip_with`, which takes 0.4 s on this same list.
- **Seen:** the same answer as the loop's, after 162 s.
- A long cycle does it too. With 5,040 people on a 28-day pattern, and then one on a cycle of 10,000,004, it took 86 s, and the loop 0.06 s.
- It takes both a large team and a long description. The ticket's 28,000 people, with an override at day 3,640, take 0.2 s. The loop is slow too if the long one is listed first. README.md does say that a headcount reads every flag at every position, but someone who swaps their loop for it can still wait 400 times as long.

### For the owner to decide
These all follow README.md and NOTES.md.
1. **Should a headcount accept a team that's listed crew by crew?** This is NOTES.md's first question, and the "lucky order" can be the natural one. Take crews of 7, 8 and 9 people, on rotas of as many days with three off, where each person is a day ahead of the last. With a limit of 100, the loop gives the constant 15, and `headcount` refuses, since it needs 504. With crews of 10, 11, 13, 17 and 19 as well, the loop still gets by with 100, and gives the constant 70 at once. `headcount` needs 116,396,280, and then takes 20 s.
2. **Should 0.0 and -0.0 still be one item?** `[0.0, -0.0]` mapped by `1.0 / x` gives Infinity at position 1, where writing it out gives -Infinity. It only matters to someone who uses a zero's sign.

### What I tried
All of it was from a program that adds the package.
- 100,000 random calls, across the operations, against a separate model with unbounded integers. They had repeated cycles, lead-ins that follow the cycle, many ties, limits that just fit and just don't, and positions, steps, widths, targets and amounts at the ends of Int. Every answer and failure message agreed.
- Reducing, editing, zipping and comparing every description of ten items with two values, for floats, text, records, variants, Sets, sequences and a type with its own `equals`. All agreed with the same done on flags.
- Cycles of eight to ten million items, whose sizes were a prime, a power of two and a product of many primes. Reducing, dropping, sampling, windows, targets and runs each took under 0.2 s.
- The largest Int as `max_cycle`. A zip or a headcount that memory can't hold then stops the program, as README.md warns. A selection with cycles of 86,400 and 86,401 takes 14 s.
- README.md's three examples, which print what it says, and releases with optional floats, flags and sequences as items, which pass.

## 2027-01-07, a second review, at 09a916f
I found no new bug. The code hasn't changed since the review above, so its slow headcount is still open.

### For the owner to decide
Both follow README.md's "Items", but neither gives the user any warning.
1. **Should items that are `==` but not identical still be merged?** This is the question about -0.0 above, but it can lose data that people care about.
   - A `Cover { nurse, ward }` has an `equals` that compares only the nurse. In the cycle of nurses 1 and 2, both on ward A, overriding position 4 with nurse 1 on ward B succeeds, and `at(4).ward` is still A.
   - Sets keep their order, so one can hold who's called first. The cycle `[{Ann, Bo}, {Bo, Ann}]`, mapped to each Set's first member, gives Ann every day, where writing it out alternates.
2. **Should a NaN count as the same item as itself?** A user can get one without writing it. Dividing pay `[80, 80, 0]` by hours `[8, 8, 0]` with `zip_with` gives the rate `[10, 10, NaN]`. After an override at 50, the first difference from the original is given as 2. Overriding position 49 and then putting its item back leaves a lead-in of 48, where there was none.

### What I tried
The first review concentrated on answers, so I looked at the ways that a program can import and use the package.
- **More item types.** I ran 1,500 random rounds of reducing, dropping, sampling, delaying, overriding, zipping, selecting and comparing for each of 15 types. They included bytes, i128s, Decimals, times, arrays, padded records, optionals, trees, and Frozen and boxed values. All agreed with the same done on Ints, in a development build, a release, JavaScript and Wasm.
- **Other targets at the ends of Int.** Counts, searches, totals and windows around 2^53 and 2^63 gave the same answers and messages in JavaScript and Wasm as natively.
- **Importers' releases.** Every call releases under `must not panic` for eight more item types, in under 30 s each. A recursive type needs `must only panic explicitly`, since Stet says that any `==` on one may run out of stack. Small claims and indexes that rely on the package's claims are proved too, even beside floats. So is `stet prove deps`.
- **Getting a sequence that isn't the shortest.** Editing a field, rebuilding the record, JSON and generated test values are all refused. Sequences work as constants and as members of a Set.
- **Long use.** 300,000 rounds of edits, refusals and closures that fail midway, with items borrowed from the sequence being replaced, ended where they began and stayed at 14 MB. 400 tasks that shared sequences agreed with a plain loop.
- **Heavy items and many calls.** A million texts of 200 bytes take under 1.5 s to drop, sample or zip. On a year of seconds, a million overrides in one call take 0.1 s, as does undoing them. A million counts and searches take 0.1 s, 100,000 nearby runs or targets under a second, and each heaviest window 0.3 s.
