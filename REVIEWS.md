# Reviews

## 2027-01-07, at 4979c41
I found one bug, in speed, and no wrong answer.

### Bug: one person's far override makes a large team's headcount take minutes
There are 3,000 lamps that are lit for 20 seconds of each minute, and one more that misses a second a year from now.

```stet
lamp = Sequence<Bool>.new([], List.filled_by(60, second => second < 20))
var team = List.filled_by(3000, index => lamp.drop(index))
team.push(lamp.override(31_536_000, false, max_lead_in: 40_000_000))
lit = headcount(team, max_cycle: 60)
```

- **Right:** an answer within a second or so. The call is meant to replace a loop of `zip_with`, which takes 0.4 s on this same list.
- **Seen:** the same answer as the loop's, after 162 s.
- A long cycle does it too. With 5,040 people on a 28-day pattern, and then one on a cycle of 10,000,004, it took 86 s, and the loop 0.06 s.
- It takes both a large team and a long description. The ticket's 28,000 people, with an override at day 3,640, take 0.2 s. The loop is slow too if the long one is listed first. README.md does say that a headcount reads every flag at every position, but someone who swaps their loop for it can still wait 400 times as long.

### For the owner to decide
These all follow README.md and NOTES.md.
1. **Should a headcount accept a team that's listed crew by crew?** This is NOTES.md's first question, and the "lucky order" can be the natural one. Take crews of 7, 8 and 9 people, on rotas of as many days with three off, where each person is a day ahead of the last. With a limit of 100, the loop gives the constant 15, and `headcount` refuses, since it needs 504. With crews of 10, 11, 13, 17 and 19 as well, the loop still gets by with 100, and gives the constant 70 at once. `headcount` needs 116,396,280, and then takes 20 s.
2. **Should 0.0 and -0.0 still be one item?** `[0.0, -0.0]` mapped by `1.0 / x` gives Infinity at position 1, where writing it out gives -Infinity. It only matters to someone who uses a zero's sign.

### What I tried
All of it was from a program that adds the package.
- 100,000 random calls, across the operations, against a separate model with unbounded integers. They had repeated cycles, lead-ins that follow the cycle, many ties, limits that just fit and just don't, and positions, steps, widths, targets and amounts at the ends of Int. Every answer and failure message agreed.
- Reducing, editing, zipping and comparing every description of ten items with two values, for floats, text, records, variants, Sets, sequences and a type with its own `equals`. All agreed with the same done on flags.
- Cycles of eight to ten million items, whose sizes were a prime, a power of two and a product of many primes. Reducing, dropping, sampling, windows, targets and runs each took under 0.2 s.
- The largest Int as `max_cycle`. A zip or a headcount that memory can't hold then stops the program, as README.md warns. A selection with cycles of 86,400 and 86,401 takes 14 s.
- README.md's three examples, which print what it says, and releases with optional floats, flags and sequences as items, which pass.
