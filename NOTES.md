# Notes

## Open questions
None.

## Rules that must always hold
1. Every item of a result is the one that I'd get by writing the sequences out and doing the same by hand, however far along it is.
2. A result has the shortest cycle and the shortest lead-in there are, so equal sequences have identical descriptions.
3. A count is exact, over any range.
4. A search always ends. It gives the right position, and says never only when there's none.
5. A combination whose working cycle is over my limit is refused before it's built, and one that's within my limit is never refused.
6. Every total, window and run that I'm given is the one that I'd find by writing the sequence out forever, also where it straddles the end of the lead-in or of a cycle.
7. The headcount at every position is the number that I'd get by looking at each person's flag there and counting by hand.
8. Adding people whose cycle lengths the team already has costs about as much as reading their descriptions, however long anyone else's is.

Rule 2 covers rolling totals and headcounts. Rule 4 covers targets, heaviest and lightest windows, and runs. Rule 5 covers headcounts.

## Other rules
- Lead-ins have their own limit, `max_lead_in`, which delays and overrides take. Neither it nor `max_cycle` has a default.
- A selection whose flags stop being true is a finite list.
- Items that compare equal are the same item, in rules 1 and 2 too. So the cycle `[0.0, -0.0]` becomes `[0.0]`, and `[NaN, NaN]` isn't shortened.
- Matches are numbered from 0.
- A delay is measured against `max_lead_in` before it's reduced, so its fillers and the old lead-in both count.
- No `max_lead_in` refuses an override inside the lead-in, an override by the item that's already there, a delay of 0, or a delay of a constant by its own item. A NaN never counts as already there.
- A combination's working cycle comes from the sequences' shortest cycles, and not from how they were first written. If it's over the limit, the call is refused even where the result would have reduced to less.
- In a selection, the working cycle counts every position, and not only the flagged ones. A finite selection is never refused.
- A team may be of any size, and someone who's listed twice counts twice. An empty team's headcount is the constant 0. The limit applies to a team of one, or of none, so a limit of 0 refuses an empty team.
- A headcount's working cycle is the least common multiple of everyone's cycles, so the team's order changes neither the answer nor the failure. The whole team is measured first, even where a loop of zips would get by in some order, such as crew by crew. If that's too large even for an i128, the failure gives the largest i128, and says that it needs more.
- An amount is a whole number, which may be zero or negative. A failure of the caller's rule for amounts reaches the caller.
- A target is reached at the first position where the total from the start, that position included, is at least the target, even if it later falls back. So even a target of 0 or less needs one item.
- Rolling totals take no limit.
- Of equal windows or runs, the earliest is given. The longest run is endless if everything matches from some position on, and none if nothing matches.
- Targets, windows and runs ignore the positions before their start, which is 0 unless given, so a run that's under way counts from there.
- A window or a run may extend past the largest position. An answer that begins past it fails as a far match does.
- A total that would be returned and doesn't fit an Int is a different failure, which comes first where both apply. A sum along the way never fails. Rolling totals fail if any of their items doesn't fit.
- A width or a length below 1, a negative position and a backward range panic at the call.
- A total costs no more than a count. The other questions about amounts and runs take about as long as reading the description, however large their arguments are.
