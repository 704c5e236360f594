# Notes

## Open questions
- **Should the user's limit also cover lead-ins?** The spec limits only a combination's working cycle, but a delay of 10^12, or an override at that position, would fill memory too. So those calls take a limit of their own, `max_lead_in`. Neither limit has a default.
- **What does selecting give when the flags stop being true?** The result isn't infinite, so `select` returns the items as a finite list, in a case that the caller has to match.
- **Which items count as the same?** Those that are `==`. For floats that bends rules 1 and 2: the cycle `[0.0, -0.0]` becomes `[0.0]`, so mapping it by `1 / x` never gives minus infinity, and `[NaN, NaN]` isn't shortened, since a NaN isn't equal to itself. Likewise a Set or a Map may come back in another order. Stet's running code has no stricter test for any type, so the alternatives are to refuse items that aren't equal to themselves, or to have callers supply a comparison.
- **Should a delay be measured after it's reduced?** It's measured before, so delaying the cycle `[1, 0, 0]` by two zeros needs a `max_lead_in` of 2, though the result has no lead-in. Measuring afterward would refuse fewer calls.
- **Is the first match number 0 or number 1?** It's number 0, like the first position.

## Rules that must always hold
1. Every item of a result is the one that I'd get by writing the sequences out and doing the same by hand, however far along it is.
2. A result has the shortest cycle and the shortest lead-in there are, so equal sequences have identical descriptions.
3. A count is exact, over any range.
4. A search always ends. It gives the right position, and says never only when there's none.
5. A combination whose working cycle is over my limit is refused before it's built, and one that's within my limit is never refused.

## Other rules
- A delay is measured against `max_lead_in` before it's reduced, so its fillers and the old lead-in both count.
- No `max_lead_in` refuses an override inside the lead-in, an override by the item that's already there, a delay of 0, or a delay of a constant by its own item. A NaN never counts as already there.
- A combination's working cycle comes from the two sequences' shortest cycles, and not from how they were first written. If it's over the limit, the call is refused even where the result would have reduced to less.
- In a selection, the working cycle counts every position, and not only the flagged ones. A finite selection is never refused.
