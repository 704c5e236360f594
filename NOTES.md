# Notes

## Open questions
- **Should the user's limit also cover lead-ins?** The spec limits only a combination's working cycle, but a delay of 10^12, or an override at that position, would fill memory too. So those calls take a limit of their own, `max_lead_in`. Neither limit has a default.
- **What does selecting give when the flags stop being true?** The result isn't infinite, so `select` returns the items as a finite list, in a case that the caller has to match.
- **Is the first match number 0 or number 1?** It's number 0, like the first position.

## Rules that must always hold
1. Every item of a result is the one that I'd get by writing the sequences out and doing the same by hand, however far along it is.
2. A result has the shortest cycle and the shortest lead-in there are, so equal sequences have identical descriptions.
3. A count is exact, over any range.
4. A search always ends. It gives the right position, and says never only when there's none.
5. A combination whose working cycle is over my limit is refused before it's built, and one that's within my limit is never refused.

## Other rules
- A delay is measured against `max_lead_in` before it's reduced, so its fillers and the old lead-in both count.
- No `max_lead_in` refuses an override inside the lead-in, an override by the item that's already there, a delay of 0, or a delay of a constant by its own item.
- A combination's working cycle comes from the two sequences' shortest cycles, and not from how they were first written. If it's over the limit, the call is refused even where the result would have reduced to less.
- In a selection, the working cycle counts every position, and not only the flagged ones. A finite selection is never refused.
