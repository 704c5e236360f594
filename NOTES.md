# Notes

## Open questions
None.

## Rules that must always hold
1. Every item, count, total, window, run and headcount is the one that I'd get by writing the sequences out forever and doing the same by hand. That's so however far along it is, over any range, and where it straddles the end of the lead-in or of a cycle.
2. Every sequence that I'm given has the shortest cycle and the shortest lead-in there are, so equal sequences have identical descriptions.
3. A search for a match, a difference, a target, a window or a run always ends. It gives the right position, and says never only when there's none.
4. A zip, an endless selection or a headcount whose working cycle is over my limit is refused before it's built, and one that's within my limit is never refused.
5. Adding people whose cycle lengths the team already has costs about as much as reading their descriptions, however long anyone else's is.

In rules 1 and 2, items are the same when they compare equal. So the cycle `[0.0, -0.0]` becomes `[0.0]`, and `[NaN, NaN]` isn't shortened.

## Other rules
- A delay is measured against `max_lead_in` before it's reduced, so its fillers and the old lead-in both count.
- No `max_lead_in` refuses an override inside the lead-in, an override by the item that's already there, a delay of 0, or a delay of a constant by its own item. A NaN never counts as already there.
- A working cycle comes from the sequences' shortest cycles, and not from how they were first written. If it's over the limit, the call is refused even where the result would have reduced to less.
- In a selection, the working cycle counts every position, and not only the flagged ones. A finite selection is never refused.
- A team may be of any size, and its order changes neither the answer nor the failure. If its working cycle is too large even for an i128, the failure gives the largest i128, and says that it needs more.
- A target counts as reached even if the total later falls back, and even a target of 0 or less needs one item.
