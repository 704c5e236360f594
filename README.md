# endless

A Stet package for infinite sequences made of a lead-in and a repeating cycle. SPEC.md describes it.
