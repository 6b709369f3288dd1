# Notes

## Open questions
SPEC.md is a short brief. These are the choices that its owner is likeliest to want changed.

- **What if more panels fit than can be wired?** The set has one inverter, with one chain on each
  input. Panels that it can't take are left off, and the output says how many and why.
- **Which faces come first?** The brief gives no figures for sun or shade, so the program aims for
  the most panels, and a tie goes to the face that's listed first. A shaded face has to be left out
  of the input.
- **Which voltage limits apply?** Open-circuit voltage is held to the inverter's maximum, and
  working voltage to its tracking range. Both are checked at both temperature extremes.

## Rules that must always hold
1. No panel or rail covers an obstacle or a clear path, or hangs over the edge of my roof.
2. No two panels overlap.
3. Every panel belongs to exactly one chain.
4. Every chain's voltage stays within my inverter's limits, on the coldest day and the hottest.
5. The drawings and the parts list show the same numbers of panels, rails and clamps.
6. Every rail stands on rafters, within the span and overhang that its maker allows.
7. Everything that I take to an installer is marked for their review.
