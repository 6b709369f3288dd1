# Notes

## Open questions
- **What should `whole_rows` do when the nearest row end would break rule 4?** Three rows of 7
  would become chains of 14 and 7, where the example's inverter takes 13 at most. The ticket doesn't
  mention voltage, so rule 4 wins: they stay 11 and 10, and I'm told that the first ends in mid-row.
  A third chain would avoid that, but the ticket says that the number of chains stays.

## Rules that must always hold
1. No panel or rail covers an obstacle or a clear path, or hangs over the edge of my roof.
2. No two panels overlap.
3. Every panel belongs to exactly one chain.
4. Every chain's voltage stays within my inverter's limits, on the coldest day and the hottest.
5. The drawings and the parts list show the same numbers of panels, rails and clamps.
6. Every rail stands on rafters, within the span and overhang that its maker allows. In every set
   that's written, each cut piece has a foot on a rafter.
7. Everything that I take to an installer is marked for their review.
8. Without yearly figures, no other choice of chains wires more panels.
9. No choice that wires as many, and makes as much if I gave yearly figures, puts more on a face
   without taking some from a face that I listed before it.
10. No set is written from a temperature coefficient outside -1 to -0.15.
11. If my target can be met, it is, and no choice of chains meets it with fewer panels. None with as
    many panels makes more.
12. With figures but no target, or one that can't be met, no choice of chains makes more in a year.
    None makes as much with fewer panels.
13. The summary and the sheets show the same outputs, and never more than the plan makes by my
    figures.
14. `whole_rows` never moves, adds or removes a panel or any hardware, and never changes an output.
15. On a face that has `whole_rows`, every chain ends where a row ends, or I'm told that it doesn't.
16. The summary and the wiring diagram warn me just when my record low is above 0, or my current
    lacks the 25% margin.
17. No set is written with a clear path of 1 to 99 mm, or an obstacle or path that's wholly off its
    face.
18. Running it again never lets anyone read a file that I'd made private.

## Other rules that a user would notice
- The set has one inverter, with one chain on each input. Panels that it can't take are left off,
  and the output says how many and why.
- When the target is met, that's the reason given for panels that would otherwise be left off for
  the inverter's power. The reasons about inputs and voltage stay.
- Each output is rounded down by itself, so the faces' can add up to a little less than the total.
  A shortfall is the target less the total that's shown.
- The limit of 200 panels counts whole ones, so power for 200 and a part of another is accepted.
- A `yearly_kwh_per_kw` or a `target_kwh` that's null counts as left out, as a null `ridge_mm` does.
- A row keeps one height and one orientation across its whole face, though a path or an obstacle
  may split it.
- A face uses portrait rows if they hold all the panels that get wired there, or else landscape
  rows, and mixed rows only if neither does.
- A chain stays on one face, and snakes along the rows from the lower left. A face has the fewest
  chains that can hold its panels. Without `whole_rows`, they differ in length by one panel at most.
- With `whole_rows`, each break between those chains moves in turn to the nearest row end that's
  strictly between the breaks on either side, or to the earlier of two. If there's none, it stays.
- If a face's chains would then break rule 4, that face starts again from its even chains, and a
  break only considers row ends that keep the chains on both sides of it within the limits. Only the
  finished chains decide this, so one may be too long or too short between two moves.
- A `whole_rows` that's null is refused, like any other value but true and false.
- Panels that can't be wired come off the shortest runs first, and the highest of those.
- A face with no panels still gets a drawing.
- Each run of panels has two level rails, a quarter of the way in from its top and bottom. A rail is
  lengthened to the next rafter if it would overhang too far or have only one foot.
- A "rail" in the counts is one cut piece. Offcuts aren't reused.
- A line is cut into the fewest pieces, of about the same length. Its feet are as far apart as the
  span allows, except where that would leave a piece without one. A foot at a splice holds both.
- A piece with no rafter to stand on has the design refused. Panels aren't moved or left off, and
  cuts aren't moved, to avoid that. Where no system is possible, that's what is said instead. Only
  the chosen plan is judged, so "the most possible" may be one that would be refused.
- A panel may touch the boundary of a path or a clearance, and a voltage may equal its limit.
- The voltages that are shown are rounded to 0.01 V, toward the limit that they have to meet.
- A slanted edge's length is rounded up to a whole millimeter, so the path along it can be kept a
  millimeter or so wider than was asked, and never narrower.
- A run's rails stay within a stretch that's clear for the row's whole height.
- A ridge that's centered over its eave is placed to the nearest whole millimeter, and that's the
  outline that an obstacle or a path has to overlap.
- These are refused as mistakes: an unknown field, rafters further apart than the rails can span,
  and a figure outside its range. Distances go up to 100 m, a panel's sides are 100 mm to 5 m,
  voltages are 1 to 2,000 V with two decimal places, and an inverter has up to 1,000 inputs.
- If the input is refused or no system is possible, an earlier set in the folder stays as it was.
- A file counts as part of an earlier set if it has one of the set's names and the review mark, even
  if someone has edited it. A roof sheet also has to have the number in its title that it has in its
  name. .DS_Store and Thumbs.db are removed with the set.
- A file that's new to the set is kept from the group, or from others, if any file of the earlier
  set was, even one that's now dropped. .DS_Store and Thumbs.db don't count. Whoever can't read a
  file can't write it either.
- The folder is made if it's missing, but its parent has to exist. It can't be a link, or the folder
  that the command is run in.
