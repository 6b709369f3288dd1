# Notes

## Rules that must always hold
1. No panel or rail covers an obstacle or a clear path, or hangs over the edge of my roof, and no
   two panels overlap.
2. Every panel belongs to exactly one chain, whose voltage stays within my inverter's limits on the
   coldest day and the hottest. Those limits win over `whole_rows`.
3. Every rail stands on rafters, within the span and overhang that its maker allows, and each cut
   piece has a foot on a rafter.
4. The drawings and the parts list show the same numbers of panels, rails and clamps. The summary
   and the sheets show the same outputs, and never more than the plan makes by my figures.
5. Everything that I take to an installer is marked for their review.
6. No other choice of chains is better. Without yearly figures, the best wires the most panels. With
   a target that can be met, it meets it with the fewest panels, and then makes the most. With
   figures but no such target, it makes the most, and then has the fewest panels. A tie goes to the
   choice with the most on my first face, then on my second, and so on.
7. `whole_rows` only changes where chains end, and never a panel, any hardware or an output. On a
   face that has it, every chain ends where a row ends, or I'm told that it doesn't.
8. No set is written with a temperature coefficient outside -1 to -0.15, a clear path of 1 to 99 mm,
   or an obstacle or path that's wholly off its face.
9. The summary and the wiring diagram warn me just when my record low is above 0, or my current
   lacks the 25% margin.
10. Running it again never lets anyone read a file that I'd made private, within the limits that
    README.md gives for private files.

## Other rules that a user would notice
### The design
- These are refused as mistakes: an unknown field, rafters further apart than the rails can span,
  and a figure outside its range. Distances go up to 100 m, a panel's sides are 100 mm to 5 m,
  voltages are 1 to 2,000 V with two decimal places, and an inverter has up to 1,000 inputs.
- A `yearly_kwh_per_kw`, a `target_kwh` or a `ridge_mm` that's null counts as left out, but a
  `whole_rows` that's null is refused.
- The limit of 200 panels counts whole ones, so power for 200 and a part of another is accepted.
- A warning shows the record low to the nearest whole °F. The current is compared exactly, and shown
  rounded up to 0.01 A.
- A ridge that's centered over its eave is placed to the nearest whole millimeter, and that's the
  outline that an obstacle or a path has to overlap.

### Panels and rails
- A row keeps one orientation across its whole face. A face uses portrait rows if they hold all the
  panels that get wired there, or else landscape rows, and mixed rows only if neither does.
- Panels that can't be wired come off the shortest runs first, and the highest of those.
- A panel may touch the boundary of a path or a clearance. A slanted edge's length is rounded up to
  a whole millimeter, so the path along it can be a millimeter or so wider than was asked.
- Each run of panels has two level rails, a quarter of the way in from its top and bottom. They stay
  within a stretch that's clear for the row's whole height. A rail is lengthened to the next rafter
  if it would overhang too far or have only one foot.
- A line of rail is cut into the fewest pieces, of about the same length. A spliced piece is longer
  than half a rail, less 100 mm. A "rail" in the counts is one cut piece, and offcuts aren't reused.
- A line's feet are as far apart as the span allows, except where that would leave a piece without
  one. A foot at a splice holds both pieces.
- Panels aren't moved or left off, and cuts aren't moved, to give a piece a rafter to stand on.
  Every piece has one if half a rail is at least 100 mm longer than both the overhang and the
  rafters' spacing. Where no system is possible, that's said in place of a refusal for rails.

### Chains
- A chain snakes along the rows from the lower left.
- A voltage may equal its limit. Those that are shown are rounded toward the limit that they have to
  meet.
- With `whole_rows`, only the finished chains decide whether a face starts again, so one may be too
  long or too short between two moves.
- When the target is met, that's the reason given for panels that would otherwise be left off for
  the inverter's power.

### The folder
- A face with no panels still gets a drawing.
- A file counts as part of an earlier set if it has one of the set's names and the review mark, even
  if someone has edited it. A roof sheet also has to have the number in its title that it has in its
  name.
- .DS_Store and Thumbs.db are removed with the set, and their permissions are ignored.
- A file that's new to the set is private even if only a sheet that's now dropped was. Whoever is
  kept from reading a file can't write it either.
- The folder is made if it's missing, but its parent has to exist. It can't be a link, or the folder
  that the command is run in.
