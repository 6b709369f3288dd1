# solarset

Turns roof measurements and equipment figures into a drawing set that a homeowner can take to solar
installers. It tries portrait, landscape and mixed rows on each roof face, joins the panels into
series chains, and places the rails, feet and clamps. It can also estimate the yearly output, and
size the system to what you use. All that it writes is marked for an installer's review, and isn't
for construction.

    stet build
    tmp/main examples/house.json drawings

That prints a summary (25 panels in 3 chains), and writes these to the folder `drawings`:

| File | What it is |
|-|-|
| roof-1.svg, roof-2.svg, … | each face to scale, with its panels, chains, hardware and measurements |
| wiring.svg | each chain, its input on the inverter, and its voltages when cold and hot |
| parts.svg, parts.csv | the parts list, as a sheet and for a spreadsheet |
| all.html | every sheet in one file, to send or to print from a browser |

Running it again replaces the whole set, **along with any edits to its files,** so copy parts.csv
elsewhere before you add prices. It refuses a folder that has anything else in it when the run
starts writing. It exits with 1 if no system is possible, 2 for a mistake in the input, and 3 if it
can't write the folder.

**Files that you make private stay private.** If the group or others couldn't read a file of the
earlier set, they can't read the one that replaces it, nor any file that's new to the set. The rest
get the usual permissions. Every file but parts.csv shows your title, and all.html has every sheet,
so make them all private, as with `chmod 600 drawings/*`, while no run is saving.

A new set doesn't keep a group or an access list that you gave a file or the folder. So a file that
was kept from the group or from others comes back for you alone, if it had an access list, or if its
group or the folder's wasn't your own. So do all the files, if the folder had an access list and
wasn't open to both. Only Linux's access lists are noticed, and not one that keeps a single user
from a file that everyone else can read, or one that the folder above passes on to new files.

## Describing your house
Copy [examples/house.json](examples/house.json), and put in your own figures. Distances are whole
millimeters (an inch is 25.4), measured along the roof's surface. As you face a roof from the
ground, x goes right from the left end of its eave, even on a hip, and y goes up the slope.
**Temperatures are Celsius,** in whole degrees from -90 to 120.

**List your best face first,** then your next best, and so on. Unless you give yearly figures (see
below), the program knows nothing of sun or shade, and wires the most panels that it can. Among the
ways to wire that many, your first face gets as many as it can, then your second, even if that takes
more chains. So a later face only takes panels from an earlier one when that wires more in all. If
you want none on a face, leave it out.

| Field | Meaning |
|-|-|
| `target_kwh` | optional: what you use in a year, a whole number from 1 to 1,000,000. It needs every face's `yearly_kwh_per_kw` |
| **temperatures** | |
| `coldest_c` | the record low where you live, in °C. One above 0 gets a warning |
| `hottest_panel_c` | the hottest that a panel gets, often 35 °C above the record high |
| **panel** | |
| `model`, `length_mm`, `width_mm`, `watts` | from the data sheet |
| `voc`, `vmp`, `isc` | open-circuit volts, maximum-power volts and short-circuit amps, at STC |
| `voc_percent_per_c`, `vmp_percent_per_c` | temperature coefficients in %/°C, such as -0.27. Each has to be from -1 to -0.15, so a fraction (-0.0027) is refused. A figure in V/°C that happens to fall in that range isn't caught, and can give a chain that's over the limit. If there's none for Vmp, the one for Pmax is the usual stand-in |
| `allows_landscape` | optional. Make it `false` if the panel can't be clamped on its short sides |
| **inverter** | |
| `model`, `max_volts` | its name, and its maximum DC voltage |
| `tracking_min_volts`, `tracking_max_volts` | its MPPT range. If its start-up voltage is above the minimum, use that |
| `inputs`, `max_isc` | the number of MPPT inputs, and the short-circuit amps that each can take. You get a warning if that's less than `isc` × 1.25 |
| `max_panel_watts` | the most DC power that may be connected |
| **mounting** | |
| `rail_length_mm` | the length that rails are sold in. If that's so short that a cut piece would have no foot on a rafter, the design is refused with exit code 2, and the message names the first such face |
| `rail_end_mm` | how far a rail has to reach past its last panel and its last foot |
| `max_span_mm`, `max_overhang_mm` | the most rail between two feet, and beyond the last one |
| `panel_gap_mm`, `row_gap_mm` | the gaps between panels in a row, and between rows |
| **faces** | Best first. Without yearly figures, leave out any that's shaded, since sun isn't taken into account. |
| `name`, `eave_mm`, `slope_mm` | the length of the eave, and the distance straight up the roof to the ridge |
| `ridge_mm`, `ridge_start_mm` | optional, for a hip or a valley: the ridge's length (0 for a triangle), and the x of its left end if it isn't centered |
| `rafters` | `first_mm`, the x of the leftmost rafter's center, and `spacing_mm` |
| `clear_edges_mm` | the width of the clear path along the `eave`, `ridge`, `left` and `right` edges. Each is 0, or at least 100 |
| `obstacles`, `paths` | optional lists of rectangles to keep off. Each has a `name`, the `x_mm` and `y_mm` of its lower left corner, `width_mm`, `height_mm` and an optional `clearance_mm` all around. A path is at least 100 each way, and both kinds have to overlap their face |
| `yearly_kwh_per_kw` | optional: what 1 kW of panels makes there in a year, shade included, from a solar calculator. It's a whole number from 1 to 3,000. Give it for every face or for none |
| `whole_rows` | optional, `true` or `false` (the default). Make it `true` to have this face's chains end where a row ends |

## Slips that it catches
These get a warning, just before the summary's first blank line and at the top of the wiring
diagram. Neither changes the plan or the exit code.

    Check the record low: 10 °C is 50 °F.
    Check the current: with a 25% margin it's 17.38 A, and an input takes 13.90 A.

- **A `coldest_c` above 0,** in case you meant Fahrenheit. It's shown to the nearest whole °F.
- **An `isc` × 1.25 that's more than `max_isc`,** since bright sun gives more than the data sheet
  says. They're compared exactly, and shown rounded up to 0.01 A. If `isc` itself is more, no system
  is possible.

These have the design refused, with exit code 2, and leave an earlier set as it was.
- **A clear path under 100 mm,** in case you meant inches. Each of `clear_edges_mm` has to be 0, or
  from 100 to 100,000, and a path's `width_mm` and `height_mm` from 100 to 100,000. Obstacles and
  clearances may be smaller.
- **An obstacle or a path that's off its face.** With its clearance, it has to share some area with
  the face's outline, whatever the shape. Touching isn't enough.

**These aren't caught,** and can give you an unsafe set:
- a Fahrenheit low of 0 or less
- a path of 100 inches or more
- an obstacle's size or clearance in inches
- a mismeasured obstacle or path that's still on its face

## Ending chains where a row ends
A face's chains are as even as they can be, so two of them often share a row. With `whole_rows`,
rows of 5, 5, 4 and 2 are wired as 10 and 6, and not as 8 and 8. The panels, the hardware, the
outputs, the wiring order and the number of chains all stay the same.

A row is all of a face's panels at one height, even if a path or an obstacle splits it. A break is
where one chain stops and the next starts. The breaks are taken in wiring order, and each moves to
the nearest end of a row, counted in panels, or to the earlier of two. It has to stay strictly
between the breaks on either side, or the face's start and end. If no row ends there, it stays.

**Your inverter's voltage limits come first.** If those moves would leave a chain too long or too
short, that face starts again, and each break only considers row ends that keep both its chains
within the limits. So with the example's equipment, three rows of 7 stay as 11 and 10, since 14
panels would be over the limit when cold.

For each chain on the face that still ends in mid-row, the summary and the roof sheet say:

    Chain 3 ends partway along a row.

## Yearly output
With `yearly_kwh_per_kw`, a face's output is its panels × `watts` × its figure ÷ 1,000, in kWh.
**The estimate is only as good as your figures, and it ignores any power that the inverter clips.**

The chains are then chosen by their output, and not to wire the most panels:
- If your `target_kwh` can be met, you get the fewest panels that meet it, placed to make the most.
- If it can't, or you give none, you get the most output, from the fewest panels that make it. A
  target that's missed still gets a set, and exit code 0.
- A tie goes to the faces in their listed order.

With figures of 1,400 and 1,100 for the example's faces, and a target of 8,000, the summary and the
parts sheet say:

    Estimated output: 8,505 kWh a year.
    Target of 8,000 kWh: met. The most possible is 13,446 kWh, from 25 panels.

Each face with panels has its own estimate too. Each is rounded down to a whole kWh, and the total
from its exact sum. A design with figures can have up to 20 faces, and a `max_panel_watts` that
covers up to 200 panels.

## How far you can rely on it
The proofs are about the plan that the program works out from your figures. Reading those figures
and showing the plan are only tested, apart from the checks below. Nothing is proved of a run that
stops with an internal error.

### Proved, for every plan
**Wiring**
- Every panel belongs to exactly one chain, and every chain has an input of the inverter to itself.
- Each chain's open-circuit voltage is within the inverter's maximum, and its working voltage is
  within the tracking range, at both temperature extremes and between them. That takes voltage to
  change in a straight line with temperature, as data sheets do.
- Both temperature coefficients are from -1 to -0.15.
- The voltages for an installer to read are rounded to 0.01 V, and rounding never makes an unsafe
  chain look safe, or a safe one unsafe.
- The panels' total `watts` and their `isc` are within the inverter's limits. **Those are the data
  sheet's figures, with no margin** for heat, bright sun or the electrical code.
- The summary has a warning if your record low is above 0, and one if your current lacks the 25%
  margin. The figures for them are rounded as described above. Their words, that there's none
  otherwise, and showing them on the wiring diagram are only tested.
- Each face's panels are in the fewest chains that can hold them. Without `whole_rows`, those differ
  by one panel at most.
- With `whole_rows`, the breaks move as described above. Each chain on that face ends where a row
  ends, or the program makes a note that it doesn't. Printing the note is only tested.

**Panels and rails**
- No clear path is 1 to 99 mm wide, and none in `paths` is under 100 mm either way.
- Every panel has the data sheet's size, and only lies sideways if it's allowed to.
- Every panel lies on two lines of rail. A line is one rail, or several that are spliced end to end.
- Each line has at least two feet, all on rafters, within the span and overhang limits. There are no
  rails or feet outside those lines.
- No rail is longer than those that are sold. Each piece of a spliced line is longer than half of
  `rail_length_mm`, less 100 mm.
- There are enough clamps to hold each panel at four points, and a splice for each joint.

**How many panels you get**

These rules rest on the program's count of how many panels fit on each face. It's proved that no
other stack of rows holds more, but how many fit in one row is only tested, and so is that the count
isn't too high. A row keeps its height across the whole face, so an installer who staggers panels
around a path or a vent may fit more. In every choice of chains, each chain stays on one face and
has its own input.
- Without yearly figures, no other choice of chains wires more panels. None that wires as many puts
  more on a face without taking some from a face listed before it.
- If your target can be met, it is, and no choice of chains meets it with fewer panels.
- With figures but no target, or one that can't be met, no choice makes more in a year, or as much
  with fewer panels.
- With figures, no choice with the same number of panels makes more, and a tie goes to the faces in
  their listed order.
- The estimates are what the plan makes by your figures, rounded down to a whole kWh. The target
  counts as met just when the exact output reaches it. A shortfall is the target less the estimate.
- "The most possible" is the most that any choice makes, and the fewest panels that make it. Its
  rails aren't checked, so a design that asks for that much could still be refused for them.
- "No system is possible" is only said if no face has room for one chain that the inverter can take.

### Checked on every run
It's proved that no set is written unless it passes these checks, and that the program writes files
in no other way. It isn't proved that every design passes them.
- Every obstacle and path, with its clearance, shares some area with its face, or the design is
  refused. It's proved that this check is exact, for every shape of face.
- No panel or rail covers an obstacle, its clearance or a clear path, or goes over an edge.
- No two panels overlap, and as many are placed as were wired.
- Each cut piece of rail has a foot on a rafter, or the design is refused. It's proved that this
  never refuses a design if half a rail is at least 100 mm longer than both the overhang and the
  rafters' spacing on each face. It's also proved that a line only fails if one of its pieces
  crosses no rafter between the line's outer feet.
- Every file is marked for an installer's review. The summary is proved to start with the mark.
- The roof sheets, their keys and both parts lists have the same count of each part, and the wiring
  diagram has as many panels. The counts are proved to be the plan's before they're put in the
  files. Reading them back out for this check is only tested.

### Only tested
- The sheets and the summary show the plan correctly: where things are, the measurements, each
  chain's number, size and voltages, the estimates, which chains end in mid-row, and why panels were
  left off. all.html has every sheet.
- The lengths that the parts list says to cut the rails to.
- The gaps between panels and between rows, how far in from a panel's edges its rails cross it, and
  where the clamps and splices go.
- The wiring order, in which a chain snakes along the rows from one panel to the next.
- A design has the same panels, hardware and outputs with `whole_rows` as without it.
- A design is only refused for its rails if a line under its panels fails the check, and so never in
  place of "no system is possible". The message names the first face with such a line.
- Reading the input, telling an earlier set from your own files, and replacing the folder whole or
  not at all, even in a power cut.
- Private files stay private. It's proved that the mode that's chosen for a file keeps out the group
  or others as described above, but finding who could read the earlier set and applying that mode
  are only tested.

test/audit.py runs the built program on 250 random designs and two very large ones. It works out
from each design how many panels fit, the best chains and their voltages, and holds the files to
those. For the design with 1,200 faces, the best chains were worked out by hand.
test/audit_output.py does the same for 80 designs with yearly figures, and for one with 20 faces and
power for 200 panels, whose chains were also worked out by hand. test/audit_rows.py does it for 100
designs with and without `whole_rows`, and for a very large one with it. It takes their rows from
the roof sheets. Where a random design has a narrow path or an obstacle that's off its face, they
expect the refusal, and then mend it. test/privacy.py tries permissions on a real disk.
