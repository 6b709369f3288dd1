# solarset

solarset shows a homeowner what solar panels would really fit on the roof, before asking for quotes.
You give it your roof's measurements and the figures from your equipment's data sheets. It lays out
the panels, joins them into series chains for one inverter, and places the rails. Then it writes
roof drawings, a wiring diagram and a parts list. All of that is marked for an installer's review,
and isn't for construction.

## Making a drawing set
From this folder, build the program and run it on the example house:

    stet build
    tmp/main examples/house.json drawings

It prints this summary:

    FOR INSTALLER REVIEW - NOT FOR CONSTRUCTION
    14 Alder Lane: 25 panels in 3 chains, 10,125 W

    South: 19 panels in landscape rows
      Panels that fit in each row layout: portrait 15, landscape 19, mixed 19.
      Chain 1: 10 panels, from 262.86 V hot to 415.19 V cold.
      Chain 2: 9 panels, from 236.57 V hot to 373.68 V cold.

    West hip: 6 panels in portrait rows
      Panels that fit in each row layout: portrait 6, landscape 4, mixed 6.
      Chain 3: 6 panels, from 157.71 V hot to 249.12 V cold.

    Wrote roof-1.svg, roof-2.svg, wiring.svg, parts.svg, parts.csv, all.html.

If the inverter can't take all the panels that fit, the summary says how many were left off, and
why. The files are in the folder `drawings`:

| File | What it is |
|-|-|
| all.html | every sheet in one file, to send or to print from a browser |
| roof-1.svg, roof-2.svg, … | each face to scale, with its panels, chains, hardware and measurements |
| wiring.svg | each chain, its input on the inverter, and its voltages when cold and hot |
| parts.svg, parts.csv | the parts list, as a sheet and for a spreadsheet |

Running it again replaces the whole set, **along with any edits to its files,** so copy parts.csv
elsewhere before you add prices.

## Describing your house
Copy [examples/house.json](examples/house.json), and put in your own figures. Distances are whole
millimeters (an inch is 25.4), measured along the roof's surface. As you face a roof from the
ground, x goes right from the left end of its eave, even on a hip, and y goes up the slope.
**Temperatures are Celsius,** in whole degrees from -90 to 120.

**List your best face first,** then your next best, and so on. Unless you give yearly figures, the
program knows nothing of sun or shade, so leave out any face that's shaded. It wires the most panels
that it can. Among the ways to wire that many, your first face gets as many as it can, and then your
second, even if that takes more chains.

| Field | Meaning |
|-|-|
| `title` | the name on the set, such as your address |
| `target_kwh` | optional: what you use in a year, a whole number from 1 to 1,000,000. It needs every face's `yearly_kwh_per_kw` |
| **temperatures** | |
| `coldest_c` | the record low where you live, in °C. One above 0 gets a warning |
| `hottest_panel_c` | the hottest that a panel gets, often 35 °C above the record high |
| **panel** | |
| `model`, `length_mm`, `width_mm`, `watts` | from the data sheet |
| `voc`, `vmp`, `isc` | open-circuit volts, maximum-power volts and short-circuit amps, at STC |
| `voc_percent_per_c`, `vmp_percent_per_c` | temperature coefficients in %/°C, such as -0.27. Each has to be from -1 to -0.15. If there's none for Vmp, the one for Pmax is the usual stand-in |
| `allows_landscape` | optional. Make it `false` if the panel can't be clamped on its short sides |
| **inverter** | |
| `model`, `max_volts` | its name, and its maximum DC voltage |
| `tracking_min_volts`, `tracking_max_volts` | its MPPT range. If its start-up voltage is above the minimum, use that |
| `inputs`, `max_isc` | the number of MPPT inputs, and the short-circuit amps that each can take. You get a warning if that's less than `isc` × 1.25 |
| `max_panel_watts` | the most DC power that may be connected |
| **mounting** | |
| `rail_length_mm` | the length that rails are sold in. If that's so short that a cut piece would have no foot on a rafter, the design is refused, and the message names the first such face |
| `rail_end_mm` | how far a rail has to reach past its last panel and its last foot |
| `max_span_mm`, `max_overhang_mm` | the most rail between two feet, and beyond the last one |
| `panel_gap_mm`, `row_gap_mm` | the gaps between panels in a row, and between rows |
| **faces** | |
| `name`, `eave_mm`, `slope_mm` | the length of the eave, and the distance straight up the roof to the ridge |
| `ridge_mm`, `ridge_start_mm` | optional, for a hip or a valley: the ridge's length (0 for a triangle), and the x of its left end if it isn't centered |
| `rafters` | `first_mm`, the x of the leftmost rafter's center, and `spacing_mm` |
| `clear_edges_mm` | the width of the clear path along the `eave`, `ridge`, `left` and `right` edges. Each is 0, or at least 100 |
| `obstacles`, `paths` | optional lists of rectangles to keep off. Each has a `name`, the `x_mm` and `y_mm` of its lower left corner, `width_mm`, `height_mm` and an optional `clearance_mm` all around. A path is at least 100 each way, and both kinds have to overlap their face |
| `yearly_kwh_per_kw` | optional: what 1 kW of panels makes there in a year, shade included, from a solar calculator. It's a whole number from 1 to 3,000. Give it for every face or for none |
| `whole_rows` | optional, `true` or `false` (the default). Make it `true` to have this face's chains end where a row ends |

## Checking your figures
Two figures get a warning, in the summary and at the top of the wiring diagram, and you still get
the same plan. One is a `coldest_c` above 0, in case you meant Fahrenheit. The other is an `isc`
that lacks a 25% margin, since bright sun gives more current than the data sheet says. If `isc`
itself is more than `max_isc`, no system is possible.

    Check the record low: 10 °C is 50 °F.
    Check the current: with a 25% margin it's 17.38 A, and an input takes 13.90 A.

A design is refused if a clear path is 1 to 99 mm, in case you meant inches, or if a coefficient is
a fraction such as -0.0027. It's also refused if an obstacle or a path, with its clearance, shares
no area with its face. Touching isn't enough.

**These slips aren't caught, and can give you an unsafe set:**
- A record low of 0 or less is in Fahrenheit.
- A coefficient is in V/°C, and happens to be from -1 to -0.15. A chain can then be over the limit.
- An obstacle's size or a clearance is in inches, or so is a path of 100 inches or more.
- An obstacle or a path is mismeasured, but is still on its face.

## Sizing the system to what you use
With `yearly_kwh_per_kw`, a face's output is its panels × `watts` × its figure ÷ 1,000, in kWh.
**The estimate is only as good as your figures, and it ignores any power that the inverter clips.**

The chains are then chosen by their output. If your `target_kwh` can be met, you get the fewest
panels that meet it, placed to make the most. If it can't, or you give none, you get the most
output, from the fewest panels that make it. A tie goes to the faces in their listed order. With
figures of 1,400 and 1,100 for the example's faces, and a target of 8,000, the summary says:

    Estimated output: 8,505 kWh a year.
    Target of 8,000 kWh: met. The most possible is 13,446 kWh, from 25 panels.

Each output is rounded down by itself, so the faces' can add up to a little less than the total. A
target that's missed still gets a set, and is short by the target less that total. Only the chosen
plan's rails are checked, so "the most possible" may be a plan that would be refused for its rails.
A design with figures can have up to 20 faces, and power for up to 200 panels.

## Ending chains where a row ends
A row is all of a face's panels at one height, even if a path or an obstacle splits it. A face's
chains are as even as they can be, so two of them often share a row. With `whole_rows`, rows of 5,
5, 4 and 2 are wired as 10 and 6, and not as 8 and 8. Each break between two chains moves in turn to
the nearest row end that's strictly between the breaks on either side, or to the earlier of two. If
there's none, it stays. The panels, the hardware, the outputs and the number of chains don't change.

**Your inverter's voltage limits come first.** If those moves would leave a chain too long or too
short, the face starts again, and each break only considers row ends that keep both its chains
within the limits. The summary and the roof sheet name each chain that still ends in mid-row.

## When it stops
| Exit code | What happened |
|-|-|
| 0 | The set was written, even if there's a warning or the target was missed. |
| 1 | No system is possible. An earlier set stays as it was. |
| 2 | The input has a mistake, or its rails are too short. An earlier set stays as it was. |
| 3 | The folder couldn't be written, or it has something in it that isn't part of a set. |
| 101 | The summary couldn't be printed, as on a full disk, **though the set has been written.** An internal error gives this code too. |

It only looks for your own files as it starts to save, so one that you add during a run can be lost.

## Keeping your files private
If the group or others couldn't read a file of the earlier set, they can't read the one that
replaces it, nor any file that's new to the set. The rest get the usual permissions. Every file but
parts.csv shows your title, and all.html has every sheet, so make them all private, as with
`chmod 600 drawings/*`, while no run is saving.

A new set doesn't keep a group or an access list that you gave a file or the folder. So a file that
was kept from the group or from others, such as one with mode 640 or 604, comes back as 600 if it
had an access list, or if its group or the folder's wasn't your own. So do all the files, if the
folder had an access list and wasn't open to both. **This has limits:**
- Only Linux's access lists are noticed, and not one that keeps a single user from a file that
  everyone else can read, or one that the folder above passes on to new files.
- If the folder above passes on another group, and you've moved the whole set to your own, a 640
  file can come back as 640 in that other group. A 600 file stays private.

## How far you can rely on it
The proofs are about the plan that the program works out from your figures, and say nothing of a run
that stops with an internal error. `stet prove --list-claims` lists them in full.

### Proved, for every plan
- Every panel is in exactly one chain, and each chain stays on one face and has its own input.
- Each chain is within the inverter's voltage limits at both temperature extremes and between them,
  if voltage changes in a straight line with temperature. Rounding the voltages to 0.01 V never
  makes an unsafe chain look safe.
- The panels' total `watts` and their `isc` are within the inverter's limits. **Those are the data
  sheet's figures, with no margin** for heat, bright sun or the electrical code.
- The summary has each warning that's due. No coefficient is out of range, and no clear path is 1 to
  99 mm wide.
- Every panel has the data sheet's size, and only lies sideways if it may. It lies on two lines of
  rail, whose feet are on rafters and within the span and overhang limits. No rail is longer than
  those that are sold, and there are enough clamps and splices.
- Each face has the fewest chains that can hold its panels, and they're even or follow `whole_rows`.
- No other choice of chains is better by the rules above, and the estimates are what the plan makes
  by your figures. "No system is possible" is only said if no face has room for a chain that the
  inverter can take.

That last point rests on the count of panels that fit. It's proved that no other stack of rows holds
more, but how many fit in one row is only tested, and so is that the count isn't too high. A row
keeps its height across the whole face, so an installer who staggers panels around a vent may fit
more.

### Checked on every run
It's proved that no set is written unless it passes these checks, but not that every design does.
- Every obstacle and path shares some area with its face.
- No panel or rail covers an obstacle, its clearance or a clear path, or goes over an edge.
- No two panels overlap, and as many are placed as were wired.
- Each cut piece of rail has a foot on a rafter.
- Every file is marked for an installer's review.
- The drawings and both parts lists have the same counts. Reading those counts back out of the files
  is only tested.

### Only tested
- Your figures are read correctly, and the sheets and the summary show the plan correctly. That
  includes the measurements, the voltages, the lengths to cut and the words of the warnings.
- The gaps, the wiring order and the places of the clamps and splices are right, and the rails cross
  each panel a quarter of the way in.
- `whole_rows` changes no panel, hardware or output, and its note on a chain in mid-row is printed.
- A design is only refused for its rails if a piece under its panels would have no foot.
- An earlier set is told from your own files, and is replaced whole or not at all, even in a power
  cut.
- Private files stay private. Choosing a mode from who could read the earlier set is proved, but
  finding who could and applying the mode are not.

`stet prove --thorough` checks the proofs, and `stet test --thorough --scripts` runs the tests. Its
scripts in test/ run the built program on over 400 random designs and some very large ones, and hold
the files to answers that are worked out independently.
