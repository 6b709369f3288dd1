# Reviews

## 2027-01-09, a second look, of 231d8d5
**No bug found.** I looked where the review below didn't, and its points for the owner are still
open.

### What I tried
- The sheets as pictures, drawn by librsvg in a stand-in font: a rectangle, a hip, a valley, a
  triangle, a 32 m barn, long names in capitals, and a chain that takes two lines of the wiring
  diagram. The parts sheet has the ticket's gap and indents. There's no browser here, so I didn't
  see or print all.html.
- 5,000 random faces of ordinary sizes, of which 4,490 got a set. I held those, and each with less
  power, to rules that the last review didn't list: the gaps, where clamps and splices go, the rails'
  ends, the fewest pieces, the feet's spacing, the wiring order, the row style, and which panels
  come off. A mirrored face held as many panels, and repeated or reordered obstacles moved none.
  Another obstacle never made more fit, and a longer overhang never made fewer.
- 2,000 designs whose names had spreadsheet formulas, separators, line breaks, emoji or characters
  that XML forbids. Each was refused for a blank name, or gave well-formed sheets and a spreadsheet
  that a second run replaced. Also numbers with exponents, in quotes, or too large for 64 bits.
- Folder names with `..` after a link or a missing folder, hidden files, a pipe named parts.csv, and
  a write that failed partway. No file of mine was lost, and the earlier set stayed whole. Also a
  design read from a pipe, and the summary piped back in.
- 20 faces with yearly figures and 200 panels, in 16 to 200 chains (0.6 s at most). A million panels
  of 100 mm took 16 s and 3.8 GB.

### For the owner to decide
These aren't bugs, as the program does what the figures say. But each is an easy slip that gets
exit code 0 and no warning. Each starts from examples/house.json.

1. **A record low in Fahrenheit can give a chain that's over the limit.** With one input and
   `coldest_c` 10, I got a chain of 15, shown as 580.60 V cold. At 10 °F it would reach 614 V, on a
   600 V inverter. With -12 I got 14. The wiring diagram does say "at 10 °C", but README.md's line
   for `coldest_c` doesn't give the unit.
2. **An obstacle that's wholly off a hip is accepted.** Only one beyond the face's length or height
   is refused. I gave West hip a skylight of 600 by 900 at x 1,200 and y 2,600, as if I'd measured x
   from the slanted edge beside it. The sheet lists it, but draws only its tag, beside the roof. The
   real one would be at x 3,014 to 3,614, and a panel starts at 3,369.
3. **Clear paths in inches are accepted,** though a panel, a rail or a rafter spacing in inches is
   refused. With 12, 18, 36 and 18 for South's `clear_edges_mm`, it got 25 panels and not 19.

### Also noticed
- Files that I'd made private (600) came back readable by all (644) after the next run.
- On the barn, a walkway's tag hid a hatch of 600 by 600 mm that was in the middle of it.

## 2027-01-09, of 494758c
**No bug found.**

### What I tried
- About 50,000 random designs, with figures out to the ends of their ranges. None panicked or took
  5 s. About 26,000 got a set, which a checker of my own held to the clearances, overlaps, voltages,
  counts, cut list and "partway" lines. Each had the same panels, hardware and outputs without
  `whole_rows`.
- Input that was cut short, doubled, in other encodings, or had repeated, null or misspelled fields.
  Names with markup, control characters, the parts' own titles or 100,000 letters.
- Folders reached through a link, the working folder, the design or the summary inside the folder,
  eight runs at once, and 50 runs that were sent a kill or an interrupt as they saved.
- 20 faces of 100 by 100 m with yearly figures and 200 obstacles each (2 s), one with 3,000
  obstacles (1 s), and 5,000 faces (6 s).

I had nothing to render SVG with, so I read the sheets' markup and didn't see them as pictures.

### For the owner to decide
These aren't bugs, as README.md or NOTES.md allows each, but they could hurt a user. Each starts
from examples/house.json.

1. **The current has no safety margin.** With `max_isc` 13.9, the same as the panel's `isc`, I got a
   set and no warning. That figure is for 25 °C and standard sun, and a panel can give more. The
   parts sheet does ask the installer to apply the code's safety factors.
2. **"The most possible" may be a plan that the program refuses.** Use 700 mm rails,
   `tracking_min_volts` 50, West hip's rafters 1,200 mm apart, and figures of 1,400 and 1,100. A
   target of 8,000 says "The most possible is 12,109 kWh". A target of 12,000 then gets exit code 2,
   for a rail with no foot.
3. **`whole_rows` can end a chain in mid-row where safe whole rows exist.** Use one face with
   `whole_rows`, an eave of 8,500, a ridge of 11,000, a slope of 8,000, West hip's rafters and clear
   edges, and no paths. Its rows of 6, 7, 7 and 7 are wired as 6, 12 and 9, with "Chain 2 ends
   partway along a row", though 13, 7 and 7 would be safe. That was about 1 in 350 of the random
   faces with such a line. It belongs with the open question in NOTES.md.
4. **A file that's put in the folder while a run is saving is deleted,** with exit code 0. I added
   quote.txt as a run began to save 13,000 panels, which took about 30 ms.

You've already accepted these three, which are still so:
- A coefficient in V/°C can pass. With `voc` 53.4, `vmp` 44, -0.16 for both coefficients, one input
  and `tracking_max_volts` 550, a chain of 10 is shown as 570.74 V cold. It would reach 602.8 V, on
  a 600 V inverter.
- Prices that are added to parts.csv are lost in the next run, with no warning.
- A row keeps one height across a path. One face got 4 panels, where each side of its path got 4
  when it was tried alone.

### Also noticed
A folder with mode 2770 came back as 750, so its group could no longer write to it. One that
belonged to a group that I wasn't in was refused, with exit code 3.
