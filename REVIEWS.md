# Reviews

## 2027-01-09, of 494758c
**No bug found.**

### What I tried
- About 50,000 random designs, with figures out to the ends of their ranges. None panicked or took
  5 s. About 26,000 got a set, which a checker of my own held to the clearances, overlaps, voltages,
  counts, cut list and "partway" lines. Each had the same panels, hardware and outputs without
  `whole_rows`.
- Input that was cut short, doubled, in other encodings, or had repeated, null or misspelled fields.
  Names with markup, control characters, the parts' own titles or 100,000 letters.
- Folders reached through a link, the working folder, the design or the summary inside the folder,
  eight runs at once, and 50 runs that were sent a kill or an interrupt as they saved.
- 20 faces of 100 by 100 m with yearly figures and 200 obstacles each (2 s), one with 3,000
  obstacles (1 s), and 5,000 faces (6 s).

I had nothing to render SVG with, so I read the sheets' markup and didn't see them as pictures.

### For the owner to decide
These aren't bugs, as README.md or NOTES.md allows each, but they could hurt a user. Each starts
from examples/house.json.

1. **The current has no safety margin.** With `max_isc` 13.9, the same as the panel's `isc`, I got a
   set and no warning. That figure is for 25 °C and standard sun, and a panel can give more. The
   parts sheet does ask the installer to apply the code's safety factors.
2. **"The most possible" may be a plan that the program refuses.** Use 700 mm rails,
   `tracking_min_volts` 50, West hip's rafters 1,200 mm apart, and figures of 1,400 and 1,100. A
   target of 8,000 says "The most possible is 12,109 kWh". A target of 12,000 then gets exit code 2,
   for a rail with no foot.
3. **`whole_rows` can end a chain in mid-row where safe whole rows exist.** Use one face with
   `whole_rows`, an eave of 8,500, a ridge of 11,000, a slope of 8,000, West hip's rafters and clear
   edges, and no paths. Its rows of 6, 7, 7 and 7 are wired as 6, 12 and 9, with "Chain 2 ends
   partway along a row", though 13, 7 and 7 would be safe. That was about 1 in 350 of the random
   faces with such a line. It belongs with the open question in NOTES.md.
4. **A file that's put in the folder while a run is saving is deleted,** with exit code 0. I added
   quote.txt as a run began to save 13,000 panels, which took about 30 ms.

You've already accepted these three, which are still so:
- A coefficient in V/°C can pass. With `voc` 53.4, `vmp` 44, -0.16 for both coefficients, one input
  and `tracking_max_volts` 550, a chain of 10 is shown as 570.74 V cold. It would reach 602.8 V, on
  a 600 V inverter.
- Prices that are added to parts.csv are lost in the next run, with no warning.
- A row keeps one height across a path. One face got 4 panels, where each side of its path got 4
  when it was tried alone.

### Also noticed
A folder with mode 2770 came back as 750, so its group could no longer write to it. One that
belonged to a group that I wasn't in was refused, with exit code 3.
