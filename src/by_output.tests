import json
import server/scenarios { CommandResult, run_command }
import ./estimate { Outcome }
import ./main { expect_summary, play }
import ./plan { Plan }
import ./samples { grid, grid_house, house_with_figures }

test "outputs are rounded down, and the total from its exact sum" {
  // The faces make 10,780.695 and 2,677.86 kWh.
  expect Plan(house_with_figures(south: 1_401, west: 1_102)).estimate
    is some(Estimate { kwh: 13_458, kwh_by_face: [10_780, 2_677], .. })
}

test "a target is held against the exact output" {
  // All the panels make 13,458.555 kWh.
  (kwh, outcome) = each(
    (13_458, Outcome.met(13_458, 25)),
    (13_459, Outcome.short(1)),
    (1_000_000, Outcome.short(986_542)),
  )

  expect Plan(house_with_figures(kwh, 1_401, 1_102)).estimate?.target == Target { kwh, outcome }
}

test "yearly figures give an estimate for the system and for each face" with scenarios {
  expect_summary(json.encode(house_with_figures()), """
    FOR INSTALLER REVIEW - NOT FOR CONSTRUCTION
    14 Alder Lane: 25 panels in 3 chains, 10,125 W
    Estimated output: 13,446 kWh a year.

    South: 19 panels in landscape rows
      Estimated output: 10,773 kWh a year.
      Panels that fit in each row layout: portrait 15, landscape 19, mixed 19.
      Chain 1: 10 panels, from 262.86 V hot to 415.19 V cold.
      Chain 2: 9 panels, from 236.57 V hot to 373.68 V cold.

    West hip: 6 panels in portrait rows
      Estimated output: 2,673 kWh a year.
      Panels that fit in each row layout: portrait 6, landscape 4, mixed 6.
      Chain 3: 6 panels, from 157.71 V hot to 249.12 V cold.

    Wrote roof-1.svg, roof-2.svg, wiring.svg, parts.svg, parts.csv, all.html.

    """)
}

test "the most output is chosen, though it leaves some power unused" with scenarios {
  var given = grid_house("Gable", [grid("North", 1, 21, 800), grid("South", 1, 21, 1_400)])
  given.inverter.max_panel_watts = 9_000
  expect_summary(json.encode(given), """
    FOR INSTALLER REVIEW - NOT FOR CONSTRUCTION
    Gable: 21 panels in 2 chains, 8,505 W
    Estimated output: 11,907 kWh a year.

    North: 0 panels
      Panels that fit in each row layout: portrait 21.
      21 panels left off, as the inverter can't take more power.

    South: 21 panels in portrait rows
      Estimated output: 11,907 kWh a year.
      Panels that fit in each row layout: portrait 21.
      Chain 1: 11 panels, from 289.14 V hot to 456.71 V cold.
      Chain 2: 10 panels, from 262.86 V hot to 415.19 V cold.

    Wrote roof-1.svg, roof-2.svg, wiring.svg, parts.svg, parts.csv, all.html.

    """)
}

test "a target is met with the fewest panels" with scenarios {
  expect_summary(json.encode(house_with_figures(8_000)), """
    FOR INSTALLER REVIEW - NOT FOR CONSTRUCTION
    14 Alder Lane: 15 panels in 2 chains, 6,075 W
    Estimated output: 8,505 kWh a year.
    Target of 8,000 kWh: met. The most possible is 13,446 kWh, from 25 panels.

    South: 15 panels in portrait rows
      Estimated output: 8,505 kWh a year.
      Panels that fit in each row layout: portrait 15, landscape 19, mixed 19.
      4 panels left off, as the target is met.
      Chain 1: 8 panels, from 210.28 V hot to 332.16 V cold.
      Chain 2: 7 panels, from 184.00 V hot to 290.64 V cold.

    West hip: 0 panels
      Panels that fit in each row layout: portrait 6, landscape 4, mixed 6.
      6 panels left off, as the target is met.

    Wrote roof-1.svg, roof-2.svg, wiring.svg, parts.svg, parts.csv, all.html.

    """)
}

test "a target that needs a second face takes a shortest chain there" with scenarios {
  expect_summary(json.encode(house_with_figures(11_000)), """
    FOR INSTALLER REVIEW - NOT FOR CONSTRUCTION
    14 Alder Lane: 21 panels in 3 chains, 8,505 W
    Estimated output: 11,299 kWh a year.
    Target of 11,000 kWh: met. The most possible is 13,446 kWh, from 25 panels.

    South: 16 panels in landscape rows
      Estimated output: 9,072 kWh a year.
      Panels that fit in each row layout: portrait 15, landscape 19, mixed 19.
      3 panels left off, as the target is met.
      Chain 1: 8 panels, from 210.28 V hot to 332.16 V cold.
      Chain 2: 8 panels, from 210.28 V hot to 332.16 V cold.

    West hip: 5 panels in portrait rows
      Estimated output: 2,227 kWh a year.
      Panels that fit in each row layout: portrait 6, landscape 4, mixed 6.
      1 panel left off, as the target is met.
      Chain 3: 5 panels, from 131.43 V hot to 207.60 V cold.

    Wrote roof-1.svg, roof-2.svg, wiring.svg, parts.svg, parts.csv, all.html.

    """)
}

test "exactly enough meets a target, on the first of two equal faces" with scenarios {
  faces = [
    grid("Porch", 1, 4, 1_500),
    grid("North", 1, 12, 900),
    grid("East", 1, 12, 1_000),
    grid("West", 1, 12, 1_000),
  ]

  expect_summary(json.encode(grid_house("Exactly enough", copy faces, 2_430)), """
    FOR INSTALLER REVIEW - NOT FOR CONSTRUCTION
    Exactly enough: 6 panels in 1 chain, 2,430 W
    Estimated output: 2,430 kWh a year.
    Target of 2,430 kWh: met. The most possible is 14,094 kWh, from 36 panels.

    Porch: 0 panels
      Panels that fit in each row layout: portrait 4.
      4 panels left off, as chains within the voltage limits can't take more.

    North: 0 panels
      Panels that fit in each row layout: portrait 12.
      12 panels left off, as the target is met.

    East: 6 panels in portrait rows
      Estimated output: 2,430 kWh a year.
      Panels that fit in each row layout: portrait 12.
      6 panels left off, as the target is met.
      Chain 1: 6 panels, from 157.71 V hot to 249.12 V cold.

    West: 0 panels
      Panels that fit in each row layout: portrait 12.
      12 panels left off, as the target is met.

    Wrote roof-1.svg, roof-2.svg, roof-3.svg, roof-4.svg, wiring.svg, parts.svg, parts.csv, all.html.

    """)
}

test "a target that's out of reach gets the most output, from the fewest panels" with scenarios {
  var given =
    grid_house("One input", [grid("East", 1, 12, 1_000), grid("South", 1, 10, 1_200)], 6_000)
  given.inverter.inputs = 1
  expect_summary(json.encode(given), """
    FOR INSTALLER REVIEW - NOT FOR CONSTRUCTION
    One input: 10 panels in 1 chain, 4,050 W
    Estimated output: 4,860 kWh a year.
    Target of 6,000 kWh: 1,140 kWh short.

    East: 0 panels
      Panels that fit in each row layout: portrait 12.
      12 panels left off, as the inverter has no free input.

    South: 10 panels in portrait rows
      Estimated output: 4,860 kWh a year.
      Panels that fit in each row layout: portrait 10.
      Chain 1: 10 panels, from 262.86 V hot to 415.19 V cold.

    Wrote roof-1.svg, roof-2.svg, wiring.svg, parts.svg, parts.csv, all.html.

    """)
}

test "figures and a target still give exit code 1 where no system is possible" with scenarios {
  play(json.encode(grid_house("Porch", [grid("Porch", 1, 4, 1_500)], each(none, 1))), () => {
    expect run_command("house.json set") == CommandResult {
      exit_code: 1,
      stderr: "solarset: no system is possible: a chain needs 5 panels on one face, but no face has room for more than 4\n",
    }
  })
}
