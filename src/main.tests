// Runs the real main on a simulated machine. Here are the helpers for such scenes, and the tests of
// the command as a whole. The scenes for each subject are with that subject's other tests.
import json
import server/scenarios { CommandResult, read_file, run_command, write_file }
import ./design { Design }
import ./roof { ClearEdges, ClearPath, Face, Zone }
import ./samples { FaceCount, grid, grid_house, house_json, house_with_figures, small_face }

// Plays a scene on a machine that has just this design, as house.json.
pub fn play(design_json: Str, scene: fn()) {
  scenarios.run(main, autostart: false, files: [("house.json", design_json)], scene)
}

// There's a set for the example, and a second design with one panel fewer.
pub fn play_on_earlier_set(scene: fn()) {
  play(house_json, () => {
    expect run_command("house.json set").exit_code == 0
    write_file("smaller.json", house_json.replace("15000", "10000"))
    scene()
  })
}

pub fn names_in_set(faces: FaceCount) -> List<Text> {
  List.filled_by(faces, i => "roof-{i + 1}.svg")
    + ["wiring.svg", "parts.svg", "parts.csv", "all.html"]
}

// The run prints just this summary, and the wiring diagram has the same warnings.
pub fn expect_summary(given: Str, expected: Str) {
  play(given, () => {
    expect run_command("house.json set") == CommandResult { stdout: expected }
    wiring = read_file("set/wiring.svg") else panic("every set has a wiring diagram")
    warnings = expected.lines().filter(line => line.starts_with("Check "))
    expect samples.warnings_on(wiring) == warnings.map(line => copy line)
  })
}

// The run prints nothing but this complaint, and leaves the example's set as it was.
pub fn expect_refusal(given: Str, complaint: Str) {
  play_on_earlier_set(() => {
    earlier = names_in_set(2).map(name => read_file("set/{name}"))
    write_file("bad.json", given)
    expect run_command("bad.json set")
      == CommandResult { exit_code: 2, stderr: "solarset: bad.json: {complaint}\n" }
    expect names_in_set(2).map(name => read_file("set/{name}")) == earlier
  })
}

pub const house_summary = """
  FOR INSTALLER REVIEW - NOT FOR CONSTRUCTION
  14 Alder Lane: 25 panels in 3 chains, 10,125 W

  South: 19 panels in landscape rows
    Panels that fit in each row layout: portrait 15, landscape 19, mixed 19.
    Chain 1: 10 panels, from 262.86 V hot to 415.19 V cold.
    Chain 2: 9 panels, from 236.57 V hot to 373.68 V cold.

  West hip: 6 panels in portrait rows
    Panels that fit in each row layout: portrait 6, landscape 4, mixed 6.
    Chain 3: 6 panels, from 157.71 V hot to 249.12 V cold.

  Wrote roof-1.svg, roof-2.svg, wiring.svg, parts.svg, parts.csv, all.html.

  """

test "the example is planned and summed up" with scenarios {
  play(house_json, () => {
    expect run_command("house.json set") == CommandResult { stdout: house_summary }
  })
}

test "panels that are left off are accounted for" with scenarios {
  play(house_json.replace(`"inputs": 4`, `"inputs": 1`), () => {
    printed = run_command("house.json set").stdout
    expect printed.contains("6 panels left off, as the inverter has no free input.")
    expect printed.contains("West hip: 0 panels\n")
  })
}

test "equipment that can't work together gives exit code 1" with scenarios {
  play(house_json.replace("13.9", "21"), () => {
    expect run_command("house.json set") == CommandResult {
      exit_code: 1,
      stderr: "solarset: no system is possible: the panel's isc of 21.00 A is more than the inverter's max_isc of 20.00 A\n",
    }
  })
}

test "a design that can't be read gives exit code 2" with scenarios {
  play(house_json.replace("South", " "), () => {
    expect run_command("house.json set") == CommandResult {
      exit_code: 2,
      stderr: "solarset: house.json: faces[0].name: line 34: can't be blank\n",
    }

    expect run_command("x set")
      == CommandResult { exit_code: 2, stderr: "solarset: x: no such file or folder\n" }
  })
}

fn coefficients_json(voc: Str, vmp: Str) -> Text {
  house_json.replace(`"inputs": 4`, `"inputs": 1`).replace("-0.27", voc).replace("-0.35", vmp)
}

test "a coefficient that's a fraction, or in volts per degree, is refused" with scenarios {
  (voc, vmp, place) = each(
    ("-0.0027", "-0.0035", "voc_percent_per_c: line 12"),
    ("-0.10", "-0.11", "voc_percent_per_c: line 12"),
    ("-0.1", "-0.35", "voc_percent_per_c: line 12"),
    ("-0.27", "-0.1499", "vmp_percent_per_c: line 13"),
  )

  expect_refusal(
    coefficients_json(voc, vmp),
    "panel.{place}: must be from -1 to -0.15, in percent per degree, such as -0.27",
  )
}

test "coefficients at the end of their range get a set" with scenarios {
  expect_summary(coefficients_json("-0.15", "-0.15"), """
    FOR INSTALLER REVIEW - NOT FOR CONSTRUCTION
    14 Alder Lane: 15 panels in 1 chain, 6,075 W

    South: 15 panels in portrait rows
      Panels that fit in each row layout: portrait 15, landscape 19, mixed 19.
      4 panels left off, as the inverter has no free input.
      Chain 1: 15 panels, from 436.41 V hot to 594.00 V cold.

    West hip: 0 panels
      Panels that fit in each row layout: portrait 6, landscape 4, mixed 6.
      6 panels left off, as the inverter has no free input.

    Wrote roof-1.svg, roof-2.svg, wiring.svg, parts.svg, parts.csv, all.html.

    """)
}

fn house_with_rails(length_mm: Int) -> Design {
  var given = samples.house()
  given.mounting.rail_length_mm = length_mm
  given
}

// Each line is 1,214 mm long, and is cut at 700. With the first rafter at 40, its last foot is
// at 640.
fn narrow_house(first_rafter_mm: Int) -> Design {
  var given = house_with_rails(1_200)
  given.mounting.max_overhang_mm = 600
  given.panel.allows_landscape = false
  given.faces = [Face { ..samples.bare_face(1_214, 8_700), name: "Narrow" }]
  given.faces[0].rafters.first_mm = first_rafter_mm
  given
}

fn no_foot(index: Size, name: Str) -> Text {
  "faces[{index}]: {name} would have a rail with no foot, as rail_length_mm is too short for its rafters and overhang"
}

test "rails that would hang between two splices are refused" with scenarios {
  expect_refusal(json.encode(house_with_rails(500)), no_foot(0, "South"))
}

test "rails that would stick out from a splice beyond the last foot are refused" with scenarios {
  expect_refusal(json.encode(narrow_house(40)), no_foot(0, "Narrow"))
}

test "the same rails get a set if a rafter is at their splice" with scenarios {
  expect_summary(json.encode(narrow_house(100)), """
    FOR INSTALLER REVIEW - NOT FOR CONSTRUCTION
    14 Alder Lane: 5 panels in 1 chain, 2,025 W

    Narrow: 5 panels in portrait rows
      Panels that fit in each row layout: portrait 5.
      Chain 1: 5 panels, from 131.43 V hot to 207.60 V cold.

    Wrote roof-1.svg, wiring.svg, parts.svg, parts.csv, all.html.

    """)
}

test "short rails that all have a foot get a set" with scenarios {
  expect_summary(json.encode(house_with_rails(each(700, 1_200))), house_summary)
}

test "rails that are too short for a face only matter if it gets panels" with scenarios {
  var given = house_with_rails(700)
  given.faces[1].rafters.spacing_mm = 1_200
  given.inverter.max_panel_watts = 7_700
  expect_summary(json.encode(given), """
    FOR INSTALLER REVIEW - NOT FOR CONSTRUCTION
    14 Alder Lane: 19 panels in 2 chains, 7,695 W

    South: 19 panels in landscape rows
      Panels that fit in each row layout: portrait 15, landscape 19, mixed 19.
      Chain 1: 10 panels, from 262.86 V hot to 415.19 V cold.
      Chain 2: 9 panels, from 236.57 V hot to 373.68 V cold.

    West hip: 0 panels
      Panels that fit in each row layout: portrait 3, landscape 3, mixed 3.
      3 panels left off, as chains within the voltage limits can't take more.

    Wrote roof-1.svg, roof-2.svg, wiring.svg, parts.svg, parts.csv, all.html.

    """)
}

test "the refusal names the first face that would have a rail with no foot" with scenarios {
  var given = house_with_rails(700)
  given.faces = [small_face("South"), small_face("West"), small_face("North")]
  for edit face in given.faces[1..] { face.rafters.spacing_mm = 1_200 }
  expect_refusal(json.encode(given), no_foot(1, "West"))
}

test "short rails still give exit code 1 where no system is possible" with scenarios {
  var given = house_with_rails(500)
  given.faces = [samples.bare_face(3_600, 1_800)]
  play(json.encode(given), () => {
    expect run_command("house.json set") == CommandResult {
      exit_code: 1,
      stderr: "solarset: no system is possible: a chain needs 5 panels on one face, but no face has room for more than 3\n",
    }
  })
}

test "a face without a figure is refused if another has one" with scenarios {
  expect_refusal(
    json.encode(house_with_figures(west: none)),
    "faces[1]: West hip needs yearly_kwh_per_kw, as another face has it",
  )
}

test "a target is refused unless every face has a figure" with scenarios {
  (south, face) = each((some(1_400), "faces[1]: West hip"), (none, "faces[0]: South"))
  expect_refusal(
    json.encode(house_with_figures(8_000, south, none)),
    "{face} needs yearly_kwh_per_kw, as there's a target_kwh",
  )
}

test "short rails are judged on the chosen plan, and don't change the choice" with scenarios {
  var given = house_with_figures(8_000)
  given.mounting.rail_length_mm = 700
  given.faces[1].rafters.spacing_mm = 1_200
  given.inverter.tracking_min_volts = 50
  play(json.encode(given), () => {
    expect run_command("house.json set").stdout
      .contains("met. The most possible is 12,109 kWh, from 22 panels.")
  })

  // South alone would still meet the target.
  given.faces[1].yearly_kwh_per_kw = 1_500
  expect_refusal(json.encode(given), no_foot(1, "West hip"))
}

test "a whole_rows that isn't true or false is refused" with scenarios {
  expect_refusal(
    house_json.replace(`"West hip",`, `"West hip", "whole_rows": "yes",`),
    "faces[1].whole_rows: line 45: must be true or false",
  )
}

test "chains that end in mid-row are named, on a face with whole_rows" with scenarios {
  given = grid_house("Rows", [grid("Porch", 1, 16), grid("Barn", 2, 20, whole_rows: true)])
  expect_summary(json.encode(given), """
    FOR INSTALLER REVIEW - NOT FOR CONSTRUCTION
    Rows: 56 panels in 6 chains, 22,680 W

    Porch: 16 panels in portrait rows
      Panels that fit in each row layout: portrait 16.
      Chain 1: 8 panels, from 210.28 V hot to 332.16 V cold.
      Chain 2: 8 panels, from 210.28 V hot to 332.16 V cold.

    Barn: 40 panels in portrait rows
      Panels that fit in each row layout: portrait 40.
      Chain 3 ends partway along a row.
      Chain 5 ends partway along a row.
      Chain 3: 10 panels, from 262.86 V hot to 415.19 V cold.
      Chain 4: 10 panels, from 262.86 V hot to 415.19 V cold.
      Chain 5: 10 panels, from 262.86 V hot to 415.19 V cold.
      Chain 6: 10 panels, from 262.86 V hot to 415.19 V cold.

    Wrote roof-1.svg, roof-2.svg, wiring.svg, parts.svg, parts.csv, all.html.

    """)
}

test "with whole_rows, rows of 5, 5, 4 and 2 are wired as 10 and 6" with scenarios {
  var given = house_with_figures(11_000)
  given.faces[0].whole_rows = true
  expect_summary(json.encode(given), """
    FOR INSTALLER REVIEW - NOT FOR CONSTRUCTION
    14 Alder Lane: 21 panels in 3 chains, 8,505 W
    Estimated output: 11,299 kWh a year.
    Target of 11,000 kWh: met. The most possible is 13,446 kWh, from 25 panels.

    South: 16 panels in landscape rows
      Estimated output: 9,072 kWh a year.
      Panels that fit in each row layout: portrait 15, landscape 19, mixed 19.
      3 panels left off, as the target is met.
      Chain 1: 10 panels, from 262.86 V hot to 415.19 V cold.
      Chain 2: 6 panels, from 157.71 V hot to 249.12 V cold.

    West hip: 5 panels in portrait rows
      Estimated output: 2,227 kWh a year.
      Panels that fit in each row layout: portrait 6, landscape 4, mixed 6.
      1 panel left off, as the target is met.
      Chain 3: 5 panels, from 131.43 V hot to 207.60 V cold.

    Wrote roof-1.svg, roof-2.svg, wiring.svg, parts.svg, parts.csv, all.html.

    """)
}

test "chains that already end where a row ends stay as they are" with scenarios {
  var given = samples.house()
  for edit face in given.faces { face.whole_rows = true }
  expect_summary(json.encode(given), house_summary)
}

test "only a face with whole_rows has its breaks moved" with scenarios {
  given = grid_house("Rows", [grid("East", 3, 6), grid("West", 3, 6, whole_rows: true)])
  expect_summary(json.encode(given), """
    FOR INSTALLER REVIEW - NOT FOR CONSTRUCTION
    Rows: 36 panels in 4 chains, 14,580 W

    East: 18 panels in portrait rows
      Panels that fit in each row layout: portrait 18.
      Chain 1: 9 panels, from 236.57 V hot to 373.68 V cold.
      Chain 2: 9 panels, from 236.57 V hot to 373.68 V cold.

    West: 18 panels in portrait rows
      Panels that fit in each row layout: portrait 18.
      Chain 3: 6 panels, from 157.71 V hot to 249.12 V cold.
      Chain 4: 12 panels, from 315.43 V hot to 498.23 V cold.

    Wrote roof-1.svg, roof-2.svg, wiring.svg, parts.svg, parts.csv, all.html.

    """)
}

test "each break on a face moves in turn" with scenarios {
  given = grid_house("Rows", [grid("South", 5, 6, whole_rows: true)])
  expect_summary(json.encode(given), """
    FOR INSTALLER REVIEW - NOT FOR CONSTRUCTION
    Rows: 30 panels in 3 chains, 12,150 W

    South: 30 panels in portrait rows
      Panels that fit in each row layout: portrait 30.
      Chain 1: 12 panels, from 315.43 V hot to 498.23 V cold.
      Chain 2: 6 panels, from 157.71 V hot to 249.12 V cold.
      Chain 3: 12 panels, from 315.43 V hot to 498.23 V cold.

    Wrote roof-1.svg, wiring.svg, parts.svg, parts.csv, all.html.

    """)
}

test "a row that a path splits is still one row" with scenarios {
  var given = grid_house("Rows", [Face { ..grid("South", 3, 6, whole_rows: true), eave_mm: 8_700 }])
  given.faces[0].paths = [samples.path(3_900, 0, 900, 5_326)]
  expect_summary(json.encode(given), """
    FOR INSTALLER REVIEW - NOT FOR CONSTRUCTION
    Rows: 18 panels in 2 chains, 7,290 W

    South: 18 panels in portrait rows
      Panels that fit in each row layout: portrait 18.
      Chain 1: 6 panels, from 157.71 V hot to 249.12 V cold.
      Chain 2: 12 panels, from 315.43 V hot to 498.23 V cold.

    Wrote roof-1.svg, wiring.svg, parts.svg, parts.csv, all.html.

    """)
}

test "a chain ends in mid-row rather than go over the voltage limit" with scenarios {
  given = grid_house("Rows", [grid("South", 3, 7, whole_rows: true)])
  expect_summary(json.encode(given), """
    FOR INSTALLER REVIEW - NOT FOR CONSTRUCTION
    Rows: 21 panels in 2 chains, 8,505 W

    South: 21 panels in portrait rows
      Panels that fit in each row layout: portrait 21.
      Chain 1 ends partway along a row.
      Chain 1: 11 panels, from 289.14 V hot to 456.71 V cold.
      Chain 2: 10 panels, from 262.86 V hot to 415.19 V cold.

    Wrote roof-1.svg, wiring.svg, parts.svg, parts.csv, all.html.

    """)
}

test "a record low that may be in Fahrenheit is warned of" with scenarios {
  expect_summary(house_json.replace(`"inputs": 4`, `"inputs": 1`).replace("-18", "10"), """
    FOR INSTALLER REVIEW - NOT FOR CONSTRUCTION
    14 Alder Lane: 15 panels in 1 chain, 6,075 W
    Check the record low: 10 °C is 50 °F.

    South: 15 panels in portrait rows
      Panels that fit in each row layout: portrait 15, landscape 19, mixed 19.
      4 panels left off, as the inverter has no free input.
      Chain 1: 15 panels, from 394.29 V hot to 580.60 V cold.

    West hip: 0 panels
      Panels that fit in each row layout: portrait 6, landscape 4, mixed 6.
      6 panels left off, as the inverter has no free input.

    Wrote roof-1.svg, roof-2.svg, wiring.svg, parts.svg, parts.csv, all.html.

    """)
}

test "a current with no margin is warned of" with scenarios {
  warning = "Check the current: with a 25% margin it's 17.38 A, and an input takes 13.90 A."
  expect_summary(
    house_json.replace(`"max_isc": 20`, `"max_isc": 13.9`),
    house_summary.replace("10,125 W\n", "10,125 W\n{warning}\n"),
  )
}

test "both warnings follow the estimate, with the record low's first" with scenarios {
  var given = house_with_figures(8_000)
  given.temperatures.coldest_c = 1
  given.inverter.max_isc = 17.37
  expect_summary(json.encode(given), """
    FOR INSTALLER REVIEW - NOT FOR CONSTRUCTION
    14 Alder Lane: 15 panels in 2 chains, 6,075 W
    Estimated output: 8,505 kWh a year.
    Target of 8,000 kWh: met. The most possible is 13,446 kWh, from 25 panels.
    Check the record low: 1 °C is 34 °F.
    Check the current: with a 25% margin it's 17.38 A, and an input takes 17.37 A.

    South: 15 panels in portrait rows
      Estimated output: 8,505 kWh a year.
      Panels that fit in each row layout: portrait 15, landscape 19, mixed 19.
      4 panels left off, as the target is met.
      Chain 1: 8 panels, from 210.28 V hot to 316.89 V cold.
      Chain 2: 7 panels, from 184.00 V hot to 277.28 V cold.

    West hip: 0 panels
      Panels that fit in each row layout: portrait 6, landscape 4, mixed 6.
      6 panels left off, as the target is met.

    Wrote roof-1.svg, roof-2.svg, wiring.svg, parts.svg, parts.csv, all.html.

    """)
}

test "clear paths along the edges that are in inches are refused" with scenarios {
  in_mm = `"eave": 300, "ridge": 460, "left": 920, "right": 460`
  expect_refusal(
    house_json.replace(in_mm, `"eave": 12, "ridge": 18, "left": 36, "right": 18`),
    "faces[0].clear_edges_mm.eave: line 38: must be 0, or from 100 to 100,000 millimeters",
  )
}

test "a path that's in inches is refused" with scenarios {
  expect_refusal(
    house_json.replace(`"width_mm": 920`, each(`"width_mm": 36`, `"width_mm": 99`)),
    "faces[1].paths[0].width_mm: line 52: must be from 100 to 100,000 millimeters",
  )
}

test "a skylight that was measured from a hip's slanted edge is refused" with scenarios {
  var given = samples.house()
  given.faces[1].obstacles = [Zone { ..samples.zone(1_200, 2_600, 600, 900), name: "Skylight" }]
  expect_refusal(json.encode(given), "faces[1]: Skylight is outside this face")
}

test "a path that only touches a hip's slanted edge is refused" with scenarios {
  var given = samples.house()
  given.faces[1].paths.push(ClearPath { ..samples.path(8_700, 2_150, 600, 900), name: "Ladder" })
  expect_refusal(json.encode(given), "faces[1]: Ladder is outside this face")
}

test "a design that's just inside each limit gets a set, and no warning" with scenarios {
  var given = samples.house()
  given.temperatures.coldest_c = 0
  given.panel.isc = 14
  given.inverter.max_isc = 17.5
  given.faces[0].clear_edges_mm = ClearEdges { eave: 0, ridge: 460, left: 920, right: 100 }
  given.faces[0].obstacles[1] = samples.zone(3_500, 2_900, 50, 50, 25)
  given.faces[1].paths = [samples.path(5_900, 0, 100, 4_300), samples.path(8_699, 2_150, 600, 100)]
  given.faces[1].obstacles = [samples.zone(1_200, 2_600, 600, 900, 100)]
  expect_summary(json.encode(given), """
    FOR INSTALLER REVIEW - NOT FOR CONSTRUCTION
    14 Alder Lane: 26 panels in 3 chains, 10,530 W

    South: 20 panels in mixed rows
      Panels that fit in each row layout: portrait 16, landscape 19, mixed 20.
      Chain 1: 10 panels, from 262.86 V hot to 397.11 V cold.
      Chain 2: 10 panels, from 262.86 V hot to 397.11 V cold.

    West hip: 6 panels in portrait rows
      Panels that fit in each row layout: portrait 6, landscape 6, mixed 6.
      Chain 3: 6 panels, from 157.71 V hot to 238.27 V cold.

    Wrote roof-1.svg, roof-2.svg, wiring.svg, parts.svg, parts.csv, all.html.

    """)
}
