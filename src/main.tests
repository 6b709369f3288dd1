// Runs the real main on a simulated machine. Here are the helpers for such scenes, and the tests of
// the command as a whole. The scenes for each subject are with that subject's other tests.
import json
import server/scenarios { CommandResult, read_file, run_command, write_file }
import ./roof { ClearEdges, ClearPath, Zone }
import ./samples { FaceCount, house_json, house_with_figures }

// Plays a scene on a machine that has just this design, as house.json.
pub fn play(design_json: Str, scene: fn()) {
  scenarios.run(main, autostart: false, files: [("house.json", design_json)], scene)
}

// There's a set for the example, and a second design with one panel fewer.
pub fn play_on_earlier_set(scene: fn()) {
  play(house_json, () => {
    expect run_command("house.json set").exit_code == 0
    write_file("smaller.json", house_json.replace("15000", "10000"))
    scene()
  })
}

pub fn names_in_set(faces: FaceCount) -> List<Text> {
  List.filled_by(faces, i => "roof-{i + 1}.svg")
    + ["wiring.svg", "parts.svg", "parts.csv", "all.html"]
}

// The run prints just this summary, and the wiring diagram has the same warnings.
pub fn expect_summary(given: Str, expected: Str) {
  play(given, () => {
    expect run_command("house.json set") == CommandResult { stdout: expected }
    wiring = read_file("set/wiring.svg") else panic("every set has a wiring diagram")
    warnings = expected.lines().filter(line => line.starts_with("Check "))
    expect samples.warnings_on(wiring) == warnings.map(line => copy line)
  })
}

// The run prints nothing but this complaint, and leaves the example's set as it was.
pub fn expect_refusal(given: Str, complaint: Str) {
  play_on_earlier_set(() => {
    earlier = names_in_set(2).map(name => read_file("set/{name}"))
    write_file("bad.json", given)
    expect run_command("bad.json set")
      == CommandResult { exit_code: 2, stderr: "solarset: bad.json: {complaint}\n" }
    expect names_in_set(2).map(name => read_file("set/{name}")) == earlier
  })
}

pub const house_summary = """
  FOR INSTALLER REVIEW - NOT FOR CONSTRUCTION
  14 Alder Lane: 25 panels in 3 chains, 10,125 W

  South: 19 panels in landscape rows
    Panels that fit in each row layout: portrait 15, landscape 19, mixed 19.
    Chain 1: 10 panels, from 262.86 V hot to 415.19 V cold.
    Chain 2: 9 panels, from 236.57 V hot to 373.68 V cold.

  West hip: 6 panels in portrait rows
    Panels that fit in each row layout: portrait 6, landscape 4, mixed 6.
    Chain 3: 6 panels, from 157.71 V hot to 249.12 V cold.

  Wrote roof-1.svg, roof-2.svg, wiring.svg, parts.svg, parts.csv, all.html.

  """

test "the example is planned and summed up" with scenarios {
  play(house_json, () => {
    expect run_command("house.json set") == CommandResult { stdout: house_summary }
  })
}

test "panels that are left off are accounted for" with scenarios {
  play(house_json.replace(`"inputs": 4`, `"inputs": 1`), () => {
    printed = run_command("house.json set").stdout
    expect printed.contains("6 panels left off, as the inverter has no free input.")
    expect printed.contains("West hip: 0 panels\n")
  })
}

test "equipment that can't work together gives exit code 1" with scenarios {
  play(house_json.replace("13.9", "21"), () => {
    expect run_command("house.json set") == CommandResult {
      exit_code: 1,
      stderr: "solarset: no system is possible: the panel's isc of 21.00 A is more than the inverter's max_isc of 20.00 A\n",
    }
  })
}

test "a design that can't be read gives exit code 2" with scenarios {
  play(house_json.replace("South", " "), () => {
    expect run_command("house.json set") == CommandResult {
      exit_code: 2,
      stderr: "solarset: house.json: faces[0].name: line 34: can't be blank\n",
    }

    expect run_command("x set")
      == CommandResult { exit_code: 2, stderr: "solarset: x: no such file or folder\n" }
  })
}

fn coefficients_json(voc: Str, vmp: Str) -> Text {
  house_json.replace(`"inputs": 4`, `"inputs": 1`).replace("-0.27", voc).replace("-0.35", vmp)
}

test "a coefficient that's a fraction, or in volts per degree, is refused" with scenarios {
  (voc, vmp, place) = each(
    ("-0.0027", "-0.0035", "voc_percent_per_c: line 12"),
    ("-0.10", "-0.11", "voc_percent_per_c: line 12"),
    ("-0.1", "-0.35", "voc_percent_per_c: line 12"),
    ("-0.27", "-0.1499", "vmp_percent_per_c: line 13"),
  )

  expect_refusal(
    coefficients_json(voc, vmp),
    "panel.{place}: must be from -1 to -0.15, in percent per degree, such as -0.27",
  )
}

test "coefficients at the end of their range get a set" with scenarios {
  expect_summary(coefficients_json("-0.15", "-0.15"), """
    FOR INSTALLER REVIEW - NOT FOR CONSTRUCTION
    14 Alder Lane: 15 panels in 1 chain, 6,075 W

    South: 15 panels in portrait rows
      Panels that fit in each row layout: portrait 15, landscape 19, mixed 19.
      4 panels left off, as the inverter has no free input.
      Chain 1: 15 panels, from 436.41 V hot to 594.00 V cold.

    West hip: 0 panels
      Panels that fit in each row layout: portrait 6, landscape 4, mixed 6.
      6 panels left off, as the inverter has no free input.

    Wrote roof-1.svg, roof-2.svg, wiring.svg, parts.svg, parts.csv, all.html.

    """)
}

test "a face without a figure is refused if another has one" with scenarios {
  expect_refusal(
    json.encode(house_with_figures(west: none)),
    "faces[1]: West hip needs yearly_kwh_per_kw, as another face has it",
  )
}

test "a target is refused unless every face has a figure" with scenarios {
  (south, face) = each((some(1_400), "faces[1]: West hip"), (none, "faces[0]: South"))
  expect_refusal(
    json.encode(house_with_figures(8_000, south, none)),
    "{face} needs yearly_kwh_per_kw, as there's a target_kwh",
  )
}

test "a whole_rows that isn't true or false is refused" with scenarios {
  expect_refusal(
    house_json.replace(`"West hip",`, `"West hip", "whole_rows": "yes",`),
    "faces[1].whole_rows: line 45: must be true or false",
  )
}

test "a record low that may be in Fahrenheit is warned of" with scenarios {
  expect_summary(house_json.replace(`"inputs": 4`, `"inputs": 1`).replace("-18", "10"), """
    FOR INSTALLER REVIEW - NOT FOR CONSTRUCTION
    14 Alder Lane: 15 panels in 1 chain, 6,075 W
    Check the record low: 10 °C is 50 °F.

    South: 15 panels in portrait rows
      Panels that fit in each row layout: portrait 15, landscape 19, mixed 19.
      4 panels left off, as the inverter has no free input.
      Chain 1: 15 panels, from 394.29 V hot to 580.60 V cold.

    West hip: 0 panels
      Panels that fit in each row layout: portrait 6, landscape 4, mixed 6.
      6 panels left off, as the inverter has no free input.

    Wrote roof-1.svg, roof-2.svg, wiring.svg, parts.svg, parts.csv, all.html.

    """)
}

test "a current with no margin is warned of" with scenarios {
  warning = "Check the current: with a 25% margin it's 17.38 A, and an input takes 13.90 A."
  expect_summary(
    house_json.replace(`"max_isc": 20`, `"max_isc": 13.9`),
    house_summary.replace("10,125 W\n", "10,125 W\n{warning}\n"),
  )
}

test "both warnings follow the estimate, with the record low's first" with scenarios {
  var given = house_with_figures(8_000)
  given.temperatures.coldest_c = 1
  given.inverter.max_isc = 17.37
  expect_summary(json.encode(given), """
    FOR INSTALLER REVIEW - NOT FOR CONSTRUCTION
    14 Alder Lane: 15 panels in 2 chains, 6,075 W
    Estimated output: 8,505 kWh a year.
    Target of 8,000 kWh: met. The most possible is 13,446 kWh, from 25 panels.
    Check the record low: 1 °C is 34 °F.
    Check the current: with a 25% margin it's 17.38 A, and an input takes 17.37 A.

    South: 15 panels in portrait rows
      Estimated output: 8,505 kWh a year.
      Panels that fit in each row layout: portrait 15, landscape 19, mixed 19.
      4 panels left off, as the target is met.
      Chain 1: 8 panels, from 210.28 V hot to 316.89 V cold.
      Chain 2: 7 panels, from 184.00 V hot to 277.28 V cold.

    West hip: 0 panels
      Panels that fit in each row layout: portrait 6, landscape 4, mixed 6.
      6 panels left off, as the target is met.

    Wrote roof-1.svg, roof-2.svg, wiring.svg, parts.svg, parts.csv, all.html.

    """)
}

test "clear paths along the edges that are in inches are refused" with scenarios {
  in_mm = `"eave": 300, "ridge": 460, "left": 920, "right": 460`
  expect_refusal(
    house_json.replace(in_mm, `"eave": 12, "ridge": 18, "left": 36, "right": 18`),
    "faces[0].clear_edges_mm.eave: line 38: must be 0, or from 100 to 100,000 millimeters",
  )
}

test "a path that's in inches is refused" with scenarios {
  expect_refusal(
    house_json.replace(`"width_mm": 920`, each(`"width_mm": 36`, `"width_mm": 99`)),
    "faces[1].paths[0].width_mm: line 52: must be from 100 to 100,000 millimeters",
  )
}

test "a skylight that was measured from a hip's slanted edge is refused" with scenarios {
  var given = samples.house()
  given.faces[1].obstacles = [Zone { ..samples.zone(1_200, 2_600, 600, 900), name: "Skylight" }]
  expect_refusal(json.encode(given), "faces[1]: Skylight is outside this face")
}

test "a path that only touches a hip's slanted edge is refused" with scenarios {
  var given = samples.house()
  given.faces[1].paths.push(ClearPath { ..samples.path(8_700, 2_150, 600, 900), name: "Ladder" })
  expect_refusal(json.encode(given), "faces[1]: Ladder is outside this face")
}

test "a design that's just inside each limit gets a set, and no warning" with scenarios {
  var given = samples.house()
  given.temperatures.coldest_c = 0
  given.panel.isc = 14
  given.inverter.max_isc = 17.5
  given.faces[0].clear_edges_mm = ClearEdges { eave: 0, ridge: 460, left: 920, right: 100 }
  given.faces[0].obstacles[1] = samples.zone(3_500, 2_900, 50, 50, 25)
  given.faces[1].paths = [samples.path(5_900, 0, 100, 4_300), samples.path(8_699, 2_150, 600, 100)]
  given.faces[1].obstacles = [samples.zone(1_200, 2_600, 600, 900, 100)]
  expect_summary(json.encode(given), """
    FOR INSTALLER REVIEW - NOT FOR CONSTRUCTION
    14 Alder Lane: 26 panels in 3 chains, 10,530 W

    South: 20 panels in mixed rows
      Panels that fit in each row layout: portrait 16, landscape 19, mixed 20.
      Chain 1: 10 panels, from 262.86 V hot to 397.11 V cold.
      Chain 2: 10 panels, from 262.86 V hot to 397.11 V cold.

    West hip: 6 panels in portrait rows
      Panels that fit in each row layout: portrait 6, landscape 6, mixed 6.
      Chain 3: 6 panels, from 157.71 V hot to 238.27 V cold.

    Wrote roof-1.svg, roof-2.svg, wiring.svg, parts.svg, parts.csv, all.html.

    """)
}
