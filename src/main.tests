// Runs the real main on a simulated machine. Here are the helpers for such scenes, and the tests of
// the command as a whole. The scenes for each subject are with that subject's other tests.
import io
import json
import server/scenarios { CommandResult, read_file, run_command, write_file }
import ./design { Design }
import ./roof { Face }
import ./samples { FaceCount, bare_face, house, house_json }

// Plays a scene on a machine that has just this design, as house.json.
pub fn play(design_json: Str, scene: fn()) {
  scenarios.run(main, autostart: false, files: [("house.json", design_json)], scene)
}

// There's a set for the example, and a second design with one panel fewer.
pub fn play_on_earlier_set(scene: fn()) {
  play(house_json, () => {
    expect run_command("house.json set").exit_code == 0
    write_file("smaller.json", house_json.replace("15000", "10000"))
    scene()
  })
}

pub fn names_in_set(faces: FaceCount) -> List<Text> {
  List.filled_by(faces, i => "roof-{i + 1}.svg")
    + ["wiring.svg", "parts.svg", "parts.csv", "all.html"]
}

// The run prints just this summary, and the wiring diagram has the same warnings.
pub fn expect_summary(given: Str, expected: Str) {
  play(given, () => {
    expect run_command("house.json set") == CommandResult { stdout: expected }
    wiring = read_file("set/wiring.svg") else panic("every set has a wiring diagram")
    warnings = expected.lines().filter(line => line.starts_with("Check "))
    expect samples.warnings_on(wiring) == warnings.map(line => copy line)
  })
}

// The run prints nothing but this complaint, and leaves the example's set as it was.
pub fn expect_refusal(given: Str, complaint: Str) {
  play_on_earlier_set(() => {
    earlier = names_in_set(2).map(name => read_file("set/{name}"))
    write_file("bad.json", given)
    expect run_command("bad.json set")
      == CommandResult { exit_code: 2, stderr: "solarset: bad.json: {complaint}\n" }
    expect names_in_set(2).map(name => read_file("set/{name}")) == earlier
  })
}

pub const house_summary = """
  FOR INSTALLER REVIEW - NOT FOR CONSTRUCTION
  14 Alder Lane: 25 panels in 3 chains, 10,125 W

  South: 19 panels in landscape rows
    Panels that fit in each row layout: portrait 15, landscape 19, mixed 19.
    Chain 1: 10 panels, from 262.86 V hot to 415.19 V cold.
    Chain 2: 9 panels, from 236.57 V hot to 373.68 V cold.

  West hip: 6 panels in portrait rows
    Panels that fit in each row layout: portrait 6, landscape 4, mixed 6.
    Chain 3: 6 panels, from 157.71 V hot to 249.12 V cold.

  Wrote roof-1.svg, roof-2.svg, wiring.svg, parts.svg, parts.csv, all.html.

  """

test "the example is planned and summed up" with scenarios {
  play(house_json, () => {
    expect run_command("house.json set") == CommandResult { stdout: house_summary }
  })
}

test "equipment that can't work together gives exit code 1" with scenarios {
  play(house_json.replace("13.9", "21"), () => {
    expect run_command("house.json set") == CommandResult {
      exit_code: 1,
      stderr: "solarset: no system is possible: the panel's isc of 21.00 A is more than the inverter's max_isc of 20.00 A\n",
    }
  })
}

test "a design that can't be read gives exit code 2" with scenarios {
  play(house_json.replace("South", " "), () => {
    expect run_command("house.json set") == CommandResult {
      exit_code: 2,
      stderr: "solarset: house.json: faces[0].name: line 34: can't be blank\n",
    }

    expect run_command("x set")
      == CommandResult { exit_code: 2, stderr: "solarset: x: no such file or folder\n" }
  })
}

test "a design that gets no set makes no folder" with scenarios {
  too_small = ["Porch", "Shed"].map(name => Face { ..bare_face(3_600, 1_800), name })
  var far_rafters = house()
  far_rafters.faces[1].rafters.spacing_mm = 1_251
  (given, exit_code, word) = each(
    (house_json.replace(`"max_isc": 20`, `"max_isc": 13.89`), 1, "max_isc"),
    (json.encode(Design { ..house(), faces: too_small }), 1, "room"),
    (house_json.replace(`"obstacles"`, `"obstacle"`), 2, "obstacle"),
    (json.encode(far_rafters), 2, "max_span_mm"),
  )

  play(given, () => {
    run = run_command("house.json set")
    expect run.exit_code == exit_code and run.stdout == "" and run.stderr.contains(word)
    expect not io.exists("set")
  })
}
