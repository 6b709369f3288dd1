// These tests run the real main on a simulated machine.
import server/scenarios {
  CommandResult, check_all_or_nothing, check_concurrent, read_file, run_command, write_file,
}
import ./samples { house_json }

fn with_design(text: Str, scene: fn()) {
  scenarios.run(main, autostart: false, files: [("house.json", text)], scene)
}

const house_summary = """
  FOR INSTALLER REVIEW - NOT FOR CONSTRUCTION
  14 Alder Lane: 25 panels in 3 chains, 10,125 W

  South: 19 panels in landscape rows
    Panels that fit in each row layout: portrait 15, landscape 19, mixed 19.
    Chain 1: 10 panels, from 262.86 V hot to 415.19 V cold.
    Chain 2: 9 panels, from 236.57 V hot to 373.68 V cold.

  West hip: 6 panels in portrait rows
    Panels that fit in each row layout: portrait 6, landscape 4, mixed 6.
    Chain 3: 6 panels, from 157.71 V hot to 249.12 V cold.

  Wrote roof-1.svg, roof-2.svg, wiring.svg, parts.svg, parts.csv, all.html.

  """

test "the example is planned and summed up" with scenarios {
  with_design(house_json, () => {
    expect run_command("house.json set") == CommandResult { stdout: house_summary }
  })
}

test "panels that are left off are accounted for" with scenarios {
  with_design(house_json.replace(`"inputs": 4`, `"inputs": 1`), () => {
    printed = run_command("house.json set").stdout
    expect printed.contains("6 panels left off, as the inverter has no free input.")
    expect printed.contains("West hip: 0 panels\n")
  })
}

test "equipment that can't work together gives exit code 1" with scenarios {
  with_design(house_json.replace("13.9", "21"), () => {
    expect run_command("house.json set") == CommandResult {
      exit_code: 1,
      stderr: "solarset: no system is possible: the panel's isc of 21.00 A is more than the inverter's max_isc of 20.00 A\n",
    }
  })
}

test "a design that can't be read gives exit code 2" with scenarios {
  with_design(house_json.replace("South", " "), () => {
    expect run_command("house.json set") == CommandResult {
      exit_code: 2,
      stderr: "solarset: house.json: faces[0].name: line 34: can't be blank\n",
    }

    expect run_command("x set")
      == CommandResult { exit_code: 2, stderr: "solarset: x: no such file or folder\n" }
  })
}

// There's a set for the example, and a second design with one panel fewer.
fn with_earlier_set(scene: fn()) {
  with_design(house_json, () => {
    expect run_command("house.json set").exit_code == 0
    write_file("smaller.json", house_json.replace("15000", "10000"))
    scene()
  })
}

test "a new set replaces an earlier one" with scenarios {
  with_earlier_set(() => {
    expect run_command("smaller.json set").exit_code == 0
    expect read_file("set/parts.csv") is some(text) and text.contains(",24,")
  })
}

test "a set that has been opened in a file manager can still be replaced" with scenarios {
  name = each(".DS_Store", "Thumbs.db")
  with_earlier_set(() => {
    write_file("set/{name}", "thumbnails")
    expect run_command("smaller.json set").exit_code == 0
  })
}

test "a folder with other files in it is left alone" with scenarios {
  name = each("quote.pdf", "parts.csv")
  with_earlier_set(() => {
    write_file("set/{name}", "mine")
    expect run_command("smaller.json set") == CommandResult {
      exit_code: 3,
      stderr: "solarset: set wasn't replaced, as {name} in it isn't part of a drawing set\n",
    }

    expect read_file("set/{name}") == "mine"
  })
}

test "whatever fails, the folder has the old set or the new one" with scenarios {
  with_earlier_set(() => check_all_or_nothing("smaller.json set"))
}

test "two runs at once leave one whole set" with scenarios {
  with_earlier_set(() => check_concurrent("smaller.json set", "house.json set", busy: [
    "it's busy",
  ]))
}
