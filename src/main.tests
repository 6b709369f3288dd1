// These tests run the real main on a simulated machine.
import server/scenarios { CommandResult, run_command }
import ./samples { house_json }

fn with_design(text: Str, scene: fn()) {
  scenarios.run(main, autostart: false, files: [("house.json", text)], scene)
}

test "a design is read" with scenarios {
  with_design(house_json, () => {
    expect run_command("house.json") == CommandResult { stdout: "The design has 2 faces.\n" }
  })
}

test "a design that can't be read gives exit code 2" with scenarios {
  with_design(house_json.replace("South", " "), () => {
    expect run_command("house.json") == CommandResult {
      exit_code: 2,
      stderr: "solarset: house.json: faces[0].name: line 34: can't be blank\n",
    }

    expect run_command("x")
      == CommandResult { exit_code: 2, stderr: "solarset: x: no such file or folder\n" }
  })
}
