import io
import server/scenarios {
  CommandResult, check_all_or_nothing, check_concurrent, read_file, run_command, write_file,
}
import ./main { house_summary, names_in_set, play, play_on_earlier_set }
import ./plan { Plan }
import ./samples { FaceCount, house, house_json, small_faces_json }

test "every file is marked for review, and is known as part of a set" {
  for document in rendering.documents(Plan(house())) {
    expect document.contents.contains("FOR INSTALLER REVIEW")
    expect is_document(document.name, document.contents)
  }
}

test "a new set replaces an earlier one" with scenarios {
  play_on_earlier_set(() => {
    expect run_command("smaller.json set").exit_code == 0
    expect read_file("set/parts.csv") is some(text) and text.contains(",24,")
  })
}

test "a set that has been opened in a file manager can still be replaced" with scenarios {
  name = each(".DS_Store", "Thumbs.db")
  play_on_earlier_set(() => {
    write_file("set/{name}", "thumbnails")
    expect run_command("smaller.json set").exit_code == 0
  })
}

test "a design with nulls gets a set in place of a file manager's file" with scenarios {
  given = house_json
    .replace(`"title"`, `"target_kwh": null, "title"`)
    .replace(`"rafters"`, `"yearly_kwh_per_kw": null, "rafters"`)
  play(given, () => {
    write_file("set/.DS_Store", "thumbnails")
    expect run_command("house.json set") == CommandResult { stdout: house_summary }
    expect io.list_names("set") == names_in_set(2).sorted()
  })
}

test "nothing is written to a folder that has only a quote in it" with scenarios {
  play(house_json, () => {
    write_file("set/quote.txt", "A quote that I want to keep.\n")
    expect run_command("house.json set") == CommandResult {
      exit_code: 3,
      stderr: "solarset: set wasn't replaced, as quote.txt in it isn't part of a drawing set\n",
    }

    expect io.list_names("set") == ["quote.txt"]
    expect read_file("set/quote.txt") == "A quote that I want to keep.\n"
  })
}

test "a folder with other files in it is left alone" with scenarios {
  name = each("quote.pdf", "parts.csv")
  play_on_earlier_set(() => {
    write_file("set/{name}", "mine")
    expect run_command("smaller.json set") == CommandResult {
      exit_code: 3,
      stderr: "solarset: set wasn't replaced, as {name} in it isn't part of a drawing set\n",
    }

    expect read_file("set/{name}") == "mine"
  })
}

test "a sheet that was kept under another name isn't removed with the set" with scenarios {
  name = each("roof-1", "roof-01.svg", "roof-0.svg", "roof-1.svg.bak", "roof-2026.svg")
  play_on_earlier_set(() => {
    sheet = read_file("set/roof-1.svg") else panic("every set has a first roof")
    write_file("set/{name}", sheet)
    expect run_command("smaller.json set").exit_code == 3
    expect read_file("set/{name}") == sheet
  })
}

test "a run removes all that the last run wrote, and no copy that someone has made of it" (
  earlier: FaceCount,
  later: FaceCount,
  copied: u8,
  beyond: u8,
) with scenarios {
  play(small_faces_json(earlier), () => {
    expect run_command("house.json set").exit_code == 0
    write_file("later.json", small_faces_json(later))
    expect run_command("later.json set").exit_code == 0
    written = names_in_set(later)
    for name in names_in_set(earlier) {
      expect (read_file("set/{name}") is not none) == written.has(name)
    }

    original = written[Int(copied) % written.size]
    kept = read_file("set/{original}") else panic("the run wrote it")
    name = "roof-{later + 1 + Int(beyond)}.svg"
    write_file("set/{name}", kept)
    expect run_command("house.json set").exit_code == 3
    expect read_file("set/{name}") == kept
  })
}

test "whatever fails, the folder has the old set or the new one" with scenarios {
  play_on_earlier_set(() => check_all_or_nothing("smaller.json set"))
}

test "two runs at once leave one whole set" with scenarios {
  play_on_earlier_set(() => check_concurrent("smaller.json set", "house.json set", busy: [
    "it's busy",
  ]))
}
