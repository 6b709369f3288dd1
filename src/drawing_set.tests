import csv
import server/scenarios {
  CommandResult, check_all_or_nothing, check_concurrent, read_file, run_command, write_file,
}
import ./design { Design }
import ./main { names_in_set, play, play_on_earlier_set }
import ./samples { FaceCount, SampleFace, house, small_faces_json }
import ./units { Hundredths }

test "every file is marked for review, and is known as part of a set" {
  for document in documents(Plan(house())) {
    expect document.contents.contains("FOR INSTALLER REVIEW")
    expect is_document(document.name, document.contents)
  }
}

test "all.html has every sheet" {
  all = documents(Plan(house()))
  page = all.first_where(document => document.name == "all.html") else panic("it's in every set")
  for document in all.filter(document => document.name.ends_with(".svg")) {
    expect page.contents.contains(document.contents)
  }
}

fn contents(all: [Document], name: Str) -> Text {
  (all.first_where(document => document.name == name) else panic("the set lacks a file")).contents
}

data Listed { item: Text, total: Int, first: Int?, second: Int? }

Listed is csv.Csv {
  item as "Item", total as "Quantity", first as "Roof 1: Sample", second as "Roof 2: Sample"
}

const symbol_names = [
  ("Panels", "panel"),
  ("Rails", "rail"),
  ("Mid clamps", "mid_clamp"),
  ("End clamps", "end_clamp"),
  ("Feet", "foot"),
  ("Splices", "splice"),
]

test "the symbols in the files, their keys and both parts lists have the same counts" (
  faces: [SampleFace; 2],
  fewer: u8,
) {
  var given = Design { ..house(), faces: faces.map(sample => sample.face()) }
  given.inverter.max_panel_watts = 15_000 - 50 * Int(fewer)
  planned = Plan(given) catch :too_little_room(_, _) { return }
  all = documents(planned)
  listed = csv.decode<Listed>(contents(all, "parts.csv"), ',')
  for (item, name) in symbol_names {
    row = listed.first_where(each => each.item == item) else panic("the list lacks a part")
    var total = 0
    for (file, count) in [("roof-1.svg", row.first), ("roof-2.svg", row.second)] {
      drawn = contents(all, file).count("<rect class=\"{name}\"")
      expect count == drawn
      expect contents(all, file).contains(">{item}: {drawn}<")
      total += drawn
    }

    expect row.total == total
    if name == "panel" {
      expect contents(all, "wiring.svg").count(`<rect class="panel"`) == total
    }

    // On the sheet, the quantity is the text just before the item's name.
    (before, _) = contents(all, "parts.svg").cut_text(">{item}<")
    expect before.cut_last('<').0.ends_with(">{total}</text>\n")
  }
}

// These warnings end the summary's first paragraph and are on the wiring diagram, and no others
// are.
fn expect_warnings(given: Design, expected: List<Text>) {
  planned = Plan(given)
  printed = summary.lines(planned)
  blank = printed.find("") else panic("a blank line comes before each face")
  expect printed[2..blank] == summary.output_notes(planned) + expected
  expect not printed[blank..].any(line => line.contains("Check"))

  all = documents(planned)
  expect samples.warnings_on(contents(all, "wiring.svg")) == expected
  expect samples.warnings_on(contents(all, "all.html")) == expected
}

fn record_low_warnings(celsius: Int) -> List<Text> {
  if celsius <= 0 { return [] }
  ["Check the record low: {celsius} °C is {(F64(celsius) * 1.8 + 32.0).round()} °F."]
}

test "every record low above 0 is warned of, and no other" {
  celsius = each(-90..=120)
  var given = samples.house_with_figures(8_000)
  given.temperatures = design.Temperatures { coldest_c: celsius, hottest_panel_c: 120 }
  expect_warnings(given, record_low_warnings(celsius))
}

type Centiamps = Int where 1 <= it <= 100_000

fn current_warnings(isc: Centiamps, limit: Centiamps) -> List<Text> {
  if 125 * isc <= 100 * limit { return [] }
  shown = Hundredths.units((125 * isc + 99) / 100)
  [
    "Check the current: with a 25% margin it's {shown} A, and an input takes {Hundredths.units(limit)} A.",
  ]
}

// The limit is the isc itself, or just either side of the margin, or the most that it can be.
test "a current is warned of just if it lacks a 25% margin" (isc: Centiamps, is_mild: Bool) {
  var given = house()
  if is_mild { given.temperatures.coldest_c = 5 }
  given.panel.isc = Hundredths.units(isc)
  edge = isc + isc / 4
  for limit in [isc, edge - 1, edge, edge + 1, 100_000].filter(limit => isc <= limit <= 100_000) {
    given.inverter.max_isc = Hundredths.units(limit)
    expect_warnings(
      given,
      record_low_warnings(given.temperatures.coldest_c) + current_warnings(isc, limit),
    )
  }
}

test "a new set replaces an earlier one" with scenarios {
  play_on_earlier_set(() => {
    expect run_command("smaller.json set").exit_code == 0
    expect read_file("set/parts.csv") is some(text) and text.contains(",24,")
  })
}

test "a set that has been opened in a file manager can still be replaced" with scenarios {
  name = each(".DS_Store", "Thumbs.db")
  play_on_earlier_set(() => {
    write_file("set/{name}", "thumbnails")
    expect run_command("smaller.json set").exit_code == 0
  })
}

test "a folder with other files in it is left alone" with scenarios {
  name = each("quote.pdf", "parts.csv")
  play_on_earlier_set(() => {
    write_file("set/{name}", "mine")
    expect run_command("smaller.json set") == CommandResult {
      exit_code: 3,
      stderr: "solarset: set wasn't replaced, as {name} in it isn't part of a drawing set\n",
    }

    expect read_file("set/{name}") == "mine"
  })
}

test "a sheet that was kept under another name isn't removed with the set" with scenarios {
  name = each("roof-1", "roof-01.svg", "roof-0.svg", "roof-1.svg.bak", "roof-2026.svg")
  play_on_earlier_set(() => {
    sheet = read_file("set/roof-1.svg") else panic("every set has a first roof")
    write_file("set/{name}", sheet)
    expect run_command("smaller.json set").exit_code == 3
    expect read_file("set/{name}") == sheet
  })
}

test "a run removes all that the last run wrote, and no copy that someone has made of it" (
  earlier: FaceCount,
  later: FaceCount,
  copied: u8,
  beyond: u8,
) with scenarios {
  play(small_faces_json(earlier), () => {
    expect run_command("house.json set").exit_code == 0
    write_file("later.json", small_faces_json(later))
    expect run_command("later.json set").exit_code == 0
    written = names_in_set(later)
    for name in names_in_set(earlier) {
      expect (read_file("set/{name}") is not none) == written.has(name)
    }

    original = written[Int(copied) % written.size]
    kept = read_file("set/{original}") else panic("the run wrote it")
    name = "roof-{later + 1 + Int(beyond)}.svg"
    write_file("set/{name}", kept)
    expect run_command("house.json set").exit_code == 3
    expect read_file("set/{name}") == kept
  })
}

test "whatever fails, the folder has the old set or the new one" with scenarios {
  play_on_earlier_set(() => check_all_or_nothing("smaller.json set"))
}

test "two runs at once leave one whole set" with scenarios {
  play_on_earlier_set(() => check_concurrent("smaller.json set", "house.json set", busy: [
    "it's busy",
  ]))
}
