import csv
import ./design { Design }
import ./samples { SampleFace, house }
import ./units { Hundredths }

test "every file is marked for review, and is known as part of a set" {
  for document in documents(Plan(house())) {
    expect document.contents.contains("FOR INSTALLER REVIEW")
    expect is_document(document.name, document.contents)
  }
}

test "all.html has every sheet" {
  all = documents(Plan(house()))
  page = all.first_where(document => document.name == "all.html") else panic("it's in every set")
  for document in all.filter(document => document.name.ends_with(".svg")) {
    expect page.contents.contains(document.contents)
  }
}

fn contents(all: [Document], name: Str) -> Text {
  (all.first_where(document => document.name == name) else panic("the set lacks a file")).contents
}

data Listed { item: Text, total: Int, first: Int?, second: Int? }

Listed is csv.Csv {
  item as "Item", total as "Quantity", first as "Roof 1: Sample", second as "Roof 2: Sample"
}

const symbol_names = [
  ("Panels", "panel"),
  ("Rails", "rail"),
  ("Mid clamps", "mid_clamp"),
  ("End clamps", "end_clamp"),
  ("Feet", "foot"),
  ("Splices", "splice"),
]

test "the symbols in the files, their keys and both parts lists have the same counts" (
  faces: [SampleFace; 2],
  fewer: u8,
) {
  var given = Design { ..house(), faces: faces.map(sample => sample.face()) }
  given.inverter.max_panel_watts = 15_000 - 50 * Int(fewer)
  planned = Plan(given) catch :too_little_room(_, _) { return }
  all = documents(planned)
  listed = csv.decode<Listed>(contents(all, "parts.csv"), ',')
  for (item, name) in symbol_names {
    row = listed.first_where(each => each.item == item) else panic("the list lacks a part")
    var total = 0
    for (file, count) in [("roof-1.svg", row.first), ("roof-2.svg", row.second)] {
      drawn = contents(all, file).count("<rect class=\"{name}\"")
      expect count == drawn
      expect contents(all, file).contains(">{item}: {drawn}<")
      total += drawn
    }

    expect row.total == total
    if name == "panel" {
      expect contents(all, "wiring.svg").count(`<rect class="panel"`) == total
    }

    // On the sheet, the quantity is the text just before the item's name.
    (before, _) = contents(all, "parts.svg").cut_text(">{item}<")
    expect before.cut_last('<').0.ends_with(">{total}</text>\n")
  }
}

// These warnings end the summary's first paragraph and are on the wiring diagram, and no others
// are.
fn expect_warnings(given: Design, expected: List<Text>) {
  planned = Plan(given)
  printed = summary.lines(planned)
  blank = printed.find("") else panic("a blank line comes before each face")
  expect printed[2..blank] == summary.output_notes(planned) + expected
  expect not printed[blank..].any(line => line.contains("Check"))

  all = documents(planned)
  expect samples.warnings_on(contents(all, "wiring.svg")) == expected
  expect samples.warnings_on(contents(all, "all.html")) == expected
}

fn record_low_warnings(celsius: Int) -> List<Text> {
  if celsius <= 0 { return [] }
  ["Check the record low: {celsius} °C is {(F64(celsius) * 1.8 + 32.0).round()} °F."]
}

test "every record low above 0 is warned of, and no other" {
  celsius = each(-90..=120)
  var given = samples.house_with_figures(8_000)
  given.temperatures = design.Temperatures { coldest_c: celsius, hottest_panel_c: 120 }
  expect_warnings(given, record_low_warnings(celsius))
}

type Centiamps = Int where 1 <= it <= 100_000

fn current_warnings(isc: Centiamps, limit: Centiamps) -> List<Text> {
  if 125 * isc <= 100 * limit { return [] }
  shown = Hundredths.units((125 * isc + 99) / 100)
  [
    "Check the current: with a 25% margin it's {shown} A, and an input takes {Hundredths.units(limit)} A.",
  ]
}

// The limit is the isc itself, or just either side of the margin, or the most that it can be.
test "a current is warned of just if it lacks a 25% margin" (isc: Centiamps, is_mild: Bool) {
  var given = house()
  if is_mild { given.temperatures.coldest_c = 5 }
  given.panel.isc = Hundredths.units(isc)
  edge = isc + isc / 4
  for limit in [isc, edge - 1, edge, edge + 1, 100_000].filter(limit => isc <= limit <= 100_000) {
    given.inverter.max_isc = Hundredths.units(limit)
    expect_warnings(
      given,
      record_low_warnings(given.temperatures.coldest_c) + current_warnings(isc, limit),
    )
  }
}
