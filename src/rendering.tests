import csv
import ./design { Design }
import ./samples { SampleFace, contents, house }

test "all.html has every sheet" {
  all = documents(Plan(house()))
  page = all.first_where(document => document.name == "all.html") else panic("it's in every set")
  for document in all.filter(document => document.name.ends_with(".svg")) {
    expect page.contents.contains(document.contents)
  }
}

data Listed { item: Text, total: Int, first: Int?, second: Int? }

Listed is csv.Csv {
  item as "Item", total as "Quantity", first as "Roof 1: Sample", second as "Roof 2: Sample"
}

const symbol_names = [
  ("Panels", "panel"),
  ("Rails", "rail"),
  ("Mid clamps", "mid_clamp"),
  ("End clamps", "end_clamp"),
  ("Feet", "foot"),
  ("Splices", "splice"),
]

test "the symbols in the files, their keys and both parts lists have the same counts" (
  faces: [SampleFace; 2],
  fewer: u8,
) {
  var given = Design { ..house(), faces: faces.map(sample => sample.face()) }
  given.inverter.max_panel_watts = 15_000 - 50 * Int(fewer)
  planned = Plan(given) catch :too_little_room(_, _) { return }
  all = documents(planned)
  listed = csv.decode<Listed>(contents(all, "parts.csv"), ',')
  for (item, name) in symbol_names {
    row = listed.first_where(each => each.item == item) else panic("the list lacks a part")
    var total = 0
    for (file, count) in [("roof-1.svg", row.first), ("roof-2.svg", row.second)] {
      drawn = contents(all, file).count("<rect class=\"{name}\"")
      expect count == drawn
      expect contents(all, file).contains(">{item}: {drawn}<")
      total += drawn
    }

    expect row.total == total
    if name == "panel" {
      expect contents(all, "wiring.svg").count(`<rect class="panel"`) == total
    }

    // On the sheet, the quantity is the text just before the item's name.
    (before, _) = contents(all, "parts.svg").cut_text(">{item}<")
    expect before.cut_last('<').0.ends_with(">{total}</text>\n")
  }
}
