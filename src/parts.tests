import ./design { Design }
import ./samples { bare_face, house }

// One face has a row of five panels on spliced rails, and the other has two rows of three.
fn two_faces() -> Design {
  Design { ..house(), faces: [bare_face(6_000, 1_800), bare_face(3_600, 3_464)] }
}

test "the parts are those that a count by hand gives" {
  found = lines(Plan(two_faces()))
  expect found.map(line => "{line.item} {line.total} {line.by_face}") == [
    "Panels 11 [5, 6]",
    "Rails 8 [4, 4]",
    "Mid clamps 16 [8, 8]",
    "End clamps 12 [4, 8]",
    "Feet 28 [12, 16]",
    "Splices 2 [2, 0]",
    "Inverter 1 []",
  ]
  expect found[1].description
    == "Cut from 4200 mm lengths: 4 of 3522 mm, 2 of 3000 mm, 2 of 2830 mm"
}

data Row { item: Text, description: Text, total: Int, second: Int?, status: Text }

Row is csv.Csv {
  item as "Item",
  description as "Description",
  total as "Quantity",
  second as "Roof 2: Bare",
  status as "Status"
}

test "the CSV reads back, and a spreadsheet won't run a model's name" {
  var given = two_faces()
  given.panel.model = "=1+1, \"Pro\""
  rows = csv.decode<Row>(to_csv(Plan(given)), ',')
  expect rows[0] == Row {
    item: "Panels",
    description: "'=1+1, \"Pro\": 405 W, 1722 by 1134 mm",
    total: 11,
    second: 6,
    status: summary.review_mark,
  }

  expect rows.size == 7 and rows[6].second is none
}
