import ./samples { bare_house }

test "the parts are those that a count by hand gives" {
  found = lines(Plan(bare_house()))
  expect found.map(line => "{line.item} {line.total} {line.by_face}") == [
    "Panels 11 [5, 6]",
    "Rails 8 [4, 4]",
    "Mid clamps 16 [8, 8]",
    "End clamps 12 [4, 8]",
    "Feet 28 [12, 16]",
    "Splices 2 [2, 0]",
    "Inverter 1 []",
  ]
  expect found[1].description
    == "Cut from 4200 mm lengths: 4 of 3522 mm, 2 of 3000 mm, 2 of 2830 mm"
}

data Row { item: Text, description: Text, total: Int, second: Int?, status: Text }

Row is csv.Csv {
  item as "Item",
  description as "Description",
  total as "Quantity",
  second as "Roof 2: Bare",
  status as "Status"
}

test "the CSV reads back, and a spreadsheet won't run a model's name" {
  var given = bare_house()
  given.panel.model = "=1+1, \"Pro\""
  rows = csv.decode<Row>(to_csv(Plan(given)), ',')
  expect rows[0] == Row {
    item: "Panels",
    description: "'=1+1, \"Pro\": 405 W, 1722 by 1134 mm",
    total: 11,
    second: 6,
    status: summary.review_mark,
  }

  expect rows.size == 7 and rows[6].second is none
}
