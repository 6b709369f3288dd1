import ./samples { grid, grid_house, house, house_with_figures }

fn drawn(index: Size) -> Text { draw(Plan(house()), index).svg(1, 1).xml() }

test "the face, its obstacles and their clearances are drawn in millimeters" {
  expect drawn(1).contains("0,0 10200,0 7200,4300 3000,4300")
  expect drawn(0).contains(`class="obstacle" x="8900" y="4100" width="900" height="700"`)
  expect drawn(0).contains(`class="path" x="8600" y="3800" width="1500" height="1300"`)
  expect drawn(0).count("stroke-dasharray") == 19 + 1  // The key has a rafter too.
}

test "each obstacle and path is tagged and listed" {
  expect drawn(0).contains(">X2<") and drawn(1).contains(">P1<")
  expect drawn(0).contains("X1 Chimney: 900 by 700 at x 8900, y 4100, with 300 clear all around.")
}

test "each panel is tagged with its chain, and the chains count on from face to face" {
  for (index, input, size) in [(0, 1, 10), (0, 2, 9), (1, 3, 6)] {
    svg = drawn(index)
    for position in 1..=size { expect svg.count(">{input}.{position}<") == 1 }
    expect not svg.contains(">{input}.{size + 1}<")
  }
}

test "a face shows its output if it has a figure and panels" {
  var given = house_with_figures()
  expect draw(Plan(given), 1).svg(1, 1).xml().contains(">Estimated output: 2,673 kWh a year.<")
  expect not drawn(1).contains("kWh")

  given.inverter.inputs = 1
  expect draw(Plan(given), 0).svg(1, 1).xml().contains(">Estimated output: 7,371 kWh a year.<")
  expect not draw(Plan(given), 1).svg(1, 1).xml().contains("kWh")
}

test "a face with whole_rows names its chains that end in mid-row" {
  planned = Plan(grid_house("Rows", [grid("Porch", 1, 16), grid("Barn", 2, 20, whole_rows: true)]))
  expect not draw(planned, 0).svg(1, 1).xml().contains("partway")

  svg = draw(planned, 1).svg(1, 1).xml()
  expect svg.count("partway") == 2
  expect svg.contains(">Chain {each(3, 5)} ends partway along a row.<")
}
