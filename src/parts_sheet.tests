import ./samples { house, house_with_figures }

fn drawn(design: Design) -> Text { draw(Plan(design)).svg(1, 1).xml() }

test "the sheet has the total, and the target's line" {
  expect drawn(house_with_figures()).contains(">Estimated output: 13,446 kWh a year.<")
  expect not drawn(house_with_figures()).contains("Target")

  met = drawn(house_with_figures(8_000))
  expect met.contains(">Estimated output: 8,505 kWh a year.<")
  expect met.contains(
    ">Target of 8,000 kWh: met. The most possible is 13,446 kWh, from 25 panels.<"
  )
  expect drawn(house_with_figures(15_000)).contains(">Target of 15,000 kWh: 1,554 kWh short.<")
}

test "the installer is asked to check every face's figure, even one with no panels" {
  svg = drawn(house_with_figures(8_000))
  expect svg.contains(">6. Check the owner") and svg.contains(">7. Add cable")
  expect svg.contains(">Roof 1, South: 1,400 kWh a year per kW.<")
  expect svg.contains(">Roof 2, West hip: 1,100 kWh a year per kW.<")
  expect not svg.contains("Sun and shade")
}

test "without figures, the sheet says that sun isn't taken into account" {
  svg = drawn(house())
  expect svg.contains(">6. Sun and shade") and svg.contains(">7. Add cable")
  expect not svg.contains("kWh")
}

// Returns the x and the baseline of the first label that starts with this text.
fn place(svg: Str, text: Str) -> (Int, Int) {
  tag = svg.lines().first_where(line => line.contains(">{text}")) else panic("there's no {text}")
  [_, x, _, y, ..] = tag.split('"').list() else panic("a label starts with its x and y")
  (x.to_int() else panic("x is a number"), y.to_int() else panic("y is a number"))
}

fn drop_to_list(svg: Str, text: Str) -> Int { place(svg, "Panels<").1 - place(svg, text).1 }

test "a blank line parts the output from the list, and only if there's an output" {
  expect drop_to_list(drawn(house_with_figures()), "Estimated output") == 22 + line_height
  expect drop_to_list(drawn(house_with_figures(8_000)), "Target of") == 22 + line_height
  expect drop_to_list(drawn(house()), "25 panels") == 30
}

test "each face's figure is indented under its note, and so is the rest of a long one" {
  var given = house_with_figures()
  given.faces[1].name = "{"West ".repeat(24)}Garage"
  svg = drawn(given)
  expect place(svg, each("Roof 1, ", "Roof 2, ", "Garage: ")).0 == margin + 24
  expect place(svg, "6. Check").0 == margin and place(svg, "7. Add").0 == margin
}
