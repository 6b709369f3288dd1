import ./samples { house, with_figures }

fn drawn(design: Design) -> Text { draw(Plan(design)).svg(1, 1).xml() }

test "the sheet has the total, and the target's line" {
  expect drawn(with_figures()).contains(">Estimated output: 13,446 kWh a year.<")
  expect not drawn(with_figures()).contains("Target")

  met = drawn(with_figures(8_000))
  expect met.contains(">Estimated output: 8,505 kWh a year.<")
  expect met.contains(
    ">Target of 8,000 kWh: met. The most possible is 13,446 kWh, from 25 panels.<"
  )
  expect drawn(with_figures(15_000)).contains(">Target of 15,000 kWh: 1,554 kWh short.<")
}

test "the installer is asked to check every face's figure, even one with no panels" {
  svg = drawn(with_figures(8_000))
  expect svg.contains(">6. Check the owner") and svg.contains(">7. Add cable")
  expect svg.contains(">Roof 1, South: 1,400 kWh a year per kW.<")
  expect svg.contains(">Roof 2, West hip: 1,100 kWh a year per kW.<")
  expect not svg.contains("Sun and shade")
}

test "without figures, the sheet says that sun isn't taken into account" {
  svg = drawn(house())
  expect svg.contains(">6. Sun and shade") and svg.contains(">7. Add cable")
  expect not svg.contains("kWh")
}
