import ./samples { house }

test "each chain is shown on its own input, with its voltages at both extremes" {
  svg = draw(Plan(house())).svg(1, 1).xml()
  for (input, size, roof) in [(1, 10, 1), (2, 9, 1), (3, 6, 2)] {
    expect svg.contains("Chain {input}: {size} panels in series, on roof {roof}")
    expect svg.count(">+ Input {input}<") == 1 and svg.count(">− Input {input}<") == 1
    for position in 1..=size { expect svg.count(">{input}.{position}<") == 1 }
  }

  expect svg.contains(
    "Open circuit: 415.19 V at -18 °C. Working: 358.96 V at -18 °C, and 262.86 V at 70 °C."
  )
}

test "a long chain continues on the next line" {
  var page = Sheet("House", "Wiring")
  add_chain(edit page, 1, 27)
  expect page.svg(1, 1).xml().count(`class="panel" x="54"`) == 3
}
