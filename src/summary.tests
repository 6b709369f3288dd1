import json
import server/scenarios { run_command }
import ./main { expect_summary, house_summary, play }
import ./rendering
import ./samples { contents, house, house_json, house_with_figures }

test "panels that are left off are accounted for" with scenarios {
  play(house_json.replace(`"inputs": 4`, `"inputs": 1`), () => {
    printed = run_command("house.json set").stdout
    expect printed.contains("6 panels left off, as the inverter has no free input.")
    expect printed.contains("West hip: 0 panels\n")
  })
}

test "a record low that may be in Fahrenheit is warned of" with scenarios {
  expect_summary(house_json.replace(`"inputs": 4`, `"inputs": 1`).replace("-18", "10"), """
    FOR INSTALLER REVIEW - NOT FOR CONSTRUCTION
    14 Alder Lane: 15 panels in 1 chain, 6,075 W
    Check the record low: 10 °C is 50 °F.

    South: 15 panels in portrait rows
      Panels that fit in each row layout: portrait 15, landscape 19, mixed 19.
      4 panels left off, as the inverter has no free input.
      Chain 1: 15 panels, from 394.29 V hot to 580.60 V cold.

    West hip: 0 panels
      Panels that fit in each row layout: portrait 6, landscape 4, mixed 6.
      6 panels left off, as the inverter has no free input.

    Wrote roof-1.svg, roof-2.svg, wiring.svg, parts.svg, parts.csv, all.html.

    """)
}

test "a current with no margin is warned of" with scenarios {
  warning = "Check the current: with a 25% margin it's 17.38 A, and an input takes 13.90 A."
  expect_summary(
    house_json.replace(`"max_isc": 20`, `"max_isc": 13.9`),
    house_summary.replace("10,125 W\n", "10,125 W\n{warning}\n"),
  )
}

test "both warnings follow the estimate, with the record low's first" with scenarios {
  var given = house_with_figures(8_000)
  given.temperatures.coldest_c = 1
  given.inverter.max_isc = 17.37
  expect_summary(json.encode(given), """
    FOR INSTALLER REVIEW - NOT FOR CONSTRUCTION
    14 Alder Lane: 15 panels in 2 chains, 6,075 W
    Estimated output: 8,505 kWh a year.
    Target of 8,000 kWh: met. The most possible is 13,446 kWh, from 25 panels.
    Check the record low: 1 °C is 34 °F.
    Check the current: with a 25% margin it's 17.38 A, and an input takes 17.37 A.

    South: 15 panels in portrait rows
      Estimated output: 8,505 kWh a year.
      Panels that fit in each row layout: portrait 15, landscape 19, mixed 19.
      4 panels left off, as the target is met.
      Chain 1: 8 panels, from 210.28 V hot to 316.89 V cold.
      Chain 2: 7 panels, from 184.00 V hot to 277.28 V cold.

    West hip: 0 panels
      Panels that fit in each row layout: portrait 6, landscape 4, mixed 6.
      6 panels left off, as the target is met.

    Wrote roof-1.svg, roof-2.svg, wiring.svg, parts.svg, parts.csv, all.html.

    """)
}

// These warnings end the summary's first paragraph and are on the wiring diagram, and no others
// are.
fn expect_warnings(given: Design, expected: List<Text>) {
  planned = Plan(given)
  printed = lines(planned)
  blank = printed.find("") else panic("a blank line comes before each face")
  expect printed[2..blank] == output_notes(planned) + expected
  expect not printed[blank..].any(line => line.contains("Check"))

  all = rendering.documents(planned)
  expect samples.warnings_on(contents(all, "wiring.svg")) == expected
  expect samples.warnings_on(contents(all, "all.html")) == expected
}

fn record_low_warnings(celsius: Int) -> List<Text> {
  if celsius <= 0 { return [] }
  ["Check the record low: {celsius} °C is {(F64(celsius) * 1.8 + 32.0).round()} °F."]
}

test "every record low above 0 is warned of, and no other" {
  celsius = each(-90..=120)
  var given = samples.house_with_figures(8_000)
  given.temperatures = design.Temperatures { coldest_c: celsius, hottest_panel_c: 120 }
  expect_warnings(given, record_low_warnings(celsius))
}

type Centiamps = Int where 1 <= it <= 100_000

fn current_warnings(isc: Centiamps, limit: Centiamps) -> List<Text> {
  if 125 * isc <= 100 * limit { return [] }
  shown = Hundredths.units((125 * isc + 99) / 100)
  [
    "Check the current: with a 25% margin it's {shown} A, and an input takes {Hundredths.units(limit)} A.",
  ]
}

// The limit is the isc itself, or just either side of the margin, or the most that it can be.
test "a current is warned of just if it lacks a 25% margin" (isc: Centiamps, is_mild: Bool) {
  var given = house()
  if is_mild { given.temperatures.coldest_c = 5 }
  given.panel.isc = Hundredths.units(isc)
  edge = isc + isc / 4
  for limit in [isc, edge - 1, edge, edge + 1, 100_000].filter(limit => isc <= limit <= 100_000) {
    given.inverter.max_isc = Hundredths.units(limit)
    expect_warnings(
      given,
      record_low_warnings(given.temperatures.coldest_c) + current_warnings(isc, limit),
    )
  }
}
