import json
import server/scenarios
import ./equipment
import ./main { expect_summary }
import ./samples { house }

// By hand, one of the example's panels gives 41.51892 V open at -18 °C, 35.8956 V working at
// -18 °C, and 26.286 V working at 70 °C.
fn lengths(max_volts: Volts, tracking_min: Volts, tracking_max: Volts) -> (Int, Int) {
  var given = house()
  given.inverter = equipment.Inverter {
    ..given.inverter,
    max_volts,
    tracking_min_volts: tracking_min,
    tracking_max_volts: tracking_max,
  }

  found = chain_lengths(given)
  (found.shortest, found.longest)
}

test "each limit can be the one that decides, to a hundredth of a volt" {
  expect lengths(600, 120, 500) == (5, 13)
  expect lengths(415.19, 120, 400) == (5, 10)
  expect lengths(415.18, 120, 400) == (5, 9)
  expect lengths(600, 120, 358.96) == (5, 10)
  expect lengths(600, 120, 358.95) == (5, 9)
  expect lengths(600, 131.43, 500) == (5, 13)
  expect lengths(600, 131.44, 500) == (6, 13)
}

test "narrow limits leave no length" {
  expect lengths(600, 300, 400) == (12, 11)
  expect lengths(40, 20, 40) == (1, 0)
}

test "the voltages that are shown never look safer than they are" {
  expect chain_volts(house(), 7)
    == ChainVolts { cold_open: 290.64, cold_working: 251.27, hot_working: 184.00 }
}

test "a chain that's shown at the inverter's maximum gets a set" with scenarios {
  var given = house()
  given.temperatures.coldest_c = 0
  given.inverter.tracking_max_volts = 390
  given.inverter.max_volts = 397.11
  expect_summary(json.encode(given), """
    FOR INSTALLER REVIEW - NOT FOR CONSTRUCTION
    14 Alder Lane: 25 panels in 3 chains, 10,125 W

    South: 19 panels in landscape rows
      Panels that fit in each row layout: portrait 15, landscape 19, mixed 19.
      Chain 1: 10 panels, from 262.86 V hot to 397.11 V cold.
      Chain 2: 9 panels, from 236.57 V hot to 357.40 V cold.

    West hip: 6 panels in portrait rows
      Panels that fit in each row layout: portrait 6, landscape 4, mixed 6.
      Chain 3: 6 panels, from 157.71 V hot to 238.27 V cold.

    Wrote roof-1.svg, roof-2.svg, wiring.svg, parts.svg, parts.csv, all.html.

    """)
}
