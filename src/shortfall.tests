import ./plan { Plan }
import ./samples { house_with_figures }

test "the target only takes the place of the inverter's power as a reason, and only if it's met" {
  var given = house_with_figures(1)
  expect Plan(given).faces.map(face => face.shortfall) == [:target, :target]

  given.inverter.inputs = 1
  expect Plan(given).faces.map(face => face.shortfall) == [:target, :inputs]

  given = house_with_figures(1_000_000)
  given.inverter.max_panel_watts = 15 * 405
  expect Plan(given).faces.map(face => face.shortfall) == [:power, :power]
}
