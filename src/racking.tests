import json
import server/scenarios { CommandResult, run_command }
import ./design { Design }
import ./main { expect_refusal, expect_summary, house_summary, play }
import ./roof { Face }
import ./samples { Across, Small, house, house_with_figures, small_face }

const every_600 = Rafters { first_mm: 300, spacing_mm: 600 }

// The example's rails have 40 mm ends, and allow a span of 1,250 mm and an overhang of 400 mm.
fn room(left: Int, right: Int) -> Span? {
  room_for_rails(Span { left, right }, every_600, house().mounting)
}

fn mounted(left: Int, count: Int) -> Hardware {
  panels = List.filled_by(count, i => {
    Rect { left: left + i * 1_020, bottom: 0, right: left + i * 1_020 + 1_000, top: 1_600 }
  })

  var hardware = Hardware {}
  hardware.mount(Run { panels, room: Span { left: 0, right: 9_000 } }, every_600, house().mounting)
  hardware
}

fn lower_xs(points: [Point]) -> List<Int> { points.filter(at => at.y == 400).map(at => at.x) }

test "rails need two rafters, and can't reach far beyond them" {
  expect room(0, 939) is none
  expect room(0, 940) == Span { left: 0, right: 940 }
  expect room(261, 2_000) == Span { left: 500, right: 1_900 }
  expect room(-5_000, 940) == Span { left: -100, right: 940 }
}

test "five panels get two spliced rails, with feet on every other rafter" {
  hardware = mounted(100, 5)
  expect hardware.rails.map(rail => (rail.left, rail.right, rail.bottom))
    == [(60, 2_660, 380), (2_660, 5_220, 380), (60, 2_660, 1_180), (2_660, 5_220, 1_180)]
  expect lower_xs(hardware.splices) == [2_660]
  expect lower_xs(hardware.feet) == [300, 1_500, 2_700, 3_900, 5_100]
  expect lower_xs(hardware.end_clamps) == [100, 5_180]
  expect lower_xs(hardware.mid_clamps) == [1_110, 2_130, 3_150, 4_170]
}

test "a rail that would overhang too far is lengthened to the next rafter" {
  hardware = mounted(400, 1)
  expect (hardware.rails[0].left, hardware.rails[0].right) == (260, 1_540)
  expect lower_xs(hardware.feet) == [300, 1_500]
  expect hardware.mid_clamps == []
}

test "a step between feet is only cut short for a rail that it would pass over" {
  rails = [(0, 1), (2, 3), (4, 5), (6, 5), (6, 9)].map(((first, last)) => Crossing { first, last })
  expect stepped(0, 9, 2, rails) == [0, 2, 4, 6, 8, 9]
  expect stepped(0, 9, 4, rails) == [0, 3, 5, 9]
}

test "panels anywhere in the room get a supported line that stays in it" (
  left: Across,
  width: Across,
  spacing: Small,
  overhang: Small,
  offset: Across,
  size: Across,
) {
  rafters = Rafters { first_mm: 300, spacing_mm: 300 + spacing }
  mounting = Mounting { ..house().mounting, max_overhang_mm: 40 + overhang }
  clear = Span { left: left - 1_000, right: left + 1_000 + width }
  space = room_for_rails(clear, rafters, mounting) else return
  start = space.left + 40 + offset % (space.width() - 80)
  panels = Span { left: start, right: min(start + 100 + size, space.right - 40) }
  line = rail_line(panels, space, rafters, mounting)
  expect clear.left <= line.span.left and line.span.right <= clear.right
}

test "cut rails make up the line, and none is longer than those that are sold" (
  length: Across,
  stock: Across,
) {
  mounting = Mounting { ..house().mounting, rail_length_mm: 500 + stock }
  rails = cut_rails(Span { left: 7, right: 8 + length }, mounting)
  expect rails.sum(rail => rail.width()) == length + 1
  expect rails.all(rail => 0 < rail.width() <= 500 + stock)
  expect (rails.size - 1) * (500 + stock) < length + 1
}

fn house_with_rails(length_mm: Int) -> Design {
  var given = samples.house()
  given.mounting.rail_length_mm = length_mm
  given
}

// Each line is 1,214 mm long, and is cut at 700. With the first rafter at 40, its last foot is
// at 640.
fn narrow_house(first_rafter_mm: Int) -> Design {
  var given = house_with_rails(1_200)
  given.mounting.max_overhang_mm = 600
  given.panel.allows_landscape = false
  given.faces = [Face { ..samples.bare_face(1_214, 8_700), name: "Narrow" }]
  given.faces[0].rafters.first_mm = first_rafter_mm
  given
}

fn no_foot(index: Size, name: Str) -> Text {
  "faces[{index}]: {name} would have a rail with no foot, as rail_length_mm is too short for its rafters and overhang"
}

test "rails that would hang between two splices are refused" with scenarios {
  expect_refusal(json.encode(house_with_rails(500)), no_foot(0, "South"))
}

test "rails that would stick out from a splice beyond the last foot are refused" with scenarios {
  expect_refusal(json.encode(narrow_house(40)), no_foot(0, "Narrow"))
}

test "the same rails get a set if a rafter is at their splice" with scenarios {
  expect_summary(json.encode(narrow_house(100)), """
    FOR INSTALLER REVIEW - NOT FOR CONSTRUCTION
    14 Alder Lane: 5 panels in 1 chain, 2,025 W

    Narrow: 5 panels in portrait rows
      Panels that fit in each row layout: portrait 5.
      Chain 1: 5 panels, from 131.43 V hot to 207.60 V cold.

    Wrote roof-1.svg, wiring.svg, parts.svg, parts.csv, all.html.

    """)
}

test "short rails that all have a foot get a set" with scenarios {
  expect_summary(json.encode(house_with_rails(each(700, 1_200))), house_summary)
}

test "rails that are too short for a face only matter if it gets panels" with scenarios {
  var given = house_with_rails(700)
  given.faces[1].rafters.spacing_mm = 1_200
  given.inverter.max_panel_watts = 7_700
  expect_summary(json.encode(given), """
    FOR INSTALLER REVIEW - NOT FOR CONSTRUCTION
    14 Alder Lane: 19 panels in 2 chains, 7,695 W

    South: 19 panels in landscape rows
      Panels that fit in each row layout: portrait 15, landscape 19, mixed 19.
      Chain 1: 10 panels, from 262.86 V hot to 415.19 V cold.
      Chain 2: 9 panels, from 236.57 V hot to 373.68 V cold.

    West hip: 0 panels
      Panels that fit in each row layout: portrait 3, landscape 3, mixed 3.
      3 panels left off, as chains within the voltage limits can't take more.

    Wrote roof-1.svg, roof-2.svg, wiring.svg, parts.svg, parts.csv, all.html.

    """)
}

test "the refusal names the first face that would have a rail with no foot" with scenarios {
  var given = house_with_rails(700)
  given.faces = [small_face("South"), small_face("West"), small_face("North")]
  for edit face in given.faces[1..] { face.rafters.spacing_mm = 1_200 }
  expect_refusal(json.encode(given), no_foot(1, "West"))
}

test "short rails still give exit code 1 where no system is possible" with scenarios {
  var given = house_with_rails(500)
  given.faces = [samples.bare_face(3_600, 1_800)]
  play(json.encode(given), () => {
    expect run_command("house.json set") == CommandResult {
      exit_code: 1,
      stderr: "solarset: no system is possible: a chain needs 5 panels on one face, but no face has room for more than 3\n",
    }
  })
}

test "short rails are judged on the chosen plan, and don't change the choice" with scenarios {
  var given = house_with_figures(8_000)
  given.mounting.rail_length_mm = 700
  given.faces[1].rafters.spacing_mm = 1_200
  given.inverter.tracking_min_volts = 50
  play(json.encode(given), () => {
    expect run_command("house.json set").stdout
      .contains("met. The most possible is 12,109 kWh, from 22 panels.")
  })

  // South alone would still meet the target.
  given.faces[1].yearly_kwh_per_kw = 1_500
  expect_refusal(json.encode(given), no_foot(1, "West hip"))
}
