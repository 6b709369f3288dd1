import server/scenarios
import ./main { expect_refusal, expect_summary }
import ./roof { ClearEdges, ClearPath, Zone }
import ./samples { house, house_json, house_with_figures }

fn verdict(source: Str) -> Text {
  _ = parse(source) catch e { return e.message }
  "accepted"
}

// Returns the complaint about the example after one edit to it.
fn complaint(before: Str, after: Str) -> Text { verdict(house_json.replace(before, after)) }

test "the example is read exactly" {
  expect house().panel.voc_percent_per_c == -0.27
  expect house().faces.map(face => face.ridge_mm) == [none, 4200]
  expect house().faces[0].obstacles[1].clearance_mm == 100
}

test "a mistake is reported with its line and its field" {
  expect complaint(`"obstacles"`, `"obstacle"`)
    == "faces[0].obstacle: line 39: obstacle isn't allowed here. Did you mean obstacles?"
  expect complaint("-0.27", "0.27") == "panel.voc_percent_per_c: line 12: {coefficient_rule}"
  expect complaint("1722", "68") == "panel.length_mm: line 6: must be 100 to 5000"
  expect complaint("1722", "1722.5") == "panel.length_mm: line 6: must be a whole number"
  expect complaint("31.2", "41.2") == "panel: line 4: vmp must be less than voc"
  expect complaint("-18", "80") == "temperatures: line 3: coldest_c can't be above hottest_panel_c"
  expect complaint(`"eave": 300, `, "") == "faces[0].clear_edges_mm.eave: line 38: is needed"
  expect complaint(`"South",`, `"South"`)
    == "must be JSON, but has a syntax error at line 35, column 7"
}

test "an obstacle or a path that misses its face is refused" {
  expect complaint("8900", "89000") == "faces[0]: Chimney is outside this face"
  expect complaint("5900", "-5900") == "faces[1]: Fire access is outside this face"
}

test "a skylight that was measured from a hip's slanted edge is refused" with scenarios {
  var given = samples.house()
  given.faces[1].obstacles = [Zone { ..samples.zone(1_200, 2_600, 600, 900), name: "Skylight" }]
  expect_refusal(json.encode(given), "faces[1]: Skylight is outside this face")
}

test "a path that only touches a hip's slanted edge is refused" with scenarios {
  var given = samples.house()
  given.faces[1].paths.push(ClearPath { ..samples.path(8_700, 2_150, 600, 900), name: "Ladder" })
  expect_refusal(json.encode(given), "faces[1]: Ladder is outside this face")
}

test "rafters that the rails can't span are refused" {
  expect complaint("1250", "599") == "faces[0]: its rafters are too far apart for max_span_mm"
  expect complaint("1250", "600") == "accepted"
}

const coefficient_rule = "must be from -1 to -0.15, in percent per degree, such as -0.27"

// Each coefficient's place in the example, and its figure there.
const coefficients = [
  ("panel.voc_percent_per_c: line 12", "-0.27"),
  ("panel.vmp_percent_per_c: line 13", "-0.35"),
]

type TenThousandths = Int where -20_000 <= it <= 10_000
type Percent = Decimal(4)
type Fraction = Decimal(6)

test "a coefficient is read just if it's in range, and never as a fraction" (
  drawn: TenThousandths,
) {
  for (place, figure) in coefficients {
    is_in_range = -10_000 <= drawn <= -1_500
    expect complaint(figure, "{Percent.units(drawn)}")
      == if is_in_range { "accepted" } else { "{place}: {coefficient_rule}" }

    as_fraction = complaint(figure, "{Fraction.units(drawn)}")
    expect as_fraction.starts_with(place) and as_fraction.ends_with(coefficient_rule)
  }
}

test "both ends of a coefficient's range are included" {
  (place, figure) = each(coefficients)
  expect complaint(figure, each("-1", "-0.15")) == "accepted"
  expect complaint(figure, each("-1.0001", "-0.1499")) == "{place}: {coefficient_rule}"
}

test "a coefficient that has too many digits is still told its range and its unit" {
  (place, figure) = each(coefficients)
  expect complaint(figure, each("-0.00275", "-0.27501"))
    == "{place}: must have at most 4 digits after the point, and {coefficient_rule}"
  expect complaint(figure, "-1e30") == "{place}: is out of range, and {coefficient_rule}"
}

fn coefficients_json(voc: Str, vmp: Str) -> Text {
  house_json.replace(`"inputs": 4`, `"inputs": 1`).replace("-0.27", voc).replace("-0.35", vmp)
}

test "a coefficient that's a fraction, or in volts per degree, is refused" with scenarios {
  (voc, vmp, place) = each(
    ("-0.0027", "-0.0035", "voc_percent_per_c: line 12"),
    ("-0.10", "-0.11", "voc_percent_per_c: line 12"),
    ("-0.1", "-0.35", "voc_percent_per_c: line 12"),
    ("-0.27", "-0.1499", "vmp_percent_per_c: line 13"),
  )

  expect_refusal(
    coefficients_json(voc, vmp),
    "panel.{place}: must be from -1 to -0.15, in percent per degree, such as -0.27",
  )
}

test "coefficients at the end of their range get a set" with scenarios {
  expect_summary(coefficients_json("-0.15", "-0.15"), """
    FOR INSTALLER REVIEW - NOT FOR CONSTRUCTION
    14 Alder Lane: 15 panels in 1 chain, 6,075 W

    South: 15 panels in portrait rows
      Panels that fit in each row layout: portrait 15, landscape 19, mixed 19.
      4 panels left off, as the inverter has no free input.
      Chain 1: 15 panels, from 436.41 V hot to 594.00 V cold.

    West hip: 0 panels
      Panels that fit in each row layout: portrait 6, landscape 4, mixed 6.
      6 panels left off, as the inverter has no free input.

    Wrote roof-1.svg, roof-2.svg, wiring.svg, parts.svg, parts.csv, all.html.

    """)
}

test "a yearly figure and a target are whole numbers in their ranges" {
  (place, figure, most) =
    each(("faces[1].yearly_kwh_per_kw", ":1100", 3_000), ("target_kwh", ":8000", 1_000_000))

  source = json.encode(house_with_figures(8_000))
  for inside in [1, most] {
    expect verdict(source.replace(figure, ":{inside}")) == "accepted"
  }

  for outside in [0, -1, most + 1] {
    expect verdict(source.replace(figure, ":{outside}")) == "{place}: line 1: must be 1 to {most}"
  }

  expect verdict(source.replace(figure, ":9.5")) == "{place}: line 1: must be a whole number"
  expect verdict(source.replace(figure, `:"9"`)).starts_with("{place}: line 1: must be ")
}

test "a null counts as left out" {
  source = json.encode(house_with_figures(8_000)).replace(":8000", ":null")
  expect parse(source) == house_with_figures()
  expect verdict(source.replace(":1100", ":null"))
    == "faces[1]: West hip needs yearly_kwh_per_kw, as another face has it"
}

test "the first face that lacks a figure is named" {
  var given = house_with_figures(west: none)
  given.faces.push(samples.bare_face(900, 900))
  expect verdict(json.encode(given))
    == "faces[1]: West hip needs yearly_kwh_per_kw, as another face has it"
  expect verdict(json.encode(house_with_figures(south: none)))
    == "faces[0]: South needs yearly_kwh_per_kw, as another face has it"
  expect verdict(json.encode(house_with_figures(8_000, none, none)))
    == "faces[0]: South needs yearly_kwh_per_kw, as there's a target_kwh"
}

test "a face without a figure is refused if another has one" with scenarios {
  expect_refusal(
    json.encode(house_with_figures(west: none)),
    "faces[1]: West hip needs yearly_kwh_per_kw, as another face has it",
  )
}

test "a target is refused unless every face has a figure" with scenarios {
  (south, face) = each((some(1_400), "faces[1]: West hip"), (none, "faces[0]: South"))
  expect_refusal(
    json.encode(house_with_figures(8_000, south, none)),
    "{face} needs yearly_kwh_per_kw, as there's a target_kwh",
  )
}

fn sized_json(take given: Design, faces: Size, watts: Int) -> Text {
  given.faces = List.filled(faces, given.faces[0])
  given.inverter.max_panel_watts = watts
  json.encode(given)
}

test "only a design with figures is limited to 20 faces and 200 panels" {
  expect verdict(sized_json(house_with_figures(), 20, 201 * 405 - 1)) == "accepted"
  expect verdict(sized_json(house_with_figures(), 21, 200 * 405))
    == "faces: a design with yearly_kwh_per_kw can have up to 20 faces"
  expect verdict(sized_json(house_with_figures(), 20, 201 * 405))
    == "inverter.max_panel_watts: in a design with yearly_kwh_per_kw, it can cover up to 200 panels"
  expect verdict(sized_json(house(), 21, 201 * 405)) == "accepted"
}

test "whole_rows is true or false, and false if it's left out" {
  expect house().faces.map(face => face.whole_rows) == [false, false]

  (name, field) = (`"South",`, `"South", "whole_rows":`)
  expect parse(house_json.replace(name, "{field} false,")) == house()
  expect parse(house_json.replace(name, "{field} true,")).faces.map(face => face.whole_rows)
    == [true, false]

  expect complaint(name, "{field} null,") == "faces[0].whole_rows: line 34: is null"

  other = each("0", "1", `"true"`, `"yes"`, "[]")
  expect complaint(name, "{field} {other},")
    == "faces[0].whole_rows: line 34: must be true or false"
}

test "a whole_rows that isn't true or false is refused" with scenarios {
  expect_refusal(
    house_json.replace(`"West hip",`, `"West hip", "whole_rows": "yes",`),
    "faces[1].whole_rows: line 45: must be true or false",
  )
}

const edge_rule = "must be 0, or from 100 to 100,000 millimeters"
const path_rule = "must be from 100 to 100,000 millimeters"

// Each size of a clear path on West hip: its record, its field and its rule.
const path_sizes = [
  ("clear_edges_mm", "eave", edge_rule),
  ("clear_edges_mm", "ridge", edge_rule),
  ("clear_edges_mm", "left", edge_rule),
  ("clear_edges_mm", "right", edge_rule),
  ("paths[0]", "width_mm", path_rule),
  ("paths[0]", "height_mm", path_rule),
]

// The example on one line, with this figure for the last field of that name, which is West hip's.
fn last_field_json(field: Str, figure: Str) -> Text {
  source = json.encode(house())
  rest = source.split_text("\"{field}\":").list().last() else panic("a split has a part")
  start = source.size - rest.size
  end = source.skip(start, ascii_set("0123456789"))
  "{source[..start]}{figure}{source[end..]}"
}

test "every size of a clear path is at least 100 mm, or 0 along an edge" {
  (record, field, rule) = each(path_sizes)
  size = each(List.filled_by(103, i => i - 1) + [100_000, 100_001])
  is_allowed = 100 <= size <= 100_000 or (size == 0 and record == "clear_edges_mm")
  expect verdict(last_field_json(field, "{size}"))
    == if is_allowed { "accepted" } else { "faces[1].{record}.{field}: line 1: {rule}" }
}

test "a clear path with a fraction of an inch is still told its limit and its unit" {
  (record, field, rule) = each(path_sizes)
  expect verdict(last_field_json(field, "17.5"))
    == "faces[1].{record}.{field}: line 1: must be a whole number, and {rule}"
}

test "an obstacle or a panel with a fraction isn't told a clear path's limit" {
  expect complaint("150,", "17.5,")
    == "faces[0].obstacles[1].width_mm: line 41: must be a whole number"
  expect complaint("1134", "44.5") == "panel.width_mm: line 7: must be a whole number"
}

test "obstacles and clearances may be smaller than a clear path" {
  size = each(1, 99)
  expect complaint("150,", "{size},") == "accepted"
  expect complaint(`"clearance_mm": 100`, "\"clearance_mm\": {size}") == "accepted"
  expect verdict(last_field_json("clearance_mm", "{size}")) == "accepted"
}

test "clear paths along the edges that are in inches are refused" with scenarios {
  in_mm = `"eave": 300, "ridge": 460, "left": 920, "right": 460`
  expect_refusal(
    house_json.replace(in_mm, `"eave": 12, "ridge": 18, "left": 36, "right": 18`),
    "faces[0].clear_edges_mm.eave: line 38: must be 0, or from 100 to 100,000 millimeters",
  )
}

test "a path that's in inches is refused" with scenarios {
  expect_refusal(
    house_json.replace(`"width_mm": 920`, each(`"width_mm": 36`, `"width_mm": 99`)),
    "faces[1].paths[0].width_mm: line 52: must be from 100 to 100,000 millimeters",
  )
}

test "a design that's just inside each limit gets a set, and no warning" with scenarios {
  var given = samples.house()
  given.temperatures.coldest_c = 0
  given.panel.isc = 14
  given.inverter.max_isc = 17.5
  given.faces[0].clear_edges_mm = ClearEdges { eave: 0, ridge: 460, left: 920, right: 100 }
  given.faces[0].obstacles[1] = samples.zone(3_500, 2_900, 50, 50, 25)
  given.faces[1].paths = [samples.path(5_900, 0, 100, 4_300), samples.path(8_699, 2_150, 600, 100)]
  given.faces[1].obstacles = [samples.zone(1_200, 2_600, 600, 900, 100)]
  expect_summary(json.encode(given), """
    FOR INSTALLER REVIEW - NOT FOR CONSTRUCTION
    14 Alder Lane: 26 panels in 3 chains, 10,530 W

    South: 20 panels in mixed rows
      Panels that fit in each row layout: portrait 16, landscape 19, mixed 20.
      Chain 1: 10 panels, from 262.86 V hot to 397.11 V cold.
      Chain 2: 10 panels, from 262.86 V hot to 397.11 V cold.

    West hip: 6 panels in portrait rows
      Panels that fit in each row layout: portrait 6, landscape 6, mixed 6.
      Chain 3: 6 panels, from 157.71 V hot to 238.27 V cold.

    Wrote roof-1.svg, roof-2.svg, wiring.svg, parts.svg, parts.csv, all.html.

    """)
}
