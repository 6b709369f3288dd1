// What a plan needs, and how many of each.
import csv
import ./plan { FacePlan, Plan }
import ./summary

// The parts that go on the roof, in the order that they're listed.
pub table Part | title: Str {
  panel        | "Panels"
  rail         | "Rails"
  mid_clamp    | "Mid clamps"
  end_clamp    | "End clamps"
  foot         | "Feet"
  splice       | "Splices"
}

pub fn quantity(each: FacePlan, part: Part) -> Size {
  match part {
    :panel => each.panels.size
    :rail => each.hardware.rails.size
    :mid_clamp => each.hardware.mid_clamps.size
    :end_clamp => each.hardware.end_clamps.size
    :foot => each.hardware.feet.size
    :splice => each.hardware.splices.size
  }
}

// `by_face` is empty for a part that isn't on the roof.
pub data Line { item: Text, description: Text, total: Int, by_face: List<Size> }

fn cut_list(planned: Plan) -> Text {
  lengths = planned.faces.flat_map(each => each.hardware.rails.map(rail => rail.width()))
  var counts = Map<Int, Int>()
  for length in reverse lengths.sorted() { counts.increment(length) }
  counts.map((length, count) => "{count} of {length} mm").join(", ")
}

fn describe(planned: Plan, part: Part) -> Text {
  (panel, mounting) = (planned.design.panel, planned.design.mounting)
  match part {
    :panel => "{panel.model}: {panel.watts} W, {panel.length_mm} by {panel.width_mm} mm"
    :rail => "Cut from {mounting.rail_length_mm} mm lengths: {cut_list(planned)}"
    :mid_clamp => "Between two panels, for a gap of {mounting.panel_gap_mm} mm"
    :end_clamp => "At each end of a run of panels"
    :foot => "Flashed roof attachment, fixed to a rafter"
    :splice => "Joins two rails end to end"
  }
}

fn roof_line(planned: Plan, part: Part) -> Line {
  claim result.item == part.title
  claim result.total == planned.faces.sum(each => quantity(each, part))
  claim result.by_face == planned.faces.map(each => quantity(each, part))

  by_face = planned.faces.map(each => quantity(each, part))
  Line { item: part.title, description: describe(planned, part), total: by_face.sum(), by_face }
}

pub fn lines(planned: Plan) -> List<Line> {
  claim every part: Part {
    any line in result {
      line.item == part.title
        and line.total == planned.faces.sum(each => quantity(each, part))
        and line.by_face == planned.faces.map(each => quantity(each, part))
    }
  }

  inverter = planned.design.inverter
  used = planned.faces.sum(each => each.chains.size)
  description = "{inverter.model}: {used} of {inverter.inputs.with_noun("input", "inputs")} used"
  Part.all.map(part => roof_line(planned, part))
    + [Line { item: "Inverter", description, total: 1, by_face: [] }]
}

// The review mark is a column, so that it stays with a row that's pasted into a quote.
pub fn to_csv(planned: Plan) -> Text {
  var sheet = csv.Writer.for_people(',')
  for heading in ["Item", "Description", "Quantity"] { sheet.write_cell(heading) }
  for index, each in planned.faces { sheet.write_cell("Roof {index + 1}: {each.face.name}") }
  sheet.write_cell("Status")
  sheet.end_row()

  for line in lines(planned) {
    sheet.write_cell(line.item)
    sheet.write_cell(line.description)
    sheet.write_cell("{line.total}")
    for index in 0..planned.faces.size {
      sheet.write_cell(if line.by_face.get(index) is some(count) { "{count}" } else { "" })
    }

    sheet.write_cell(summary.review_mark)
    sheet.end_row()
  }

  // Excel needs the byte-order mark to read UTF-8.
  "\u{feff}{sheet.take_text()}"
}
