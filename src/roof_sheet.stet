// The sheet for one roof face.
import markup
import ./geometry { Point, Rect }
import ./parts { Part }
import ./plan { FacePlan, Plan }
import ./racking { Run }
import ./roof { Face, Zone, as_zone, footprint }
import ./roof_view { View, rect }
import ./sheet { Sheet, label }
import ./summary
import ./units { panel_count }

// How a part is drawn. The sizes, in millimeters, are for those that are marked at a point.
data Look { fill: Str, stroke: Str, width: Int = 0, height: Int = 0, radius: Int = 0 }

table look(part: Part) -> Look {
  :panel     => Look { fill: "#c9dcf3", stroke: "#27496d" }
  :rail      => Look { fill: "#7b8794", stroke: "none" }
  :mid_clamp => Look { fill: "#111", stroke: "none", width: 60, height: 130 }
  :end_clamp => Look { fill: "#d12f24", stroke: "none", width: 60, height: 130 }
  :foot      => Look { fill: "#fff", stroke: "#111", width: 100, height: 100, radius: 50 }
  :splice    => Look { fill: "#f5c400", stroke: "#111", width: 180, height: 70 }
}

fn around(center: Point, part: Part) -> Rect {
  (across, up) = (look(part).width / 2, look(part).height / 2)
  Rect {
    left: center.x - across,
    bottom: center.y - up,
    right: center.x + across,
    top: center.y + up,
  }
}

fn symbol(kind: Str, part: Part, area: Rect) -> Html {
  rect(kind, area, look(part).fill, look(part).stroke, look(part).radius)
}

fn symbols(each: FacePlan, part: Part) -> List<Html> {
  // There's one symbol for each part that the parts list counts.
  claim result.size == parts.quantity(each, part)

  hardware = each.hardware
  areas = match part {
    :panel => each.panels
    :rail => hardware.rails
    :mid_clamp => hardware.mid_clamps.map(center => around(center, part))
    :end_clamp => hardware.end_clamps.map(center => around(center, part))
    :foot => hardware.feet.map(center => around(center, part))
    :splice => hardware.splices.map(center => around(center, part))
  }

  areas.map(area => symbol(part.name, part, area))
}

// Small parts go on top, so that none is hidden.
const drawing_order: [Part; 6] = [:panel, :rail, :splice, :foot, :mid_clamp, :end_clamp]

// Joins each chain's panels in order, and tags each as chain.position, where there's room.
fn add_chains(edit page: Sheet, view: View, each: FacePlan) {
  var tags = List<Html>()
  for index, chain in each.chains {
    input = each.input(index)
    color = sheet.chain_color(input)
    panels = each.panels[chain.first..chain.first + chain.size]
    for position, panel in panels {
      if position > 0 { page.add(view.link(panels[position - 1], panel, color)) }
      has_room = view.pixels(min(panel.width(), panel.height())) >= 36
      if has_room or position == 0 { tags.push(view.tag(panel, "{input}.{position + 1}", color)) }
    }
  }

  for tag in take tags { page.add(tag) }
}

fn add_key_entry(edit page: Sheet, column: Int, sample: Html, text: Str) {
  x = sheet.margin + column * 170
  place = "translate({x + 12} {page.y + 12}) scale(0.1)"
  page.add("<g transform='{place}' stroke-width='10'>{sample}</g>\n")
  page.add(label(x + 32, page.y + 17, text))
}

fn add_key(edit page: Sheet, each: FacePlan) {
  block = Rect { left: -110, bottom: -70, right: 110, top: 70 }
  for column, part in Part.all {
    area = match part {
      :panel => block
      :rail => Rect { ..block, bottom: -20, top: 20 }
      :mid_clamp | :end_clamp | :foot | :splice => around(Point { x: 0, y: 0 }, part)
    }

    add_key_entry(
      edit page,
      column,
      symbol("key", part, area),
      "{part.title}: {parts.quantity(each, part)}",
    )
  }

  page.advance(24)
  add_key_entry(edit page, 0, rect("key", block, roof_view.path_fill), "Keep clear")
  add_key_entry(edit page, 1, rect("key", block, roof_view.obstacle_fill), "Obstacle")
  add_key_entry(edit page, 2, roof_view.rafter(0, -80, 80, 10), "Rafter")
  page.add(
    label(
      sheet.margin + 3 * 170,
      page.y + 17,
      "2.5 is chain 2's fifth panel. Lines show wiring order, not cable routes.",
    )
  )
  page.advance(28)
}

// An obstacle or a path, with the tag that it has on the drawing.
data Tagged { tag: Text, zone: Zone }

fn tagged_zones(face: Face) -> List<Tagged> {
  List.filled_by(face.obstacles.size, i => Tagged { tag: "X{i + 1}", zone: face.obstacles[i] })
    + List.filled_by(face.paths.size, i => Tagged { tag: "P{i + 1}", zone: as_zone(face.paths[i]) })
}

// A tag would hide a small vent, so it goes just above.
fn tag_place(view: View, area: Rect) -> Rect {
  if view.pixels(area.height()) >= 24 { return area }
  y = area.top + view.millimeters(10)
  Rect { ..area, bottom: y, top: y }
}

fn add_measurements(edit page: Sheet, face: Face, runs: [Run]) {
  (clear, rafters) = (face.clear_edges_mm, face.rafters)
  page.heading(
    "Measurements, in mm along the roof: x from the left end of the eave, and y up the slope"
  )
  page.paragraph("Ridge: x {face.ridge_left()} to {face.ridge_right()}.")
  page.paragraph("Rafters: every {rafters.spacing_mm}, from x {rafters.first_mm}.")
  page.paragraph(
    "Clear paths along the edges: eave {clear.eave}, ridge {clear.ridge}, left {clear.left}, right {clear.right}."
  )
  for each in tagged_zones(face) {
    zone = each.zone
    clearance = if zone.clearance_mm > 0 {
      ", with {zone.clearance_mm} clear all around"
    } else {
      ""
    }

    page.paragraph(
      "{each.tag} {zone.name}: {zone.width_mm} by {zone.height_mm} at x {zone.x_mm}, y {zone.y_mm}{clearance}."
    )
  }

  for run in runs {
    first = run.panels[0]
    right = run.panels[run.panels.size - 1].right
    page.paragraph(
      "{panel_count(run.panels.size)}: x {first.left} to {right}, y {first.bottom} to {first.top}."
    )
  }
}

pub fn draw(planned: Plan, index: Size) -> Sheet {
  each = planned.faces[index]
  face = each.face
  var page = Sheet(planned.design.title, "Roof {index + 1}: {face.name}")
  view = View(face, page.y + 44)
  page.add(view.bare_face(face, index + 1))
  page.add(view.to_scale(drawing_order.flat_map(part => symbols(each, part))))
  add_chains(edit page, view, each)
  for mark in view.dimensions(face) { page.add(mark) }
  for zone in tagged_zones(face) {
    page.add(view.tag(tag_place(view, footprint(zone.zone)), zone.tag, sheet.ink))
  }

  page.advance(view.y(0) + 36 - page.y)

  page.heading("On this face")
  add_key(edit page, each)
  for note in summary.face_notes(planned, index) { page.paragraph(note) }
  add_measurements(edit page, face, each.runs)
  page
}
