// The sheet for one roof face.
import ./plan { Plan }
import ./roof { Face, Zone }
import ./roof_view { View }
import ./sheet { Sheet }

// An obstacle or a path, with the tag that it has on the drawing.
data Tagged { tag: Text, zone: Zone }

fn tagged_zones(face: Face) -> List<Tagged> {
  List.filled_by(face.obstacles.size, i => Tagged { tag: "X{i + 1}", zone: face.obstacles[i] })
    + List.filled_by(face.paths.size, i => Tagged { tag: "P{i + 1}", zone: face.paths[i] })
}

fn add_measurements(edit page: Sheet, face: Face) {
  (clear, rafters) = (face.clear_edges_mm, face.rafters)
  page.heading(
    "Measurements, in mm along the roof: x from the left end of the eave, and y up the slope"
  )
  page.paragraph("Rafters: every {rafters.spacing_mm}, from x {rafters.first_mm}.")
  page.paragraph(
    "Clear paths along the edges: eave {clear.eave}, ridge {clear.ridge}, left {clear.left}, right {clear.right}."
  )
  for each in tagged_zones(face) {
    zone = each.zone
    clearance = if zone.clearance_mm > 0 {
      ", with {zone.clearance_mm} clear all around"
    } else {
      ""
    }

    page.paragraph(
      "{each.tag} {zone.name}: {zone.width_mm} by {zone.height_mm} at x {zone.x_mm}, y {zone.y_mm}{clearance}."
    )
  }
}

pub fn draw(planned: Plan, index: Size) -> Sheet {
  face = planned.faces[index].face
  var page = Sheet(planned.design.title, "Roof {index + 1}: {face.name}")
  view = View(face, page.y + 44)
  page.add(view.bare_face(face, index + 1))
  for mark in view.dimensions(face) { page.add(mark) }
  for each in tagged_zones(face) { page.add(view.tag(each.zone.area(), each.tag, sheet.ink)) }
  page.advance(view.y(0) + 36 - page.y)

  add_measurements(edit page, face)
  page
}
