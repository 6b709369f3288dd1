// The parts list as a sheet to print, with what the installer has to check.
import ./design { Design }
import ./parts
import ./plan { Plan }
import ./sheet { Font, Sheet, label, line_height, margin }
import ./summary

const checks: List<Text> = [
  "Measure the roof and find the rafters on site, and check that the clear paths meet local fire rules.",
  "Check the structure, the rail spans and the fixings for the local wind and snow loads.",
  "Rails cross each panel a quarter of the way in from its top and bottom. Check this against the panel's clamping zones.",
  "Check the splice positions, and any need for expansion joints, against the rail maker's manual.",
  "Check the temperatures and data sheet figures, and apply any safety factors that the electrical code sets.",
]

const not_listed = "Add cable, conduit, connectors, disconnects, fuses, grounding, rapid shutdown and labels, which aren't listed here."

fn add_sun_note(edit page: Sheet, number: Int, design: Design) {
  if not design.has_figures() {
    return page.paragraph("{number}. Sun and shade aren't taken into account.")
  }

  page.paragraph(
    "{number}. Check the owner's figures for what 1 kW of panels makes on each face, shade included:"
  )
  for index, face in design.faces {
    page.paragraph(
      "Roof {index + 1}, {face.name}: {face.figure().with_commas()} kWh a year per kW.",
      indent: 24,
    )
  }
}

fn add_row(edit page: Sheet, total: Str, item: Str, details: [Text]) {
  y = page.y + 17
  page.add(label(margin + 60, y, total, Font { is_bold: true, anchor: :end }))
  page.add(label(margin + 80, y, item, Font { is_bold: true }))
  for index, text in details.flat_map(detail => sheet.wrap(detail, 105)) {
    page.add(label(margin + 200, y + index * line_height, text))
    page.advance(line_height)
  }

  page.advance(10)
}

pub fn draw(planned: Plan) -> Sheet {
  var page = Sheet(planned.design.title, "Parts list")
  page.heading(summary.system_size(planned))
  notes = summary.output_notes(planned)
  for note in notes { page.paragraph(note) }
  if not notes.is_empty() { page.advance(line_height) }
  for line in parts.lines(planned) {
    var details: List<Text> = [line.description]
    if line.by_face.size > 1 {
      counts = List.filled_by(line.by_face.size, i => "{line.by_face[i]} on roof {i + 1}")
      details.push(counts.join(", "))
    }

    add_row(edit page, "{line.total}", line.item, details)
  }

  page.heading("For the installer to review")
  for index, text in checks { page.paragraph("{index + 1}. {text}") }
  add_sun_note(edit page, checks.size + 1, planned.design)
  page.paragraph("{checks.size + 2}. {not_listed}")
  page
}
