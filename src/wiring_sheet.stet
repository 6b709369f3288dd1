// The wiring diagram: each chain in series, going to its own input of the inverter.
import markup
import ./design { Design }
import ./plan { Plan }
import ./sheet { Font, Sheet, label, line, margin }
import ./summary
import ./units { panel_count }
import ./voltage

// In pixels. A long chain continues on the next line.
const panels_per_line = 13
const box_width = 48
const box_height = 32
const pitch = 60
const line_pitch = 52
const first_box = margin + 14
const inverter_left = 900
const inverter_width = sheet.width - margin - inverter_left

const negative = "#111"
const positive = "#d12f24"

fn wire(corners: [(Int, Int)], color: Str) -> Html {
  points = corners.map(((x, y)) => "{x},{y}").join(" ")
  "<polyline points='{points}' fill='none' stroke='{color}' stroke-width='2'/>\n"
}

fn panel_box(x: Int, y: Int, tag: Str, color: Str) -> Html {
  name =
    label(x + box_width / 2, y + 4, tag, Font { size: 11, is_bold: true, color, anchor: :middle })
  """
    <rect class="panel" x="{x}" y="{y - box_height / 2}" width="{box_width}" height="{box_height}" fill="#e8f0fa" stroke="{color}"/>{name}
    """
}

// The negative lead runs above the panels, so that it crosses nothing.
fn add_chain(edit page: Sheet, input: Int, size: Size) {
  color = sheet.chain_color(input)
  lead_y = page.y + 12
  var x = first_box, y = lead_y + 30
  page.add(wire([(x, y), (margin, y), (margin, lead_y), (inverter_left, lead_y)], negative))
  page.add(label(inverter_left + 8, lead_y + 4, "− Input {input}"))

  for position in 0..size {
    if position > 0 and position % panels_per_line == 0 {
      (turn, next) = (y + line_pitch / 2, y + line_pitch)
      page.add(
        wire(
          [(x, y), (x + 8, y), (x + 8, turn), (margin, turn), (margin, next), (first_box, next)],
          color,
        )
      )
      x = first_box
      y = next
    } else if position > 0 {
      page.add(line(x, y, x + pitch - box_width, y, color, 2))
      x += pitch - box_width
    }

    page.add(panel_box(x, y, "{input}.{position + 1}", color))
    x += box_width
  }

  page.add(wire([(x, y), (inverter_left, y)], positive))
  page.add(label(inverter_left + 8, y + 4, "+ Input {input}", Font { color: positive }))
  page.advance(y + box_height / 2 + 6 - page.y)
}

fn voltages(design: Design, size: Size) -> Text {
  volts = voltage.chain_volts(design, size)
  (cold, hot) = (design.temperatures.coldest_c, design.temperatures.hottest_panel_c)
  "Open circuit: {volts.cold_open} V at {cold} °C. Working: {volts.cold_working} V at {cold} °C, and {volts.hot_working} V at {hot} °C."
}

// The inverter reaches from `top` down past the last chain.
fn add_inverter(edit page: Sheet, top: Int) {
  middle = inverter_left + inverter_width / 2
  bottom = page.y
  page.add(
    "<rect x='{inverter_left}' y='{top}' width='{inverter_width}' height='{bottom - top}' rx='6' fill='none' stroke='{sheet.ink}' stroke-width='2'/>\n"
  )
  page.add(label(middle, top + 24, "Inverter", Font { size: 15, is_bold: true, anchor: :middle }))
  page.add(line(middle, bottom, middle, bottom + 22, sheet.ink, 2))
  page.add(
    "<rect x='{inverter_left}' y='{bottom + 22}' width='{inverter_width}' height='48' rx='6' fill='none' stroke='{sheet.gray}' stroke-dasharray='5 4'/>\n"
  )
  page.add(label(middle, bottom + 42, "AC to the house", Font { anchor: :middle }))
  page.add(label(middle, bottom + 60, "by the installer", Font {
    color: sheet.gray,
    anchor: :middle,
  }))

  page.advance(60)
}

fn add_figures(edit page: Sheet, design: Design) {
  (panel, inverter) = (design.panel, design.inverter)
  lengths = voltage.chain_lengths(design)
  page.heading("Figures from the data sheets")
  page.paragraph(
    "Panel, {panel.model}: Voc {panel.voc} V at {panel.voc_percent_per_c} %/°C, Vmp {panel.vmp} V at {panel.vmp_percent_per_c} %/°C, Isc {panel.isc} A."
  )
  page.paragraph(
    "Inverter, {inverter.model}: at most {inverter.max_volts} V, tracking from {inverter.tracking_min_volts} to {inverter.tracking_max_volts} V."
  )
  page.paragraph(
    "It has {inverter.inputs.with_noun("input", "inputs")} for an Isc of up to {inverter.max_isc} A, and takes up to {inverter.max_panel_watts.with_commas()} W of panels."
  )
  page.paragraph(
    "These limits allow chains of {lengths.shortest} to {panel_count(lengths.longest)}."
  )
}

pub fn draw(planned: Plan) -> Sheet {
  var page = Sheet(planned.design.title, "Wiring diagram")
  for warning in summary.warnings(planned.design) { page.warning(warning) }
  page.heading(summary.system_size(planned))
  top = page.y + 6
  page.advance(12)
  for roof, each in planned.faces {
    for index, chain in each.chains {
      input = each.input(index)
      page.paragraph(
        "Chain {input}: {panel_count(chain.size)} in series, on roof {roof + 1}",
        Font { is_bold: true, color: sheet.chain_color(input) },
      )
      page.advance(10)
      add_chain(edit page, input, chain.size)
      page.paragraph(voltages(planned.design, chain.size))
      page.advance(16)
    }
  }

  add_inverter(edit page, top)
  add_figures(edit page, planned.design)
  page
}
