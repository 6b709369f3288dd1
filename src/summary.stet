// Sentences that describe a plan, for the terminal and the sheets.
import ./design { Design }
import ./estimate { Target }
import ./plan { FacePlan, Plan }
import ./rows { ends_a_row, is_row_end }
import ./units { Amps, Celsius, Hundredths, panel_count }
import ./voltage

pub const review_mark = "FOR INSTALLER REVIEW - NOT FOR CONSTRUCTION"

pub spec fn is_marked(text: Str) -> Bool { text.contains("FOR INSTALLER REVIEW") }

pub fn system_size(planned: Plan) -> Text {
  count = planned.faces.sum(each => each.panels.size)
  chains = planned.faces.sum(each => each.chains.size).with_noun("chain", "chains")
  "{panel_count(count)} in {chains}, {(count * planned.design.panel.watts).with_commas()} W"
}

fn output_line(kwh: Int) -> Text { "Estimated output: {kwh.with_commas()} kWh a year." }

fn target_line(target: Target) -> Text {
  outcome = match target.outcome {
    :met(most_kwh, most_panels) =>
      "met. The most possible is {most_kwh.with_commas()} kWh, from {panel_count(most_panels)}"
    :short(kwh) => "{kwh.with_commas()} kWh short"
  }

  "Target of {target.kwh.with_commas()} kWh: {outcome}."
}

// What the whole system would make, if the design has the figures for that.
pub fn output_notes(planned: Plan) -> List<Text> {
  estimate = planned.estimate else return []
  var notes: List<Text> = [output_line(estimate.kwh)]
  if estimate.target is some(target) { notes.push(target_line(target)) }
  notes
}

fn fahrenheit(celsius: Celsius) -> Int {
  // It's less than half a degree from 1.8 × °C + 32.
  claim -5 < 10 * result - (18 * celsius + 320) < 5

  (9 * celsius + 2).floor_div(5) + 32
}

fn record_low_warning(design: Design) -> Text {
  celsius = design.temperatures.coldest_c
  "Check the record low: {celsius} °C is {fahrenheit(celsius)} °F."
}

// Bright sun gives more than the data sheet's figure.
spec fn has_margin(design: Design) -> Bool {
  125 * design.panel.isc.units <= 100 * design.inverter.max_isc.units
}

fn with_margin(isc: Amps) -> Hundredths {
  // It's 1.25 × isc, rounded up to a hundredth.
  claim 0 <= 100 * result.units - 125 * isc.units < 100

  Hundredths.units((5 * isc.units).ceil_div(4))
}

fn current_warning(design: Design) -> Text {
  "Check the current: with a 25% margin it's {with_margin(design.panel.isc)} A, and an input takes {design.inverter.max_isc} A."
}

// Figures that may be right, but that could make the set unsafe.
pub fn warnings(design: Design) -> List<Text> {
  spec is_mild = design.temperatures.coldest_c > 0
  claim if is_mild { result.first() == record_low_warning(design) }
  claim if not has_margin(design) { result.last() == current_warning(design) }
  claim result.size == [is_mild, not has_margin(design)].count(is_due => is_due)

  var all = List<Text>()
  if design.temperatures.coldest_c > 0 { all.push(record_low_warning(design)) }
  if with_margin(design.panel.isc) > design.inverter.max_isc { all.push(current_warning(design)) }
  all
}

// The numbers of the chains that were asked to end where a row ends, and don't.
fn partway_chains(each: FacePlan) -> List<Int> {
  claim every index, chain in each.chains {
    result.has(each.input(index))
      == (each.face.whole_rows and not ends_a_row(each.panels, chain.first + chain.size))
  }

  var inputs = List<Int>()
  for index, chain in each.chains {
    if each.face.whole_rows and not is_row_end(each.panels, chain.end()) {
      inputs.push(each.input(index))
    }
  }

  inputs
}

fn partway_line(input: Int) -> Text { "Chain {input} ends partway along a row." }

pub fn face_notes(planned: Plan, face: Size) -> List<Text> {
  // With whole_rows, every chain ends where a row ends, or a note says that it doesn't.
  spec shown = planned.faces[face]
  claim every index, chain in shown.chains {
    if shown.face.whole_rows and not ends_a_row(shown.panels, chain.first + chain.size) {
      result.has(partway_line(shown.input(index)))
    }
  }

  each = planned.faces[face]
  var notes = List<Text>()
  if planned.estimate is some(estimate) and not each.panels.is_empty() {
    notes.push(output_line(estimate.kwh_by_face[face]))
  }

  tried = each.tried.map(layout => "{layout.style.name} {layout.capacity()}").join(", ")
  notes.push("Panels that fit in each row layout: {tried}.")
  if each.shortfall is some(shortfall) {
    notes.push("{panel_count(each.capacity() - each.panels.size)} left off, as {shortfall.reason}.")
  }

  notes + partway_chains(each).map(input => partway_line(input))
}

pub fn lines(planned: Plan) -> List<Text> {
  claim result.size > 0 and is_marked(result[0])
  claim every warning in warnings(planned.design) { result.has(warning) }

  var all: List<Text> = [review_mark, "{planned.design.title}: {system_size(planned)}"]
  all.append(output_notes(planned))
  all.append(warnings(planned.design))
  for face, each in planned.faces {
    rows = if each.panels.is_empty() { "" } else { " in {each.style.name} rows" }
    all.append(["", "{each.face.name}: {panel_count(each.panels.size)}{rows}"])
    for note in face_notes(planned, face) { all.push("  {note}") }
    for index, chain in each.chains {
      volts = voltage.chain_volts(planned.design, chain.size)
      all.push(
        "  Chain {each.input(index)}: {panel_count(chain.size)}, from {volts.hot_working} V hot to {volts.cold_open} V cold."
      )
    }
  }

  all
}
