// Sentences that describe a plan, for the terminal and the sheets.
import ./plan { FacePlan, Plan }
import ./units { panel_count }
import ./voltage

pub const review_mark = "FOR INSTALLER REVIEW - NOT FOR CONSTRUCTION"

pub spec fn is_marked(text: Str) -> Bool { text.contains("FOR INSTALLER REVIEW") }

pub fn system_size(planned: Plan) -> Text {
  count = planned.faces.sum(each => each.panels.size)
  chains = planned.faces.sum(each => each.chains.size).with_noun("chain", "chains")
  "{panel_count(count)} in {chains}, {(count * planned.design.panel.watts).with_commas()} W"
}

pub fn face_notes(each: FacePlan) -> List<Text> {
  tried = each.tried.map(layout => "{layout.style.name} {layout.capacity()}").join(", ")
  var notes: List<Text> = ["Panels that fit in each row layout: {tried}."]
  if each.shortfall is some(shortfall) {
    notes.push("{panel_count(each.capacity() - each.panels.size)} left off, as {shortfall.reason}.")
  }

  notes
}

pub fn lines(planned: Plan) -> List<Text> {
  claim result.size > 0 and is_marked(result[0])

  var all: List<Text> = [review_mark, "{planned.design.title}: {system_size(planned)}"]
  for each in planned.faces {
    rows = if each.panels.is_empty() { "" } else { " in {each.style.name} rows" }
    all.append(["", "{each.face.name}: {panel_count(each.panels.size)}{rows}"])
    for note in face_notes(each) { all.push("  {note}") }
    for index, chain in each.chains {
      volts = voltage.chain_volts(planned.design, chain.size)
      all.push(
        "  Chain {each.input(index)}: {panel_count(chain.size)}, from {volts.hot_working} V hot to {volts.cold_open} V cold."
      )
    }
  }

  all
}
