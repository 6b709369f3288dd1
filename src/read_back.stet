// Counts the parts in a set's finished files, as an installer would, without looking at the plan.
// Nothing that the homeowner types can pass for a symbol, since its < is escaped. It spells
// the files' names for itself, to stay apart from the code that it checks.
import csv
import ./parts { Part }
import ./rendering { Document }

fn symbols_in(svg: Str, part: Part) -> Int { svg.count("<rect class=\"{part.name}\"") }

// Whether a row of the printed parts list gives this total, which is the label before its title.
fn lists_total(svg: Str, part: Part, total: Int) -> Bool {
  (number, title) = (">{total}</text>", ">{part.title}</text>")
  var previous: Str = ""
  for line in svg.split('\n') {
    if previous.ends_with(number) and line.ends_with(title) { return true }
    previous = line
  }

  false
}

fn named(all: [Document], name: Str) -> Str? {
  all.first_where(document => document.name == name)?.contents
}

// Whether the roof sheets, their keys, the wiring diagram and both parts lists have the same
// counts.
pub fn counts_agree(all: [Document]) -> Bool {
  wiring = named(all, "wiring.svg") else return false
  printed = named(all, "parts.svg") else return false
  spreadsheet = named(all, "parts.csv") else return false
  rows = csv.rows(spreadsheet, ',') catch _ { return false }

  Part.all.all(part => {
    var by_face = List<Int>()
    for document in all {
      if not document.name.starts_with("roof-") { continue }
      drawn = symbols_in(document.contents, part)
      if not document.contents.contains(">{part.title}: {drawn}<") { return false }
      by_face.push(drawn)
    }

    total = by_face.sum()
    row = rows.first_where(cells => cells.first() == part.title) else return false
    [_item, _description, listed, .., _status] = row else return false
    listed == "{total}"
      and row[3..row.size - 1] == by_face.map(count => "{count}")
      and lists_total(printed, part, total)
      and (part != :panel or symbols_in(wiring, part) == total)
  })
}
