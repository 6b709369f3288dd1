import ./plan { Plan }
import ./roof
import ./samples { bare_house }
import ./units { Name }

// Makes one edit to a sound set, at the first place that it can.
fn agrees_after(name: Str, before: Str, after: Str) -> Bool {
  var all = rendering.documents(Plan(bare_house()))
  edit document = all.first_where(each => each.name == name) else panic("the set lacks a file")
  (head, some(tail)) = document.contents.cut_text(before) else panic("there's nothing to edit")
  document.contents = "{head}{after}{tail}"
  counts_agree(all)
}

test "a symbol too few or too many is noticed on either roof" {
  sheet = each("roof-1.svg", "roof-2.svg")
  symbol = "<rect class=\"{each(Part.all).name}\""
  expect not agrees_after(sheet, "</svg>", "{symbol}/></svg>")
  expect not agrees_after("roof-1.svg", symbol, "<rect")
  expect agrees_after(sheet, "</svg>", "<rect/></svg>")
}

test "a wrong number is noticed in a key, the wiring diagram and both parts lists" {
  expect not agrees_after("roof-2.svg", ">Rails: 4<", ">Rails: 40<")
  expect not agrees_after("wiring.svg", `<rect class="panel"`, "<rect")
  expect not agrees_after("parts.svg", ">16<", ">116<")
  expect not agrees_after("parts.csv", ",11,5,6,", ",12,5,6,")
  expect not agrees_after("parts.csv", ",11,5,6,", ",11,6,5,")
  expect not agrees_after("parts.csv", "End clamps", "Clamps")
}

test "a missing sheet is noticed" {
  name = each("roof-1.svg", "roof-2.svg", "wiring.svg", "parts.svg", "parts.csv")
  all = rendering.documents(Plan(bare_house()))
  expect not counts_agree(all.filter(document => document.name != name))
}

fn agrees_with_name(name: Name) -> Bool {
  var given = bare_house()
  given.title = name
  given.panel.model = name
  given.inverter.model = name
  given.faces = given.faces.map(face => roof.Face { ..face, name })
  counts_agree(rendering.documents(Plan(given)))
}

test "a name that looks like a count or a symbol doesn't upset the check" {
  expect agrees_with_name(
    each("Panels", "Rails: 9", `<rect class="panel"`, "\"\r\nPanels,x,1", "=1\u{0}\u{ffff}")
  )
}

test "no name upsets the check" (name: Name) { expect agrees_with_name(name) }
