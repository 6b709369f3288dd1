import ./equipment { Inverter, Panel }
import ./samples { SampleFace, bare_face, house, house_with_figures }

fn house_with_inverter(inverter: Inverter) -> Design { Design { ..house(), inverter } }

fn refusal(design: Design) -> Text {
  _ = Plan(design) catch NoPlan(e) { return e.reason() }
  "planned"
}

test "the wire snakes along the rows" {
  planned = Plan(Design { ..house(), faces: [bare_face(3_600, 3_464)] })
  expect planned.faces[0].panels.map(panel => (panel.left, panel.bottom))
    == [(79, 0), (1_233, 0), (2_387, 0), (2_387, 1_742), (1_233, 1_742), (79, 1_742)]
}

test "rows are only mixed if that wires more panels" {
  roomy = Design { ..house(), faces: [bare_face(6_000, 2_900)] }
  expect Plan(roomy).faces[0].style == :mixed

  small = Design { ..roomy, inverter: Inverter { ..roomy.inverter, max_panel_watts: 5 * 405 } }
  face = Plan(small).faces[0]
  expect (face.style, face.panels.size, face.capacity()) == (:portrait, 5, 8)
  expect face.shortfall == :power
}

test "a design that can't work says why" {
  inverter = house().inverter
  expect refusal(house_with_inverter(Inverter { ..inverter, max_isc: 13.89 }))
    == "the panel's isc of 13.90 A is more than the inverter's max_isc of 13.89 A"
  expect refusal(house_with_inverter(Inverter { ..inverter, max_isc: 13.9 })) == "planned"
  expect refusal(house_with_inverter(Inverter { ..inverter, tracking_min_volts: 400 }))
    == "a chain needs 16 panels to start when hot, but more than 13 would be over the voltage limit when cold"
  expect refusal(house_with_inverter(Inverter { ..inverter, max_panel_watts: 2_024 }))
    == "the shortest chain, of 5 panels, is more than the inverter's max_panel_watts"
  expect refusal(Design { ..house(), faces: [bare_face(3_600, 1_800), bare_face(100, 100)] })
    == "a chain needs 5 panels on one face, but no face has room for more than 3"
}

test "the check accepts panels that touch, and refuses any that overlap" {
  tall = Rect { left: 0, bottom: 0, right: 10, top: 30 }
  beside = Rect { left: 10, bottom: 0, right: 20, top: 10 }
  expect are_apart([tall, beside, Rect { left: 0, bottom: 30, right: 20, top: 40 }])
  expect not are_apart([tall, beside, Rect { left: 9, bottom: 29, right: 20, top: 40 }])
}

// Planning panics if its own check fails, so this tries the search as well as the hardware.
test "on any roof, every panel is held by two rails and four clamps" (
  faces: [SampleFace; 2],
  shorter: samples.Small,
  gap: u8,
) {
  var design = Design { ..house(), faces: faces.map(sample => sample.face()) }
  design.panel = Panel { ..design.panel, length_mm: 1_800 - shorter, width_mm: 900 - shorter / 2 }
  design.mounting.panel_gap_mm = gap
  planned = Plan(design) catch NoPlan(e) {
    expect e is :too_little_room(most, 5) and most < 5
    return
  }

  for each in planned.faces {
    hardware = each.hardware
    clamps = hardware.mid_clamps + hardware.end_clamps
    for panel in each.panels {
      under = hardware.rails.filter(rail => rail.overlaps(panel))
      expect under.sum(rail => min(rail.right, panel.right) - max(rail.left, panel.left))
        == 2 * panel.width()
      expect clamps.count(at => {
        panel.bottom < at.y < panel.top and panel.left - gap <= at.x <= panel.right + gap
      }) >= 4
    }

    expect 2 * hardware.mid_clamps.size + hardware.end_clamps.size == 4 * each.panels.size
    for foot in hardware.feet {
      expect (foot.x - each.face.rafters.first_mm) % each.face.rafters.spacing_mm == 0
      expect hardware.rails.any(rail => {
        rail.left <= foot.x <= rail.right and rail.bottom < foot.y < rail.top
      })
    }
  }
}

fn rails_without_feet(hardware: Hardware) -> List<Rect> {
  hardware.rails.filter(rail => {
    not hardware.feet.any(foot => {
      rail.left <= foot.x <= rail.right and rail.bottom < foot.y < rail.top
    })
  })
}

test "a long row on short rails doesn't end in a stub that no foot holds" {
  var design = house()
  design.faces = [Face { ..design.faces[0], eave_mm: 14_800, obstacles: [] }]
  design.panel = Panel { ..design.panel, length_mm: 1_650, width_mm: 992 }
  design.mounting.rail_length_mm = 1_200
  hardware = Plan(design).faces[0].hardware
  expect hardware.rails.map(rail => rail.width()).filter(length => length <= 500) == []
  expect rails_without_feet(hardware) == []
}

test "a rail that's shorter than the span doesn't hang between two splices" {
  (length, span) = each((1_000, 1_250), (1_200, 1_830))
  var design = house()
  design.mounting = Mounting { ..design.mounting, rail_length_mm: length, max_span_mm: span }
  for face in Plan(design).faces { expect rails_without_feet(face.hardware) == [] }
}

fn small_parts(hardware: Hardware) -> List<List<geometry.Point>> {
  [hardware.feet, hardware.splices, hardware.mid_clamps, hardware.end_clamps]
}

test "whole_rows changes nothing in a plan but where its chains end" (
  faces: [SampleFace; 2],
  target_kwh: design.TargetKwh?,
) {
  var given = house_with_figures(target_kwh.map(kwh => 1 + kwh % 30_000))
  for i, sample in faces {
    given.faces[i] = Face { ..sample.face(), yearly_kwh_per_kw: given.faces[i].yearly_kwh_per_kw }
  }

  given.panel = Panel { ..given.panel, length_mm: 1_200, width_mm: 600 }
  before = Plan(given) catch NoPlan(_) { return }
  for edit face in given.faces { face.whole_rows = true }
  after = Plan(given)

  expect after.estimate == before.estimate
  for i, moved in after.faces {
    even = before.faces[i]
    expect (moved.panels, moved.runs) == (even.panels, even.runs)
    expect moved.hardware.rails == even.hardware.rails
    expect small_parts(moved.hardware) == small_parts(even.hardware)
    expect (moved.style, moved.shortfall) == (even.style, even.shortfall)
    expect (moved.first_input, moved.chains.size) == (even.first_input, even.chains.size)
  }
}
