import json
import server/scenarios
import ./design { Design }
import ./main { expect_summary }
import ./samples { SampleFace, bare_face, face_with_clear_edges, house, zone }

// The example's panel is 1,722 by 1,134 mm, with 20 mm gaps and 40 mm rail ends.
fn layouts(face: Face) -> List<Layout> { try_layouts(face, house().panel, house().mounting) }
fn capacities(face: Face) -> List<Int> { layouts(face).map(layout => Int(layout.capacity())) }

// Gives each portrait run's left, bottom and number of panels.
fn portrait_runs(face: Face, count: Size) -> List<(Int, Int, Int)> {
  runs = layouts(face)[0].place(count, house().mounting)
  runs.map(run => (run.panels[0].left, run.panels[0].bottom, Int(run.panels.size)))
}

test "rows fit to the millimeter" {
  expect capacities(bare_face(4_676, 3_464))[0] == 8
  expect capacities(bare_face(4_675, 3_464))[0] == 6
  expect capacities(bare_face(4_676, 3_463))[0] == 4
  expect capacities(bare_face(1_000, 1_000)) == [0, 0, 0]
}

test "a landscape row can use what portrait rows leave" {
  expect capacities(bare_face(6_000, 2_900)) == [5, 6, 8]
}

test "only portrait rows are tried if the panel needs them" {
  panel = Panel { ..house().panel, allows_landscape: false }
  tried = try_layouts(bare_face(6_000, 2_900), panel, house().mounting)
  expect tried.map(layout => layout.style) == [:portrait]
}

test "a row moves up to pass a vent" {
  face = Face { ..bare_face(6_000, 2_900), obstacles: [zone(2_000, 400, 100, 100)] }
  expect portrait_runs(face, 5) == [(125, 500, 5)]
}

test "panels are left off the shortest run first, and the rest stay in columns" {
  face = Face { ..bare_face(6_000, 3_464), obstacles: [zone(1_500, 2_500, 100, 100)] }
  expect portrait_runs(face, 9) == [(125, 0, 5), (125, 1_742, 1), (2_433, 1_742, 3)]
  expect portrait_runs(face, 7) == [(125, 0, 5), (2_433, 1_742, 2)]
  expect portrait_runs(face, 0) == []
}

test "any number that fits is placed on clear roof" (sample: SampleFace, fewer: u8) {
  face = sample.face()
  for layout in layouts(face) {
    count = layout.capacity() - Int(fewer) % (layout.capacity() + 1)
    panels = layout.place(count, house().mounting).flat_map(run => run.panels)
    expect panels.size == count
    expect clearance.are_clear(face, panels)
  }
}

// Tries every stack of rows that start at a multiple of 150 mm.
fn most_by_trial(roof: FreeRoof, shapes: [Shape], mounting: Mounting, from: Int) -> Int {
  var most = 0
  for bottom in from.round_up(150)..roof.face.slope_mm by 150 {
    for shape in shapes {
      count = slots_in_row(roof, shape, bottom, mounting).sum(slot => slot.count)
      if count == 0 { continue }
      next = bottom + shape.height + mounting.row_gap_mm
      most = max(most, count + most_by_trial(roof, shapes, mounting, next))
    }
  }

  most
}

test "no stack of rows on a coarse grid holds more" (sample: SampleFace) {
  face = Face { ..sample.face(), slope_mm: 4_000 }
  given = house()
  for layout in layouts(face) {
    tried = most_by_trial(FreeRoof(face), shapes(layout.style, given.panel), given.mounting, 0)
    expect layout.capacity() >= tried
  }
}

test "a triangle and a valley are laid out" with scenarios {
  triangle = Face { ..face_with_clear_edges("Triangle", 12_000, 6_000), ridge_mm: 0 }
  var valley = face_with_clear_edges("Valley", 5_000, 4_500)
  valley.ridge_mm = 8_000
  valley.ridge_start_mm = -3_000
  valley.rafters.first_mm = -2_700
  given = Design { ..house(), title: "Triangle and valley", faces: [triangle, valley] }
  expect_summary(json.encode(given), """
    FOR INSTALLER REVIEW - NOT FOR CONSTRUCTION
    Triangle and valley: 15 panels in 2 chains, 6,075 W

    Triangle: 8 panels in landscape rows
      Panels that fit in each row layout: portrait 7, landscape 8, mixed 8.
      Chain 1: 8 panels, from 210.28 V hot to 332.16 V cold.

    Valley: 7 panels in portrait rows
      Panels that fit in each row layout: portrait 7, landscape 7, mixed 7.
      Chain 2: 7 panels, from 184.00 V hot to 290.64 V cold.

    Wrote roof-1.svg, roof-2.svg, wiring.svg, parts.svg, parts.csv, all.html.

    """)
}
