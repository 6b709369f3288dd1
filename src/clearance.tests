import ./roof { ClearEdges }
import ./samples { SampleFace, Up, bare_face, zone }

fn spans(face: Face, bottom: Int, top: Int) -> List<(Int, Int)> {
  FreeRoof(face).spans(bottom, top).map(span => (span.left, span.right))
}

fn is_clear(face: Face, area: Rect) -> Bool { are_clear(face, [area]) }

test "a row stays off the paths along the edges" {
  var face = bare_face(6_000, 4_000)
  face.clear_edges_mm = ClearEdges { eave: 100, ridge: 200, left: 300, right: 400 }
  expect spans(face, 100, 3_800) == [(300, 5_600)]
  expect spans(face, 99, 1_000) == []
  expect spans(face, 3_000, 3_801) == []
}

// These edges are the long sides of 3-4-5 triangles, so 400 mm square to one is 500 mm across.
test "the path along a hip or a valley is measured square to it" {
  var face = bare_face(10_000, 4_000)
  face.clear_edges_mm = ClearEdges { eave: 0, ridge: 0, left: 400, right: 400 }
  face.ridge_mm = 4_000
  expect spans(face, 1_000, 2_000) == [(2_000, 8_000)]

  face.ridge_start_mm = -3_000
  face.ridge_mm = 16_000
  expect spans(face, 1_000, 2_000) == [(-250, 10_250)]
}

test "obstacles and paths split a row, in any order and even if they overlap" {
  var face = bare_face(9_000, 4_000)
  face.obstacles = [
    zone(6_000, 500, 100, 100, 50),
    zone(2_100, 0, 100, 100),
    zone(0, 1_000, 50, 50),
  ]
  face.paths = [samples.path(2_000, 0, 900, 4_000)]
  expect spans(face, 0, 1_000) == [(0, 2_000), (2_900, 5_950), (6_150, 9_000)]
}

test "an area may touch an obstacle's clearance, but not enter it" {
  face = Face { ..bare_face(9_000, 4_000), obstacles: [zone(1_100, 500, 1, 1, 100)] }
  expect is_clear(face, Rect { left: 0, bottom: 0, right: 1_000, top: 2_000 })
  expect not is_clear(face, Rect { left: 0, bottom: 0, right: 1_001, top: 2_000 })
  expect not is_clear(face, Rect { left: 0, bottom: 0, right: 3_000, top: 2_000 })
}

test "the spans hold just what's clear" (sample: SampleFace, bottom: Up) {
  face = sample.face()
  top = bottom / 2 + 1_000
  found = spans(face, bottom / 2, top)
  for left in -2_500..15_000 by 13 {
    area = Rect { left, bottom: bottom / 2, right: left + 13, top }
    expect is_clear(face, area) == found.any(span => span.0 <= left and area.right <= span.1)
  }
}
