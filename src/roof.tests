import ./samples { bare_face, zone }

// A face that's 4,000 mm up the slope.
fn shaped(eave_mm: Int, ridge_start_mm: Int, ridge_mm: Int) -> Face {
  Face { ..bare_face(1, 4_000), eave_mm, ridge_start_mm, ridge_mm }
}

// Each zone touches its face from outside, and the step takes it a millimeter in.
test "a zone that touches a face is off it, and one that's a millimeter further in is on it" {
  (face, touching, (across, up)) = each(
    (shaped(6_000, 0, 6_000), zone(-500, 100, 500, 500), (1, 0)),       // a rectangle's side
    (shaped(6_000, 0, 6_000), zone(100, -500, 500, 500), (0, 1)),       // its eave
    (shaped(6_000, 2_000, 2_000), zone(500, 2_000, 500, 500), (1, 0)),  // a hip
    (shaped(6_000, 2_000, 2_000), zone(5_000, 2_000, 500, 500), (0, -1)),
    (shaped(6_000, -2_000, 10_000), zone(-1_500, 1_500, 500, 500), (0, 1)),  // a valley
    (shaped(6_000, -2_000, 10_000), zone(7_000, 1_500, 500, 500), (-1, 0)),
    (shaped(6_000, 3_000, 0), zone(0, 4_000, 6_000, 500), (0, -1)),        // a peak
    (shaped(0, -3_000, 6_000), zone(-500, -500, 1_000, 500), (0, 1)),      // a point at the eave
    (shaped(1_000, 8_000, 1_000), zone(5_000, 1_500, 500, 500), (-1, 0)),  // a leaning strip
  )

  expect not face.overlaps(touching)
  expect face.overlaps(Zone { ..touching, x_mm: touching.x_mm + across, y_mm: touching.y_mm + up })
  expect face.overlaps(Zone { ..touching, clearance_mm: 1 })
}

test "a zone is on a face that it crosses or covers, though it has no corner there" {
  expect shaped(6_000, 3_000, 0).overlaps(zone(0, 3_000, 6_000, 100))
  expect shaped(6_000, 3_000, 0).overlaps(zone(-100, -100, 9_000, 9_000))
  expect shaped(1, 90_000, 0).overlaps(zone(45_010, 0, 1, 4_000))
}
