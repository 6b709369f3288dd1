// Why a zone overlaps a face just if they share a point.
part of roof

// How far the area's right side is inside the face's left edge at y / parts, times the slope and
// the parts. The next is the same for its left side and the right edge.
spec fn past_left(face: Face, area: Rect, y: Int, parts: Int) -> Int {
  area.right * parts * face.slope_mm - y * face.ridge_left()
}

spec fn past_right(face: Face, area: Rect, y: Int, parts: Int) -> Int {
  (face.eave_mm - area.left) * parts * face.slope_mm - y * (face.eave_mm - face.ridge_right())
}

spec fn reaches_in(face: Face, area: Rect) -> Bool {
  (low, high) = (max(area.bottom, 0), min(area.top, face.slope_mm))
  low < high
    and (past_left(face, area, low, 1) > 0 or past_left(face, area, high, 1) > 0)
    and (past_right(face, area, low, 1) > 0 or past_right(face, area, high, 1) > 0)
}

proof fn reaches_in_if_shared(face: Face, area: Rect, point: FinePoint) {
  require face.shares_point(area, point)
  claim reaches_in(face, area)

  spec (low, high) = (max(area.bottom, 0), min(area.top, face.slope_mm))
  is_above_an_end(area.right * face.slope_mm, face.ridge_left(), low, high, point.y, point.parts)
  is_above_an_end(
    (face.eave_mm - area.left) * face.slope_mm,
    face.eave_mm - face.ridge_right(),
    low,
    high,
    point.y,
    point.parts,
  )
}

proof fn is_above_an_end(level: Int, lean: Int, low: Int, high: Int, y: Int, parts: Int) {
  require parts > 0, low * parts < y < high * parts, level * parts > y * lean
  claim low < high and (level > low * lean or level > high * lean)
}

spec data Weights { low: Int, high: Int }

// Two straight lines whose sum is positive, and that are each positive at an end, are both positive
// somewhere between the ends.
spec fn both_positive(left_low: Int, right_low: Int, left_high: Int, right_high: Int) -> Weights {
  require left_low + right_low > 0, left_high + right_high > 0
  require left_low > 0 or left_high > 0, right_low > 0 or right_high > 0
  claim result.low > 0 and result.high > 0
  claim result.low * left_low + result.high * left_high > 0
  claim result.low * right_low + result.high * right_high > 0

  if left_low > 0 and right_low > 0 {
    Weights { low: 1 + left_high.abs() + right_high.abs(), high: 1 }
  } else if left_high > 0 and right_high > 0 {
    Weights { low: 1, high: 1 + left_low.abs() + right_low.abs() }
  } else {
    Weights { low: (left_high - right_high).abs(), high: (left_low - right_low).abs() }
  }
}

proof fn shares_if_reaches_in(face: Face, area: Rect) {
  require area.left < area.right, reaches_in(face, area)
  claim face.shares_area(area)

  spec (low, high) = (max(area.bottom, 0), min(area.top, face.slope_mm))
  spec weights = both_positive(
    past_left(face, area, low, 1),
    past_right(face, area, low, 1),
    past_left(face, area, high, 1),
    past_right(face, area, high, 1),
  )
  spec (y, parts) = (weights.low * low + weights.high * high, weights.low + weights.high)
  shares_at_height(face, area, y, parts)
}

// The point is halfway across what they share at that height.
proof fn shares_at_height(face: Face, area: Rect, y: Int, parts: Int) {
  require parts > 0, area.left < area.right
  require area.bottom * parts < y < area.top * parts, 0 < y < face.slope_mm * parts
  require past_left(face, area, y, parts) > 0, past_right(face, area, y, parts) > 0
  claim face.shares_area(area)

  spec scale = face.slope_mm * parts
  spec left = max(area.left * scale, y * face.ridge_left())
  spec right =
    min(area.right * scale, face.eave_mm * scale - y * (face.eave_mm - face.ridge_right()))
  prove face.shares_point(area, FinePoint {
    x: left + right,
    y: 2 * face.slope_mm * y,
    parts: 2 * scale,
  })
}
