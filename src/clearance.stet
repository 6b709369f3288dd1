// Which parts of a face may be built on.
import ./geometry { Rect, Span }
import ./roof { Face, Zone, as_zone }
import ./units { Length, Margin }

// Whether a point is at least `clear` inside an edge that goes from (0, 0) to (lean, rise). Its
// distance is the cross product over the edge's length, and both sides are squared.
spec fn is_inside_edge(lean: Int, rise: Int, clear: Int, x: Int, y: Int) -> Bool {
  cross = x * rise - y * lean
  cross >= 0 and cross * cross >= clear * clear * (rise * rise + lean * lean)
}

// Whether a point is on the face, and off the clear paths along its edges.
spec fn is_inside_edges(face: Face, x: Int, y: Int) -> Bool {
  clear = face.clear_edges_mm
  eave = face.eave_mm
  clear.eave <= y <= face.slope_mm - clear.ridge
    and is_inside_edge(face.ridge_left(), face.slope_mm, clear.left, x, y)
    and is_inside_edge(eave - face.ridge_right(), face.slope_mm, clear.right, eave - x, y)
}

spec fn reserves(zone: Zone, x: Int, y: Int) -> Bool {
  zone.x_mm - zone.clearance_mm <= x < zone.x_mm + zone.width_mm + zone.clearance_mm
    and zone.y_mm - zone.clearance_mm <= y < zone.y_mm + zone.height_mm + zone.clearance_mm
}

// The rule, a millimeter at a time.
pub spec fn covers_only_free_roof(face: Face, area: Rect) -> Bool {
  every x in area.left..=area.right {
    every y in area.bottom..=area.top {
      is_inside_edges(face, x, y)
        and if area.covers(x, y) {
          not face.obstacles.any(zone => reserves(zone, x, y))
            and not face.paths.any(path => reserves(as_zone(path), x, y))
        }
    }
  }
}

// Returns how far in a row has to start to stay `clear` of an edge that goes from (0, 0) to
// (lean, rise). It rounds away from the edge.
fn inset(lean: Int, rise: Length, clear: Margin, bottom: Int, top: Int) -> Int {
  claim every x: Int {
    every y in bottom..=top {
      if x >= result { is_inside_edge(lean, rise, clear, x, y) }
    }
  }

  edge_length = (rise * rise + lean * lean - 1).isqrt() + 1
  least = (clear * edge_length + max(bottom * lean, top * lean)).ceil_div(rise)
  prove every x: Int {
    every y in bottom..=top {
      if x >= least { is_inside_edge(lean, rise, clear, x, y) }
    }
  } by {
    square_both_sides(x * rise - y * lean, clear, edge_length, rise * rise + lean * lean)
  }

  least
}

proof fn square_both_sides(cross: Int, clear: Int, length: Int, length_squared: Int) {
  claim if clear >= 0
      and length >= 0
      and length * length >= length_squared
      and cross >= clear * length {
    cross >= 0 and cross * cross >= clear * clear * length_squared
  }
}

// The inner sides of the paths along the left and right edges, which cross near a peak.
pub fn side_limits(face: Face, bottom: Int, top: Int) -> Span {
  clear = face.clear_edges_mm
  right_lean = face.eave_mm - face.ridge_right()
  Span {
    left: inset(face.ridge_left(), face.slope_mm, clear.left, bottom, top),
    right: face.eave_mm - inset(right_lean, face.slope_mm, clear.right, bottom, top),
  }
}

// Returns the stretch between the side paths for a row at this height, if there is one.
fn between_edges(face: Face, bottom: Int, top: Int) -> Span? {
  clear = face.clear_edges_mm
  if bottom < clear.eave or top > face.slope_mm - clear.ridge { return none }

  room = side_limits(face, bottom, top)
  if room.left <= room.right { room } else { none }
}

// This takes many areas, so that the face's zones are only gathered once.
pub fn are_clear(face: Face, areas: [Rect]) -> Bool {
  claim if result {
    every area in areas { covers_only_free_roof(face, area) }
  }

  keep_outs = face.keep_outs()
  areas.all(area => {
    room = between_edges(face, area.bottom, area.top) else return false
    room.left <= area.left
      and area.right <= room.right
      and not keep_outs.any(each => each.overlaps(area))
  })
}

// A face with its keep-out areas sorted from left to right, for trying rows at many heights.
pub type FreeRoof { pub readonly face: Face, keep_outs: List<Rect> }

pub fn FreeRoof.new(face: Face) -> FreeRoof {
  FreeRoof { face, keep_outs: face.keep_outs().sorted_by(area => area.left) }
}

// Returns the stretches that are clear all the way from `bottom` to `top`, from left to right.
pub fn FreeRoof.spans(self, bottom: Int, top: Int) -> List<Span> {
  room = between_edges(@face, bottom, top) else return []
  row = Rect { left: room.left, bottom, right: room.right, top }
  var spans = List<Span>(), left = room.left
  for area in @keep_outs {
    if not area.overlaps(row) { continue }
    if left < area.left { spans.push(Span { left, right: area.left }) }
    left = max(left, area.right)
  }

  if left < room.right { spans.push(Span { left, right: room.right }) }
  spans
}
