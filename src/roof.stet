// A roof face, seen square on. Everything is measured along its surface from the left end of the
// eave: x to the right, and y up the slope.
part roof_proofs

import ./geometry { Rect }
import ./units { Length, Margin, Name, Position }

// The lower bound catches a spacing in inches.
pub type RafterSpacing = Int where 100 <= it <= 100_000

// Rafters run up the slope. `first_mm` is the x of the center of the leftmost one.
pub data Rafters { first_mm: Position, spacing_mm: RafterSpacing }

// They're numbered from 0. `at_or_before` is negative to the left of them all.
pub fn Rafters.x(self, number: Int) -> Int { @first_mm + number * @spacing_mm }
pub fn Rafters.at_or_after(self, x: Int) -> Int { max(x - @first_mm, 0).ceil_div(@spacing_mm) }
pub fn Rafters.at_or_before(self, x: Int) -> Int { (x - @first_mm).floor_div(@spacing_mm) }

// The lower bounds catch a clear path in inches.
pub type EdgeWidth = Int
  where it == 0 or 100 <= it <= 100_000, "must be 0, or from 100 to 100,000 millimeters"

pub type PathSide = Int where 100 <= it <= 100_000, "must be from 100 to 100,000 millimeters"

// The width of the clear path along each edge, measured square to that edge.
pub data ClearEdges { eave: EdgeWidth, ridge: EdgeWidth, left: EdgeWidth, right: EdgeWidth }

// A rectangle to keep off, with its lower left corner at x and y. An obstacle is a plain Zone.
pub data Zone<Side = Length> {
  name: Name,
  x_mm: Position,
  y_mm: Position,
  width_mm: Side,
  height_mm: Side,
  clearance_mm: Margin = 0,
}

// A zone that someone has to be able to walk on.
pub type ClearPath = Zone<PathSide>

// A Zone<PathSide> doesn't convert by itself, and `..path` can't cross types, so this names each
// field. The rules for paths are stated in terms of their zones, so it has a claim of its own.
pub fn as_zone(path: ClearPath) -> Zone {
  claim (result.x_mm, result.y_mm, result.width_mm, result.height_mm, result.clearance_mm)
    == (path.x_mm, path.y_mm, path.width_mm, path.height_mm, path.clearance_mm)

  Zone { name, x_mm, y_mm, width_mm, height_mm, clearance_mm } = path
  Zone { name, x_mm, y_mm, width_mm, height_mm, clearance_mm }
}

// This and keep_out can't be methods, which would be for every Side and so couldn't add one.
pub fn footprint(zone: Zone) -> Rect {
  Rect {
    left: zone.x_mm,
    bottom: zone.y_mm,
    right: zone.x_mm + zone.width_mm,
    top: zone.y_mm + zone.height_mm,
  }
}

// Its footprint, with the clearance added on every side.
pub fn keep_out(zone: Zone) -> Rect {
  spec extra = zone.clearance_mm
  claim result.left == zone.x_mm - extra and result.width() == zone.width_mm + 2 * extra
  claim result.bottom == zone.y_mm - extra and result.height() == zone.height_mm + 2 * extra

  area = footprint(zone)
  Rect {
    left: area.left - zone.clearance_mm,
    bottom: area.bottom - zone.clearance_mm,
    right: area.right + zone.clearance_mm,
    top: area.top + zone.clearance_mm,
  }
}

// What 1 kW of panels makes in a year, shade included.
pub type KwhPerKw = Int where 1 <= it <= 3_000

// The ridge is parallel to the eave, so a face can be a rectangle, a hip, a triangle or a valley.
pub data Face {
  name: Name,
  eave_mm: Margin,
  slope_mm: Length,
  ridge_mm: Margin?,          // the same as the eave, if it's left out
  ridge_start_mm: Position?,  // centered over the eave, if it's left out
  rafters: Rafters,
  clear_edges_mm: ClearEdges,
  obstacles: List<Zone> = [],
  paths: List<ClearPath> = [],
  yearly_kwh_per_kw: KwhPerKw? = none,
  whole_rows: Bool = false,  // whether its chains should end where a row ends
} where eave_mm > 0 or (ridge_mm else 0) > 0, "needs an eave or a ridge that's longer than 0"

// Only for a design that has yearly figures.
pub fn Face.figure(self) -> KwhPerKw { @yearly_kwh_per_kw else panic("every face has a figure") }

pub fn Face.zones(self) -> List<Zone> {
  claim @obstacles.all(zone => result.has(zone)) and @paths.all(path => result.has(as_zone(path)))

  @obstacles + @paths.map(path => as_zone(path))
}

pub fn Face.keep_outs(self) -> List<Rect> { @zones().map(zone => keep_out(zone)) }

fn Face.ridge_length(self) -> Margin { @ridge_mm else @eave_mm }

// The rule for clear paths is stated in terms of the ridge's ends, so they have claims of their
// own.
pub fn Face.ridge_left(self) -> Int {
  claim if @ridge_start_mm is some(start) { result == start }

  @ridge_start_mm else ((@eave_mm - @ridge_length()) / 2)
}

pub fn Face.ridge_right(self) -> Int {
  claim result - @ridge_left() == (@ridge_mm else @eave_mm)
  claim if @ridge_start_mm is none { -1 <= @ridge_left() - (@eave_mm - result) <= 1 }

  @ridge_left() + @ridge_length()
}

pub fn Face.bounds(self) -> Rect {
  Rect {
    left: min(0, @ridge_left()),
    bottom: 0,
    right: max(@eave_mm, @ridge_right()),
    top: @slope_mm,
  }
}

// The point at x / parts and y / parts, since a slanted edge can cut off less than a millimeter.
spec data FinePoint { x: Int, y: Int, parts: Int }

// Whether it's inside both the face and the area, and on the boundary of neither.
spec fn Face.shares_point(self, area: Rect, point: FinePoint) -> Bool {
  FinePoint { x, y, parts } = point
  parts > 0
    and area.left * parts < x < area.right * parts
    and area.bottom * parts < y < area.top * parts
    and 0 < y < @slope_mm * parts
    and x * @slope_mm > y * @ridge_left()
    and (@eave_mm * parts - x) * @slope_mm > y * (@eave_mm - @ridge_right())
}

pub spec fn Face.shares_area(self, area: Rect) -> Bool {
  any point: FinePoint { @shares_point(area, point) }
}

// Whether a zone, with its clearance, overlaps the face. Touching isn't enough.
fn Face.overlaps(self, zone: Zone) -> Bool {
  claim result == @shares_area(keep_out(zone))

  area = keep_out(zone)
  prove every point: FinePoint {
    if @shares_point(area, point) { reaches_in(self, area) }
  } by {
    reaches_in_if_shared(self, area, point)
  }

  prove if reaches_in(self, area) { @shares_area(area) } by { shares_if_reaches_in(self, area) }

  // Of the heights that both have, each side edge is furthest out at the lowest or the highest.
  (low, high) = (max(area.bottom, 0), min(area.top, @slope_mm))
  (left_lean, right_lean) = (@ridge_left(), @eave_mm - @ridge_right())
  low < high
    and area.right * @slope_mm > min(low * left_lean, high * left_lean)
    and (@eave_mm - area.left) * @slope_mm > min(low * right_lean, high * right_lean)
}

// Returns an obstacle or a path that's off the face, which is most likely a slip of the pen.
pub fn Face.stray_zone(self) -> Zone? {
  claim (result is none) == @zones().all(zone => @shares_area(keep_out(zone)))

  @zones().first_where(zone => not @overlaps(zone))
}
