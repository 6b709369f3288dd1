// A roof face, seen square on. Everything is measured along its surface from the left end of the
// eave: x to the right, and y up the slope.
import ./units { Length, Margin, Name, Position }

// The lower bound catches a spacing in inches.
pub type RafterSpacing = Int where 100 <= it <= 100_000

// Rafters run up the slope. `first_mm` is the x of the center of the leftmost one.
pub data Rafters { first_mm: Position, spacing_mm: RafterSpacing }

// The width of the clear path along each edge, measured square to that edge.
pub data ClearEdges { eave: Margin, ridge: Margin, left: Margin, right: Margin }

// An obstacle or a clear path: a rectangle with its lower left corner at x and y.
pub data Zone {
  name: Name,
  x_mm: Position,
  y_mm: Position,
  width_mm: Length,
  height_mm: Length,
  clearance_mm: Margin = 0,
}

// The ridge is parallel to the eave, so a face can be a rectangle, a hip, a triangle or a valley.
pub data Face {
  name: Name,
  eave_mm: Margin,
  slope_mm: Length,
  ridge_mm: Margin?,          // the same as the eave, if it's left out
  ridge_start_mm: Position?,  // centered over the eave, if it's left out
  rafters: Rafters,
  clear_edges_mm: ClearEdges,
  obstacles: List<Zone> = [],
  paths: List<Zone> = [],
}
