// Why no stack of rows holds more than the one that best_rows finds.
part of layout

// The most panels from this height up, if a row of this shape starts there.
spec fn with_row(best: [Choice], at: Int, shape: Shape, roof: FreeRoof, mounting: Mounting) -> Int {
  require 0 <= at < best.size

  room_in_row(roof, shape, at, mounting)
    + best[min(at + shape.height + mounting.row_gap_mm, best.size - 1)].panels
}

// The choice at this height holds what it says, and neither another row nor none would hold more.
spec fn is_settled(
  best: [Choice],
  at: Int,
  roof: FreeRoof,
  shapes: [Shape],
  mounting: Mounting,
) -> Bool {
  0 <= at < best.size - 1
    and best[at].panels
      == if best[at].row is some(shape) {
        with_row(best, at, shape, roof, mounting)
      } else {
        best[at + 1].panels
      }
    and best[at].panels >= best[at + 1].panels
    and every shape in shapes {
      room_in_row(roof, shape, at, mounting) <= 0
        or with_row(best, at, shape, roof, mounting) <= best[at].panels
    }
}

proof fn no_stack_is_better(
  rows: [Row],
  best: [Choice],
  from: Int,
  roof: FreeRoof,
  shapes: [Shape],
  mounting: Mounting,
) {
  spec slope = roof.face.slope_mm

  require best.size == slope + 1 and best[slope].panels == 0
  require every at in 0..slope { is_settled(best, at, roof, shapes, mounting) }
  require is_stack(rows, roof, mounting) and every row in rows { shapes.has(row.shape) }
  require 0 <= from <= slope and (rows.size == 0 or from <= rows[0].bottom)

  claim rows.sum(row => row.panels) <= best[from].panels

  decreases slope - from

  if from < slope {
    if rows.size > 0 and rows[0].bottom == from {
      next = min(from + rows[0].shape.height + mounting.row_gap_mm, slope)
      no_stack_is_better(rows[1..], best, next, roof, shapes, mounting)
    } else {
      no_stack_is_better(rows, best, from + 1, roof, shapes, mounting)
    }
  }
}
