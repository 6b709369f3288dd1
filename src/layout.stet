// Searches for the rows that hold the most panels, and sets panels out in them.
part layout_proofs

import ./clearance { FreeRoof }
import ./equipment { Mounting, Panel, PanelSide }
import ./geometry { Rect, Span }
import ./racking { Run }
import ./roof { Face }
import ./units { Margin }

// How the panels of each row are turned. When two styles do equally well, the earlier one is used.
pub type Style = portrait | landscape | mixed

// A panel's size as it lies on the roof.
pub data Shape { width: PanelSide, height: PanelSide }

fn shapes(style: Style, panel: Panel) -> List<Shape> {
  upright = Shape { width: panel.width_mm, height: panel.length_mm }
  sideways = Shape { width: panel.length_mm, height: panel.width_mm }
  match style {
    :portrait => [upright]
    :landscape => [sideways]
    :mixed => [upright, sideways]
  }
}

// An unbroken stretch of a row, and how many panels it gets.
data Slot { shape: Shape, bottom: Int, room: Span, count: Int }

fn slots_in_row(roof: FreeRoof, shape: Shape, bottom: Int, mounting: Mounting) -> List<Slot> {
  claim every slot in result { slot.shape == shape }

  roof.spans(bottom, bottom + shape.height).filter_map(clear => {
    room = try racking.room_for_rails(clear, roof.face.rafters, mounting)
    gap = mounting.panel_gap_mm
    count = (room.width() - 2 * mounting.rail_end_mm + gap) / (shape.width + gap)
    if count > 0 { Slot { shape, bottom, room, count } } else { none }
  })
}

// How many panels a row holds, once it's known where it goes.
spec fn room_in_row(roof: FreeRoof, shape: Shape, bottom: Int, mounting: Mounting) -> Int {
  opaque
  panels_in(slots_in_row(roof, shape, bottom, mounting))
}

spec fn panels_in(slots: [Slot]) -> Int { slots.sum(slot => slot.count) }

// A row in any layout that someone might propose.
pub data Row { shape: Shape, bottom: Margin, panels: Size }

// The rows go up the face with a gap between them, and each has room for its panels.
spec fn is_stack(rows: [Row], roof: FreeRoof, mounting: Mounting) -> Bool {
  every row in rows {
    row.bottom < roof.face.slope_mm
      and 0 < row.panels <= room_in_row(roof, row.shape, row.bottom, mounting)
  }
    and every i in 1..rows.size {
      rows[i - 1].bottom + rows[i - 1].shape.height + mounting.row_gap_mm <= rows[i].bottom
    }
}

pub spec fn can_lay(rows: [Row], face: Face, panel: Panel, mounting: Mounting) -> Bool {
  is_stack(rows, FreeRoof(face), mounting)
    and every row in rows { panel.lies_as(row.shape.width, row.shape.height) }
}

// The best that can be done from some height up, and the row that starts at that height, if any.
data Choice { panels: Int = 0, runs: Int = 0, row: Shape? = none }

// Each run needs rails and clamps of its own, so fewer runs break a tie.
fn Choice.score(self) -> (Int, Int) { (@panels, -@runs) }

// Tries a row at every millimeter of the slope, working down from the ridge. A tie goes to the
// lower row, which keeps the rows together.
fn best_rows(roof: FreeRoof, shapes: [Shape], mounting: Mounting) -> List<Slot> {
  claim every slot in result { shapes.has(slot.shape) }
  claim every rows: [Row] {
    if is_stack(rows, roof, mounting) and every row in rows { shapes.has(row.shape) } {
      rows.sum(row => row.panels) <= panels_in(result)
    }
  }

  slope = roof.face.slope_mm
  var best = List.filled(slope + 1, Choice {})
  for bottom in reverse 0..slope {
    invariant every choice in best {
      if choice.row is some(shape) { shapes.has(shape) }
    }

    invariant best.size == slope + 1 and best[slope].panels == 0
    invariant every at in bottom..slope { is_settled(best, at, roof, shapes, mounting) }

    best[bottom] = Choice { ..best[bottom + 1], row: none }
    spec before = best
    for tried, shape in reverse shapes {
      invariant best.size == slope + 1
        and every at in 0..=slope { at == bottom or best[at] == before[at] }
      invariant is_settled(best, bottom, roof, shapes[tried..], mounting)

      slots = slots_in_row(roof, shape, bottom, mounting)
      if slots.is_empty() { continue }
      above = best[min(bottom + shape.height + mounting.row_gap_mm, slope)]
      choice = Choice {
        panels: above.panels + slots.sum(slot => slot.count),
        runs: above.runs + slots.size,
        row: shape,
      }

      if choice.score() >= best[bottom].score() { best[bottom] = choice }
    }
  }

  var chosen = List<Slot>(), bottom = 0
  while bottom < slope {
    invariant 0 <= bottom and panels_in(chosen) + best[min(bottom, slope)].panels == best[0].panels

    if best[bottom].row is some(shape) {
      chosen.append(slots_in_row(roof, shape, bottom, mounting))
      bottom += shape.height + mounting.row_gap_mm
    } else {
      bottom += 1
    }
  }

  prove every rows: [Row] {
    if is_stack(rows, roof, mounting) and every row in rows { shapes.has(row.shape) } {
      rows.sum(row => row.panels) <= best[0].panels
    }
  } by {
    no_stack_is_better(rows, best, 0, roof, shapes, mounting)
  }

  chosen
}

// The slots go from the eave up, and from left to right.
pub type Layout { pub readonly style: Style, slots: List<Slot> }

pub fn Layout.capacity(self) -> Size {
  claim result == @room()

  @slots.sum(slot => slot.count)
}

// The capacity, for claims that can't suppose that its sum fits.
pub spec fn Layout.room(self) -> Int { panels_in(@slots) }

pub spec fn Layout.is_for(self, panel: Panel) -> Bool {
  every slot in @slots { panel.lies_as(slot.shape.width, slot.shape.height) }
}

// No stack of rows puts more than `count` panels on the face.
pub spec fn holds_the_most(count: Int, face: Face, panel: Panel, mounting: Mounting) -> Bool {
  every rows: [Row] {
    if can_lay(rows, face, panel, mounting) { rows.sum(row => row.panels) <= count }
  }
}

// Returns the best layout in each style that the panel allows.
pub fn try_layouts(face: Face, panel: Panel, mounting: Mounting) -> List<Layout> {
  claim every layout in result { layout.is_for(panel) }
  claim any layout in result { holds_the_most(layout.room(), face, panel, mounting) }

  roof = FreeRoof(face)
  Style.all
    .filter(style => style == :portrait or panel.allows_landscape)
    .map(style => Layout { style, slots: best_rows(roof, shapes(style, panel), mounting) })
}

// Takes panels from the shortest runs, which need the most hardware for each, and highest first.
fn without_panels(take slots: List<Slot>, excess: Int) -> List<Slot> {
  claim every slot in result {
    any given in old slots { given.shape == slot.shape }
  }

  var left_to_drop = excess
  for index in List.filled_by(slots.size, i => i).sorted_by(i => (slots[i].count, -i)) {
    dropped = min(left_to_drop, slots[index].count)
    slots[index].count -= dropped
    left_to_drop -= dropped
  }

  slots.filter(slot => slot.count > 0)
}

fn Slot.pitch(self, mounting: Mounting) -> Int { @shape.width + mounting.panel_gap_mm }

// The range in which the first panel's left side may be.
fn Slot.leeway(self, mounting: Mounting) -> Span {
  width = @count * @pitch(mounting) - mounting.panel_gap_mm
  Span {
    left: @room.left + mounting.rail_end_mm,
    right: @room.right - mounting.rail_end_mm - width,
  }
}

// Lines the panels up in columns with one that starts at `column`, or else centers them.
fn Slot.run(self, column: Int, mounting: Mounting) -> Run {
  claim every area in result.panels {
    area.right - area.left == @shape.width and area.top - area.bottom == @shape.height
  }

  claim result.is_row()

  leeway = @leeway(mounting)
  pitch = @pitch(mounting)
  aligned = column + (leeway.middle() - column + pitch / 2).floor_div(pitch) * pitch
  start = if leeway.left <= aligned <= leeway.right { aligned } else { leeway.middle() }
  panels = List.filled_by(@count, i => {
    left = start + i * pitch
    Rect { left, bottom: @bottom, right: left + @shape.width, top: @bottom + @shape.height }
  })

  Run { panels, room: @room }
}

// Sets out `count` panels, in runs that go from the eave up and from left to right.
pub fn Layout.place(self, count: Size, mounting: Mounting) -> List<Run> {
  require count <= @capacity()
  claim every panel: Panel {
    if @is_for(panel) {
      every run in result { run.is_row() }
    }
  }

  claim every panel: Panel {
    if @is_for(panel) {
      every run in result {
        every area in run.panels { panel.fills(area) }
      }
    }
  }

  slots = without_panels(@slots, @capacity() - count)

  // The longest run of each shape is centered, and sets the columns for the others.
  var columns = Map<Shape, Int>()
  for slot in slots.sorted_by(slot => -slot.count) {
    _ = columns.get_or_insert(slot.shape, slot.leeway(mounting).middle())
  }

  slots.map(slot => slot.run(columns[slot.shape], mounting))
}
