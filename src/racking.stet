// The rails, feet and clamps under a run of panels. Two rails cross the rafters under each run.
import ./equipment { Mounting }
import ./geometry { Point, Rect, Span }
import ./roof { Rafters }

// Rails are drawn and checked at this width, which is about that of any maker's.
const rail_width = 40

// Panels side by side. `room` is the stretch that their rails may take up, from `room_for_rails`.
pub data Run { panels: List<Rect>, room: Span } where panels.size > 0

// Returns the numbers of the outermost rafters that can take a foot of a rail in this stretch.
fn outer_rafters(span: Span, rafters: Rafters, mounting: Mounting) -> (Int, Int) {
  (
    rafters.at_or_after(span.left + mounting.rail_end_mm),
    rafters.at_or_before(span.right - mounting.rail_end_mm),
  )
}

// Returns the part of a clear stretch where rails can be supported, which takes two rafters.
pub fn room_for_rails(clear: Span, rafters: Rafters, mounting: Mounting) -> Span? {
  (first, last) = outer_rafters(clear, rafters, mounting)
  if first >= last { return none }

  Span {
    left: max(clear.left, rafters.x(first) - mounting.max_overhang_mm),
    right: min(clear.right, rafters.x(last) + mounting.max_overhang_mm),
  }
}

// One rail, or several that are spliced, and the numbers of the rafters that it stands on.
data RailLine { span: Span, feet: List<Int> }

spec fn is_supported(line: RailLine, rafters: Rafters, mounting: Mounting) -> Bool {
  feet = line.feet
  feet.size >= 2
    and feet[0] >= 0
    and 0
      < rafters.first_mm + feet[0] * rafters.spacing_mm - line.span.left
      <= mounting.max_overhang_mm
    and 0
      < line.span.right - (rafters.first_mm + feet[feet.size - 1] * rafters.spacing_mm)
      <= mounting.max_overhang_mm
    and every i in 1..feet.size {
      0 < (feet[i] - feet[i - 1]) * rafters.spacing_mm <= mounting.max_span_mm
    }
}

// A rail that would overhang too far, or stand on one foot, is lengthened to the next rafter.
fn rail_line(panels: Span, room: Span, rafters: Rafters, mounting: Mounting) -> RailLine {
  require rafters.spacing_mm <= mounting.max_span_mm
  require panels.left - mounting.rail_end_mm + mounting.max_overhang_mm >= rafters.first_mm
  require room.right - mounting.rail_end_mm >= rafters.first_mm + rafters.spacing_mm
  claim is_supported(result, rafters, mounting)
  claim result.span.left < panels.left and panels.right < result.span.right

  end = mounting.rail_end_mm
  reach = mounting.max_overhang_mm - end
  (_, last_in_room) = outer_rafters(room, rafters, mounting)
  near_left = min(rafters.at_or_after(panels.left), rafters.at_or_before(panels.left + reach))
  near_right = max(rafters.at_or_before(panels.right), rafters.at_or_after(panels.right - reach))
  first = min(near_left, last_in_room - 1)
  last = max(near_right, first + 1)

  RailLine {
    span: Span {
      left: min(panels.left, rafters.x(first)) - end,
      right: max(panels.right, rafters.x(last)) + end,
    },
    feet: stepped(first, last, mounting.max_span_mm / rafters.spacing_mm),
  }
}

// Counts from `first` to `last` in steps of `step`, of which the last may be shorter.
fn stepped(first: Int, last: Int, step: Int) -> List<Int> {
  require first < last, step > 0
  claim result.size >= 2 and result[0] == first and result[result.size - 1] == last
  claim every i in 1..result.size { 0 < result[i] - result[i - 1] <= step }

  var numbers: List<Int> = [first], at = first
  while at < last {
    at = min(at + step, last)
    numbers.push(at)
  }

  numbers
}

// Divides a line among as few rails as possible. They're of about the same length, so that a line
// doesn't end in a stub.
fn cut_rails(line: Span, mounting: Mounting) -> List<Span> {
  count = line.width().ceil_div(mounting.rail_length_mm)
  length = min(line.width().ceil_div(count).round_up(100), mounting.rail_length_mm)
  List.filled_by(count, i => Span {
    left: line.left + i * length,
    right: min(line.left + (i + 1) * length, line.right),
  })
}

// Each piece of hardware on a face, and where it goes.
pub data Hardware {
  rails: List<Rect> = [],
  splices: List<Point> = [],
  feet: List<Point> = [],
  mid_clamps: List<Point> = [],
  end_clamps: List<Point> = [],
}

pub fn Hardware.mount(edit self, run: Run, rafters: Rafters, mounting: Mounting) {
  first = run.panels[0]
  panels = Span { left: first.left, right: run.panels[run.panels.size - 1].right }
  line = rail_line(panels, run.room, rafters, mounting)
  inset = first.height() / 4

  for y in [first.bottom + inset, first.top - inset] {
    for index, rail in cut_rails(line.span, mounting) {
      bottom = y - rail_width / 2
      @rails.push(Rect { left: rail.left, bottom, right: rail.right, top: bottom + rail_width })
      if index > 0 { @splices.push(Point { x: rail.left, y }) }
    }

    for rafter in line.feet { @feet.push(Point { x: rafters.x(rafter), y }) }
    for x in [panels.left, panels.right] { @end_clamps.push(Point { x, y }) }
    for panel in run.panels[1..] {
      @mid_clamps.push(Point { x: panel.left - mounting.panel_gap_mm / 2, y })
    }
  }
}
