// The rails, feet and clamps under a run of panels. Two rails cross the rafters under each run.
import ./equipment { Mounting }
import ./geometry { Point, Rect, Span }
import ./roof { Rafters }

// Rails are drawn and checked at this width, which is about that of any maker's.
const rail_width = 40

// Panels side by side. `room` is the stretch that their rails may take up, from `room_for_rails`.
pub data Run { panels: List<Rect>, room: Span } where panels.size > 0

// Its panels are level, and the first and the last are at its ends.
pub spec fn Run.is_row(self) -> Bool {
  (first, last) = (@panels[0], @panels[@panels.size - 1])
  every panel in @panels {
    panel.bottom == first.bottom
      and panel.top == first.top
      and panel.top - panel.bottom >= 100
      and first.left <= panel.left
      and panel.right <= last.right
  }
}

// Returns the numbers of the outermost rafters that can take a foot of a rail in this stretch.
fn outer_rafters(span: Span, rafters: Rafters, mounting: Mounting) -> (Int, Int) {
  (
    rafters.at_or_after(span.left + mounting.rail_end_mm),
    rafters.at_or_before(span.right - mounting.rail_end_mm),
  )
}

// Returns the part of a clear stretch where rails can be supported, which takes two rafters.
pub fn room_for_rails(clear: Span, rafters: Rafters, mounting: Mounting) -> Span? {
  (first, last) = outer_rafters(clear, rafters, mounting)
  if first >= last { return none }

  Span {
    left: max(clear.left, rafters.x(first) - mounting.max_overhang_mm),
    right: min(clear.right, rafters.x(last) + mounting.max_overhang_mm),
  }
}

// One rail, or several that are spliced, and the numbers of the rafters under its outer feet.
data RailLine { span: Span, first: Int, last: Int }

spec fn is_supported(line: RailLine, rafters: Rafters, mounting: Mounting) -> Bool {
  0 <= line.first < line.last
    and rafters.spacing_mm <= mounting.max_span_mm
    and 0
      < rafters.first_mm + line.first * rafters.spacing_mm - line.span.left
      <= mounting.max_overhang_mm
    and 0
      < line.span.right - (rafters.first_mm + line.last * rafters.spacing_mm)
      <= mounting.max_overhang_mm
}

// Whether the rafter with this number is from `left` to `right`, both included.
spec fn is_between(number: Int, left: Int, right: Int, rafters: Rafters) -> Bool {
  left <= rafters.first_mm + number * rafters.spacing_mm <= right
}

// Whether that stretch of the line has a rafter that could take a foot.
spec fn RailLine.has_rafter(self, left: Int, right: Int, rafters: Rafters) -> Bool {
  any number in @first..=@last { is_between(number, left, right, rafters) }
}

// A rail that would overhang too far, or stand on one foot, is lengthened to the next rafter.
fn rail_line(panels: Span, room: Span, rafters: Rafters, mounting: Mounting) -> RailLine {
  require rafters.spacing_mm <= mounting.max_span_mm
  require panels.left - mounting.rail_end_mm + mounting.max_overhang_mm >= rafters.first_mm
  require room.right - mounting.rail_end_mm >= rafters.first_mm + rafters.spacing_mm
  claim is_supported(result, rafters, mounting)
  claim result.span.left < panels.left and panels.right < result.span.right

  end = mounting.rail_end_mm
  reach = mounting.max_overhang_mm - end
  (_, last_in_room) = outer_rafters(room, rafters, mounting)
  near_left = min(rafters.at_or_after(panels.left), rafters.at_or_before(panels.left + reach))
  near_right = max(rafters.at_or_before(panels.right), rafters.at_or_after(panels.right - reach))
  first = min(near_left, last_in_room - 1)
  last = max(near_right, first + 1)

  RailLine {
    span: Span {
      left: min(panels.left, rafters.x(first)) - end,
      right: max(panels.right, rafters.x(last)) + end,
    },
    first,
    last,
  }
}

// The numbers of the rafters that a rail crosses. There are none if `first` is more than `last`.
data Crossing { first: Int, last: Int }

fn crossing(rail: Rect, rafters: Rafters) -> Crossing {
  claim every number: Size {
    (result.first <= number <= result.last) == is_between(number, rail.left, rail.right, rafters)
  }

  Crossing { first: rafters.at_or_after(rail.left), last: rafters.at_or_before(rail.right) }
}

// Counts from `first` to `last` in steps of `step`. A step is cut short if it would pass `last`, or
// pass over all the rafters that one of the rails crosses.
fn stepped(first: Int, last: Int, step: Int, rails: [Crossing]) -> List<Int> {
  require first < last, step > 0
  claim result.size >= 2 and result[0] == first and result[result.size - 1] == last
  claim every i in 1..result.size { 0 < result[i] - result[i - 1] <= step }
  claim every number in result { number >= first }
  claim every rail in rails {
    if max(first, rail.first) <= min(last, rail.last) {
      result.any(number => rail.first <= number <= rail.last)
    }
  }

  var numbers: List<Int> = [first], at = first
  while at < last {
    var next = min(at + step, last)
    for rail in rails {
      if at < rail.first <= rail.last { next = min(next, rail.last) }
    }

    at = next
    numbers.push(at)
  }

  numbers
}

// A line that's just too long for one rail has to be cut near its middle, to the next 100 mm. No
// splice calls for a piece that's shorter than that.
spec fn is_stub(length: Int, mounting: Mounting) -> Bool {
  length <= mounting.rail_length_mm / 2 - 100
}

// Divides a line among as few rails as possible. They're of about the same length, so that a line
// doesn't end in a stub.
fn cut_rails(line: Span, mounting: Mounting) -> List<Span> {
  proved require line.left < line.right
  claim result.size > 0
    and result[0].left == line.left
    and result[result.size - 1].right == line.right
  claim every i in 1..result.size { result[i].left == result[i - 1].right }
  claim every rail in result { 0 < rail.right - rail.left <= mounting.rail_length_mm }
  claim every rail in result { line.left <= rail.left and rail.right <= line.right }
  claim result.size == 1 or not result.any(rail => is_stub(rail.right - rail.left, mounting))

  // What's left is shared out anew each time, so that the rounding doesn't add up.
  var rails = List<Span>(), left = line.left
  while left < line.right {
    invariant left <= line.right
      and left == if rails.is_empty() { line.left } else { rails[rails.size - 1].right }
    invariant rails.is_empty() or rails[0].left == line.left

    // Neither a cut piece nor what's left of the line is a stub.
    invariant (rails.size == 1 and left == line.right)
      or not rails.any(rail => is_stub(rail.right - rail.left, mounting))
    invariant rails.is_empty() or left == line.right or not is_stub(line.right - left, mounting)

    right = left + first_cut(line.right - left, mounting)
    rails.push(Span { left, right })
    left = right
  }

  rails
}

// Returns an even share of a length, rounded up to 100 mm, or all of it if one rail will do.
fn first_cut(length: Int, mounting: Mounting) -> Int {
  proved require length > 0
  claim 0 < result <= min(length, mounting.rail_length_mm)
  claim result == length or not (is_stub(result, mounting) or is_stub(length - result, mounting))

  count = length.ceil_div(mounting.rail_length_mm)
  if count == 1 { return length }
  min(length.ceil_div(count).round_up(100), mounting.rail_length_mm)
}

// The rails and the feet of one line, as they are on the roof. Its center is at `y`.
pub spec data LaidLine { y: Int, rails: List<Rect>, feet: List<Point> }

// Its rails go end to end, and none is longer than those that are sold.
spec fn LaidLine.is_unbroken(self, mounting: Mounting) -> Bool {
  @rails.size > 0
    and every rail in @rails {
      0 < rail.right - rail.left <= mounting.rail_length_mm
        and rail.bottom == @y - 20
        and rail.top == @y + 20
    }
    and every i in 1..@rails.size { @rails[i].left == @rails[i - 1].right }
}

// The rule for a line of rails.
spec fn LaidLine.stands_on(self, rafters: Rafters, mounting: Mounting) -> Bool {
  @is_unbroken(mounting)
    and (@rails.size == 1 or not @rails.any(rail => is_stub(rail.right - rail.left, mounting)))
    and @feet.size >= 2
    and every foot in @feet {
      foot.y == @y
        and foot.x >= rafters.first_mm
        and (foot.x - rafters.first_mm) % rafters.spacing_mm == 0
    }
    and 0 < @feet[0].x - @rails[0].left <= mounting.max_overhang_mm
    and 0 < @rails[@rails.size - 1].right - @feet[@feet.size - 1].x <= mounting.max_overhang_mm
    and every i in 1..@feet.size { 0 < @feet[i].x - @feet[i - 1].x <= mounting.max_span_mm }
    and every rail in @rails { @feet.any(foot => rail.left <= foot.x <= rail.right) }
}

// It passes under the panel, and comes out on both sides.
spec fn LaidLine.crosses(self, panel: Rect) -> Bool {
  @rails.size > 0
    and @rails[0].left < panel.left
    and panel.right < @rails[@rails.size - 1].right
    and panel.bottom < @y < panel.top
}

// Each piece of hardware on a face, and where it goes.
pub data Hardware {
  rails: List<Rect> = [],
  splices: List<Point> = [],
  feet: List<Point> = [],
  mid_clamps: List<Point> = [],
  end_clamps: List<Point> = [],
  lines: ProofOnly<List<LaidLine>> = proof_only([]),  // the same rails and feet, line by line
}

// Every rail and every foot is part of a line that follows the rule, and each joint has a splice.
pub spec fn Hardware.stands_on(self, rafters: Rafters, mounting: Mounting) -> Bool {
  @rails == @lines.flat_map(line => line.rails)
    and @feet == @lines.flat_map(line => line.feet)
    and every line in @lines { line.stands_on(rafters, mounting) }
    and @splices.size == @rails.size - @lines.size
}

// One line crosses the lower half of the panel, and another the upper half.
pub spec fn Hardware.carries(self, panel: Rect) -> Bool {
  any line in @lines {
    line.crosses(panel) and 2 * line.y < panel.bottom + panel.top
  }
    and any line in @lines {
      line.crosses(panel) and 2 * line.y > panel.bottom + panel.top
    }
}

// Each panel is held at four points, and a mid clamp holds two panels.
pub spec fn Hardware.has_clamps_for(self, panels: Int) -> Bool {
  2 * @mid_clamps.size + @end_clamps.size == 4 * panels
}

fn feet_under(
  line: RailLine,
  rails: [Rect],
  y: Int,
  rafters: Rafters,
  mounting: Mounting,
) -> List<Point> {
  proved require is_supported(line, rafters, mounting)
  claim result.size >= 2
    and result[0].x == rafters.x(line.first)
    and result[result.size - 1].x == rafters.x(line.last)
  claim every foot in result {
    foot.y == y
      and foot.x >= rafters.first_mm
      and (foot.x - rafters.first_mm) % rafters.spacing_mm == 0
  }

  claim every i in 1..result.size { 0 < result[i].x - result[i - 1].x <= mounting.max_span_mm }
  claim every rail in rails {
    if line.has_rafter(rail.left, rail.right, rafters) {
      result.any(foot => rail.left <= foot.x <= rail.right)
    }
  }

  step = mounting.max_span_mm / rafters.spacing_mm
  crossings = rails.map(rail => crossing(rail, rafters))
  numbers = stepped(line.first, line.last, step, crossings)
  feet = numbers.map(rafter => Point { x: rafters.x(rafter), y })

  // This carries stepped's last claim over from the rafters' numbers to millimeters.
  prove every i, rail in rails {
    every number in line.first..=line.last {
      if is_between(number, rail.left, rail.right, rafters) {
        feet.any(foot => rail.left <= foot.x <= rail.right)
      }
    }
  } by {
    prove numbers.any(each => crossings[i].first <= each <= crossings[i].last)
  }

  feet
}

// A cut piece would have no foot, as it crosses no rafter between its line's outer feet.
pub data NoFoot {}

// Whether the shortest piece that may be cut could fit between two rafters, or in the overhang.
pub spec fn may_miss_rafters(rafters: Rafters, mounting: Mounting) -> Bool {
  not is_stub(max(rafters.spacing_mm, mounting.max_overhang_mm) - 1, mounting)
}

// A piece that's as long as both the spacing and the overhang can't miss its line's rafters.
proof fn long_piece_has_rafter(line: RailLine, piece: Rect, rafters: Rafters, mounting: Mounting) {
  require is_supported(line, rafters, mounting)
  require line.span.left <= piece.left and piece.right <= line.span.right
  claim line.has_rafter(piece.left, piece.right, rafters)
    or piece.right - piece.left < max(rafters.spacing_mm, mounting.max_overhang_mm)

  if piece.right - piece.left >= max(rafters.spacing_mm, mounting.max_overhang_mm) {
    number = max(line.first, max(piece.left - rafters.first_mm, 0).ceil_div(rafters.spacing_mm))
    prove is_between(number, piece.left, piece.right, rafters)
  }
}

fn Hardware.lay(edit self, line: RailLine, y: Int, rafters: Rafters, mounting: Mounting) {
  proved require is_supported(line, rafters, mounting) and @stands_on(rafters, mounting)
  claim @stands_on(rafters, mounting)
  claim if succeeds {
    @lines.size == old @lines.size + 1 and (old @lines).is_prefix_of(@lines)
  }

  claim every panel: Rect {
    if succeeds
        and line.span.left < panel.left
        and panel.right < line.span.right
        and panel.bottom < y < panel.top {
      @lines[@lines.size - 1].crosses(panel)
    }
  }

  claim if succeeds { @lines[@lines.size - 1].y == y }

  // A line is only refused if one of its pieces has no rafter that could take a foot.
  claim if fails {
    any piece in cut_rails(line.span, mounting) {
      not line.has_rafter(piece.left, piece.right, rafters)
    }
  }

  claim if fails { may_miss_rafters(rafters, mounting) }

  bottom = y - rail_width / 2
  rails = cut_rails(line.span, mounting)
    .map(rail => Rect { left: rail.left, bottom, right: rail.right, top: bottom + rail_width })
  feet = feet_under(line, rails, y, rafters, mounting)
  for rail in rails {
    if not feet.any(foot => rail.left <= foot.x <= rail.right) {
      proof long_piece_has_rafter(line, rail, rafters, mounting)
      fail NoFoot {}
    }
  }

  prove LaidLine { y, rails, feet }.stands_on(rafters, mounting)
  @lines = proof_only(@lines + [LaidLine { y, rails, feet }])
  @splices.append(rails[1..].map(rail => Point { x: rail.left, y }))
  @rails.append(rails)
  @feet.append(feet)
}

fn Hardware.mount(edit self, run: Run, rafters: Rafters, mounting: Mounting) {
  proved require run.is_row() and @stands_on(rafters, mounting)
  claim @stands_on(rafters, mounting)
  claim if succeeds {
    every panel in run.panels { @carries(panel) }
  }

  claim every panel: Rect {
    if succeeds and (old self).carries(panel) { @carries(panel) }
  }

  claim if succeeds { @end_clamps.size == old @end_clamps.size + 4 }
  claim if succeeds {
    @mid_clamps.size == old @mid_clamps.size + 2 * (run.panels.size - 1)
  }

  claim if fails { may_miss_rafters(rafters, mounting) }

  first = run.panels[0]
  panels = Span { left: first.left, right: run.panels[run.panels.size - 1].right }
  line = rail_line(panels, run.room, rafters, mounting)
  inset = first.height() / 4

  for y in [first.bottom + inset, first.top - inset] {
    @lay(line, y, rafters, mounting)
    for x in [panels.left, panels.right] { @end_clamps.push(Point { x, y }) }
    for panel in run.panels[1..] {
      @mid_clamps.push(Point { x: panel.left - mounting.panel_gap_mm / 2, y })
    }
  }
}

pub fn mount_all(runs: [Run], rafters: Rafters, mounting: Mounting) -> Hardware {
  proved require every run in runs { run.is_row() }
  claim if succeeds { result.stands_on(rafters, mounting) }
  claim if succeeds {
    every run in runs {
      every panel in run.panels { result.carries(panel) }
    }
  }

  claim if succeeds { result.has_clamps_for(runs.flat_map(run => run.panels).size) }
  claim if fails { may_miss_rafters(rafters, mounting) }

  var hardware = Hardware {}
  for run in runs { hardware.mount(run, rafters, mounting) }
  hardware
}
